import ./helpers { details, march, shop_with, tag }
import ./parcels { Shelf }
import ./shelving { shelve }
import ./timetable { Timetable }

fn arrive(edit shop: Shop, size: ParcelSize, day: Int) -> Size {
  // Names that are only numbers look like no others, so size alone chooses the shelf.
  at = shop.receive(details("P{shop.parcels.size}", size, "{shop.parcels.size}"), march(day))
  shelve(edit shop, at)
  at
}

test "a new shop expects the sizes in equal numbers" {
  expect for_tomorrow(shop_with([("A", 4, :small), ("B", 12, :large)]), march(1)) == """
    Tue 2 Mar 2027: accept 7 parcels.
    08:00 SWIFT: accept 7 (about 3 small, 2 medium, 2 large). Gone by then: 0 returned, 0 collected.
    After those, there's room for 1 more if they're small.
    There's no history yet, so nothing is expected to leave.

    """
}

test "sizes that no shelf takes are left out" {
  expect for_tomorrow(shop_with([("A", 3, :small)]), march(1)).contains("accept 3 (about 3 small,")
  expect for_tomorrow(shop_with([]), march(1)).contains("accept 0 parcels")
}

test "overflow has the first call on the shelves" {
  var shop = shop_with([("A", 3, :small)])
  _ = shop.receive(details("P1"), march(1))
  expect for_tomorrow(shop, march(1)).contains("accept 2 parcels")
}

// Every day ten small parcels come, and are collected so many days later.
fn steady_shop(stay: Int, van_at: Str = "20:00") -> Shop {
  var shop = shop_with([("A", 30, :small)])
  shop.set_timetable(tag("swift"), Timetable { at: Time.read(van_at) else panic("that's a time") })
  for day in 1..=20 {
    for at, parcel in copy shop.parcels {
      if time.days_between(parcel.arrived, march(day)) == stay { shop.collect(at, march(day)) }
    }

    for _ in 0..10 { _ = arrive(edit shop, :small, day) }
  }

  shop
}

test "the quicker the shelves empty, the more is accepted" {
  expect for_tomorrow(steady_shop(1), march(20)) == """
    Sun 21 Mar 2027: accept 29 parcels.
    20:00 SWIFT: accept 29 (about 29 small, 0 medium, 0 large). Gone by then: 0 returned, 9 collected.
    Lately 100% of the parcels here leave each open day, going by 180 that left.

    """
  expect for_tomorrow(steady_shop(3), march(20)).contains("accept 9 parcels")

  // Nobody collects, and overflow takes the room that the returns leave.
  expect for_tomorrow(steady_shop(99), march(20)).contains(
    "accept 0 (about 0 small, 0 medium, 0 large). Gone by then: 130 returned, 0 collected"
  )
}

test "collections are spread over the opening hours" {
  (van_at, collected) = each(("00:00", 0), ("08:00", 0), ("14:00", 4), ("20:00", 9), ("23:59", 9))
  advice = for_tomorrow(steady_shop(1, van_at), march(20))
  expect advice.contains("accept {20 + collected} parcels")
    and advice.contains("0 returned, {collected} collected")
}

test "if no van calls, nothing is accepted and no spare room is offered" {
  var shop = shop_with([("A", 3, :small)])
  shop.set_timetable(tag("swift"), Timetable { canceled: Set.of([march(2)]) })
  expect for_tomorrow(shop, march(1)) == """
    Tue 2 Mar 2027: accept 0 parcels.
    SWIFT next calls: Wed 3 Mar 2027.
    There's no history yet, so nothing is expected to leave.

    """
}

type FewSpaces = Int where 1 <= it <= 12
type FewShelves = List<(FewSpaces, ParcelSize)> where it.size <= 8
type FewParcels = List<ParcelSize> where it.size <= 60

test "what's accepted without counting on departures gets a shelf" (
  shelves: FewShelves,
  earlier: FewParcels,
) {
  var shop = shop_with([])
  for number, (room, largest) in shelves {
    shop.set_shelf(tag("S{number}"), Shelf { room, largest })
  }

  for size in earlier { _ = arrive(edit shop, size, 1) }

  accepted = plan(shop, pace.learn(shop, march(1)), usual_mix(shop, march(1)), march(2))
  sizes = accepted.calls[0].deliveries.map(delivery => delivery.size)
  for size in sizes + List.filled(accepted.spare_small, ParcelSize.small) {
    at = arrive(edit shop, size, 2)
    expect shop.parcels[at].place is :shelf(_)
  }

  expect not shop.shelves.any((name, _) => shop.has_room(name, :small))
}
