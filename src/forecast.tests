import ./helpers { details, march, shop_with, tag }
import ./shelving { shelve }

fn arrive(edit shop: Shop, size: ParcelSize, day: Int) -> Size {
  // Names that are only numbers look like no others, so size alone chooses the shelf.
  at = shop.receive(details("P{shop.parcels.size}", size, "{shop.parcels.size}"), march(day))
  shelve(edit shop, at)
  at
}

test "a new shop expects the sizes in equal numbers" {
  expect for_tomorrow(shop_with([("A", 4, :small), ("B", 12, :large)]), march(1)) == """
    Tue 2 Mar 2027: accept 7 parcels (about 3 small, 2 medium, 2 large).
    After those, there's room for 1 more if they're small.
    There's no history yet, so nothing is expected to leave.

    """
}

test "sizes that no shelf takes are left out" {
  expect for_tomorrow(shop_with([("A", 3, :small)]), march(1))
    .contains("accept 3 parcels (about 3 small,")
  expect for_tomorrow(shop_with([]), march(1)).contains("accept 0 parcels")
}

test "overflow has the first call on the shelves" {
  var shop = shop_with([("A", 3, :small)])
  _ = shop.receive(details("P1"), march(1))
  expect for_tomorrow(shop, march(1)).contains("accept 2 parcels")
}

// Every day ten small parcels come, and are collected so many days later.
fn steady_shop(stay: Int) -> Shop {
  var shop = shop_with([("A", 30, :small)])
  for day in 1..=20 {
    for at, parcel in copy shop.parcels {
      if time.days_between(parcel.arrived, march(day)) == stay { shop.collect(at, march(day)) }
    }

    for _ in 0..10 { _ = arrive(edit shop, :small, day) }
  }

  shop
}

test "the quicker the shelves empty, the more is accepted" {
  expect for_tomorrow(steady_shop(1), march(20)) == """
    Sun 21 Mar 2027: accept 29 parcels (about 29 small, 0 medium, 0 large).
    That counts on 9 parcels leaving that day. If none does, accept 20.
    Lately 100% of the parcels here leave each open day, going by 180 that left.

    """
  expect for_tomorrow(steady_shop(3), march(20)).contains("accept 9 parcels")
  expect for_tomorrow(steady_shop(99), march(20)).contains("accept 0 parcels")
}

type FewSpaces = Int where 1 <= it <= 12
type FewShelves = List<(FewSpaces, ParcelSize)> where it.size <= 8
type FewParcels = List<ParcelSize> where it.size <= 60

test "what's accepted without counting on departures gets a shelf" (
  shelves: FewShelves,
  earlier: FewParcels,
) {
  var shop = shop_with([])
  for number, (room, largest) in shelves {
    shop.set_shelf(tag("S{number}"), Shelf { room, largest })
  }

  for size in earlier { _ = arrive(edit shop, size, 1) }

  accepted = intake(gaps_after(shop, Set(), march(2)), usual_mix(shop, march(1)))
  for size in accepted.sizes + List.filled(accepted.spare_small, ParcelSize.small) {
    at = arrive(edit shop, size, 2)
    expect shop.parcels[at].place is :shelf(_)
  }

  expect not shop.shelves.any((name, _) => shop.has_room(name, :small))
}
