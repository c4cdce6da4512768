import ./helpers { details, march, shop_with, tag }

// Shelf A holds three spaces, and has the medium parcel P1 on it, which came on 1 March.
fn shop_with_a_parcel() -> Shop {
  var shop = shop_with([("A", 3, :medium)])
  shop.move_to_shelf(shop.receive(details("P1", :medium), march(1)), tag("A"))
  shop
}

test "a parcel is promised a last day, and leaves its shelf when it's collected" {
  var shop = shop_with_a_parcel()
  expect shop.parcels[0].last_day == march(8) and load(shop.parcels, tag("A")) == 2
  shop.collect(shop.find_held(tag("p1")), march(20))
  expect shop.parcels[0].place == :collected(march(20)) and load(shop.parcels, tag("A")) == 0
  expect shop.find_held(tag("P1")) fails :not_here(_)
}

test "a shelf can be filled exactly, and no further" {
  var shop = shop_with_a_parcel()
  medium = shop.receive(details("P2", :medium), march(1))
  expect shop.move_to_shelf(medium, tag("A")) fails :no_room(_, _)
  expect shop.move_to_shelf(medium, tag("B")) fails :unknown_shelf(_)
  shop.move_to_shelf(shop.receive(details("P3"), march(1)), tag("A"))
  expect not shop.has_room(tag("A"), :small)
}

test "a shelf refuses a parcel that's too big, however empty it is" {
  expect not shop_with([("A", 100, :medium)]).has_room(tag("A"), :large)
}

test "a shelf can't be shrunk or removed from under its parcels" {
  var shop = shop_with_a_parcel()
  expect shop.set_shelf(tag("A"), Shelf { room: 1, largest: :medium }) fails :shelf_in_use(_)
  expect shop.set_shelf(tag("A"), Shelf { room: 9, largest: :small }) fails :shelf_in_use(_)
  expect shop.remove_shelf(tag("A")) fails :shelf_in_use(_)
  shop.set_shelf(tag("A"), Shelf { room: 2, largest: :large })
  shop.collect(0, march(1))
  shop.remove_shelf(tag("A"))
  expect shop.shelves.is_empty()
}

test "a code can be used again only after its parcel has left" {
  var shop = shop_with_a_parcel()
  expect shop.receive(details("P1"), march(2)) fails :already_here(_)
  shop.collect(0, march(2))
  expect shop.receive(details("P1"), march(2)) == 1 and shop.find_held(tag("P1")) == 1
}

test "an unknown courier and a collection before the arrival are refused" {
  var shop = shop_with([])
  expect shop.receive(
    Details { ..details("P1"), courier: tag("x") },
    march(2),
  ) fails :unknown_courier(_)
  expect shop.collect(shop.receive(details("P1"), march(2)), march(1)) fails :before_arrival(_, _)
}

fn closed_on(days: [Int]) -> Calendar {
  Calendar { closed_days: Set.of(days.map(day => march(day))) }
}

test "a closure extends a promise, and reopening doesn't take that back" {
  var shop = shop_with_a_parcel()
  shop.set_calendar(closed_on([8]))
  expect shop.parcels[0].last_day == march(9)
  shop.set_calendar(closed_on([]))
  expect shop.parcels[0].last_day == march(9)
  shop.set_calendar(closed_on([9]))
  expect shop.parcels[0].last_day == march(10)
}

test "a parcel is counted by the terms that it arrived under" {
  var shop = shop_with_a_parcel()
  shop.set_courier(tag("swift"), Terms { days: 20, counting: :open, counts_arrival_day: false })
  shop.set_calendar(closed_on([3]))
  expect shop.parcels[0].last_day == march(8)
}

const twenty_open_days = Terms { days: 20, counting: :open, counts_arrival_day: false }

test "a correction keeps the terms that the parcel arrived under, unless its courier was wrong" {
  var shop = shop_with([])
  at = shop.receive(details("P1"), march(1))
  was = shop.parcels[at]
  for courier in ["swift", "kite"] { shop.set_courier(tag(courier), twenty_open_days) }

  right = details("P2", :large, "Bo Hardy")
  shop.correct(at, right)
  expect shop.parcels[at] == Parcel { ..was, details: right }
  shop.correct(at, Details { ..right, courier: tag("kite") })
  expect shop.parcels[at].terms == twenty_open_days and shop.parcels[at].last_day == march(21)
}

test "a return counts like a collection in choosing what to put back, and a tie goes by entry" {
  var shop = shop_with([])
  shop.send_back(shop.receive(details("P1"), march(2)), tag("swift"), march(12))
  (collected, expected) = each((11, 0), (12, 1), (13, 1))
  shop.collect(shop.receive(details("P1"), march(1)), march(collected))
  shop.collect(shop.receive(details("P2"), march(1)), march(20))
  expect shop.put_back(tag("P1")) == expected
}

test "of the parcels that have had a code, the latest is put back, under its own terms" {
  var shop = shop_with([])
  for day in 1..=3 {
    shop.collect(shop.receive(details("P1"), march(day)), march(day))
  }

  shop.set_courier(tag("swift"), twenty_open_days)
  was = shop.parcels
  expect shop.put_back(tag("P1")) == 2
  expect shop.parcels == [was[0], was[1], Parcel { ..was[2], place: :overflow }]
}

test "a courier can't be removed while it has a parcel on a shelf or in overflow" {
  var shop = shop_with_a_parcel()
  later = shop.receive(details("P2"), march(3))
  expect shop.remove_courier(tag("kite")) fails :unknown_courier(_)
  shop.collect(each(0, later), march(3))
  expect shop.remove_courier(tag("swift")) fails :courier_in_use(_, _, _)
}

test "a removed courier loses its terms and timetable, and the others keep theirs in order" {
  var shop = shop_with_a_parcel()
  shop.collect(0, march(2))
  timetable = Timetable { share: 2, canceled: Set.of([march(9)]) }
  for courier in [tag("swift"), tag("kite"), tag("owl")] {
    shop.set_courier(courier, twenty_open_days)
    shop.set_timetable(courier, timetable)
  }

  shop.remove_courier(tag("swift"))
  expect shop.couriers.keys() == [tag("kite"), tag("owl")]
  expect shop.timetables == Map.of_pairs([(tag("kite"), timetable), (tag("owl"), timetable)])
}

test "a removed courier's parcel isn't put back, nor another in its place, until it's added again" {
  var shop = shop_with_a_parcel()
  shop.collect(0, march(2))
  shop.set_courier(tag("kite"), twenty_open_days)
  at = shop.receive(Details { ..details("P1"), courier: tag("kite") }, march(3))
  was = shop.parcels[at]
  shop.collect(at, march(3))
  shop.remove_courier(tag("kite"))
  expect shop.put_back(tag("P1")) fails :unknown_courier(_)
  shop.set_courier(tag("kite"), Terms { ..twenty_open_days, days: 30 })
  expect shop.put_back(tag("P1")) == at and shop.parcels[at] == was
}
