import ./helpers { details, march, shop_with, tag }

// Nine parcels came on 1 March. Six were collected on the 2nd, one on the 3rd, and one went back on
// the 9th. The last is still here.
fn shop_with_history() -> Shop {
  var shop = shop_with([])
  for number in 0..9 { _ = shop.receive(details("P{number}"), march(1)) }
  for at in 0..6 { shop.collect(at, march(2)) }

  shop.collect(6, march(3))
  shop.send_back(7, tag("swift"), march(9))
  shop
}

test "each stage of a stay has its own chance" {
  var shop = shop_with_history()
  pace = learn(shop, march(10))
  at = shop.receive(details("NEW"), march(10))
  chances =
    [11, 12, 13, 18].map(day => pace.chance_of_leaving(march(day), shop.parcels[at], shop.calendar))
  expect chances == [6.0 / 10.0, 1.0 / 4.0, 0.0, 1.0 / 3.0]
  expect pace.departures() == 8 and pace.daily_percent() == 33  // 8 of 9 + 3 + 2 * 6
}

test "nothing is learned from today, or from more than eight weeks ago" {
  shop = shop_with_history()
  expect learn(shop, march(2)).daily_percent() is none
  expect learn(shop, Date { year: 2027, month: 4, day: 27 }).departures() == 8
  expect learn(shop, Date { year: 2027, month: 4, day: 28 }).departures() == 2
}

test "a closed day isn't a day on which nobody came" {
  var shop = shop_with([])
  shop.set_calendar(Calendar { closed_days: Set.of([march(2), march(3)]) })
  shop.collect(shop.receive(details("P1"), march(1)), march(4))
  expect learn(shop, march(5)).tallies.get(:waiting(1)) == Tally { began: 1, left: 1 }
  expect learn(shop, march(5)).daily_percent() == 100
}
