import ../calendar { Weekday }
import ../closures { CloseOptions, WeeklyOptions }
import ../helpers { date, details, march, shop_with, tag }
import ../holding { Terms }

// Nine parcels came on 1 March. Six were collected on the 2nd, one on the 3rd, and one went back on
// the 9th. The last is still here.
fn shop_with_history() -> Shop {
  var shop = shop_with([])
  for number in 0..9 { _ = shop.receive(details("P{number}"), march(1)) }
  for at in 0..6 { shop.collect(at, march(2)) }

  shop.collect(6, march(3))
  shop.send_back(7, tag("swift"), march(9))
  shop
}

test "each stage of a stay has its own chance" {
  var shop = shop_with_history()
  pace = learn(shop, march(10))
  at = shop.receive(details("NEW"), march(10))
  chances =
    [11, 12, 13, 18].map(day => pace.chance_of_leaving(march(day), shop.parcels[at], shop.calendar))
  expect chances.map(chance => (chance.times, chance.out_of)) == [(6, 10), (1, 4), (0, 3), (1, 3)]
  expect pace.departures() == 8 and pace.daily_percent() == 33  // 8 of 9 + 3 + 2 * 6
}

test "nothing is learned from today, or from more than eight weeks ago" {
  shop = shop_with_history()
  expect learn(shop, march(2)).daily_percent() is none
  expect learn(shop, date("2027-04-27")).departures() == 8
  expect learn(shop, date("2027-04-28")).departures() == 2
}

test "a closed day isn't a day on which nobody came" {
  var shop = shop_with([])
  shop.set_calendar(Calendar { closed_days: Set.of([march(2), march(3)]) })
  shop.collect(shop.receive(details("P1"), march(1)), march(4))
  expect learn(shop, march(5)).tallies.get(:waiting(1)) == Tally { began: 1, left: 1 }
  expect learn(shop, march(5)).daily_percent() == 100
}

type FewTimes = Int where 1 <= it <= 30
type Stages = List<(FewTimes, FewTimes)> where it.size <= 9
type DayMinutes = Int where 1 <= it < 24 * 60

test "an expected number is exact at every minute, so a whole one is never rounded down" (
  stages: Stages,
  day_minutes: DayMinutes,
) {
  // With as many parcels at a stage as its chance is out of, they add up to a whole number.
  chances = stages.flat_map(((left, stayed)) => {
    List.filled(left + stayed, Chance { times: left, out_of: left + stayed })
  })

  in_whole_day = stages.sum(((left, _)) => left)
  for minutes in 0..=day_minutes {
    expect expected_to_leave(chances, minutes, day_minutes) == in_whole_day * minutes / day_minutes
  }
}

test "a number that's short of whole by a hair is still rounded down" {
  var chances = List<Chance>()
  for stage in 1..=4 {
    many = stage * 1_000_000_000
    chances.push(Chance { times: many - 1, out_of: many })
    chances.push(Chance { times: 1, out_of: many + 1 })
  }

  expect expected_to_leave(chances, 720, 720) == 3
}

type DaysAgo = Int where 0 <= it <= 9
type Change = nothing | weekly(Weekday?, Weekday?) | close(DaysAgo)

// Each day a parcel comes, one may be collected, and the calendar may change. A second shop has the
// same parcels and no weekly days, and is closed by date on just the days that the first really
// was.
test "whatever happens to the weekly days, it learns from the days that were really open" (
  days: [(Change, DaysAgo); 24],
) {
  var shop = shop_with([]), plain = shop_with([]), shut = Set<Date>()
  terms = Terms { days: 99, counting: :calendar, counts_arrival_day: false }
  shop.set_courier(tag("swift"), terms)
  plain.set_courier(tag("swift"), terms)
  for at, (change, waited) in days {
    today = march(at + 1)
    if not shop.calendar.is_open(today) { shut.add(today) }
    _ = shop.receive(details("P{at}"), today)
    _ = plain.receive(details("P{at}"), today)
    if waited <= at and shop.parcels[at - waited].is_held() {
      shop.collect(at - waited, today)
      plain.collect(at - waited, today)
    }

    match change {
      :nothing => {}
      :weekly(one, other) => {
        weekdays = [one, other].filter_map(weekday => weekday)
        _ = closures.close_weekly(edit shop, weekdays, WeeklyOptions { long: false }, today)
      }
      :close(ago) => {
        day = march(max(at + 1 - ago, 1))
        _ = closures.close(edit shop, day, none, CloseOptions { long: false })
        shut.add(day)
      }
    }

    plain.set_calendar(Calendar { closed_days: shut })
    learned = learn(shop, today)
    expect learned == learn(plain, today)
    for parcel in shop.parcels {
      expect learned.chance_of_leaving(today, parcel, shop.calendar)
        == learned.chance_of_leaving(today, parcel, plain.calendar)
    }
  }
}
