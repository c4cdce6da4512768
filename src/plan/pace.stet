// Learns how quickly shelves empty, from the parcels of the last eight weeks.
//
// For each stage of a parcel's stay, it counts how often a parcel that began an open day at that
// stage was gone by the end of it. Parcels that are still here count too, so slow ones aren't
// missed.
import big { Integer }
import time { Date }
import ../calendar { Calendar }
import ../parcels { Parcel }
import ../shop { Shop }

pub const memory_days = 56

// Few parcels wait longer than this, so the later days are counted together.
const longest_wait = 7

// A waiting parcel is on its first open day after arrival, or its second, and so on.
type Stage = waiting(Int) | due_back

data Tally { began: Int = 0, left: Int = 0 }

// So many in so many. It's kept as a fraction, since a float can't hold 1 in 3.
pub data Chance { times: Int, out_of: Int } where 0 <= times < out_of

pub type Pace { tallies: Map<Stage, Tally> }

fn stage_on(day: Date, parcel: Parcel, calendar: Calendar) -> Stage {
  if day > parcel.last_day { return :due_back }
  var open_days = 0
  for number in reverse parcel.arrived.day_number() + 1..=day.day_number() {
    if calendar.is_open_for_pace(Date.from_day_number(number)) { open_days += 1 }
    if open_days == longest_wait { break }
  }

  :waiting(open_days)
}

// Today is left out, since it may not be over.
pub fn learn(shop: Shop, today: Date) -> Pace {
  claim never uses Calendar.is_open except [Calendar.is_open_for_pace]

  var tallies = Map<Stage, Tally>()
  for parcel in shop.parcels {
    first = max(parcel.arrived.day_number() + 1, today.day_number() - memory_days)
    last = min((parcel.left_on() else today).day_number(), today.day_number() - 1)
    for number in first..=last {
      day = Date.from_day_number(number)
      if not shop.calendar.is_open_for_pace(day) { continue }
      edit tally = tallies.get_or_insert(stage_on(day, parcel, shop.calendar), Tally {})
      tally.began += 1
      if parcel.left_on() == day { tally.left += 1 }
    }
  }

  Pace { tallies }
}

// The chance that a parcel leaves on this open day. One extra parcel that stayed is counted at each
// stage, so a short history errs toward full shelves, and with none, nothing is expected to leave.
pub fn Pace.chance_of_leaving(self, day: Date, parcel: Parcel, calendar: Calendar) -> Chance {
  claim never uses Calendar.is_open except [Calendar.is_open_for_pace]

  tally = @tallies.get(stage_on(day, parcel, calendar)) else Tally {}
  Chance { times: tally.left, out_of: tally.began + 1 }
}

// How many of the parcels with these chances are expected to leave in this much of an open day,
// rounded down.
pub fn expected_to_leave(chances: [Chance], minutes: Int, day_minutes: Int) -> Int {
  require 0 <= minutes <= day_minutes and day_minutes > 0

  // There are few stages, so adding up each one's chances first keeps the fraction short.
  var totals = Map<Int, Int>()
  for chance in chances { totals.get_or_insert(chance.out_of, 0) += chance.times }

  // The product of nine busy stages' counts can be too much for an Int.
  var numerator = Integer.from_int(0), denominator = Integer.from_int(1)
  for out_of, times in totals {
    numerator = numerator.mul_int(out_of).add(denominator.mul_int(times))
    denominator = denominator.mul_int(out_of)
  }

  division = numerator.mul_int(minutes).div_rem_floor(denominator.mul_int(day_minutes))
  division?.quotient.to_int() else panic("no chance is out of 0, or above 1")
}

pub fn Chance.is_above(self, other: Chance) -> Bool {
  @times * other.out_of > other.times * @out_of
}

// How many departures it has learned from.
pub fn Pace.departures(self) -> Int { @tallies.values().sum(tally => tally.left) }

// The share of the parcels in the shop that leave on an average open day, to the nearest percent.
pub fn Pace.daily_percent(self) -> Int? {
  began = @tallies.values().sum(tally => tally.began)
  if began == 0 { none } else { (@departures() * 100 + began / 2) / began }
}
