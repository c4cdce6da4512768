// Which days the shop is open.
import time { Date }
import ./refusal { Refusal }

pub type Weekday = mon | tue | wed | thu | fri | sat | sun

pub fn weekday_of(day: Date) -> Weekday { Weekday.all[day.weekday() - 1] }

// The number that a Date gives its weekday.
pub spec fn Weekday.number(self) -> Int {
  match self {
    :mon => 1
    :tue => 2
    :wed => 3
    :thu => 4
    :fri => 5
    :sat => 6
    :sun => 7
  }
}

pub type ClosedWeekdays = Set<Weekday>
  where it.size < 7, "the shop has to open on some day of the week"

pub data Calendar {
  closed_weekdays: ClosedWeekdays = Set(),
  closed_days: Set<Date> = Set(),
  // Dates that had been open when their weekday was closed. Only holding periods count them closed.
  kept_open: Set<Date> = Set(),
  // Dates that `close` has taken out of `kept_open`, and that `reopen` would put back.
  overruled: Set<Date> = Set(),
}

// Dates end with the year 9999.
pub fn day_after(day: Date) -> Date {
  claim if succeeds { result.day_number() == day.day_number() + 1 }

  day.plus_days(1) else fail Refusal.off_calendar
}

// Whether this day is open for a holding period, a van's call or the day that's planned. The weekly
// days count as they are now, even for a past date.
pub fn Calendar.is_open(self, day: Date) -> Bool {
  // The claims about holding periods rest on this, so it's stated without `weekday_of`.
  claim result
    == not (@closed_days.has(day)
      or any closed in @closed_weekdays { closed.number() == day.weekday() })

  not @closed_days.has(day) and not @closed_weekdays.has(weekday_of(day))
}

// Whether this day is open for the pace at which parcels leave: in what `tomorrow` learns, and in
// how long a parcel has waited by any day. A date that was open when its weekday was closed counts.
pub fn Calendar.is_open_for_pace(self, day: Date) -> Bool { @is_open(day) or @kept_open.has(day) }

// Changes the weekly closed days. A `past` day that this would open is closed by its date, and one
// that it closes is kept open for `tomorrow`.
pub fn Calendar.with_weekly(self, closed_weekdays: ClosedWeekdays, past: [Date]) -> Calendar {
  changed = Calendar { ..self, closed_weekdays }
  opened = past.filter(day => changed.is_open(day) and not @is_open(day))
  closed = past.filter(day => @is_open(day) and not changed.is_open(day))
  Calendar {
    ..changed,
    closed_days: @closed_days.union(Set.of(opened)),
    kept_open: @kept_open.union(Set.of(closed)),
  }
}

pub fn Calendar.with_closure(self, days: Set<Date>) -> Calendar {
  Calendar {
    ..self,
    closed_days: @closed_days.union(days),
    kept_open: @kept_open.difference(days),
    overruled: @overruled.union(@kept_open.intersection(days)),
  }
}

pub fn Calendar.without_closure(self, days: Set<Date>) -> Calendar {
  Calendar {
    ..self,
    closed_days: @closed_days.difference(days),
    kept_open: @kept_open.union(@overruled.intersection(days)),
    overruled: @overruled.difference(days),
  }
}

// Returns the first open day that isn't before `earliest`.
pub fn Calendar.first_open_from(self, earliest: Date) -> Date {
  claim if succeeds { result >= earliest and @is_open(result) }
  claim if succeeds {
    every day: Date {
      if earliest <= day < result { not @is_open(day) }
    }
  }

  var day = earliest
  while not @is_open(day) { day = day_after(day) }

  day
}
