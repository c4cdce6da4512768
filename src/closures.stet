// The commands for closed days. Each returns what to print.
import cli
import time { Date }
import unicode
import ./calendar { Calendar, ClosedWeekdays, Weekday }
import ./dates { day_text }
import ./refusal { Refusal, refuse_if_long }
import ./shop { Shop }
import ./specs { is_recounted }
import ./wording { place_text, weekdays_text }

pub data CloseOptions {
  long: Bool,  // confirm a closure of more than 31 days
}

pub CloseOptions is cli.Cli

pub data WeeklyOptions {
  long: Bool,  // confirm putting off a last day by more than 31 days
}

pub WeeklyOptions is cli.Cli

fn days_from(first: Date, last: Date?) -> List<Date> {
  end = last else first
  if end < first { fail Refusal.backwards }
  first.through(end)
}

fn span_text(first: Date, last: Date?) -> Text {
  if last is some(end) {
    "from {day_text(first)} to {day_text(end)}"
  } else {
    "on {day_text(first)}"
  }
}

pub fn close(edit shop: Shop, first: Date, last: Date?, options: CloseOptions) -> Text {
  // Just these days are closed besides, since a day that's missed would cut a holding period short.
  claim if succeeds {
    every day: Date {
      shop.calendar.is_open(day)
        == ((old shop).calendar.is_open(day) and not (first <= day <= (last else first)))
    }
  }

  // The same goes for `tomorrow`, even for a day that had been kept open for it.
  claim if succeeds {
    every day: Date {
      shop.calendar.is_open_for_pace(day)
        == ((old shop).calendar.is_open_for_pace(day) and not (first <= day <= (last else first)))
    }
  }

  days = days_from(first, last)
  refuse_if_long(days.size, options.long, :too_long)
  delays = change_calendar(edit shop, shop.calendar.with_closure(Set.of(days)))
  "Closed {span_text(first, last)}.\n" + held_longer_text(shop, delays)
}

pub fn reopen(edit shop: Shop, first: Date, last: Date?) -> Text {
  claim if succeeds {
    shop.calendar.closed_weekdays == old shop.calendar.closed_weekdays and every day: Date {
      shop.calendar.closed_days.has(day)
        == ((old shop).calendar.closed_days.has(day) and not (first <= day <= (last else first)))
    }
  }

  // For `tomorrow`, it closes no day, and opens none but these.
  claim if succeeds {
    every day: Date {
      shop.calendar.is_open_for_pace(day) == (old shop).calendar.is_open_for_pace(day)
        or (shop.calendar.is_open_for_pace(day) and first <= day <= (last else first))
    }
  }

  days = Set.of(days_from(first, last))
  if not shop.calendar.closed_days.has_any(days) { fail Refusal.not_closed }
  delays = change_calendar(edit shop, shop.calendar.without_closure(days))
  "Usual opening {span_text(first, last)}. The last days that were promised still stand.\n"
    + held_longer_text(shop, delays)
}

pub fn close_weekly(
  edit shop: Shop,
  weekdays: [Weekday],
  options: WeeklyOptions,
  today: Date,
) -> Text {
  // A promise can't be taken back, so a slip can't add more than 31 days to one.
  claim if succeeds and not options.long {
    every at, was in old shop.parcels {
      time.days_between(was.last_day, shop.parcels[at].last_day) <= 31
    }
  }

  // A customer couldn't come on a day that was closed, so it's never counted as open afterward.
  claim if succeeds {
    every parcel in old shop.parcels {
      every day: Date {
        if parcel.arrived <= day <= today and shop.calendar.is_open(day) {
          (old shop).calendar.is_open(day)
        }
      }
    }
  }

  // For `tomorrow`, each day on record stays as it was, whether open or closed.
  claim if succeeds {
    every parcel in old shop.parcels {
      every day: Date {
        if parcel.arrived <= day <= today {
          shop.calendar.is_open_for_pace(day) == (old shop).calendar.is_open_for_pace(day)
        }
      }
    }
  }

  claim if succeeds {
    every weekday: Weekday {
      shop.calendar.closed_weekdays.has(weekday) == weekdays.has(weekday)
    }
  }

  // No closure is canceled, and one is entered only for a day that has been, and was closed.
  claim if succeeds {
    every day: Date {
      shop.calendar.closed_days.has(day) == (old shop).calendar.closed_days.has(day)
        or (shop.calendar.closed_days.has(day)
          and day <= today
          and not (old shop).calendar.is_open(day))
    }
  }

  closed_weekdays = ClosedWeekdays.of(Set.of(weekdays)) else fail Refusal.never_open
  calendar = shop.calendar.with_weekly(closed_weekdays, days_on_record(shop, today))
  var message = weekdays_text(closed_weekdays)
  if calendar.closed_days != shop.calendar.closed_days {
    message.add("Days that were closed, up to today, stay closed.\n")
  }

  delays = change_calendar(edit shop, calendar)
  for days in delays { refuse_if_long(days, options.long, :long_delay) }

  message + held_longer_text(shop, delays)
}

// From the first arrival until today. A parcel that has left counts, since it may be put back.
fn days_on_record(shop: Shop, today: Date) -> List<Date> {
  claim every day in result { day <= today }
  claim every parcel in shop.parcels {
    every day: Date {
      if parcel.arrived <= day <= today { result.has(day) }
    }
  }

  first = shop.parcels.map(parcel => parcel.arrived).min() else return []
  first.through(today)
}

// Changes the calendar, and returns by how many days that has put off each parcel's last day.
fn change_calendar(edit shop: Shop, take calendar: Calendar) -> List<Int> {
  claim if succeeds {
    identical(shop.calendar, old calendar)
      and shop.parcels.size == old shop.parcels.size
      and every at, was in old shop.parcels {
        if was.is_held() {
          is_recounted(was, shop.parcels[at], shop.calendar)
        } else {
          shop.parcels[at] == was
        }
      }
  }

  claim if succeeds {
    result.size == shop.parcels.size and every at, was in old shop.parcels {
      result[at] == time.days_between(was.last_day, shop.parcels[at].last_day)
    }
  }

  promised = shop.parcels.map(parcel => parcel.last_day)
  shop.set_calendar(calendar)
  List.filled_by(promised.size, at => time.days_between(promised[at], shop.parcels[at].last_day))
}

// Lists the parcels that were put off, whose labels are now out of date.
fn held_longer_text(shop: Shop, delays: [Int]) -> Text {
  var rows = List<List<Text>>()
  for at, parcel in shop.parcels {
    if delays[at] == 0 { continue }
    rows.push([
      "  {place_text(parcel.place)}",
      "{parcel.details.customer}",
      "{parcel.details.code}",
      "until {day_text(parcel.last_day)}",
    ])
  }

  if rows.is_empty() { "" } else { "Now held for longer:\n{unicode.format_table(rows, [])}" }
}
