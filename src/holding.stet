// Counts a courier's holding period, to find a parcel's last collection day.
import time { Date }
import ./calendar { Calendar, day_after, weekday_of }

// Which days a courier counts: all of them, Monday to Friday if the shop is open, or any on which
// the shop is open.
pub type Counting = calendar | working | open

pub type Days = Int where it >= 1, "has to be at least 1"

pub data Terms { days: Days, counting: Counting, counts_arrival_day: Bool }

fn Terms.counts(self, calendar: Calendar, day: Date) -> Bool {
  match @counting {
    :calendar => true
    :working => calendar.is_open(day) and weekday_of(day) is not :sat | :sun
    :open => calendar.is_open(day)
  }
}

// Returns the day on which the courier's count runs out, which may be a closed one.
fn Terms.end_of_count(self, calendar: Calendar, arrived: Date) -> Date {
  var day = arrived
  var counted = if @counts_arrival_day and @counts(calendar, arrived) { 1 } else { 0 }
  while counted < @days {
    day = day_after(day)
    if @counts(calendar, day) { counted += 1 }
  }

  day
}

// A period that runs out on a closed day goes on until the next open one.
pub fn Terms.last_day(self, calendar: Calendar, arrived: Date) -> Date {
  // Whatever the terms, the customer can come on the last day, and the parcel is there by then.
  claim if succeeds { calendar.is_open(result) and result >= arrived }

  // A period of so many days is never over sooner than that many days on the calendar.
  claim if succeeds {
    time.days_between(arrived, result) + (if @counts_arrival_day { 1 } else { 0 }) >= @days
  }

  calendar.first_open_from(@end_of_count(calendar, arrived))
}
