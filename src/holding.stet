// Counts a courier's holding period, to find a parcel's last collection day.
import time { Date }
import ./calendar { Calendar, day_after, weekday_of }

// Which days a courier counts: all of them, Monday to Friday if the shop is open, or any on which
// the shop is open.
pub type Counting = calendar | working | open

pub type Days = Int where it >= 1, "has to be at least 1"

pub data Terms { days: Days, counting: Counting, counts_arrival_day: Bool }

fn Terms.counts(self, calendar: Calendar, day: Date) -> Bool {
  match @counting {
    :calendar => true
    :working => calendar.is_open(day) and weekday_of(day) is not :sat | :sun
    :open => calendar.is_open(day)
  }
}

// How many days of the period a customer has had by the end of this one. Only claims use it.
spec fn days_given(terms: Terms, calendar: Calendar, arrived: Date, through: Date) -> Int {
  decreases max(through.day_number() - arrived.day_number(), 0)
  claim result >= 0

  is_counted = terms.counting == :calendar
    or (calendar.is_open(through) and (terms.counting == :open or through.weekday() <= 5))
  if through.day_number() <= arrived.day_number() {
    return if through == arrived and terms.counts_arrival_day and is_counted { 1 } else { 0 }
  }

  day_before = Date.from_day_number(through.day_number() - 1)
  days_given(terms, calendar, arrived, day_before) + if is_counted { 1 } else { 0 }
}

// Whether a customer who's promised this last day gets the whole period, and can come on that day.
pub spec fn Terms.is_fair(self, calendar: Calendar, arrived: Date, last_day: Date) -> Bool {
  last_day >= arrived
    and calendar.is_open(last_day)
    and days_given(self, calendar, arrived, last_day) >= @days
}

pub proof fn more_days_later(
  terms: Terms,
  calendar: Calendar,
  arrived: Date,
  early: Date,
  late: Date,
) {
  require arrived <= early <= late
  decreases late.day_number() - early.day_number()
  claim days_given(terms, calendar, arrived, early) <= days_given(terms, calendar, arrived, late)

  if early < late {
    more_days_later(terms, calendar, arrived, early, Date.from_day_number(late.day_number() - 1))
  }
}

// Returns the day on which the courier's count runs out, which may be a closed one.
fn Terms.end_of_count(self, calendar: Calendar, arrived: Date) -> Date {
  claim if succeeds {
    result >= arrived and days_given(self, calendar, arrived, result) == @days
  }

  claim if succeeds {
    time.days_between(arrived, result) + (if @counts_arrival_day { 1 } else { 0 }) >= @days
  }

  claim if succeeds {
    every earlier: Date {
      if arrived <= earlier < result { days_given(self, calendar, arrived, earlier) < @days }
    }
  }

  var day = arrived
  var counted = if @counts_arrival_day and @counts(calendar, arrived) { 1 } else { 0 }
  while counted < @days {
    day = day_after(day)
    if @counts(calendar, day) { counted += 1 }
  }

  day
}

// A period that runs out on a closed day goes on until the next open one.
pub fn Terms.last_day(self, calendar: Calendar, arrived: Date) -> Date {
  // The customer gets every day that the courier's terms give.
  claim if succeeds { days_given(self, calendar, arrived, result) >= @days }

  // Whatever the terms, the customer can come on the last day, and the parcel is there by then.
  claim if succeeds { calendar.is_open(result) and result >= arrived }

  // A period of so many days is never over sooner than that many days on the calendar.
  claim if succeeds {
    time.days_between(arrived, result) + (if @counts_arrival_day { 1 } else { 0 }) >= @days
  }

  // No earlier day would be fair, so a parcel isn't held for longer than it has to be.
  claim if succeeds {
    every earlier: Date {
      if earlier < result { not @is_fair(calendar, arrived, earlier) }
    }
  }

  claim if fails { fails :off_calendar }

  end = @end_of_count(calendar, arrived)
  last = calendar.first_open_from(end)
  proof more_days_later(self, calendar, arrived, end, last)
  last
}
