// The shop's opening hours, and when each courier's van calls.
import time { Date }
import ./calendar { Calendar, Weekday, weekday_of }

type MinuteOfDay = Int where 0 <= it < 24 * 60

// A time of day, which is written as HH:MM.
pub data Time { minutes: MinuteOfDay }

pub Time is Shown, FromText {
  misfit = "must be a time from 00:00 to 23:59, written as HH:MM"

  fn text(self) -> Text {
    "{(@minutes / 60).zero_pad(2)}:{(@minutes % 60).zero_pad(2)}"
  }

  fn read(text: Str) -> Time? {
    (hh, some(mm)) = text.cut(':') else return none
    if hh.size != 2 or mm.size != 2 { return none }
    hour = try hh.parse_digits(10)
    minute = try mm.parse_digits(10)
    if hour < 24 and minute < 60 { Time { minutes: Int(hour * 60 + minute) } } else { none }
  }
}

pub data Hours { opens: Time = Time { minutes: 8 * 60 }, closes: Time = Time { minutes: 20 * 60 } }
  where opens.minutes < closes.minutes, "closing has to be after opening"

// How long the shop has been open that day, by this time.
pub fn Hours.minutes_open_by(self, now: Time) -> Int {
  now.minutes.clamp(@opens.minutes, @closes.minutes) - @opens.minutes
}

// A van's share of the shop's room, relative to the other vans that call that day.
pub type Share = Int where 1 <= it <= 100

pub data Timetable {
  days: Set<Weekday> = Set.of(Weekday.all),
  at: Time = Time { minutes: 8 * 60 },
  share: Share = 1,
  canceled: Set<Date> = Set(),
}

pub fn Timetable.calls_on(self, calendar: Calendar, day: Date) -> Bool {
  // The claims about next calls and the plan rest on this, so it's stated without `weekday_of`.
  claim result
    == (calendar.is_open(day)
      and not @canceled.has(day)
      and any usual in @days { usual.number() == day.weekday() })

  calendar.is_open(day) and @days.has(weekday_of(day)) and not @canceled.has(day)
}

// Returns the van's first call after this day, or none if it never calls again.
pub fn Timetable.next_call(self, calendar: Calendar, after: Date) -> Date? {
  claim if result is some(next) { next > after and @calls_on(calendar, next) }
  claim every day: Date {
    if day > after and @calls_on(calendar, day) { result is some(next) and next <= day }
  }

  if calendar.closed_weekdays.has_all(@days) { return none }
  var day = try after.plus_days(1)
  while not @calls_on(calendar, day) { day = try day.plus_days(1) }

  day
}
