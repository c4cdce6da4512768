import ./helpers { date, march }

test "every time of day reads back as it's printed" {
  for minutes in 0..24 * 60 { expect Time.read("{Time { minutes }}") == Time { minutes } }

  expect Time.read("09:05") == Time { minutes: 545 }
}

test "a time has to be HH:MM, from 00:00 to 23:59" {
  text = each("", "24:00", "12:60", "8:00", "08:0", "008:00", "0800", "08:00:00", "+8:00", "08:-0")
  expect Time.read(text) is none
}

test "the next call skips the van's days off, canceled calls and closed days" {
  van = Timetable { days: Set.of([Weekday.mon, :wed, :sun]), canceled: Set.of([march(3)]) }
  calendar = Calendar { closed_weekdays: Set.of([Weekday.sun]), closed_days: Set.of([march(8)]) }
  expect van.calls_on(calendar, march(1))
  expect van.next_call(calendar, march(1)) == march(10)
}

test "a van never calls if its days are all closed, or the calendar ends first" {
  calendar = Calendar { closed_weekdays: Set.of([Weekday.sat, :sun]) }
  expect Timetable { days: Set.of([Weekday.sun]) }.next_call(calendar, march(1)) is none
  expect Timetable {}.next_call(calendar, date("9999-12-31")) is none
}
