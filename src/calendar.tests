import ./helpers { date, march }

test "weekdays run from Monday to Sunday" {
  expect weekday_of(march(1)) == :mon and weekday_of(march(7)) == :sun
}

test "the shop is closed on its weekly days and on single dates" {
  calendar = Calendar { closed_weekdays: Set.of([Weekday.sun]), closed_days: Set.of([march(8)]) }
  expect calendar.is_open(march(6)) and calendar.is_open(march(15))
  expect not calendar.is_open(march(7)) and not calendar.is_open(march(8))
  expect calendar.first_open_from(march(6)) == march(6)
  expect calendar.first_open_from(march(7)) == march(9)
}

test "there's no open day after the end of the calendar" {
  last = date("9999-12-31")
  expect Calendar { closed_days: Set.of([last]) }.first_open_from(last) fails :off_calendar
}
