import ./calendar { Weekday }
import ./helpers { date, march }

fn terms(days: Days, counting: Counting, counts_arrival_day: Bool = false) -> Terms {
  Terms { days, counting, counts_arrival_day }
}

fn closed_on_sundays_and(days: [Int]) -> Calendar {
  Calendar {
    closed_weekdays: Set.of([Weekday.sun]),
    closed_days: Set.of(days.map(day => march(day))),
  }
}

test "each way of counting five days from a Thursday, with Monday closed" {
  shop = closed_on_sundays_and([8])
  expect terms(5, :calendar).last_day(shop, march(4)) == march(9)
  expect terms(5, :open).last_day(shop, march(4)) == march(11)
  expect terms(5, :working).last_day(shop, march(4)) == march(12)
}

test "the day of arrival counts only if the terms say so, and it's a day that they count" {
  shop = closed_on_sundays_and([])
  expect terms(1, :calendar).last_day(shop, march(1)) == march(2)
  expect terms(1, :calendar, true).last_day(shop, march(1)) == march(1)
  expect terms(1, :working, true).last_day(shop, march(6)) == march(8)
}

test "a period that ends on a closed day runs to the next open one" {
  expect terms(6, :calendar).last_day(closed_on_sundays_and([8, 9]), march(1)) == march(10)
}

test "a period can't run past the end of the calendar" {
  arrived = date("9999-12-30")
  expect terms(2, :calendar).last_day(Calendar {}, arrived) fails :off_calendar
}

type FewDays = Int where 1 <= it <= 10
type DayOfMarch = Int where 1 <= it <= 31

test "agrees with listing the days that count" (
  days: FewDays,
  counting: Counting,
  counts_arrival_day: Bool,
  arrived: DayOfMarch,
  closed: List<DayOfMarch>,
) {
  // Days are numbered from 1 March, so 6 is a Saturday and 7 a Sunday.
  open = range_of(1, 80).filter(day => day % 7 != 0 and not closed.any(shut => shut == day))
  that_count = match counting {
    :calendar => range_of(1, 80)
    :working => open.filter(day => day % 7 != 6)
    :open => open
  }

  end = that_count.filter(day => day > arrived or (day == arrived and counts_arrival_day))[days - 1]
  last = open.first_where(day => day >= end) else panic("April is open")
  found = terms(days, counting, counts_arrival_day)
    .last_day(closed_on_sundays_and(closed), march(arrived))
  expect time.days_between(march(1), found) + 1 == last
}

fn range_of(first: Int, count: Size) -> List<Int> { List.filled_by(count, i => first + i) }
