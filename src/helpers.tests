import time { Date }

// Most tests take place in March 2027, which starts on a Monday.
pub fn march(day: Int) -> Date { Date.of(2027, 3, day) else panic("March has no such day") }
