// How a day is printed. It's apart from wording.stet, since the refusals need it too.
import time { Date }
import zone

pub fn day_text(day: Date) -> Text { zone.format("%a %-d %b %Y", day.start_of_day()) }
