// Phrases that several commands print.
import time { Date }
import ./calendar { Weekday }
import ./dates { day_text }
import ./holding { Terms }
import ./parcels { Place }
import ./shop { Shop }
import ./timetable { Hours, Timetable }
import ./typed { Tag }

pub fn count_text(parcels: Int) -> Text { parcels.with_noun("parcel", "parcels") }

fn in_week_order(days: Set<Weekday>) -> Text {
  Weekday.all.filter(day => days.has(day)).map(day => "{day}").join(", ")
}

pub fn weekdays_text(closed: Set<Weekday>) -> Text {
  if closed.is_empty() { "Open all week.\n" } else { "Closed every {in_week_order(closed)}.\n" }
}

pub fn timetable_text(courier: Tag, timetable: Timetable) -> Text {
  "{courier} calls {in_week_order(timetable.days)} at {timetable.at}, share {timetable.share}.\n"
}

pub fn canceled_text(courier: Tag, day: Date) -> Text { "No {courier} van on {day_text(day)}.\n" }

pub fn next_call_text(shop: Shop, courier: Tag, after: Date) -> Text {
  next = shop.timetable_of(courier).next_call(shop.calendar, after)
  "{courier} next calls: {next.map(day => day_text(day)) else "never"}.\n"
}

pub fn hours_text(hours: Hours) -> Text { "Open from {hours.opens} to {hours.closes}.\n" }

pub fn place_text(place: Place) -> Text {
  match place {
    :shelf(name) => "shelf {name}"
    :overflow => "overflow"
    :collected(day) => "collected {day_text(day)}"
    :returned(day) => "returned {day_text(day)}"
  }
}

pub fn terms_text(terms: Terms) -> Text {
  days = terms.days.with_noun("{terms.counting} day", "{terms.counting} days")
  if terms.counts_arrival_day {
    "{days}, counting the day of arrival"
  } else {
    "{days} after arrival"
  }
}
