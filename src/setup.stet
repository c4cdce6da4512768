// The commands that describe the shop. Each returns what to print.
import cli
import time { Date }
import ./calendar { Weekday }
import ./dates { day_text }
import ./holding { Counting, Days, Terms }
import ./parcels { ParcelSize, Room, Shelf }
import ./refusal { Refusal, refuse_if_long }
import ./shop { Shop }
import ./timetable { Hours, Share, Time, Timetable }
import ./typed { Tag }
import ./wording { canceled_text, hours_text, terms_text, timetable_text }

pub data ShelfOptions {
  room: Room,            // how many small parcels it holds; a medium takes 2, a large 4
  largest: ParcelSize?,  // the largest parcel that fits on it; large for a new shelf
}

pub ShelfOptions is cli.Cli { largest as "--largest" }

pub data CourierOptions {
  days: Days,  // how many days a parcel is held
  // which days count; working days are open days from Monday to Friday; calendar for a new courier
  counting: Counting?,
  count_arrival_day: Bool,     // the day of arrival is day one
  no_count_arrival_day: Bool,  // the day after arrival is day one, as it is for a new courier
  long: Bool,                  // confirm more than 31 days
}
  where not (count_arrival_day and no_count_arrival_day),
    "give --count-arrival-day or --no-count-arrival-day, but not both"

pub CourierOptions is cli.Cli { counting as "--counting" }

pub data VanOptions {
  at: Time?,      // when it calls, which starts as 08:00
  share: Share?,  // its share of the room, which starts as 1
}

pub VanOptions is cli.Cli { at as "--at HH:MM" }

pub data NoVanOptions {
  undo: Bool,  // restore the usual timetable for that day
}

pub NoVanOptions is cli.Cli

pub fn set_shelf(edit shop: Shop, name: Tag, options: ShelfOptions) -> Text {
  // The settings that are named are saved, and no other shelf changes.
  claim if succeeds {
    shop.shelves.get(name) is some(now)
      and now.room == options.room
      and (options.largest is none or now.largest == options.largest)
  }

  claim every other: Tag {
    if other != name { shop.shelves.get(other) == (old shop).shelves.get(other) }
  }

  // An existing shelf keeps a setting that isn't named.
  claim if succeeds and options.largest is none and (old shop).shelves.get(name) is some(was) {
    shop.shelves.get(name) is some(now) and now.largest == was.largest
  }

  largest = options.largest else shop.shelves.get(name)?.largest else :large
  shop.set_shelf(name, Shelf { room: options.room, largest })
  "Shelf {name} has {options.room.with_noun("space", "spaces")}, for parcels up to {largest}.\n"
}

pub fn remove_shelf(edit shop: Shop, name: Tag) -> Text {
  shop.remove_shelf(name)
  "Shelf {name} is removed.\n"
}

pub fn set_courier(edit shop: Shop, name: Tag, options: CourierOptions) -> Text {
  // The settings that are named are saved, and no other courier changes.
  claim if succeeds {
    shop.couriers.get(name) is some(now)
      and now.days == options.days
      and (options.counting is none or now.counting == options.counting)
      and (not options.count_arrival_day or now.counts_arrival_day)
      and (not options.no_count_arrival_day or not now.counts_arrival_day)
  }

  claim every other: Tag {
    if other != name { shop.couriers.get(other) == (old shop).couriers.get(other) }
  }

  // An existing courier keeps each setting that isn't named.
  claim if succeeds and (old shop).couriers.get(name) is some(was) {
    shop.couriers.get(name) is some(now)
      and (options.counting is not none or now.counting == was.counting)
      and (options.count_arrival_day
        or options.no_count_arrival_day
        or now.counts_arrival_day == was.counts_arrival_day)
  }

  claim identical(shop.timetables, old shop.timetables)

  // A slip can't give the next arrival a long promise, and nothing else is refused.
  claim succeeds == (options.days <= 31 or options.long)

  refuse_if_long(options.days, options.long, :too_long)
  saved = shop.couriers.get(name)
  terms = Terms {
    days: options.days,
    counting: options.counting else saved?.counting else :calendar,
    counts_arrival_day: options.count_arrival_day
      or (not options.no_count_arrival_day and saved?.counts_arrival_day == true),
  }

  shop.set_courier(name, terms)
  "{name} parcels are held for {terms_text(terms)}.\n"
}

pub fn set_van(edit shop: Shop, courier: Tag, days: [Weekday], options: VanOptions) -> Text {
  claim succeeds == (old shop).couriers.has(courier)
  claim shop.parcels == old shop.parcels

  // The settings that are named are saved, and the others are kept.
  claim if succeeds {
    was = (old shop).timetable_of(courier)
    now = shop.timetable_of(courier)
    now.at == (options.at else was.at)
      and now.share == (options.share else was.share)
      and now.canceled == was.canceled
      and every day: Weekday {
        now.days.has(day) == if days.is_empty() { was.days.has(day) } else { days.has(day) }
      }
  }

  claim every other: Tag {
    if other != courier {
      shop.timetables.get(other) == (old shop).timetables.get(other)
    }
  }

  var timetable = shop.timetable_of(courier)
  if not days.is_empty() { timetable.days = Set.of(days) }
  if options.at is some(at) { timetable.at = at }
  if options.share is some(share) { timetable.share = share }
  shop.set_timetable(courier, timetable)
  timetable_text(courier, timetable)
}

pub fn cancel_call(edit shop: Shop, courier: Tag, day: Date, options: NoVanOptions) -> Text {
  claim succeeds == (old shop).couriers.has(courier)
  claim shop.parcels == old shop.parcels

  // Only that van's call on that day changes.
  claim if succeeds {
    was = (old shop).timetable_of(courier)
    now = shop.timetable_of(courier)
    now == Timetable { ..was, canceled: now.canceled } and every other: Date {
      now.canceled.has(other)
        == if other == day { not options.undo } else { was.canceled.has(other) }
    }
  }

  claim every other: Tag {
    if other != courier {
      shop.timetables.get(other) == (old shop).timetables.get(other)
    }
  }

  var timetable = shop.timetable_of(courier)
  if options.undo { _ = timetable.canceled.swap_remove(day) } else { timetable.canceled.add(day) }
  shop.set_timetable(courier, timetable)
  if options.undo {
    "Usual {courier} van on {day_text(day)}.\n"
  } else {
    canceled_text(courier, day)
  }
}

pub fn set_hours(edit shop: Shop, opens: Time, closes: Time) -> Text {
  claim succeeds == (opens.minutes < closes.minutes)
  claim shop.parcels == old shop.parcels
  claim if succeeds { shop.opening_hours() == Hours { opens, closes } }

  if closes.minutes <= opens.minutes { fail Refusal.closes_first }
  shop.set_hours(Hours { opens, closes })
  hours_text(shop.opening_hours())
}
