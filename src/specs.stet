// The terms that the claims of several modules share. None of this is built into the program. It
// restates what the code does on purpose, so that one slip can't change both.
import time { Date }
import ./calendar { Calendar }
import ./parcels { Parcel, Place, codes_are_distinct }
import ./shop { Shop }
import ./typed { Tag }

// One parcel has gone to this place, and nothing else about any parcel has changed.
pub spec fn is_moved(was: [Parcel], now: [Parcel], at: Int, place: Place) -> Bool {
  0 <= at < was.size and now == was.with_item_at(at, Parcel { ..was[at], place })
}

// Only the parcel at this position may have changed.
pub spec fn others_are_unchanged(was: [Parcel], now: [Parcel], at: Int) -> Bool {
  now.size == was.size and every other, parcel in was {
    if other != at { now[other] == parcel }
  }
}

// The parcels in the shop that had these codes have gone to this place, and nothing else has
// changed.
pub spec fn named_are_moved(was: [Parcel], now: [Parcel], codes: [Tag], place: Place) -> Bool {
  if not codes_are_distinct(was) { return true }  // Storage refuses such a shop.
  now.size == was.size and every at, parcel in was {
    if parcel.is_held() and codes.has(parcel.details.code) {
      now[at] == Parcel { ..parcel, place }
    } else {
      now[at] == parcel
    }
  }
}

// The parcel has gone from overflow to a shelf.
pub spec fn is_shelved(was: Parcel, now: Parcel) -> Bool {
  was.place is :overflow and now.place is :shelf(_) and now == Parcel { ..was, place: now.place }
}

// This parcel has left, and no other with its code left on a later day, or was entered after it and
// left on the same day.
pub spec fn is_last_to_leave(code: Tag, parcels: [Parcel], at: Int) -> Bool {
  0 <= at < parcels.size
    and parcels[at].details.code == code
    and parcels[at].place is :collected(day) | :returned(day)
    and every other, parcel in parcels {
      if parcel.details.code == code and parcel.place is :collected(left) | :returned(left) {
        left < day or (left == day and other <= at)
      }
    }
}

// Only its last day has changed, and by no more than the customer is owed.
pub spec fn is_recounted(was: Parcel, now: Parcel, calendar: Calendar) -> Bool {
  now == Parcel { ..was, last_day: now.last_day } and is_first_fair_day(now.last_day, was, calendar)
}

// It's the first day, from the one that was promised, that gives the customer the whole period.
pub spec fn is_first_fair_day(day: Date, parcel: Parcel, calendar: Calendar) -> Bool {
  day >= parcel.last_day
    and parcel.terms.is_fair(calendar, parcel.arrived, day)
    and every earlier: Date {
      if parcel.last_day <= earlier < day {
        not parcel.terms.is_fair(calendar, parcel.arrived, earlier)
      }
    }
}

// What storage.make asks of every entry. A function states it so that make's proof, which covers
// all the commands at once, doesn't have to follow that function's body.
pub spec fn keeps_the_rules(was: Shop, now: Shop) -> Bool {
  keeps_whole_periods(was, now)
    and (not codes_are_distinct(was.parcels) or codes_are_distinct(now.parcels))
    and (not all_have_a_courier(was) or all_have_a_courier(now))
}

// If every parcel in the shop had its whole period before a change, every one has it afterward.
pub spec fn keeps_whole_periods(was: Shop, now: Shop) -> Bool {
  not all_have_whole_period(was) or all_have_whole_period(now)
}

spec fn all_have_whole_period(shop: Shop) -> Bool {
  every parcel in shop.parcels {
    if parcel.is_held() { parcel.has_whole_period(shop.calendar) }
  }
}

// Every parcel in the shop belongs to a courier that's on the list.
pub spec fn all_have_a_courier(shop: Shop) -> Bool {
  every parcel in shop.parcels {
    if parcel.is_held() { shop.couriers.has(parcel.details.courier) }
  }
}

// This courier has no terms or timetable any more, and every other has what it had.
pub spec fn is_forgotten(was: Shop, now: Shop, courier: Tag) -> Bool {
  not now.couriers.has(courier) and not now.timetables.has(courier) and every other: Tag {
    if other != courier {
      now.couriers.get(other) == was.couriers.get(other)
        and now.timetables.get(other) == was.timetables.get(other)
    }
  }
}
