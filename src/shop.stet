// The shop's record. Only the methods here can change it, and each has to keep its rules.
import json { Json }
import time { Date }
import ./calendar { Calendar }
import ./holding { Terms, more_days_later }
import ./parcels {
  Details, Parcel, ParcelSize, Place, Shelf, codes_are_distinct, load, names_overflow,
}
import ./refusal { Refusal }
import ./specs {
  all_have_a_courier, is_first_fair_day, is_forgotten, is_last_to_leave, is_moved, is_recounted,
  keeps_whole_periods, others_are_unchanged,
}
import ./timetable { Hours, Timetable }
import ./typed { Tag }

pub type Shop {
  pub readonly shelves: Map<Tag, Shelf> = Map(),
  pub readonly couriers: Map<Tag, Terms> = Map(),
  pub readonly calendar: Calendar = Calendar {},
  pub readonly hours: Hours? = none,  // until they're set
  // Only the timetables that have been set. The other couriers have the default one.
  pub readonly timetables: Map<Tag, Timetable> = Map(),
  // Every parcel ever received, in the order it was entered. Its position stands for it.
  pub readonly parcels: List<Parcel> = [],
}
  // A shelved parcel is on a shelf that exists, and isn't too big for it.
  claim every parcel in @parcels {
    if parcel.place is :shelf(name) {
      @shelves.get(name) is some(shelf) and parcel.details.size.spaces <= shelf.largest.spaces
    }
  },
    "a parcel is on a shelf that's missing or too small"

  // No shelf is given more than it holds.
  // allow(slow-guard): it makes one pass for each shelf, and a shop has few.
  claim every name, shelf in @shelves {
    @parcels.sum(parcel => if parcel.place is :shelf(on) and on == name {
      parcel.details.size.spaces
    } else {
      0
    }) <= shelf.room
  },
    "a shelf has more than it holds"

  // No parcel went back to its van before its last day had ended.
  claim every parcel in @parcels {
    if parcel.place is :returned(day) { day > parcel.last_day }
  },
    "a parcel was returned before its last day had ended"

  // No parcel is ever dropped from the record, and no last day is brought forward.
  claim every method {
    @parcels.size >= old @parcels.size and every at, was in old @parcels {
      @parcels[at].arrived == was.arrived and @parcels[at].last_day >= was.last_day
    }
  }

  // No change leaves two parcels in the shop with one code. Storage refuses a file that has two.
  claim every method {
    if codes_are_distinct(old @parcels) { codes_are_distinct(@parcels) }
  }

  // Every parcel in the shop has its whole holding period, after any change that goes through.
  claim every method {
    if succeeds { keeps_whole_periods(old self, self) }
  }

  // Every parcel in the shop has a van to go back in, since its courier is on the list.
  claim every method {
    if all_have_a_courier(old self) { all_have_a_courier(self) }
  }

  // Only a correction changes what a parcel is, or the terms that it arrived under.
  claim every method except [correct] {
    every at, was in old @parcels {
      @parcels[at].details == was.details and @parcels[at].terms == was.terms
    }
  }

  // The record of a parcel that has left is final, unless it's put back.
  claim every method except [put_back] {
    every at, was in old @parcels {
      if not was.is_held() { @parcels[at] == was }
    }
  }

  // Each of the shop's settings is changed only by the methods for it.
  claim every method except [set_shelf, remove_shelf] { identical(@shelves, old @shelves) }
  claim every method except [set_courier, remove_courier] { identical(@couriers, old @couriers) }
  claim every method except [set_calendar] { identical(@calendar, old @calendar) }
  claim every method except [set_hours] { @hours == old @hours }
  claim every method except [set_timetable, remove_courier] {
    identical(@timetables, old @timetables)
  }

pub Shop is Json { is_saved = true }

pub fn Shop.new() -> Shop { Shop {} }

// Adds a shelf, or changes one if what's on it would still fit.
pub fn Shop.set_shelf(edit self, name: Tag, shelf: Shelf) {
  claim @parcels == old @parcels

  if names_overflow(name) { fail Refusal.shelf_named_overflow }
  if load(@parcels, name) > shelf.room
      or @parcels.any(parcel => parcel.is_on(name) and not shelf.takes(parcel.details.size)) {
    fail Refusal.shelf_in_use(name)
  }

  @shelves[name] = shelf
}

pub fn Shop.remove_shelf(edit self, name: Tag) {
  claim @parcels == old @parcels

  if not @shelves.has(name) { fail Refusal.unknown_shelf(name) }
  if @parcels.any(parcel => parcel.is_on(name)) { fail Refusal.shelf_in_use(name) }
  @shelves.retain((other, _) => other != name)
}

// Adds a courier, or changes its terms for the parcels that arrive from now on.
pub fn Shop.set_courier(edit self, name: Tag, terms: Terms) {
  claim @parcels == old @parcels and @couriers.get(name) == terms

  @couriers[name] = terms
}

// Forgets a courier that has no parcel in the shop. Those that have left stay on record.
pub fn Shop.remove_courier(edit self, name: Tag) {
  claim @parcels == old @parcels
  claim succeeds
    == ((old @couriers).has(name)
      and not any parcel in @parcels { parcel.is_held() and parcel.details.courier == name })

  claim if succeeds { is_forgotten(old self, self, name) }

  @check_courier_is_known(name)
  held = @parcels.filter(parcel => parcel.is_held() and parcel.details.courier == name)
  if held.max_by(parcel => parcel.last_day) is some(longest) {
    fail Refusal.courier_in_use(name, longest.details.code, longest.last_day)
  }

  @couriers.retain((other, _) => other != name)
  @timetables.retain((other, _) => other != name)
}

pub fn Shop.check_courier_is_known(self, courier: Tag) {
  if not @couriers.has(courier) { fail Refusal.unknown_courier(courier) }
}

fn Shop.terms_of(self, courier: Tag) -> Terms {
  @couriers.get(courier) else fail Refusal.unknown_courier(courier)
}

pub fn Shop.timetable_of(self, courier: Tag) -> Timetable {
  @timetables.get(courier) else Timetable {}
}

pub fn Shop.van_calls(self, courier: Tag, day: Date) -> Bool {
  claim result == @timetable_of(courier).calls_on(@calendar, day)

  @timetable_of(courier).calls_on(@calendar, day)
}

pub fn Shop.set_timetable(edit self, courier: Tag, timetable: Timetable) {
  claim identical(self, Shop { ..old self, timetables: @timetables })

  @check_courier_is_known(courier)
  @timetables[courier] = timetable
}

pub fn Shop.opening_hours(self) -> Hours { @hours else Hours {} }

pub fn Shop.set_hours(edit self, hours: Hours) {
  claim identical(self, Shop { ..old self, hours })

  @hours = hours
}

// Changes the closed days, and counts the period of each parcel in the shop again.
pub fn Shop.set_calendar(edit self, take calendar: Calendar) {
  claim if succeeds {
    identical(@calendar, old calendar)
      and @parcels.size == old @parcels.size
      and every at, was in old @parcels {
        if was.is_held() { is_recounted(was, @parcels[at], @calendar) }
      }
  }

  for edit parcel in @parcels {
    if parcel.is_held() { parcel.last_day = recounted(parcel, calendar) }
  }

  @calendar = calendar
}

// The last day under this calendar, or the one already promised if that's later. A promised day
// that has since been closed gives way to the next open one.
fn recounted(parcel: Parcel, calendar: Calendar) -> Date {
  claim if succeeds { is_first_fair_day(result, parcel, calendar) }

  end = parcel.terms.last_day(calendar, parcel.arrived)
  last_day = calendar.first_open_from(max(parcel.last_day, end))
  proof more_days_later(parcel.terms, calendar, parcel.arrived, end, last_day)
  last_day
}

pub fn Shop.has_room(self, name: Tag, size: ParcelSize) -> Bool {
  // The shelving claims rest on this, so it's stated without the helpers that the code uses.
  claim result
    == (@shelves.get(name) is some(shelf)
      and size.spaces <= shelf.largest.spaces
      and @parcels.sum(parcel => if parcel.place == :shelf(name) {
        parcel.details.size.spaces
      } else {
        0
      }) + size.spaces <= shelf.room)

  @shelves.get(name) is some(shelf)
    and shelf.takes(size)
    and load(@parcels, name) + size.spaces <= shelf.room
}

// Returns the position of the parcel in the shop that has this code.
pub fn Shop.find_held(self, code: Tag) -> Size {
  claim if succeeds {
    result < @parcels.size and @parcels[result].is_held() and @parcels[result].details.code == code
  }

  @parcels.find_where(parcel => parcel.is_held() and parcel.details.code == code)
    else fail Refusal.not_here(code)
}

// A code may be used again, but only once its earlier parcel has left.
fn Shop.check_code_is_free(self, code: Tag) {
  if @parcels.any(parcel => parcel.is_held() and parcel.details.code == code) {
    fail Refusal.already_here(code)
  }
}

// Records a parcel, which is in overflow until it's moved to a shelf, and returns its position.
pub fn Shop.receive(edit self, details: Details, today: Date) -> Size {
  claim if succeeds {
    result == old @parcels.size
      and @parcels.size == result + 1
      and @parcels[..result] == old @parcels
      and @parcels[result].details == details
      and @parcels[result].place == :overflow
  }

  // It's promised the last day that its own courier's terms give.
  claim if succeeds {
    @couriers.get(details.courier) is some(terms)
      and @parcels[result].terms == terms
      and @parcels[result].arrived == today
      and @parcels[result].last_day == terms.last_day(@calendar, today)
  }

  claim if fails { fails :unknown_courier(_) | :already_here(_) | :off_calendar }

  terms = @terms_of(details.courier)
  @check_code_is_free(details.code)
  last_day = terms.last_day(@calendar, today)
  @parcels.push(Parcel { details, arrived: today, terms, last_day, place: :overflow })
  @parcels.size - 1
}

pub fn Shop.move_to_shelf(edit self, at: Size, name: Tag) {
  require at < @parcels.size and @parcels[at].is_held()
  claim if (old self).has_room(name, (old @parcels)[at].details.size) { succeeds }
  claim if succeeds { is_moved(old @parcels, @parcels, at, :shelf(name)) }

  parcel = @parcels[at]
  if parcel.is_on(name) { return }
  if not @shelves.has(name) { fail Refusal.unknown_shelf(name) }
  if not @has_room(name, parcel.details.size) { fail Refusal.no_room(name, parcel.details.code) }

  @parcels[at].place = :shelf(name)
}

pub fn Shop.move_to_overflow(edit self, at: Size) {
  require at < @parcels.size and @parcels[at].is_held()
  claim is_moved(old @parcels, @parcels, at, :overflow)

  @parcels[at].place = :overflow
}

// A customer may collect a parcel for as long as it's in the shop, even after its last day.
pub fn Shop.collect(edit self, at: Size, today: Date) {
  require at < @parcels.size and @parcels[at].is_held()
  claim succeeds == (today >= (old @parcels)[at].arrived)
  claim if succeeds { is_moved(old @parcels, @parcels, at, :collected(today)) }

  parcel = @parcels[at]
  if today < parcel.arrived {
    fail Refusal.before_arrival(parcel.details.code, parcel.arrived)
  }

  @parcels[at].place = :collected(today)
}

pub fn Shop.send_back(edit self, at: Size, van: Tag, today: Date) {
  require at < @parcels.size and @parcels[at].is_held()
  claim succeeds
    == (van == (old @parcels)[at].details.courier and today > (old @parcels)[at].last_day)
  claim if succeeds { is_moved(old @parcels, @parcels, at, :returned(today)) }

  parcel = @parcels[at]
  Details { code, courier, .. } = parcel.details
  if courier != van { fail Refusal.wrong_van(code, courier) }
  if not parcel.is_due_back(today) { fail Refusal.not_due(code, parcel.last_day) }
  @parcels[at].place = :returned(today)
}

// Brings the parcel with this code that left last back into overflow, and returns its position.
pub fn Shop.put_back(edit self, code: Tag) -> Size {
  claim if succeeds { is_last_to_leave(code, old @parcels, result) }
  claim if succeeds {
    others_are_unchanged(old @parcels, @parcels, result)
      and is_recounted(
        Parcel { ..(old @parcels)[result], place: :overflow },
        @parcels[result],
        @calendar,
      )
  }

  @check_code_is_free(code)
  at = last_to_leave(code, @parcels) else fail Refusal.never_received(code)
  @check_courier_is_known(@parcels[at].details.courier)
  last_day = recounted(@parcels[at], @calendar)
  @parcels[at] = Parcel { ..@parcels[at], last_day, place: :overflow }
  at
}

// Only the day of leaving is on record, so a tie goes to the parcel whose arrival was entered last.
fn last_to_leave(code: Tag, parcels: [Parcel]) -> Size? {
  claim if result is some(at) { is_last_to_leave(code, parcels, at) }

  departures =
    parcels.filter_map(parcel => if parcel.details.code == code { parcel.left_on() } else { none })
  latest = try departures.max()
  try parcels.find_last_where(parcel => parcel.details.code == code and parcel.left_on() == latest)
}

// The parcel has to be in overflow, since its new size may not fit on its shelf.
pub fn Shop.correct(edit self, at: Size, details: Details) {
  require at < @parcels.size and @parcels[at].place == :overflow
  claim others_are_unchanged(old @parcels, @parcels, at)
  claim if succeeds {
    is_recounted(relabeled((old @parcels)[at], details, @couriers), @parcels[at], @calendar)
  }

  was = @parcels[at]
  if details.code != was.details.code { @check_code_is_free(details.code) }
  terms = if details.courier == was.details.courier {
    was.terms
  } else {
    @terms_of(details.courier)
  }

  corrected = Parcel { ..was, details, terms }
  @parcels[at] = Parcel { ..corrected, last_day: recounted(corrected, @calendar) }
}

// A parcel keeps the terms that it arrived under, unless it turns out to be another courier's.
spec fn relabeled(was: Parcel, details: Details, couriers: Map<Tag, Terms>) -> Parcel {
  if details.courier != was.details.courier and couriers.get(details.courier) is some(terms) {
    Parcel { ..was, details, terms }
  } else {
    Parcel { ..was, details }
  }
}

// Promises a later last day, or the next open day after it.
pub fn Shop.extend(edit self, at: Size, until: Date) {
  require at < @parcels.size and @parcels[at].is_held()
  claim others_are_unchanged(old @parcels, @parcels, at)
  claim @parcels[at] == Parcel { ..(old @parcels)[at], last_day: @parcels[at].last_day }
  claim if succeeds and (old @parcels)[at].has_whole_period(@calendar) {
    @parcels[at].has_whole_period(@calendar)
  }

  claim if succeeds {
    @parcels[at].last_day >= until
      and @calendar.is_open(@parcels[at].last_day)
      and every day: Date {
        if until <= day < @parcels[at].last_day { not @calendar.is_open(day) }
      }
  }

  claim if fails :promised_longer(_, quoted) {
    quoted == (old @parcels)[at].last_day and until < quoted
  }

  parcel = @parcels[at]
  if until < parcel.last_day {
    fail Refusal.promised_longer(parcel.details.code, parcel.last_day)
  }

  last_day = @calendar.first_open_from(until)
  proof if parcel.arrived <= parcel.last_day {
    more_days_later(parcel.terms, @calendar, parcel.arrived, parcel.last_day, last_day)
  }

  @parcels[at].last_day = last_day
}
