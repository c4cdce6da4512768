// Parcels and shelves, and how much room the one takes on the other.
import time { Date }
import ./calendar { Calendar }
import ./holding { Terms }
import ./names/reading { NameKey }
import ./typed { Name, Tag }

pub table ParcelSize | spaces: Spaces {
  small              | 1
  medium             | 2
  large              | 4
}

type Spaces = Int where 1 <= it <= 4

// How many small parcels a shelf holds.
pub type Room = Int where 1 <= it <= 10_000

pub data Shelf { room: Room, largest: ParcelSize }

pub fn Shelf.takes(self, size: ParcelSize) -> Bool { size.spaces <= @largest.spaces }

// A parcel has one place, so it can't be in two, or in none.
pub type Place = shelf(Tag) | overflow | collected(Date) | returned(Date)

// Overflow can be named wherever a parcel is moved, so no shelf may take its name.
pub fn names_overflow(name: Tag) -> Bool { name.capitals == "OVERFLOW" }

// What the shopkeeper reads off a parcel.
pub data Details { code: Tag, courier: Tag, customer: Name, size: ParcelSize }

pub data Parcel {
  details: Details,
  arrived: Date,
  terms: Terms,    // as they stood when it arrived
  last_day: Date,  // the last collection day promised to its customer
  place: Place,
}

pub fn Parcel.customer_key(self) -> NameKey { @details.customer.key() }

// Whether it's still in the shop.
pub fn Parcel.is_held(self) -> Bool {
  // Many claims rest on this, so it's stated from the other side too.
  claim result == (@place is not :collected(_) | :returned(_))

  @place is :shelf(_) | :overflow
}

// The day it was collected or returned.
pub fn Parcel.left_on(self) -> Date? {
  match @place {
    :collected(day) | :returned(day) => day
    :shelf(_) | :overflow => none
  }
}

pub fn Parcel.is_due_back(self, today: Date) -> Bool { @is_held() and today > @last_day }

// A parcel that's due back is about to leave, so it isn't worth moving out of overflow.
pub fn Parcel.waits_for_shelf(self, today: Date) -> Bool {
  @place is :overflow and not @is_due_back(today)
}

// Its customer has the whole holding period, and the shop is open on the last day.
pub spec fn Parcel.has_whole_period(self, calendar: Calendar) -> Bool {
  @terms.is_fair(calendar, @arrived, @last_day)
}

pub fn Parcel.is_on(self, shelf: Tag) -> Bool { @place is :shelf(name) and name == shelf }

// How many spaces the parcels take on this shelf.
pub fn load(parcels: [Parcel], shelf: Tag) -> Int {
  parcels.sum(parcel => if parcel.is_on(shelf) { parcel.details.size.spaces } else { 0 })
}

// No two parcels that are still in the shop share a code.
pub spec fn codes_are_distinct(parcels: [Parcel]) -> Bool {
  every a, first in parcels {
    every b, second in parcels {
      if a != b and first.is_held() and second.is_held() {
        first.details.code != second.details.code
      }
    }
  }
}

// Finds a code that two parcels in the shop share. Every command runs this, so it makes one pass.
pub fn shared_code(parcels: [Parcel]) -> Tag? {
  claim (result is none) == codes_are_distinct(parcels)

  var seen = Set<Tag>()
  for at, parcel in parcels {
    invariant every earlier in parcels[..at] {
      if earlier.is_held() { seen.has(earlier.details.code) }
    }

    invariant every code in seen {
      any earlier in parcels[..at] { earlier.is_held() and earlier.details.code == code }
    }

    if parcel.is_held() and not seen.add(parcel.details.code) { return parcel.details.code }
  }

  none
}
