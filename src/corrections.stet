// The commands that mend a wrong entry. Each returns the parcel's new label.
import cli
import time { Date }
import ./counter { label_with_notes }
import ./parcels { Details, Parcel, ParcelSize }
import ./refusal { refuse_if_long }
import ./shelving
import ./shop { Shop }
import ./specs { is_last_to_leave, is_moved, is_recounted, keeps_the_rules, others_are_unchanged }
import ./typed { Name, Tag }

pub data Corrections {
  code: Tag?,         // the right tracking code
  courier: Tag?,      // the right courier
  name: Name?,        // the right customer
  size: ParcelSize?,  // the right size
  until: Date?,       // a later last day, such as one that the courier has agreed to
  long: Bool,         // confirm holding it for more than 31 extra days
}
  where code is not none
      or courier is not none
      or name is not none
      or size is not none
      or until is not none, "say what to correct"

pub Corrections is cli.Cli { size as "--size", until as "--until DATE" }

// The parcel stays where it is, unless it no longer fits there.
pub fn correct(edit shop: Shop, code: Tag, corrections: Corrections) -> Text {
  // Only the parcel with this code changes, and only in what was corrected.
  claim if succeeds and (old shop).find_held(code) returns at {
    others_are_unchanged(old shop.parcels, shop.parcels, at)
      and is_corrected((old shop.parcels)[at], shop.parcels[at], corrections, old shop)
  }

  // The record never moves a parcel that nobody has a reason to carry.
  claim if succeeds and (old shop).find_held(code) returns at {
    if still_fits(old shop, (old shop.parcels)[at], shop.parcels[at].details.size) {
      shop.parcels[at].place == (old shop.parcels)[at].place
    } else {
      shelving.is_well_placed(shop, at)
    }
  }

  // A promise can't be taken back, so a slip can't add more than 31 days to one.
  claim if succeeds and not corrections.long and (old shop).find_held(code) returns at {
    time.days_between((old shop.parcels)[at].last_day, shop.parcels[at].last_day) <= 31
  }

  // A day is refused as too early only if it is, and the refusal quotes the promise on record.
  claim if fails :promised_longer(_, quoted) and (old shop).find_held(code) returns at {
    quoted == (old shop.parcels)[at].last_day and corrections.until is some(day) and day < quoted
  }

  at = shop.find_held(code)
  was = shop.parcels[at]
  shop.move_to_overflow(at)
  prove if was.place is :shelf(name) {
    shop.has_room(name, was.details.size)
      and every size: ParcelSize { shop.has_room(name, size) == still_fits(old shop, was, size) }
  }

  amend(edit shop, at, corrections)
  if was.place is :shelf(name) { reshelve(edit shop, at, name) }
  label_with_notes(shop, shop.parcels[at])
}

// Makes the corrections to a parcel that's in overflow.
fn amend(edit shop: Shop, at: Size, corrections: Corrections) {
  require at < shop.parcels.size and shop.parcels[at].place == :overflow
  claim if succeeds {
    others_are_unchanged(old shop.parcels, shop.parcels, at)
      and is_corrected((old shop.parcels)[at], shop.parcels[at], corrections, old shop)
      and shop.parcels[at].place == :overflow
  }

  claim if succeeds {
    every name: Tag {
      every size: ParcelSize { shop.has_room(name, size) == (old shop).has_room(name, size) }
    }
  }

  claim if succeeds and not corrections.long {
    time.days_between((old shop.parcels)[at].last_day, shop.parcels[at].last_day) <= 31
  }

  claim if fails :promised_longer(_, quoted) {
    quoted == (old shop.parcels)[at].last_day and corrections.until is some(day) and day < quoted
  }

  claim if succeeds { keeps_the_rules(old shop, shop) }

  was = shop.parcels[at]

  // This comes first, so that it's compared with the promise and not with a new courier's count.
  if corrections.until is some(day) { shop.extend(at, day) }
  shop.correct(at, Details {
    code: corrections.code else was.details.code,
    courier: corrections.courier else was.details.courier,
    customer: corrections.name else was.details.customer,
    size: corrections.size else was.details.size,
  })

  extra_days = time.days_between(was.last_day, shop.parcels[at].last_day)
  refuse_if_long(extra_days, corrections.long, :too_long)
}

// Moves a parcel from overflow back to this shelf, or to another if it doesn't fit there.
fn reshelve(edit shop: Shop, at: Size, name: Tag) {
  require at < shop.parcels.size and shop.parcels[at].place == :overflow
  claim never fails
  claim is_moved(old shop.parcels, shop.parcels, at, shop.parcels[at].place)
    and shop.parcels[at].is_held()
  claim if (old shop).has_room(name, (old shop.parcels)[at].details.size) {
    shop.parcels[at].place == :shelf(name)
  } else {
    shelving.is_well_placed(shop, at)
  }

  if shop.has_room(name, shop.parcels[at].details.size) {
    shop.move_to_shelf(at, name)
  } else {
    shelving.shelve(edit shop, at)
  }
}

spec fn is_corrected(was: Parcel, now: Parcel, corrections: Corrections, shop: Shop) -> Bool {
  now.details.code == (corrections.code else was.details.code)
    and now.details.courier == (corrections.courier else was.details.courier)
    and now.details.customer == (corrections.name else was.details.customer)
    and now.details.size == (corrections.size else was.details.size)
    and now.arrived == was.arrived
    and now.is_held()
    and now.last_day >= max(was.last_day, corrections.until else was.last_day)
    and now.has_whole_period(shop.calendar)
    and if now.details.courier == was.details.courier {
      now.terms == was.terms
    } else {
      shop.couriers.get(now.details.courier) == now.terms
    }
}

// Whether the parcel could stay where it is if it had this size. Overflow takes anything.
spec fn still_fits(shop: Shop, parcel: Parcel, size: ParcelSize) -> Bool {
  :shelf(name) = parcel.place else return true
  shop.shelves.get(name) is some(shelf)
    and size.spaces <= shelf.largest.spaces
    and shop.parcels.sum(other => if other.place == parcel.place {
      other.details.size.spaces
    } else {
      0
    })
        - parcel.details.size.spaces
        + size.spaces
      <= shelf.room
}

// Undoes a collection or a return. The parcel's space may have been taken, so it's shelved afresh.
pub fn put_back(edit shop: Shop, code: Tag) -> Text {
  claim if succeeds {
    any at, was in old shop.parcels {
      is_last_to_leave(code, old shop.parcels, at)
        and others_are_unchanged(old shop.parcels, shop.parcels, at)
        and is_recounted(
          Parcel { ..was, place: shop.parcels[at].place },
          shop.parcels[at],
          shop.calendar,
        )
        and shelving.is_well_placed(shop, at)
    }
  }

  at = shop.put_back(code)
  shelving.shelve(edit shop, at)
  label_with_notes(shop, shop.parcels[at])
}
