// The commands that mend a wrong entry. Each returns the parcel's new label.
import cli
import time { Date }
import ./closures { Mistake, longest_unconfirmed_days }
import ./counter { label_with_notes }
import ./parcels { Details, ParcelSize }
import ./shelving
import ./shop { Shop }
import ./typed { Name, Tag }

pub data Corrections {
  code: Tag?,         // the right tracking code
  courier: Tag?,      // the right courier
  name: Name?,        // the right customer
  size: ParcelSize?,  // the right size
  until: Date?,       // a later last day, such as one that the courier has agreed to
  long: Bool,         // confirm holding it for more than 31 extra days
}
  where code is not none
      or courier is not none
      or name is not none
      or size is not none
      or until is not none, "say what to correct"

pub Corrections is cli.Cli { size as "--size", until as "--until DATE" }

// The parcel stays where it is, unless it no longer fits there.
pub fn correct(edit shop: Shop, code: Tag, corrections: Corrections) -> Text {
  at = shop.find_held(code)
  was = shop.parcels[at]
  details = Details {
    code: corrections.code else code,
    courier: corrections.courier else was.details.courier,
    customer: corrections.name else was.details.customer,
    size: corrections.size else was.details.size,
  }

  shop.move_to_overflow(at)
  shop.correct(at, details)
  if corrections.until is some(day) {
    extra_days = time.days_between(shop.parcels[at].last_day, day)
    if extra_days > longest_unconfirmed_days and not corrections.long { fail Mistake.too_long }
    shop.extend(at, day)
  }

  if was.place is :shelf(name) {
    if shop.has_room(name, details.size) {
      shop.move_to_shelf(at, name)
    } else {
      shelving.shelve(edit shop, at)
    }
  }

  label_with_notes(shop, shop.parcels[at])
}

// Undoes a collection or a return. The parcel's space may have been taken, so it's shelved afresh.
pub fn put_back(edit shop: Shop, code: Tag) -> Text {
  at = shop.put_back(code)
  shelving.shelve(edit shop, at)
  label_with_notes(shop, shop.parcels[at])
}
