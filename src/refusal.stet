// Every reason to refuse an entry, and its words. A new reason is a new case here. A refusal saves
// nothing and exits with 1, while a wrong command line or a file that can't be used exits with 2.
import time { Date }
import ./dates { day_text }
import ./typed { Tag }

pub type Refusal =
  | unknown_shelf(Tag)
  | unknown_courier(Tag)
  | shelf_named_overflow
  | shelf_in_use(Tag)
  | courier_in_use(courier: Tag, code: Tag, last_day: Date)
  | no_room(shelf: Tag, code: Tag)
  | already_here(Tag)
  | not_here(Tag)
  | before_arrival(code: Tag, arrived: Date)
  | wrong_van(code: Tag, courier: Tag)
  | not_due(code: Tag, last_day: Date)
  | never_received(Tag)
  | promised_longer(code: Tag, last_day: Date)
  | backwards
  | not_closed
  | never_open
  | closes_first
  | not_yet
  | off_calendar
  | too_long
  | long_delay
  | long_ago

pub fn Refusal.message(self) -> Text {
  match self {
    :unknown_shelf(name) => "there's no shelf {name}"
    :unknown_courier(name) => "there's no courier {name}"
    :shelf_named_overflow => "a shelf can't be called overflow"
    :shelf_in_use(name) => "shelf {name} has parcels that would no longer fit, so move them first"
    :courier_in_use(courier, code, last_day) => "{courier} can't be removed yet: "
      + "{code} can be collected until the end of {day_text(last_day)}"
    :no_room(shelf, code) => "{code} doesn't fit on shelf {shelf}"
    :already_here(code) => "{code} is already in the shop"
    :not_here(code) => "there's no parcel {code} in the shop"
    :before_arrival(code, arrived) => "{code} didn't arrive until {day_text(arrived)}"
    :never_received(code) => "no parcel {code} was ever received"
    :promised_longer(code, last_day) => "{code} is already promised until {day_text(last_day)}"
    :wrong_van(code, courier) => "{code} belongs to {courier}"
    :not_due(code, last_day) => "{code} can be collected until the end of {day_text(last_day)}"
    :backwards => "the last day is before the first"
    :not_closed => "no closure was entered for then; closed-weekly sets the weekly ones"

    // ClosedWeekdays and Hours repeat these two for a file that was edited by hand, since a `where`
    // can't take its message from elsewhere. A test in saved_file.tests keeps them the same.
    :never_open => "the shop has to open on some day of the week"
    :closes_first => "closing has to be after opening"

    :not_yet => "--on can't be later than today"
    :off_calendar => "that would need a day after the year 9999"

    // These are the reasons for `refuse_if_long`.
    :too_long => "that's more than 31 days, so add --long if it's right"
    :long_delay => "that puts off a last day by more than 31 days, so add --long if it's right"
    :long_ago => "that's more than 31 days before the latest arrival, so add --long if it's right"
  }
}

// Neither a promise nor an arrival can be taken back, so a slip of more days would be costly.
const longest_unconfirmed_days = 31

// Refuses an entry that spans too many days, for this reason, unless --long has confirmed it.
pub fn refuse_if_long(days: Int, is_confirmed: Bool, reason: Refusal) {
  if days > longest_unconfirmed_days and not is_confirmed { fail reason }
}
