// The commands for parcels that come and go over the counter. Each returns what to print.
import cli
import time { Date }
import ./labels
import ./names/comparing { is_same_customer }
import ./parcels { Details, Parcel, codes_are_distinct, names_overflow }
import ./refusal { refuse_if_long }
import ./shelving
import ./shop { Shop }
import ./specs { is_shelved, keeps_the_rules, named_are_moved }
import ./typed { Tag }
import ./wording { place_text }

pub data ArriveOptions {
  long: Bool,  // confirm a day that's more than 31 days before the latest arrival
}

pub ArriveOptions is cli.Cli

pub fn arrive(edit shop: Shop, details: Details, options: ArriveOptions, today: Date) -> Text {
  // The parcel is added as it was described, and no other is touched.
  claim if succeeds {
    shop.parcels.size == old shop.parcels.size + 1
      and shop.parcels[..old shop.parcels.size] == old shop.parcels
      and shop.parcels.last() is some(parcel)
      and parcel.details == details
      and parcel.arrived == today
      and shop.couriers.get(details.courier) == parcel.terms
      and parcel.has_whole_period(shop.calendar)
  }

  claim if succeeds { shelving.is_well_placed(shop, old shop.parcels.size) }

  // A slip in the date can't make a new parcel much older than any other, here or gone.
  claim if succeeds and not options.long {
    every parcel in old shop.parcels { time.days_between(today, parcel.arrived) <= 31 }
  }

  // It's taken for a slip only if a parcel on record came more than 31 days later.
  claim if fails :long_ago {
    not options.long
      and any parcel in old shop.parcels { time.days_between(today, parcel.arrived) > 31 }
  }

  // Otherwise it's refused only for an unknown courier or a code that's in use, or if its last day
  // would be after the year 9999.
  claim if fails {
    fails :long_ago | :unknown_courier(_) | :already_here(_) | :off_calendar
  }

  claim (fails :unknown_courier(_) | :already_here(_))
    == (not (old shop).couriers.has(details.courier) or any parcel in old shop.parcels {
      parcel.is_held() and parcel.details.code == details.code
    })

  latest = shop.parcels.max_by(parcel => parcel.arrived)?.arrived else today
  at = shop.receive(details, today)
  refuse_if_long(time.days_between(today, latest), options.long, :long_ago)
  shelving.shelve(edit shop, at)

  // Without this step, the claim that it is well placed needs a long search.
  prove at == old shop.parcels.size and shelving.is_well_placed(shop, at)
  label_with_notes(shop, shop.parcels[at])
}

pub fn label_with_notes(shop: Shop, parcel: Parcel) -> Text {
  labels.for_parcel(parcel) + lookalike_warning(shop, parcel) + customers_others(shop, [parcel])
}

fn lookalike_warning(shop: Shop, parcel: Parcel) -> Text {
  :shelf(shelf) = parcel.place else return ""
  others = shelving.lookalikes_on(shop.parcels, shelf, parcel.customer_key())
  others.map(other => "Take care: shelf {shelf} also has {other}.\n").join("")
}

// Lists what else is in the shop for these parcels' customers.
fn customers_others(shop: Shop, parcels: [Parcel]) -> Text {
  customers = parcels.map(parcel => parcel.customer_key())
  var lines = ""
  for other in shop.parcels {
    if not other.is_held() or parcels.has(other) { continue }
    Details { code, customer, .. } = other.details
    key = customer.key()
    if customers.any(served => is_same_customer(served, key)) {
      lines.add("{customer} also has {code} here ({place_text(other.place)}).\n")
    }
  }

  lines
}

pub fn collect(edit shop: Shop, codes: [Tag], today: Date) -> Text {
  claim if succeeds {
    named_are_moved(old shop.parcels, shop.parcels, codes, :collected(today))
  }

  claim if succeeds { keeps_the_rules(old shop, shop) }

  // It's refused just if a code isn't that of a parcel in the shop that had come by today.
  claim if codes_are_distinct(old shop.parcels) {
    succeeds == every code in codes { can_collect(old shop.parcels, code, today) }
  }

  var lines = "", collected = List<Parcel>()
  for done, code in codes {
    invariant named_are_moved(old shop.parcels, shop.parcels, codes[..done], :collected(today))

    if codes[..done].has(code) { continue }  // It was scanned twice.
    at = shop.find_held(code)
    parcel = shop.parcels[at]
    shop.collect(at, today)
    lines.add("{parcel.details.customer} collected {code} from {place_text(parcel.place)}.\n")
    collected.push(parcel)
  }

  lines + customers_others(shop, collected) + tidy_hint(shop, today)
}

spec fn can_collect(parcels: [Parcel], code: Tag, today: Date) -> Bool {
  any parcel in parcels {
    parcel.is_held() and parcel.details.code == code and parcel.arrived <= today
  }
}

pub fn move(edit shop: Shop, code: Tag, to: Tag) -> Text {
  claim if succeeds {
    named_are_moved(
      old shop.parcels,
      shop.parcels,
      [code],
      if names_overflow(to) { :overflow } else { :shelf(to) },
    )
  }

  at = shop.find_held(code)
  if names_overflow(to) { shop.move_to_overflow(at) } else { shop.move_to_shelf(at, to) }
  label_with_notes(shop, shop.parcels[at])
}

// This is a command of its own, so that a parcel only moves in the record when someone carries it.
pub fn tidy(edit shop: Shop, today: Date) -> Text {
  claim never fails
  claim only_waiting_have_moved(old shop.parcels, shop.parcels, today)

  // Nothing is left waiting while a shelf has room for it.
  claim every parcel in shop.parcels {
    if parcel.place == :overflow and parcel.last_day >= today {
      every name, _ in shop.shelves { not shop.has_room(name, parcel.details.size) }
    }
  }

  // Each shelf is chosen as it would be for an arrival.
  claim never uses Shop.move_to_shelf except [shelving.shelve]
  claim if succeeds { keeps_the_rules(old shop, shop) }

  var moves = ""
  for at in 0..shop.parcels.size {
    if not shop.parcels[at].waits_for_shelf(today) { continue }
    shelving.shelve(edit shop, at)
    parcel = shop.parcels[at]
    :shelf(shelf) = parcel.place else continue
    moves.add("Move {parcel.details.code} ({parcel.details.customer}) to shelf {shelf}.\n")
    moves.add(lookalike_warning(shop, parcel))
  }

  if moves.is_empty() { "Nothing to move.\n" } else { moves }
}

// Only parcels in overflow that aren't due back have changed, and only by going onto a shelf.
spec fn only_waiting_have_moved(was: [Parcel], now: [Parcel], today: Date) -> Bool {
  now.size == was.size and every at, parcel in was {
    now[at] == parcel or (parcel.last_day >= today and is_shelved(parcel, now[at]))
  }
}

pub fn tidy_hint(shop: Shop, today: Date) -> Text {
  can_move = shop.parcels.any(parcel => {
    parcel.waits_for_shelf(today)
      and shop.shelves.any((name, _) => shop.has_room(name, parcel.details.size))
  })

  if can_move {
    "There's shelf room for something in overflow: run `parcels tidy`.\n"
  } else {
    ""
  }
}
