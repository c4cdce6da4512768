// The commands for parcels that come and go over the counter. Each returns what to print.
import time { Date }
import ./labels
import ./names { key_of }
import ./parcels { Details, Parcel, named_have_left, names_overflow }
import ./shelving
import ./shop { Shop }
import ./typed { Tag }
import ./wording { place_text }

pub fn arrive(edit shop: Shop, details: Details, today: Date) -> Text {
  at = shop.receive(details, today)
  shelving.shelve(edit shop, at)
  label_with_notes(shop, shop.parcels[at])
}

pub fn label_with_notes(shop: Shop, parcel: Parcel) -> Text {
  labels.for_parcel(parcel) + lookalike_warning(shop, parcel) + customers_others(shop, [parcel])
}

fn lookalike_warning(shop: Shop, parcel: Parcel) -> Text {
  :shelf(shelf) = parcel.place else return ""
  others = shelving.lookalikes_on(shop, shelf, key_of(parcel.details.customer.spelling))
  others.map(other => "Take care: shelf {shelf} also has {other}.\n").join("")
}

// Lists what else is in the shop for these parcels' customers.
fn customers_others(shop: Shop, parcels: [Parcel]) -> Text {
  customers = Set.of(parcels.map(parcel => key_of(parcel.details.customer.spelling)))
  var lines = ""
  for other in shop.parcels {
    if not other.is_held() or parcels.has(other) { continue }
    Details { code, customer, .. } = other.details
    if customers.has(key_of(customer.spelling)) {
      lines.add("{customer} also has {code} here ({place_text(other.place)}).\n")
    }
  }

  lines
}

pub fn collect(edit shop: Shop, codes: [Tag], today: Date) -> Text {
  claim if succeeds {
    named_have_left(old shop.parcels, shop.parcels, codes, :collected(today))
  }

  var lines = "", collected = List<Parcel>()
  for done, code in codes {
    invariant named_have_left(old shop.parcels, shop.parcels, codes[..done], :collected(today))

    at = shop.find_held(code)
    parcel = shop.parcels[at]
    shop.collect(at, today)
    lines.add("{parcel.details.customer} collected {code} from {place_text(parcel.place)}.\n")
    collected.push(parcel)
  }

  lines + customers_others(shop, collected) + tidy_hint(shop, today)
}

pub fn move(edit shop: Shop, code: Tag, to: Tag) -> Text {
  at = shop.find_held(code)
  if names_overflow(to) { shop.move_to_overflow(at) } else { shop.move_to_shelf(at, to) }
  label_with_notes(shop, shop.parcels[at])
}

// This is a command of its own, so that a parcel only moves in the record when someone carries it.
pub fn tidy(edit shop: Shop, today: Date) -> Text {
  var moves = ""
  for at in 0..shop.parcels.size {
    if not shop.parcels[at].waits_for_shelf(today) { continue }
    shelving.shelve(edit shop, at)
    parcel = shop.parcels[at]
    :shelf(shelf) = parcel.place else continue
    moves.add("Move {parcel.details.code} ({parcel.details.customer}) to shelf {shelf}.\n")
    moves.add(lookalike_warning(shop, parcel))
  }

  if moves.is_empty() { "Nothing to move.\n" } else { moves }
}

pub fn tidy_hint(shop: Shop, today: Date) -> Text {
  can_move = shop.parcels.any(parcel => {
    parcel.waits_for_shelf(today)
      and shop.shelves.any((name, _) => shop.has_room(name, parcel.details.size))
  })

  if can_move {
    "There's shelf room for something in overflow: run `parcels tidy`.\n"
  } else {
    ""
  }
}
