// Labels to print, cut out and stick on.
import unicode
import ./dates { day_text }
import ./names/comparing { is_same_customer, look_alike }
import ./parcels { Parcel, Place }
import ./refusal { Refusal }
import ./shop { Shop }
import ./typed { Tag }
import ./wording { place_text }

pub fn for_parcel(parcel: Parcel) -> Text {
  details = parcel.details
  boxed(unicode.upper(place_text(parcel.place)), [
    "{details.customer}",
    "{details.code}, {details.courier}, {details.size}",
    "Collect by {day_text(parcel.last_day)}",
  ])
}

// Returns the label for one shelf, or for all of them and for overflow if it's in use.
pub fn for_shelves(shop: Shop, only: Tag?) -> Text {
  if only is some(name) { return for_shelf(shop, name) }
  var all = shop.shelves.keys().map(name => for_shelf(shop, name))
  overflow = contents(shop, :overflow)
  if not overflow.is_empty() { all.push(boxed("OVERFLOW", overflow)) }
  if all.is_empty() { "There are no shelves yet.\n" } else { all.join("\n") }
}

fn for_shelf(shop: Shop, name: Tag) -> Text {
  shelf = shop.shelves.get(name) else fail Refusal.unknown_shelf(name)
  lines = contents(shop, :shelf(name))
  boxed("SHELF {name}, up to {shelf.largest}", if lines.is_empty() { ["empty"] } else { lines })
}

// One line for each parcel in this place, in order of customer.
fn contents(shop: Shop, place: Place) -> List<Text> {
  here = shop.parcels.filter(parcel => parcel.place == place)
  keys = here.map(parcel => parcel.customer_key())
  var rows = List<(List<Text>, List<Text>)>()
  for at, parcel in here {
    details = parcel.details
    var row: List<Text> = [
      "{details.customer}",
      "{details.code}",
      "{details.courier}",
      "{details.size}",
      "until {day_text(parcel.last_day)}",
    ]
    if keys.any(other => look_alike(other, keys[at])) { row.push("CHECK NAME") }

    // A customer's lines go where her first one does, however the others are written.
    first = keys[..at].first_where(other => is_same_customer(other, keys[at])) else keys[at]
    rows.push((first.as_written(), row))
  }

  table_text = unicode.format_table(rows.sorted().map(((_, row)) => row), [])
  table_text.lines().map(line => copy line)
}

fn boxed(title: Str, lines: [Text]) -> Text {
  var width = unicode.display_width(title)
  for line in lines { width = max(width, unicode.display_width(line)) }

  edge = "+{"-".repeat(width + 2)}+\n"
  body = lines.map(line => "| {unicode.pad_end(line, width)} |\n").join("")
  "{edge}| {unicode.pad_end(title, width)} |\n{edge}{body}{edge}"
}
