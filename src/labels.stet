// Labels to print, cut out and stick on.
import unicode
import ./parcels { Parcel }
import ./wording { day_text, place_text }

pub fn for_parcel(parcel: Parcel) -> Text {
  details = parcel.details
  boxed(unicode.upper(place_text(parcel.place)), [
    "{details.customer}",
    "{details.code}, {details.courier}, {details.size}",
    "Collect by {day_text(parcel.last_day)}",
  ])
}

fn boxed(title: Str, lines: [Text]) -> Text {
  var width = unicode.display_width(title)
  for line in lines { width = max(width, unicode.display_width(line)) }

  edge = "+{"-".repeat(width + 2)}+\n"
  body = lines.map(line => "| {unicode.pad_end(line, width)} |\n").join("")
  "{edge}| {unicode.pad_end(title, width)} |\n{edge}{body}{edge}"
}
