// What the shopkeeper can look up or print. Nothing here changes the shop.
import time { Date }
import unicode
import ./parcels { load }
import ./shop { Shop }
import ./wording { day_text, terms_text, weekdays_text }

pub fn status(shop: Shop, today: Date) -> Text {
  var shelves: List<List<Text>> = [["Shelf", "Up to", "Parcels", "Spaces used"]]
  for name, shelf in shop.shelves {
    count = shop.parcels.count(parcel => parcel.is_on(name))
    shelves.push([
      "{name}",
      "{shelf.largest}",
      "{count}",
      "{load(shop.parcels, name)} of {shelf.room}",
    ])
  }

  var couriers: List<List<Text>> = [["Courier", "Holds for"]]
  for name, terms in shop.couriers { couriers.push(["{name}", terms_text(terms)]) }

  [
    unicode.format_table(shelves, [:left, :left, :right, :right]),
    unicode.format_table(couriers, []),
    closed_days(shop, today),
    totals(shop),
  ].join("\n")
}

fn closed_days(shop: Shop, today: Date) -> Text {
  to_come = shop.calendar.closed_days.keys().filter(day => day >= today).sorted()
  weekdays_text(shop.calendar.closed_weekdays)
    + to_come.map(day => "Closed on {day_text(day)}.\n").join("")
}

fn totals(shop: Shop) -> Text {
  var shelved = 0, overflow = 0, collected = 0, returned = 0
  for parcel in shop.parcels {
    match parcel.place {
      :shelf(_) => shelved += 1
      :overflow => overflow += 1
      :collected(_) => collected += 1
      :returned(_) => returned += 1
    }
  }

  "Received {shop.parcels.size}: {shelved} on shelves, {overflow} in overflow, "
    + "{collected} collected, {returned} returned.\n"
}
