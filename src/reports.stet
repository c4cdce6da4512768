// What the shopkeeper can look up or print. Nothing here changes the shop.
import time { Date }
import unicode
import ./dates { day_text }
import ./names/comparing { look_alike }
import ./names/reading { key_of }
import ./names/searching { has_parts }
import ./parcels { Parcel, load }
import ./shop { Shop }
import ./wording {
  canceled_text, hours_text, place_text, terms_text, timetable_text, weekdays_text,
}

pub fn status(shop: Shop, today: Date) -> Text {
  var shelves: List<List<Text>> = [["Shelf", "Up to", "Parcels", "Spaces used"]]
  for name, shelf in shop.shelves {
    count = shop.parcels.count(parcel => parcel.is_on(name))
    shelves.push([
      "{name}",
      "{shelf.largest}",
      "{count}",
      "{load(shop.parcels, name)} of {shelf.room}",
    ])
  }

  var couriers: List<List<Text>> = [["Courier", "Holds for"]]
  for name, terms in shop.couriers { couriers.push(["{name}", terms_text(terms)]) }

  sections = [
    unicode.format_table(shelves, [:left, :left, :right, :right]),
    unicode.format_table(couriers, []),
    vans(shop, today),
    hours_text(shop.opening_hours()) + closed_days(shop, today),
    totals(shop),
  ]
  sections.filter(section => not section.is_empty()).join("\n")
}

fn vans(shop: Shop, today: Date) -> Text {
  var text = ""
  for courier, _ in shop.couriers {
    timetable = shop.timetable_of(courier)
    text.add(timetable_text(courier, timetable))
    for day in timetable.canceled.keys().sorted() {
      if day >= today { text.add(canceled_text(courier, day)) }
    }
  }

  text
}

fn closed_days(shop: Shop, today: Date) -> Text {
  to_come = shop.calendar.closed_days.keys().filter(day => day >= today).sorted()
  weekdays_text(shop.calendar.closed_weekdays)
    + to_come.map(day => "Closed on {day_text(day)}.\n").join("")
}

fn totals(shop: Shop) -> Text {
  var shelved = 0, overflow = 0, collected = 0, returned = 0
  for parcel in shop.parcels {
    match parcel.place {
      :shelf(_) => shelved += 1
      :overflow => overflow += 1
      :collected(_) => collected += 1
      :returned(_) => returned += 1
    }
  }

  "Received {shop.parcels.size}: {shelved} on shelves, {overflow} in overflow, "
    + "{collected} collected, {returned} returned.\n"
}

// How long a parcel that has left is still found by a name or by part of its code.
const recent_days = 30

// Lists the parcels that match, with those in the shop first, and then any under a similar name.
pub fn find(shop: Shop, query: Str, today: Date) -> Text {
  code = unicode.upper(query)
  name = key_of(query)
  var held = List<List<Text>>(), gone = List<List<Text>>(), similar = List<List<Text>>()
  for parcel in shop.parcels {
    is_old = parcel.left_on() is some(day) and time.days_between(day, today) > recent_days
    if is_old and parcel.details.code.capitals != code { continue }
    customer = parcel.customer_key()
    if parcel.details.code.capitals.contains(code) or has_parts(customer, name) {
      edit rows = if parcel.is_held() { held } else { gone }
      rows.push(whereabouts(parcel, today))
    } else if parcel.is_held() and look_alike(customer, name) {
      similar.push(whereabouts(parcel, today))
    }
  }

  var found = unicode.format_table(held + gone, [])
  if found.is_empty() { found = "Nothing matches {query}.\n" }
  if not similar.is_empty() {
    found.add("Similar names:\n{unicode.format_table(similar, [])}")
  }

  found
}

fn whereabouts(parcel: Parcel, today: Date) -> List<Text> {
  details = parcel.details
  var row: List<Text> = [
    place_text(parcel.place),
    "{details.customer}",
    "{details.code}",
    "{details.courier}",
    "{details.size}",
  ]
  if parcel.is_due_back(today) {
    row.push("due back, last day was {day_text(parcel.last_day)}")
  } else if parcel.is_held() {
    row.push("until {day_text(parcel.last_day)}")
  }

  row
}
