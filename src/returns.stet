// The return pile for each courier's van.
import time { Date }
import unicode
import ./counter { tidy_hint }
import ./dates { day_text }
import ./parcels { Parcel, codes_are_distinct }
import ./shop { Shop }
import ./specs { is_forgotten, keeps_the_rules, named_are_moved }
import ./typed { Tag }
import ./wording { count_text, next_call_text, place_text }

// Returns the positions of the parcels that go back with this courier today.
fn pile(shop: Shop, courier: Tag, today: Date) -> List<Size> {
  // Nothing is listed before its last day has ended, or for the wrong van, or once it has left.
  claim every at in result {
    at < shop.parcels.size
      and shop.parcels[at].last_day < today
      and shop.parcels[at].details.courier == courier
      and shop.parcels[at].is_held()
  }

  // Nothing that's due is left off.
  claim every at, parcel in shop.parcels {
    if parcel.is_held() and parcel.details.courier == courier and parcel.last_day < today {
      result.has(at)
    }
  }

  // Nothing is listed twice.
  claim result.all_distinct(at => at)

  var due = List<Size>()
  for at, parcel in shop.parcels {
    // Positions only rise, which is why they're distinct.
    invariant due.all_distinct(listed => listed) and every listed in due { listed < at }

    if parcel.details.courier == courier and parcel.is_due_back(today) { due.push(at) }
  }

  due
}

// Lists the pile for one courier, or for each of them.
pub fn list_piles(shop: Shop, only: Tag?, today: Date) -> Text {
  claim before pile(_, _, day) { day == today }

  if only is some(courier) { return list_pile(shop, courier, today) }
  if shop.couriers.is_empty() { return "There are no couriers yet.\n" }
  shop.couriers.keys().map(courier => list_pile(shop, courier, today)).join("\n")
}

fn list_pile(shop: Shop, courier: Tag, today: Date) -> Text {
  shop.check_courier_is_known(courier)
  due = pile(shop, courier, today).map(at => shop.parcels[at])
  "{courier} van, {day_text(today)}: {count_text(due.size)} to return\n"
    + checklist(due, "[ ]")
    + if shop.van_calls(courier, today) { "" } else { next_call_text(shop, courier, today) }
}

// Records that the van took these parcels, or its whole pile if no codes are given.
pub fn hand_over(edit shop: Shop, courier: Tag, codes: [Tag], today: Date) -> Text {
  claim if codes.is_empty() and (old shop).couriers.has(courier) {
    succeeds and pile_has_left(old shop.parcels, shop.parcels, courier, today)
  }

  claim if succeeds and not codes.is_empty() {
    named_are_moved(old shop.parcels, shop.parcels, codes, :returned(today))
  }

  // It's refused just for an unknown courier, or a code that isn't on that courier's pile.
  claim if codes_are_distinct(old shop.parcels) {
    succeeds
      == ((old shop).couriers.has(courier)
        and every code in codes { is_on_pile(old shop.parcels, code, courier, today) })
  }

  shop.check_courier_is_known(courier)
  taken = if codes.is_empty() {
    send_pile(edit shop, courier, today)
  } else {
    send_named(edit shop, courier, codes, today)
  }

  "{courier} van, {day_text(today)}: {count_text(taken.size)} handed over\n"
    + checklist(taken, "[x]")
    + tidy_hint(shop, today)
}

// Records the van's last visit. A parcel that can still be collected isn't on the pile, so it stays
// in the shop, and the whole entry is refused.
pub fn remove_courier(edit shop: Shop, courier: Tag, today: Date) -> Text {
  // It's refused just for an unknown courier, or while a customer can still collect from it.
  claim succeeds
    == ((old shop).couriers.has(courier) and not any parcel in old shop.parcels {
      parcel.is_held() and parcel.details.courier == courier and parcel.last_day >= today
    })

  // Its pile goes back today, and no other parcel changes. By the claim above, that pile is all
  // that it had in the shop.
  claim if succeeds {
    pile_has_left(old shop.parcels, shop.parcels, courier, today)
  }

  claim if succeeds { is_forgotten(old shop, shop, courier) }

  // No customer who comes by the day that they were promised finds that their parcel has gone.
  claim every at, was in old shop.parcels {
    if was.last_day >= today { shop.parcels[at] == was }
  }

  last_visit = hand_over(edit shop, courier, [], today)
  shop.remove_courier(courier)
  "{last_visit}Courier {courier} is removed.\n"
}

// Just the courier's parcels that were past their last day have gone, and nothing else has changed.
spec fn pile_has_left(was: [Parcel], now: [Parcel], courier: Tag, today: Date) -> Bool {
  now.size == was.size and every at, parcel in was {
    if parcel.is_held() and parcel.details.courier == courier and parcel.last_day < today {
      now[at] == Parcel { ..parcel, place: :returned(today) }
    } else {
      now[at] == parcel
    }
  }
}

spec fn is_on_pile(parcels: [Parcel], code: Tag, courier: Tag, today: Date) -> Bool {
  any parcel in parcels {
    parcel.is_held()
      and parcel.details.code == code
      and parcel.details.courier == courier
      and parcel.last_day < today
  }
}

// This and `send_named` return the parcels as they were, to say where each is fetched from.
fn send_pile(edit shop: Shop, courier: Tag, today: Date) -> List<Parcel> {
  claim succeeds and pile_has_left(old shop.parcels, shop.parcels, courier, today)
  claim if succeeds { keeps_the_rules(old shop, shop) }

  due = pile(shop, courier, today)
  taken = due.map(at => shop.parcels[at])
  for done, at in due {
    invariant every other, was in old shop.parcels {
      shop.parcels[other]
        == if due[..done].has(other) { Parcel { ..was, place: :returned(today) } } else { was }
    }

    shop.send_back(at, courier, today)
  }

  taken
}

fn send_named(edit shop: Shop, courier: Tag, codes: [Tag], today: Date) -> List<Parcel> {
  claim if succeeds {
    named_are_moved(old shop.parcels, shop.parcels, codes, :returned(today))
  }

  claim if succeeds { keeps_the_rules(old shop, shop) }
  claim if codes_are_distinct(old shop.parcels) {
    succeeds == every code in codes { is_on_pile(old shop.parcels, code, courier, today) }
  }

  var taken = List<Parcel>()
  for done, code in codes {
    invariant named_are_moved(old shop.parcels, shop.parcels, codes[..done], :returned(today))

    if codes[..done].has(code) { continue }  // It was scanned twice.
    at = shop.find_held(code)
    taken.push(shop.parcels[at])
    shop.send_back(at, courier, today)
  }

  taken
}

// One line for each parcel, grouped by where to fetch it from.
fn checklist(parcels: [Parcel], tick_box: Str) -> Text {
  rows: List<List<Text>> = parcels.map(parcel => [
    "{tick_box} {place_text(parcel.place)}",
    "{parcel.details.code}",
    "{parcel.details.customer}",
    "{parcel.details.size}",
    "last day {day_text(parcel.last_day)}",
  ])
  unicode.format_table(rows.sorted(), [])
}
