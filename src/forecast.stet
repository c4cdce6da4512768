// Works out how many parcels to accept from each van, by playing the next open day through.
import time { Date }
import ./calendar { day_after }
import ./dates { day_text }
import ./plan/outlook { Delivery, Outlook, is_shelved }
import ./plan/pace { Chance, Pace, expected_to_leave, memory_days }
import ./parcels { Parcel, ParcelSize, load }
import ./shop { Shop }
import ./timetable { Share, Time }
import ./typed { Tag }
import ./wording { count_text, next_call_text }

data Van { courier: Tag, at: Time, share: Share }

// What a van is given, and where the parcels that are now here are expected to be by then.
data Call { van: Van, deliveries: List<Delivery>, parcels: List<Parcel> }

// No spare room is offered if no van calls.
data Plan { calls: List<Call> = [], spare_small: Int = 0 }

// The vans that call on this day, by time. The sort keeps ties in the order of the couriers.
fn vans_on(shop: Shop, day: Date) -> List<Van> {
  claim every van in result { is_scheduled(van, shop, day) }
  claim every courier, _ in shop.couriers {
    if shop.van_calls(courier, day) { result.any(van => van.courier == courier) }
  }

  claim every turn in 1..result.size { result[turn - 1].at.minutes <= result[turn].at.minutes }

  var vans = List<Van>()
  for courier, _ in shop.couriers {
    timetable = shop.timetable_of(courier)
    if shop.van_calls(courier, day) {
      vans.push(Van { courier, at: timetable.at, share: timetable.share })
    }
  }

  vans.sorted_by(van => van.at.minutes)
}

// The positions of the parcels that are expected to have been collected by this time. For each
// size, their chances are added up, scaled to the part of the opening hours that has passed and
// rounded down, and that many of the likeliest are taken.
fn expected_collections(
  shop: Shop,
  learned: Pace,
  here: [Parcel],
  day: Date,
  by_time: Time,
) -> List<Size> {
  claim every at in result { at < here.size and not here[at].is_due_back(day) }

  hours = shop.opening_hours()
  var collected = List<Size>()
  for size in ParcelSize.all {
    var chances = List<(Size, Chance)>()
    for at, parcel in here {
      invariant every candidate in chances {
        candidate.0 < here.size and not here[candidate.0].is_due_back(day)
      }

      if parcel.is_due_back(day) or parcel.details.size != size { continue }
      chances.push((at, learned.chance_of_leaving(day, parcel, shop.calendar)))
    }

    count = expected_to_leave(
      chances.map(((_, chance)) => chance),
      hours.minutes_open_by(by_time),
      hours.minutes_open_by(hours.closes),
    )

    // The sort is stable, so in a tie the parcel that was entered first goes first.
    chances.sort_with((one, other) => one.1.is_above(other.1))
    collected.append(chances[..count].map(((at, _)) => at))
  }

  collected
}

data Portion { size: ParcelSize, weight: Int, taken: Int = 0 }

// The sizes that some shelf takes, each weighted by one more than the number that came lately.
fn usual_mix(shop: Shop, today: Date) -> List<Portion> {
  ParcelSize.all
    .filter(size => shop.shelves.any((_, shelf) => shelf.takes(size) and size.spaces <= shelf.room))
    .map(size => {
      arrivals = shop.parcels.count(parcel => {
        parcel.details.size == size and 0 <= time.days_between(parcel.arrived, today) <= memory_days
      })

      Portion { size, weight: arrivals + 1 }
    })
}

// Deals out parcels in proportion to the mix, and stops at the first that would overflow, since the
// shopkeeper can't choose what a van brings.
fn intake(take outlook: Outlook, take mix: List<Portion>) -> List<ParcelSize> {
  proved require outlook.is_tidy()

  var sizes = List<ParcelSize>()
  loop {
    next = mix.find_min_by(portion => (F64(portion.taken) + 0.5) / F64(portion.weight)) else break
    if outlook.deliver(mix[next].size) is none { break }
    mix[next].taken += 1
    sizes.push(mix[next].size)
  }

  sizes
}

// Shelves these parcels in turn, up to the first that wouldn't fit.
fn unload(edit outlook: Outlook, sizes: [ParcelSize]) -> List<Delivery> {
  proved require outlook.is_tidy()
  claim outlook.day == old outlook.day and outlook.parcels == old outlook.parcels
  claim every name: Tag {
    outlook.shelves.get(name)?.shelf == (old outlook).shelves.get(name)?.shelf
  }

  claim every name, was in old outlook.shelves {
    outlook.shelves.get(name)?.delivered == was.delivered + spaces_on(name, result)
  }

  claim every delivery in result {
    outlook.shelves.get(delivery.shelf) is some(usage) and usage.shelf.takes(delivery.size)
  }

  var deliveries = List<Delivery>()
  for size in sizes { deliveries.push(outlook.deliver(size) else break) }

  deliveries
}

fn plan(shop: Shop, learned: Pace, mix: [Portion], day: Date) -> Plan {
  // The vans that call that day each get a turn, in order of time.
  claim every call in result.calls { is_scheduled(call.van, shop, day) }
  claim every courier, _ in shop.couriers {
    if shop.van_calls(courier, day) { result.calls.any(call => call.van.courier == courier) }
  }

  claim every turn in 1..result.calls.size {
    result.calls[turn - 1].van.at.minutes <= result.calls[turn].van.at.minutes
  }

  // No van is given more than there's room for when it calls, and nothing is counted on too soon.
  claim every turn, call in result.calls { all_fit(shop, call, result.calls[..turn + 1]) }
  claim every turn, call in result.calls {
    none_leave_early(shop, call.parcels, result.calls[..turn + 1], day)
  }

  vans = vans_on(shop, day)
  last = vans.last() else return Plan {}
  start = Outlook(shop, day)

  // What would fit if all came at the last call is what there is to share out.
  var at_last_call = copy start
  for van in vans { at_last_call.send_back(van.courier) }

  at_last_call.collect(expected_collections(shop, learned, start.parcels, day, last.at))
  at_last_call.tidy()
  sizes = intake(at_last_call, mix)

  var outlook = copy start, calls = List<Call>(), given = 0
  for turn, van in vans {
    invariant outlook.day == day and calls.size == turn
    invariant every earlier, call in calls { call.van == vans[earlier] }
    invariant every name: Tag { outlook.shelves.get(name)?.shelf == shop.shelves.get(name) }
    invariant every name, usage in outlook.shelves {
      usage.delivered == calls.sum(call => spaces_on(name, call.deliveries))
    }

    invariant none_leave_early(shop, outlook.parcels, calls, day)
    invariant every earlier, call in calls { all_fit(shop, call, calls[..earlier + 1]) }
    invariant every earlier, call in calls {
      none_leave_early(shop, call.parcels, calls[..earlier + 1], day)
    }

    outlook.send_back(van.courier)
    outlook.collect(expected_collections(shop, learned, start.parcels, day, van.at))
    outlook.tidy()
    quota = ((sizes.size - given) * van.share).ceil_div(vans[turn..].sum(each => each.share))
    deliveries = unload(edit outlook, sizes[given..given + quota])
    given += deliveries.size
    spec earlier_calls = calls
    calls.push(Call { van, deliveries, parcels: outlook.parcels })
    prove all_fit(shop, calls[turn], calls)
    prove calls[..turn + 1] == calls
    prove every earlier in 0..turn { calls[..earlier + 1] == earlier_calls[..earlier + 1] }
  }

  Plan { calls, spare_small: outlook.free_spaces() }
}

// The van calls on this day, and at this time.
spec fn is_scheduled(van: Van, shop: Shop, day: Date) -> Bool {
  shop.van_calls(van.courier, day) and van.at == shop.timetable_of(van.courier).at
}

spec fn spaces_on(shelf: Tag, deliveries: [Delivery]) -> Int {
  deliveries.sum(delivery => if delivery.shelf == shelf { delivery.size.spaces } else { 0 })
}

// Each of this van's parcels has a shelf that takes its size. No shelf has more than it holds,
// counting what's still on it and all that the vans have brought so far.
spec fn all_fit(shop: Shop, call: Call, so_far: [Call]) -> Bool {
  (every delivery in call.deliveries {
    shop.shelves.get(delivery.shelf) is some(shelf) and delivery.size.spaces <= shelf.largest.spaces
  })
    and every name, shelf in shop.shelves {
      load(call.parcels, name) + so_far.sum(each => spaces_on(name, each.deliveries)) <= shelf.room
    }
}

// Each parcel in the shop is where it was, or has gone from overflow to a shelf, or has left. One
// whose last day has ended leaves only in its own van, and no other goes in a van at all.
spec fn none_leave_early(shop: Shop, expected: [Parcel], so_far: [Call], day: Date) -> Bool {
  here = shop.parcels.filter(parcel => parcel.is_held())
  expected.size == here.size and every at, was in here {
    expected[at] == was
      or is_shelved(was, expected[at])
      or if was.last_day < day {
        expected[at] == Parcel { ..was, place: :returned(day) }
          and so_far.any(call => call.van.courier == was.details.courier)
      } else {
        expected[at] == Parcel { ..was, place: :collected(day) }
      }
  }
}

pub fn for_tomorrow(shop: Shop, today: Date) -> Text {
  tomorrow = day_after(today)
  day = shop.calendar.first_open_from(tomorrow)
  learned = pace.learn(shop, today)
  Plan { calls, spare_small } = plan(shop, learned, usual_mix(shop, today), day)

  var text = ""
  if day != tomorrow { text.add("The shop is closed tomorrow, so accept none.\n") }
  text.add("{day_text(day)}: accept {count_text(calls.sum(call => call.deliveries.size))}.\n")
  for call in calls { text.add(call_text(call)) }

  for courier, _ in shop.couriers {
    if not shop.van_calls(courier, day) { text.add(next_call_text(shop, courier, day)) }
  }

  if spare_small > 0 {
    text.add("After those, there's room for {spare_small} more if they're small.\n")
  }

  "{text}{pace_text(learned)}\n"
}

fn call_text(call: Call) -> Text {
  by_size = ParcelSize.all.map(size => "{call.deliveries.count(each => each.size == size)} {size}")
  returned = call.parcels.count(parcel => parcel.place is :returned(_))
  collected = call.parcels.count(parcel => parcel.place is :collected(_))
  "{call.van.at} {call.van.courier}: accept {call.deliveries.size} (about {by_size.join(", ")}). "
    + "Gone by then: {returned} returned, {collected} collected.\n"
}

fn pace_text(learned: Pace) -> Text {
  percent =
    learned.daily_percent() else return "There's no history yet, so no collections are expected."
  "Lately {percent}% of the parcels here leave each open day, going by {learned.departures()} that left."
}
