// Works out how many parcels to accept from each van, by playing the next open day through.
import time { Date }
import ./calendar { day_after }
import ./outlook { Delivery, Outlook }
import ./pace { Pace, memory_days }
import ./parcels { Parcel, ParcelSize }
import ./shop { Shop }
import ./timetable { Share, Time }
import ./typed { Tag }
import ./wording { count_text, day_text, next_call_text }

data Van { courier: Tag, at: Time, share: Share }

// What a van is given, and where the parcels that are now here are expected to be by then.
data Call { van: Van, deliveries: List<Delivery>, parcels: List<Parcel> }

// No spare room is offered if no van calls.
data Plan { calls: List<Call> = [], spare_small: Int = 0 }

// The vans that call on this day, by time. The sort keeps ties in the order of the couriers.
fn vans_on(shop: Shop, day: Date) -> List<Van> {
  var vans = List<Van>()
  for courier, _ in shop.couriers {
    timetable = shop.timetable_of(courier)
    if shop.van_calls(courier, day) {
      vans.push(Van { courier, at: timetable.at, share: timetable.share })
    }
  }

  vans.sorted_by(van => van.at.minutes)
}

// The positions of the parcels that are expected to have been collected by this time. For each
// size, their chances are added up, scaled to the part of the opening hours that has passed and
// rounded down, and that many of the likeliest are taken.
fn expected_collections(
  shop: Shop,
  learned: Pace,
  here: [Parcel],
  day: Date,
  by_time: Time,
) -> List<Size> {
  hours = shop.opening_hours()
  var collected = List<Size>()
  for size in ParcelSize.all {
    var chances = List<(Size, F64)>(), in_whole_day = 0.0
    for at, parcel in here {
      if parcel.is_due_back(day) or parcel.details.size != size { continue }
      chance = learned.chance_of_leaving(day, parcel, shop.calendar)
      chances.push((at, chance))
      in_whole_day += chance
    }

    // Dividing last keeps a whole answer from being rounded down to the one below.
    expected =
      in_whole_day * F64(hours.minutes_open_by(by_time)) / F64(hours.minutes_open_by(hours.closes))
    count = expected.floor().to_int(0, chances.size) else panic("no chance is above 1")
    for (at, _) in chances.sorted_by(((_, chance)) => -chance).first_items(count) {
      collected.push(at)
    }
  }

  collected
}

data Portion { size: ParcelSize, weight: Int, taken: Int = 0 }

// The sizes that some shelf takes, each weighted by one more than the number that came lately.
fn usual_mix(shop: Shop, today: Date) -> List<Portion> {
  ParcelSize.all
    .filter(size => shop.shelves.any((_, shelf) => shelf.takes(size) and size.spaces <= shelf.room))
    .map(size => {
      arrivals = shop.parcels.count(parcel => {
        parcel.details.size == size and 0 <= time.days_between(parcel.arrived, today) <= memory_days
      })

      Portion { size, weight: arrivals + 1 }
    })
}

// Deals out parcels in proportion to the mix, and stops at the first that would overflow, since the
// shopkeeper can't choose what a van brings.
fn intake(take outlook: Outlook, take mix: List<Portion>) -> List<ParcelSize> {
  var sizes = List<ParcelSize>()
  loop {
    next = mix.find_min_by(portion => (F64(portion.taken) + 0.5) / F64(portion.weight)) else break
    if outlook.deliver(mix[next].size) is none { break }
    mix[next].taken += 1
    sizes.push(mix[next].size)
  }

  sizes
}

// Shelves these parcels in turn, up to the first that wouldn't fit.
fn unload(edit outlook: Outlook, sizes: [ParcelSize]) -> List<Delivery> {
  var deliveries = List<Delivery>()
  for size in sizes { deliveries.push(outlook.deliver(size) else break) }

  deliveries
}

fn plan(shop: Shop, learned: Pace, mix: [Portion], day: Date) -> Plan {
  vans = vans_on(shop, day)
  last = vans.last() else return Plan {}
  start = Outlook(shop, day)

  // What would fit if all came at the last call is what there is to share out.
  var at_last_call = copy start
  for van in vans { at_last_call.send_back(van.courier) }

  at_last_call.collect(expected_collections(shop, learned, start.parcels, day, last.at))
  at_last_call.tidy()
  sizes = intake(at_last_call, mix)

  var outlook = copy start, calls = List<Call>(), given = 0
  for turn, van in vans {
    outlook.send_back(van.courier)
    outlook.collect(expected_collections(shop, learned, start.parcels, day, van.at))
    outlook.tidy()
    quota = ((sizes.size - given) * van.share).ceil_div(vans[turn..].sum(each => each.share))
    deliveries = unload(edit outlook, sizes[given..given + quota])
    given += deliveries.size
    calls.push(Call { van, deliveries, parcels: outlook.parcels })
  }

  Plan { calls, spare_small: outlook.free_spaces() }
}

pub fn for_tomorrow(shop: Shop, today: Date) -> Text {
  tomorrow = day_after(today)
  day = shop.calendar.first_open_from(tomorrow)
  learned = pace.learn(shop, today)
  Plan { calls, spare_small } = plan(shop, learned, usual_mix(shop, today), day)

  var text = ""
  if day != tomorrow { text.add("The shop is closed tomorrow, so accept none.\n") }
  text.add("{day_text(day)}: accept {count_text(calls.sum(call => call.deliveries.size))}.\n")
  for call in calls { text.add(call_text(call)) }

  for courier, _ in shop.couriers {
    if not shop.van_calls(courier, day) { text.add(next_call_text(shop, courier, day)) }
  }

  if spare_small > 0 {
    text.add("After those, there's room for {spare_small} more if they're small.\n")
  }

  "{text}{pace_text(learned)}\n"
}

fn call_text(call: Call) -> Text {
  by_size = ParcelSize.all.map(size => "{call.deliveries.count(each => each.size == size)} {size}")
  returned = call.parcels.count(parcel => parcel.place is :returned(_))
  collected = call.parcels.count(parcel => parcel.place is :collected(_))
  "{call.van.at} {call.van.courier}: accept {call.deliveries.size} (about {by_size.join(", ")}). "
    + "Gone by then: {returned} returned, {collected} collected.\n"
}

fn pace_text(learned: Pace) -> Text {
  percent =
    learned.daily_percent() else return "There's no history yet, so nothing is expected to leave."
  "Lately {percent}% of the parcels here leave each open day, going by {learned.departures()} that left."
}
