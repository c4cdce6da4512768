// Works out how many parcels to accept from each van, by playing a day through.
import time { Date }
import ../parcels { Parcel, ParcelSize, load }
import ../shop { Shop }
import ../specs { is_shelved }
import ../typed { Tag }
import ./collections { expected_collections }
import ./mix { Portion, intake }
import ./outlook { Delivery, Outlook }
import ./pace { Pace }
import ./vans { Van, is_scheduled, vans_on }

// What a van is given, and where the parcels that are now here are expected to be by then.
pub data Call { van: Van, deliveries: List<Delivery>, parcels: List<Parcel> }

// No spare room is offered if no van calls.
pub data Plan { calls: List<Call> = [], spare_small: Int = 0 }

pub fn plan(shop: Shop, learned: Pace, mix: [Portion], day: Date) -> Plan {
  // The vans that call that day each get a turn, in order of time.
  claim every call in result.calls { is_scheduled(call.van, shop, day) }
  claim every courier, _ in shop.couriers {
    if shop.van_calls(courier, day) { result.calls.any(call => call.van.courier == courier) }
  }

  claim every turn in 1..result.calls.size {
    result.calls[turn - 1].van.at.minutes <= result.calls[turn].van.at.minutes
  }

  // No van is given more than there's room for when it calls, and nothing is counted on too soon.
  claim every turn, call in result.calls { all_fit(shop, call, result.calls[..turn + 1]) }
  claim every turn, call in result.calls {
    none_leave_early(shop, call.parcels, result.calls[..turn + 1], day)
  }

  vans = vans_on(shop, day)
  last = vans.last() else return Plan {}
  start = Outlook(shop, day)

  // What would fit if all came at the last call is what there is to share out.
  var at_last_call = copy start
  for van in vans { at_last_call.send_back(van.courier) }

  at_last_call.collect(expected_collections(shop, learned, start.parcels, day, last.at))
  at_last_call.tidy()
  sizes = intake(at_last_call, mix)

  var outlook = copy start, calls = List<Call>(), given = 0
  for turn, van in vans {
    invariant outlook.day == day and calls.size == turn
    invariant every earlier, call in calls { call.van == vans[earlier] }
    invariant every name: Tag { outlook.shelves.get(name)?.shelf == shop.shelves.get(name) }
    invariant every name, usage in outlook.shelves {
      usage.delivered == calls.sum(call => spaces_on(name, call.deliveries))
    }

    invariant none_leave_early(shop, outlook.parcels, calls, day)
    invariant every earlier, call in calls { all_fit(shop, call, calls[..earlier + 1]) }
    invariant every earlier, call in calls {
      none_leave_early(shop, call.parcels, calls[..earlier + 1], day)
    }

    outlook.send_back(van.courier)
    outlook.collect(expected_collections(shop, learned, start.parcels, day, van.at))
    outlook.tidy()
    quota = ((sizes.size - given) * van.share).ceil_div(vans[turn..].sum(each => each.share))
    deliveries = unload(edit outlook, sizes[given..given + quota])
    given += deliveries.size
    spec earlier_calls = calls
    calls.push(Call { van, deliveries, parcels: outlook.parcels })
    prove all_fit(shop, calls[turn], calls)
    prove calls[..turn + 1] == calls
    prove every earlier in 0..turn { calls[..earlier + 1] == earlier_calls[..earlier + 1] }
  }

  Plan { calls, spare_small: outlook.free_spaces() }
}

// Shelves these parcels in turn, up to the first that wouldn't fit.
fn unload(edit outlook: Outlook, sizes: [ParcelSize]) -> List<Delivery> {
  proved require outlook.is_tidy()
  claim outlook.day == old outlook.day and outlook.parcels == old outlook.parcels
  claim every name: Tag {
    outlook.shelves.get(name)?.shelf == (old outlook).shelves.get(name)?.shelf
  }

  claim every name, was in old outlook.shelves {
    outlook.shelves.get(name)?.delivered == was.delivered + spaces_on(name, result)
  }

  claim every delivery in result {
    outlook.shelves.get(delivery.shelf) is some(usage) and usage.shelf.takes(delivery.size)
  }

  var deliveries = List<Delivery>()
  for size in sizes { deliveries.push(outlook.deliver(size) else break) }

  deliveries
}

spec fn spaces_on(shelf: Tag, deliveries: [Delivery]) -> Int {
  deliveries.sum(delivery => if delivery.shelf == shelf { delivery.size.spaces } else { 0 })
}

// Each of this van's parcels has a shelf that takes its size. No shelf has more than it holds,
// counting what's still on it and all that the vans have brought so far.
spec fn all_fit(shop: Shop, call: Call, so_far: [Call]) -> Bool {
  (every delivery in call.deliveries {
    shop.shelves.get(delivery.shelf) is some(shelf) and delivery.size.spaces <= shelf.largest.spaces
  })
    and every name, shelf in shop.shelves {
      load(call.parcels, name) + so_far.sum(each => spaces_on(name, each.deliveries)) <= shelf.room
    }
}

// Each parcel in the shop is where it was, or has gone from overflow to a shelf, or has left. One
// whose last day has ended leaves only in its own van, and no other goes in a van at all.
spec fn none_leave_early(shop: Shop, expected: [Parcel], so_far: [Call], day: Date) -> Bool {
  here = shop.parcels.filter(parcel => parcel.is_held())
  expected.size == here.size and every at, was in here {
    expected[at] == was
      or is_shelved(was, expected[at])
      or if was.last_day < day {
        expected[at] == Parcel { ..was, place: :returned(day) }
          and so_far.any(call => call.van.courier == was.details.courier)
      } else {
        expected[at] == Parcel { ..was, place: :collected(day) }
      }
  }
}
