// Which vans call on the day that's planned, and in what order.
import time { Date }
import ../shop { Shop }
import ../timetable { Share, Time }
import ../typed { Tag }

pub data Van { courier: Tag, at: Time, share: Share }

// The vans that call on this day, by time. The sort keeps ties in the order of the couriers.
pub fn vans_on(shop: Shop, day: Date) -> List<Van> {
  claim every van in result { is_scheduled(van, shop, day) }
  claim every courier, _ in shop.couriers {
    if shop.van_calls(courier, day) { result.any(van => van.courier == courier) }
  }

  claim every turn in 1..result.size { result[turn - 1].at.minutes <= result[turn].at.minutes }

  var vans = List<Van>()
  for courier, _ in shop.couriers {
    timetable = shop.timetable_of(courier)
    if shop.van_calls(courier, day) {
      vans.push(Van { courier, at: timetable.at, share: timetable.share })
    }
  }

  vans.sorted_by(van => van.at.minutes)
}

// The van calls on this day, and at this time.
pub spec fn is_scheduled(van: Van, shop: Shop, day: Date) -> Bool {
  shop.van_calls(van.courier, day) and van.at == shop.timetable_of(van.courier).at
}
