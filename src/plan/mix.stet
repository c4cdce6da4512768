// Which sizes of parcel the vans are expected to bring.
import time { Date }
import ../parcels { ParcelSize }
import ../shop { Shop }
import ./outlook { Outlook }
import ./pace { memory_days }

pub data Portion { size: ParcelSize, weight: Int, taken: Int = 0 }

// The sizes that some shelf takes, each weighted by one more than the number that came lately.
pub fn usual_mix(shop: Shop, today: Date) -> List<Portion> {
  ParcelSize.all
    .filter(size => shop.shelves.any((_, shelf) => shelf.takes(size) and size.spaces <= shelf.room))
    .map(size => {
      arrivals = shop.parcels.count(parcel => {
        parcel.details.size == size and 0 <= time.days_between(parcel.arrived, today) <= memory_days
      })

      Portion { size, weight: arrivals + 1 }
    })
}

// Deals out parcels in proportion to the mix, and stops at the first that would overflow, since the
// shopkeeper can't choose what a van brings.
pub fn intake(take outlook: Outlook, take mix: List<Portion>) -> List<ParcelSize> {
  proved require outlook.is_tidy()

  var sizes = List<ParcelSize>()
  loop {
    next = mix.find_min_by(portion => (F64(portion.taken) + 0.5) / F64(portion.weight)) else break
    if outlook.deliver(mix[next].size) is none { break }
    mix[next].taken += 1
    sizes.push(mix[next].size)
  }

  sizes
}
