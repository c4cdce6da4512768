// Works out how many parcels to accept, by trying them on the shelves as they're expected to be.
import time { Date }
import ./calendar { day_after }
import ./pace { Pace, memory_days }
import ./parcels { Parcel, ParcelSize, Shelf, load }
import ./shelving { size_rank }
import ./shop { Shop }
import ./wording { count_text, day_text }

data Gap { shelf: Shelf, free: Int }

// The parcels that fit, in the order they were tried, and how many more would if they were small.
data Intake { sizes: List<ParcelSize>, spare_small: Int }

// The positions of the parcels that are expected to leave on this day. For each size, their chances
// are added up and rounded down, and that many of the likeliest are taken.
fn expected_to_leave(shop: Shop, learned: Pace, day: Date) -> Set<Int> {
  var leaving = Set<Int>()
  for size in ParcelSize.all {
    var chances = List<(Int, F64)>(), expected = 0.0
    for at, parcel in shop.parcels {
      if not parcel.is_held() or parcel.details.size != size { continue }
      chance = learned.chance_of_leaving(day, parcel, shop.calendar)
      chances.push((at, chance))
      expected += chance
    }

    count = expected.floor().to_int(0, chances.size) else panic("no chance is above 1")
    for (at, _) in chances.sorted_by(((_, chance)) => -chance).first_items(count) {
      leaving.add(at)
    }
  }

  leaving
}

// The room that's left once these parcels have gone, and overflow has been tidied onto the shelves.
fn gaps_after(shop: Shop, leaving: Set<Int>, day: Date) -> List<Gap> {
  var staying = List<Parcel>()
  for at, parcel in shop.parcels {
    if parcel.is_held() and not leaving.has(at) { staying.push(parcel) }
  }

  var gaps =
    shop.shelves.map((name, shelf) => Gap { shelf, free: shelf.room - load(staying, name) })
  for parcel in staying {
    if parcel.waits_for_shelf(day) { _ = try_to_fit(edit gaps, parcel.details.size) }
  }

  gaps
}

fn try_to_fit(edit gaps: List<Gap>, size: ParcelSize) -> Bool {
  best = gaps.find_min_by(gap => (not gap.fits(size), size_rank(gap.shelf, gap.free, size)))
    else return false
  if not gaps[best].fits(size) { return false }
  gaps[best].free -= size.spaces
  true
}

fn Gap.fits(self, size: ParcelSize) -> Bool { @shelf.takes(size) and size.spaces <= @free }

data Share { size: ParcelSize, weight: Int, taken: Int = 0 }

// The sizes that some shelf takes, each weighted by one more than the number that came lately.
fn usual_mix(shop: Shop, today: Date) -> List<Share> {
  ParcelSize.all
    .filter(size => shop.shelves.any((_, shelf) => shelf.takes(size) and size.spaces <= shelf.room))
    .map(size => {
      arrivals = shop.parcels.count(parcel => {
        parcel.details.size == size and 0 <= time.days_between(parcel.arrived, today) <= memory_days
      })

      Share { size, weight: arrivals + 1 }
    })
}

// Deals out parcels in proportion to the mix, and stops at the first that would overflow, since the
// shopkeeper can't choose what a van brings.
fn intake(take gaps: List<Gap>, take mix: List<Share>) -> Intake {
  var sizes = List<ParcelSize>()
  loop {
    next = mix.find_min_by(share => (F64(share.taken) + 0.5) / F64(share.weight)) else break
    if not try_to_fit(edit gaps, mix[next].size) { break }
    mix[next].taken += 1
    sizes.push(mix[next].size)
  }

  Intake { sizes, spare_small: gaps.sum(gap => gap.free) }
}

pub fn for_tomorrow(shop: Shop, today: Date) -> Text {
  tomorrow = day_after(today)
  day = shop.calendar.first_open_from(tomorrow)
  learned = pace.learn(shop, today)
  leaving = expected_to_leave(shop, learned, day)
  mix = usual_mix(shop, today)
  expected = intake(gaps_after(shop, leaving, day), mix)
  if_none_leave = intake(gaps_after(shop, Set(), day), mix)

  var lines = List<Text>()
  if day != tomorrow { lines.push("The shop is closed tomorrow, so accept none.") }
  by_size = ParcelSize.all.map(size => "{expected.sizes.count(each => each == size)} {size}")
  lines.push(
    "{day_text(day)}: accept {count_text(expected.sizes.size)} (about {by_size.join(", ")})."
  )
  if expected.spare_small > 0 {
    lines.push("After those, there's room for {expected.spare_small} more if they're small.")
  }

  if not leaving.is_empty() {
    lines.push(
      "That counts on {count_text(leaving.size)} leaving that day. If none does, accept {if_none_leave.sizes.size}."
    )
  }

  lines.push(pace_text(learned))
  lines.join("\n") + "\n"
}

fn pace_text(learned: Pace) -> Text {
  percent =
    learned.daily_percent() else return "There's no history yet, so nothing is expected to leave."
  "Lately {percent}% of the parcels here leave each open day, going by {learned.departures()} that left."
}
