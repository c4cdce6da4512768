// Which parcels their customers are expected to collect on the day that's planned.
import time { Date }
import ../parcels { Parcel, ParcelSize }
import ../shop { Shop }
import ../timetable { Time }
import ./pace { Chance, Pace, expected_to_leave }

// The positions of the parcels that are expected to have been collected by this time. For each
// size, their chances are added up, scaled to the part of the opening hours that has passed and
// rounded down, and that many of the likeliest are taken.
pub fn expected_collections(
  shop: Shop,
  learned: Pace,
  here: [Parcel],
  day: Date,
  by_time: Time,
) -> List<Size> {
  claim every at in result { at < here.size and not here[at].is_due_back(day) }

  hours = shop.opening_hours()
  var collected = List<Size>()
  for size in ParcelSize.all {
    var chances = List<(Size, Chance)>()
    for at, parcel in here {
      invariant every candidate in chances {
        candidate.0 < here.size and not here[candidate.0].is_due_back(day)
      }

      if parcel.is_due_back(day) or parcel.details.size != size { continue }
      chances.push((at, learned.chance_of_leaving(day, parcel, shop.calendar)))
    }

    count = expected_to_leave(
      chances.map(((_, chance)) => chance),
      hours.minutes_open_by(by_time),
      hours.minutes_open_by(hours.closes),
    )

    // The sort is stable, so in a tie the parcel that was entered first goes first.
    chances.sort_with((one, other) => one.1.is_above(other.1))
    collected.append(chances[..count].map(((at, _)) => at))
  }

  collected
}
