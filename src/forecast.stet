// Prints the plan for the next open day. The modules in plan/ work it out.
import time { Date }
import ./calendar { day_after }
import ./dates { day_text }
import ./parcels { ParcelSize }
import ./plan/mix { usual_mix }
import ./plan/pace { Pace }
import ./plan/playing { Call, Plan, plan }
import ./shop { Shop }
import ./wording { count_text, next_call_text }

pub fn for_tomorrow(shop: Shop, today: Date) -> Text {
  tomorrow = day_after(today)
  day = shop.calendar.first_open_from(tomorrow)
  learned = pace.learn(shop, today)
  Plan { calls, spare_small } = plan(shop, learned, usual_mix(shop, today), day)

  var text = ""
  if day != tomorrow { text.add("The shop is closed tomorrow, so accept none.\n") }
  text.add("{day_text(day)}: accept {count_text(calls.sum(call => call.deliveries.size))}.\n")
  for call in calls { text.add(call_text(call)) }

  for courier, _ in shop.couriers {
    if not shop.van_calls(courier, day) { text.add(next_call_text(shop, courier, day)) }
  }

  if spare_small > 0 {
    text.add("After those, there's room for {spare_small} more if they're small.\n")
  }

  "{text}{pace_text(learned)}\n"
}

fn call_text(call: Call) -> Text {
  by_size = ParcelSize.all.map(size => "{call.deliveries.count(each => each.size == size)} {size}")
  returned = call.parcels.count(parcel => parcel.place is :returned(_))
  collected = call.parcels.count(parcel => parcel.place is :collected(_))
  "{call.van.at} {call.van.courier}: accept {call.deliveries.size} (about {by_size.join(", ")}). "
    + "Gone by then: {returned} returned, {collected} collected.\n"
}

fn pace_text(learned: Pace) -> Text {
  percent =
    learned.daily_percent() else return "There's no history yet, so no collections are expected."
  "Lately {percent}% of the parcels here leave each open day, going by {learned.departures()} that left."
}
