import random
import ./calendar { Calendar, Weekday }
import ./counter
import ./helpers { details, march, shop_with, tag }
import ./holding { Terms }
import ./parcels { Details, Shelf, load }
import ./returns
import ./shelving { shelve }
import ./timetable { Hours, Time, Timetable }
import ./typed { Tag }

fn arrive(edit shop: Shop, size: ParcelSize, day: Int) -> Size {
  // Names that are only numbers look like no others, so size alone chooses the shelf.
  at = shop.receive(details("P{shop.parcels.size}", size, "{shop.parcels.size}"), march(day))
  shelve(edit shop, at)
  at
}

test "a new shop expects the sizes in equal numbers" {
  expect for_tomorrow(shop_with([("A", 4, :small), ("B", 12, :large)]), march(1)) == """
    Tue 2 Mar 2027: accept 7 parcels.
    08:00 SWIFT: accept 7 (about 3 small, 2 medium, 2 large). Gone by then: 0 returned, 0 collected.
    After those, there's room for 1 more if they're small.
    There's no history yet, so no collections are expected.

    """
}

test "sizes that no shelf takes are left out" {
  expect for_tomorrow(shop_with([("A", 3, :small)]), march(1)).contains("accept 3 (about 3 small,")
  expect for_tomorrow(shop_with([]), march(1)).contains("accept 0 parcels")
}

test "overflow has the first call on the shelves" {
  var shop = shop_with([("A", 3, :small)])
  _ = shop.receive(details("P1"), march(1))
  expect for_tomorrow(shop, march(1)).contains("accept 2 parcels")
}

// Every day ten small parcels come, and are collected so many days later.
fn steady_shop(stay: Int, van_at: Str = "20:00") -> Shop {
  var shop = shop_with([("A", 30, :small)])
  shop.set_timetable(tag("swift"), Timetable { at: Time.read(van_at) else panic("that's a time") })
  for day in 1..=20 {
    for at, parcel in copy shop.parcels {
      if time.days_between(parcel.arrived, march(day)) == stay { shop.collect(at, march(day)) }
    }

    for _ in 0..10 { _ = arrive(edit shop, :small, day) }
  }

  shop
}

test "the quicker the shelves empty, the more is accepted" {
  expect for_tomorrow(steady_shop(1), march(20)) == """
    Sun 21 Mar 2027: accept 29 parcels.
    20:00 SWIFT: accept 29 (about 29 small, 0 medium, 0 large). Gone by then: 0 returned, 9 collected.
    Lately 100% of the parcels here leave each open day, going by 180 that left.

    """
  expect for_tomorrow(steady_shop(3), march(20)).contains("accept 9 parcels")

  // Nobody collects, and overflow takes the room that the returns leave.
  expect for_tomorrow(steady_shop(99), march(20)).contains(
    "accept 0 (about 0 small, 0 medium, 0 large). Gone by then: 130 returned, 0 collected"
  )
}

test "collections are spread over the opening hours" {
  (van_at, collected) = each(("00:00", 0), ("08:00", 0), ("14:00", 4), ("20:00", 9), ("23:59", 9))
  advice = for_tomorrow(steady_shop(1, van_at), march(20))
  expect advice.contains("accept {20 + collected} parcels")
    and advice.contains("0 returned, {collected} collected")
}

test "if no van calls, nothing is accepted and no spare room is offered" {
  var shop = shop_with([("A", 3, :small)])
  shop.set_timetable(tag("swift"), Timetable { canceled: Set.of([march(2)]) })
  expect for_tomorrow(shop, march(1)) == """
    Tue 2 Mar 2027: accept 0 parcels.
    SWIFT next calls: Wed 3 Mar 2027.
    There's no history yet, so no collections are expected.

    """
}

type FewSpaces = Int where 1 <= it <= 12
type FewShelves = List<(FewSpaces, ParcelSize)> where it.size <= 8
type FewParcels = List<ParcelSize> where it.size <= 60

test "what's accepted without counting on departures gets a shelf" (
  shelves: FewShelves,
  earlier: FewParcels,
) {
  var shop = shop_with([])
  for number, (room, largest) in shelves {
    shop.set_shelf(tag("S{number}"), Shelf { room, largest })
  }

  for size in earlier { _ = arrive(edit shop, size, 1) }

  accepted = plan(shop, pace.learn(shop, march(1)), usual_mix(shop, march(1)), march(2))
  sizes = accepted.calls[0].deliveries.map(delivery => delivery.size)
  for size in sizes + List.filled(accepted.spare_small, ParcelSize.small) {
    at = arrive(edit shop, size, 2)
    expect shop.parcels[at].place is :shelf(_)
  }

  expect not shop.shelves.any((name, _) => shop.has_room(name, :small))
}

// Some are one customer, and some look alike.
const regulars: List<Text> = ["Ann Lee", "LEE, ANN", "Tom Lea", "Ann Smith", "Jo Smyth", "Bo Hardy"]

// Ten busy days, up to Wednesday 10 March. Some parcels are overdue, and some are in overflow.
fn random_shop(edit rng: random.Rng) -> Shop {
  var shop = shop_with([])
  for number in 0..rng.below(5) {
    shop.set_shelf(tag("S{number}"), Shelf { room: 1 + rng.below(20), largest: any_size(edit rng) })
  }

  couriers = [tag("swift"), tag("kite"), tag("owl")]
  for courier in couriers {
    shop.set_courier(courier, Terms {
      days: 1 + rng.below(7),
      counting: :calendar,
      counts_arrival_day: false,
    })
  }

  // Setting these in another order shows that ties go by the order of the couriers.
  for courier in couriers.reversed() {
    var timetable = Timetable { at: Time { minutes: 240 * rng.below(6) }, share: 1 + rng.below(4) }
    if rng.below(5) == 0 { timetable.days = Set.of([Weekday.all[rng.below(7)]]) }
    if rng.below(5) == 0 { timetable.canceled.add(march(11 + rng.below(2))) }
    shop.set_timetable(courier, timetable)
  }

  shop.set_hours(Hours { opens: Time { minutes: 200 * rng.below(4) } })
  shop.set_calendar(Calendar { closed_weekdays: Set.of([Weekday.all[rng.below(7)]]) })
  for day in 1..=10 {
    for at, parcel in copy shop.parcels {
      if parcel.is_held() and rng.below(2) == 0 { shop.collect(at, march(day)) }
    }

    for _ in 0..rng.below(12) {
      number = shop.parcels.size
      customer = if rng.below(4) == 0 { "{number}" } else { regulars[rng.below(regulars.size)] }
      label = details("P{number}", any_size(edit rng), customer)
      at = shop.receive(Details { ..label, courier: couriers[rng.below(3)] }, march(day))
      if rng.below(6) > 0 { shelve(edit shop, at) }
    }
  }

  shop
}

fn any_size(edit rng: random.Rng) -> ParcelSize {
  [ParcelSize.small, :small, :medium, :large][rng.below(4)]
}

// The slow model plays the day on a copy of the shop, by the commands that the shopkeeper would
// use. It shares only the learned chances and the weights of the mix with the plan.
data Rehearsal { evening: Shop, shop: Shop, day: Date, brought: List<ParcelSize> = [] }

fn Rehearsal.make_room(edit self, courier: Tag, now: Time) {
  _ = returns.hand_over(edit @shop, courier, [], @day)
  learned = pace.learn(@evening, march(10))
  Hours { opens, closes } = @evening.opening_hours()
  var passed = 0
  for minute in opens.minutes..closes.minutes {
    if minute < now.minutes { passed += 1 }
  }

  for size in ParcelSize.all {
    chances = @evening.parcels
      .filter(
        parcel => parcel.is_held() and parcel.last_day >= @day and parcel.details.size == size
      )
      .map(
        parcel => (parcel.details.code, learned.chance_of_leaving(@day, parcel, @evening.calendar))
      )

    // Each chance is a whole number of parts of this, so nothing is rounded.
    var whole = i128(1)
    for out_of in Set.of(chances.map(((_, chance)) => chance.out_of)) { whole *= out_of }

    parts = chances.map(((code, chance)) => (code, whole / chance.out_of * chance.times))
    var sum = i128(0)
    for (_, part) in parts { sum += part }

    // Of those that are equally likely, the one entered first goes first.
    in_turn = parts.sorted_by(((code, part)) => (-part, @evening.find_held(code)))
    for rank, (code, _) in in_turn {
      if whole * (rank + 1) * (closes.minutes - opens.minutes) > sum * passed { break }
      at = @evening.find_held(code)
      if @shop.parcels[at].is_held() { @shop.collect(at, @day) }
    }
  }
}

// Takes in the next parcel of the usual mix, unless it would go in overflow.
fn Rehearsal.take_one(edit self) -> Bool {
  next = usual_mix(@evening, march(10)).min_by(portion => {
    F64(2 * @brought.count(size => size == portion.size) + 1) / F64(portion.weight)
  }) else return false

  if not @shop.shelves.any((name, _) => @shop.has_room(name, next.size)) { return false }
  _ = arrive(edit @shop, next.size, @day.day)
  @brought.push(next.size)
  true
}

fn has_van(shop: Shop, courier: Tag, day: Date) -> Bool {
  timetable = shop.timetable_of(courier)
  shop.calendar.is_open(day)
    and timetable.days.any(weekday => Int(weekday) + 1 == day.weekday())
    and not timetable.canceled.has(day)
}

// All that `tomorrow` should print on 10 March, but for its last line.
fn rehearse(evening: Shop) -> List<Text> {
  day = march(if evening.calendar.is_open(march(11)) { 11 } else { 12 })
  var vans = List<(Tag, Timetable)>()
  for minutes in 0..24 * 60 {
    for courier, _ in evening.couriers {
      timetable = evening.timetable_of(courier)
      if timetable.at.minutes == minutes and has_van(evening, courier, day) {
        vans.push((courier, timetable))
      }
    }
  }

  var all_at_once = Rehearsal { evening, shop: evening, day }
  for (courier, _) in vans { all_at_once.make_room(courier, vans[vans.size - 1].1.at) }

  _ = counter.tidy(edit all_at_once.shop, day)
  while all_at_once.take_one() {}

  var played = Rehearsal { evening, shop: evening, day }, lines = List<Text>()
  var shares = vans.sum(((_, timetable)) => timetable.share)
  for (courier, timetable) in vans {
    played.make_room(courier, timetable.at)
    _ = counter.tidy(edit played.shop, day)
    earlier = played.brought.size
    left = all_at_once.brought.size - earlier
    while (played.brought.size - earlier) * shares < left * timetable.share and played.take_one() {}

    shares -= timetable.share
    own = played.brought[earlier..]
    sizes = ParcelSize.all.map(size => "{own.count(each => each == size)} {size}").join(", ")
    returned = played.shop.parcels.count(parcel => parcel.place == :returned(day))
    collected = played.shop.parcels.count(parcel => parcel.place == :collected(day))
    lines.push(
      "{timetable.at} {courier}: accept {own.size} (about {sizes}). "
        + "Gone by then: {returned} returned, {collected} collected."
    )
  }

  lines.insert(0, "{day_text(day)}: accept {count_text(played.brought.size)}.")
  if day != march(11) {
    lines.insert(0, "The shop is closed tomorrow, so accept none.")
  }

  for courier, _ in evening.couriers {
    next = day.through(march(31)).first_where(later => has_van(evening, courier, later))
    if next != day {
      lines.push("{courier} next calls: {next.map(later => day_text(later)) else "never"}.")
    }
  }

  spare =
    played.shop.shelves.map((name, shelf) => shelf.room - load(played.shop.parcels, name)).sum()
  if spare > 0 and not vans.is_empty() {
    lines.push("After those, there's room for {spare} more if they're small.")
  }

  lines
}

test "the plan agrees with playing the day through on a copy of the shop" (seed: u64) {
  set_time_limit(120s)
  var rng = random.new(seed)
  for _ in 0..5 {
    shop = random_shop(edit rng)
    printed = for_tomorrow(shop, march(10)).lines()
    expect printed[..printed.size - 1].join("\n") == rehearse(shop).join("\n")
  }
}
