// Makes random entries, and compares the shop with a diary that's kept in the plainest way.
import json
import ./calendar { Weekday }
import ./closures { CloseOptions, WeeklyOptions }
import ./corrections { Corrections }
import ./helpers { details, march, shop_with, tag }
import ./holding { Terms }
import ./parcels { ParcelSize, Place, Room, Shelf }
import ./returns
import ./typed { Name }

type Code = p1 | p2 | p3 | p4 | p5 | p6
type Customer = smith | smyth | jones | hardy | patel
type Van = swift | kite
type DaysAhead = Int where -1 <= it <= 3
type FewDays = Int where 1 <= it <= 3

table Rack | room: Room | largest: ParcelSize {
  a        | 2          | :small
  b        | 3          | :medium
  c        | 5          | :large
}

type Step =
  | arrive(Code, Van, ParcelSize, Customer)
  | collect(Code)
  | hand_over(Van)
  | hand_over_one(Van, Code)
  | put_back(Code)
  | close(DaysAhead)
  | reopen(DaysAhead)
  | close_wednesdays(Bool)
  | set_terms(Van, FewDays)
  | remove_van(Van)
  | resize(Code, ParcelSize)
  | rename(Code, Customer)
  | recode(Code, Code)
  | change_van(Code, Van)
  | hold_until(Code, DaysAhead)
  | move(Code, Rack?)
  | tidy
  | night

// Days are numbered, with Monday 1 March as 0. SWIFT counts calendar days, and KITE open days.
data Entry {
  code: Code,
  van: Van,
  size: ParcelSize,
  customer: Customer,
  days: Int,
  arrived: Int,
  promised: Int,
  rack: Rack? = none,
  gone: Place? = none,
}

data Diary {
  today: Int = 0,
  closed: Set<Int> = Set(),
  is_closed_wednesdays: Bool = false,
  days: Map<Van, Int> = Map.of_pairs([(Van.swift, 2), (Van.kite, 2)]),
  entries: List<Entry> = [],
}

fn date_of(number: Int) -> Date {
  march(1).plus_days(number) else panic("no test is that long")
}

fn Entry.place(self) -> Place {
  @gone else if @rack is some(rack) { :shelf(tag(rack.name)) } else { :overflow }
}

fn Diary.held(self, code: Code) -> Int? {
  @entries.find_where(entry => entry.code == code and entry.gone is none)
}

// Leafs back through the days, and through each day's entries, for one with this code that left.
fn Diary.last_to_leave(self, code: Code) -> Int? {
  for day in reverse 0..=@today {
    for at, entry in reverse @entries {
      if entry.code == code
          and entry.place() is :collected(left) | :returned(left)
          and left == date_of(day) {
        return at
      }
    }
  }

  none
}

fn Diary.is_due(self, entry: Entry, van: Van) -> Bool {
  entry.gone is none and entry.van == van and entry.promised < @today
}

fn Diary.is_open(self, day: Int) -> Bool {
  not @closed.has(day) and not (@is_closed_wednesdays and day % 7 == 2)
}

fn Diary.is_fair(self, entry: Entry) -> Bool {
  var given = 0
  for day in entry.arrived + 1..=entry.promised {
    if entry.van is :swift or @is_open(day) { given += 1 }
  }

  given >= entry.days and @is_open(entry.promised)
}

// What's on a shelf, apart from the parcel at this position.
fn Diary.others_on(self, rack: Rack, at: Int) -> List<Entry> {
  var others = copy @entries
  others.remove(at)
  others.filter(entry => entry.gone is none and entry.rack == rack)
}

fn Diary.fits(self, at: Int, rack: Rack) -> Bool {
  spaces = @entries[at].size.spaces
  spaces <= rack.largest.spaces
    and @others_on(rack, at).sum(entry => entry.size.spaces) + spaces <= rack.room
}

// Lower is better: no lookalike, and then the customer's own shelf. The shop may choose among ties.
fn Diary.rank(self, at: Int, rack: Rack) -> (Bool, Bool) {
  customer = @entries[at].customer
  others = @others_on(rack, at).map(entry => entry.customer)
  has_lookalike = others.any(other => (customer, other) is (:smith, :smyth) | (:smyth, :smith))
  (has_lookalike, not others.has(customer))
}

// Takes the shop's word for where it has put this parcel, if that's one of the best places.
fn Diary.place_afresh(edit self, at: Int, shop: Shop) {
  with_room = Rack.all.filter(rack => @fits(at, rack))
  chosen = with_room.first_where(rack => shop.parcels[at].is_on(tag(rack.name)))
  if chosen is some(best) {
    expect with_room.all(rack => @rank(at, best) <= @rank(at, rack))
  } else {
    expect with_room.is_empty()
  }

  @entries[at].rack = chosen
}

// Returns none for an entry that should be refused. The shop has already had its turn.
fn Diary.follow(edit self, step: Step, shop: Shop) -> ()? {
  match step {
    :arrive(code, van, size, customer) => {
      if @held(code) is not none or not @days.has(van) { return none }
      @entries.push(Entry {
        code,
        van,
        size,
        customer,
        days: @days[van],
        arrived: @today,
        promised: @today,
      })

      expect shop.parcels.size == @entries.size
      @place_afresh(@entries.size - 1, shop)
    }
    :collect(code) => {
      at = try @held(code)
      @entries[at].gone = :collected(date_of(@today))
    }
    :hand_over(van) => {
      if not @days.has(van) { return none }
      for at in 0..@entries.size {
        if @is_due(@entries[at], van) { @entries[at].gone = :returned(date_of(@today)) }
      }
    }
    :hand_over_one(van, code) => {
      at = try @held(code)
      if not @is_due(@entries[at], van) { return none }
      @entries[at].gone = :returned(date_of(@today))
    }
    :put_back(code) => {
      if @held(code) is not none { return none }
      at = try @last_to_leave(code)
      if not @days.has(@entries[at].van) { return none }
      @entries[at].gone = none
      @place_afresh(at, shop)
    }
    :close(ahead) => @closed.add(@today + ahead)
    :reopen(ahead) => if not @closed.swap_remove(@today + ahead) { return none }
    :close_wednesdays(is_closed) => {
      // Opening on Wednesdays from now on doesn't change the ones that have been.
      if not is_closed and @entries.first() is some(first) {
        for day in first.arrived..=@today {
          if not @is_open(day) { @closed.add(day) }
        }
      }

      @is_closed_wednesdays = is_closed
    }
    :set_terms(van, days) => @days[van] = days
    :remove_van(van) => {
      is_awaited =
        @entries.any(entry => entry.van == van and entry.gone is none and entry.promised >= @today)
      if is_awaited or not @days.has(van) { return none }
      for edit entry in @entries {
        if entry.van == van and entry.gone is none { entry.gone = :returned(date_of(@today)) }
      }

      @days.retain((other, _) => other != van)
    }
    :resize(code, size) => {
      at = try @held(code)
      @entries[at].size = size
      if @entries[at].rack is some(rack) and not @fits(at, rack) { @place_afresh(at, shop) }
    }
    :rename(code, customer) => {
      at = try @held(code)
      @entries[at].customer = customer
    }
    :recode(code, right) => {
      at = try @held(code)
      if right != code and @held(right) is not none { return none }
      @entries[at].code = right
    }
    :change_van(code, van) => {
      at = try @held(code)
      if van != @entries[at].van {
        @entries[at] = Entry { ..@entries[at], van, days: try @days.get(van) }
      }
    }
    :hold_until(code, ahead) => {
      at = try @held(code)
      if @today + ahead < @entries[at].promised { return none }
      @entries[at].promised = @today + ahead
    }
    :move(code, to) => {
      at = try @held(code)
      if to is some(rack) and not @fits(at, rack) { return none }
      @entries[at].rack = to
    }
    :tidy => for at, entry in copy @entries {
      if entry.place() == :overflow and entry.promised >= @today { @place_afresh(at, shop) }
    }
    :night => @today += 1
  }

  for at in 0..@entries.size {
    while @entries[at].gone is none and not @is_fair(@entries[at]) { @entries[at].promised += 1 }
  }

  ()
}

fn terms_for(van: Van, days: FewDays) -> Terms {
  Terms { days, counting: if van is :kite { :open } else { :calendar }, counts_arrival_day: false }
}

fn mend(
  edit shop: Shop,
  held: Code,
  code: Tag? = none,
  courier: Tag? = none,
  name: Name? = none,
  size: ParcelSize? = none,
  until: Date? = none,
) -> Text {
  corrections.correct(edit shop, tag(held.name), Corrections {
    code,
    courier,
    name,
    size,
    until,
    long: true,
  })
}

fn enter(edit shop: Shop, step: Step, today: Int) -> Text {
  match step {
    :arrive(code, van, size, customer) => {
      label = Details { ..details(code.name, size, customer.name), courier: tag(van.name) }
      arrive(edit shop, label, ArriveOptions { long: false }, date_of(today))
    }
    :collect(code) => collect(edit shop, [tag(code.name)], date_of(today))
    :hand_over(van) => returns.hand_over(edit shop, tag(van.name), [], date_of(today))
    :hand_over_one(van, code) =>
      returns.hand_over(edit shop, tag(van.name), [tag(code.name)], date_of(today))
    :put_back(code) => corrections.put_back(edit shop, tag(code.name))
    :close(ahead) =>
      closures.close(edit shop, date_of(today + ahead), none, CloseOptions { long: false })
    :reopen(ahead) => closures.reopen(edit shop, date_of(today + ahead), none)
    :close_wednesdays(is_closed) => closures.close_weekly(
      edit shop,
      Weekday.all.filter(day => is_closed and day is :wed),
      WeeklyOptions { long: false },
      date_of(today),
    )
    :set_terms(van, days) => {
      shop.set_courier(tag(van.name), terms_for(van, days))
      ""
    }
    :remove_van(van) => returns.remove_courier(edit shop, tag(van.name), date_of(today))
    :resize(code, size) => mend(edit shop, code, size: size)
    :rename(code, customer) => mend(edit shop, code, name: Name.read(customer.name))
    :recode(code, right) => mend(edit shop, code, code: tag(right.name))
    :change_van(code, van) => mend(edit shop, code, courier: tag(van.name))
    :hold_until(code, ahead) => mend(edit shop, code, until: date_of(today + ahead))
    :move(code, to) => move(edit shop, tag(code.name), tag(to?.name else "overflow"))
    :tidy => tidy(edit shop, date_of(today))
    :night => ""
  }
}

// Returns the shop as it would be saved, or none if the entry is refused.
fn after_entry(take shop: Shop, step: Step, today: Int) -> Shop? {
  _ = enter(edit shop, step, today) catch _ { return none }
  shop
}

fn expect_agreement(shop: Shop, diary: Diary) {
  expect shop.couriers.map((name, terms) => (name, terms))
    == diary.days.map((van, days) => (tag(van.name), terms_for(van, FewDays(days))))
  expect shop.parcels.size == diary.entries.size
  for at, entry in diary.entries {
    expect shop.parcels[at] == Parcel {
      details: Details {
        ..details(entry.code.name, entry.size, entry.customer.name),
        courier: tag(entry.van.name),
      },
      arrived: date_of(entry.arrived),
      terms: terms_for(entry.van, entry.days),
      last_day: date_of(entry.promised),
      place: entry.place(),
    }

    for day in entry.arrived..=entry.promised {
      expect shop.calendar.is_open(date_of(day)) == diary.is_open(day)
    }
  }

  printed_labels = labels.for_shelves(shop, none)
  for code in Code.all {
    printed_code = " {tag(code.name)} "
    entry = diary.held(code).map(at => diary.entries[at])
    expect printed_labels.count(printed_code) == if entry is none { 0 } else { 1 }
    for van, _ in diary.days {
      pile = returns.list_piles(shop, tag(van.name), date_of(diary.today))
      expect pile.count(printed_code)
        == if entry is some(held) and diary.is_due(held, van) { 1 } else { 0 }
    }
  }

  // Reading it back also tests that no shelf is over full.
  expect json.decode_saved<Shop>(json.encode(shop)) == shop
}

// Random entries seldom get this far: P5 and P6 have been used twice, the older P5 left last, four
// customers share shelf C, and the terms have changed since they came.
const busy_start: List<Step> = [
  :arrive(:p1, :swift, :small, :smyth),
  :arrive(:p5, :kite, :small, :patel),
  :collect(:p5),
  :night,
  :recode(:p1, :p5),
  :collect(:p5),
  :arrive(:p6, :swift, :small, :jones),
  :collect(:p6),
  :arrive(:p6, :kite, :small, :hardy),
  :collect(:p6),
  :arrive(:p1, :swift, :small, :jones),
  :move(:p1, :c),
  :arrive(:p2, :kite, :small, :hardy),
  :move(:p2, :c),
  :arrive(:p3, :swift, :small, :patel),
  :move(:p3, :c),
  :arrive(:p4, :kite, :small, :smith),
  :move(:p4, :c),
  :set_terms(:swift, 3),
  :set_terms(:kite, 1),
  :night,
]

test "the record, the labels and the return lists agree with a diary" (
  starts_busy: Bool,
  steps: List<Step>,
) {
  set_time_limit(120s)
  var shop = shop_with([]), diary = Diary {}
  for rack in Rack.all {
    shop.set_shelf(tag(rack.name), Shelf { room: rack.room, largest: rack.largest })
  }

  for van in Van.all { shop.set_courier(tag(van.name), terms_for(van, 2)) }

  // The nights at the end bring whatever is left onto a return list, for SWIFT's last visit.
  start: List<Step> = if starts_busy { busy_start } else { [] }
  for step in start + steps + List.filled(4, Step.night) + [Step.remove_van(:swift)] {
    saved = after_entry(shop, step, diary.today)
    is_accepted = saved is not none
    if saved is some(changed) { shop = changed }
    expect (diary.follow(step, shop) is not none) == is_accepted
    expect_agreement(shop, diary)
  }
}
