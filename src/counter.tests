// Makes random entries, and compares the shop with a diary that's kept in the plainest way.
import json
import ./closures { CloseOptions }
import ./corrections { Corrections }
import ./helpers { details, march, shop_with, tag }
import ./holding { Terms }
import ./parcels { ParcelSize, Place }
import ./returns

type Code = p1 | p2 | p3 | p4 | p5 | p6
type Customer = smith | smyth | jones
type Van = swift | kite
type DaysAhead = Int where -1 <= it <= 3

type Step =
  | arrive(Code, Van, ParcelSize, Customer)
  | collect(Code)
  | hand_over(Van)
  | close(DaysAhead)
  | reopen(DaysAhead)
  | resize(Code, ParcelSize)
  | tidy
  | night

// Days are numbered, with 1 March as 0. SWIFT gives two calendar days, and KITE two open days.
data Entry {
  code: Code,
  van: Van,
  size: ParcelSize,
  arrived: Int,
  promised: Int,
  gone: Place? = none,
}

data Diary { today: Int = 0, closed: Set<Int> = Set(), entries: List<Entry> = [] }

fn date_of(number: Int) -> Date {
  march(1).plus_days(number) else panic("no test is that long")
}

fn Diary.held(self, code: Code) -> Int? {
  @entries.find_where(entry => entry.code == code and entry.gone is none)
}

fn Diary.is_due(self, entry: Entry, van: Van) -> Bool {
  entry.gone is none and entry.van == van and entry.promised < @today
}

fn Diary.follow(edit self, step: Step) {
  match step {
    :arrive(code, van, size, _) => if @held(code) is none {
      @entries.push(Entry { code, van, size, arrived: @today, promised: @today })
    }
    :collect(code) => if @held(code) is some(at) { @entries[at].gone = :collected(date_of(@today)) }
    :hand_over(van) => for at in 0..@entries.size {
      if @is_due(@entries[at], van) { @entries[at].gone = :returned(date_of(@today)) }
    }
    :close(ahead) => @closed.add(@today + ahead)
    :reopen(ahead) => @closed.swap_remove(@today + ahead)
    :resize(code, size) => if @held(code) is some(at) { @entries[at].size = size }
    :tidy => {}
    :night => @today += 1
  }

  for edit entry in @entries {
    while entry.gone is none and not is_fair(entry, @closed) { entry.promised += 1 }
  }
}

fn is_fair(entry: Entry, closed: Set<Int>) -> Bool {
  lost = if entry.van is :kite {
    closed.count(day => entry.arrived < day <= entry.promised)
  } else {
    0
  }

  entry.promised - entry.arrived - lost >= 2 and not closed.has(entry.promised)
}

fn enter(edit shop: Shop, step: Step, today: Int) -> Text {
  match step {
    :arrive(code, van, size, customer) => {
      label = Details { ..details(code.name, size, customer.name), courier: tag(van.name) }
      arrive(edit shop, label, date_of(today))
    }
    :collect(code) => collect(edit shop, [tag(code.name)], date_of(today))
    :hand_over(van) => returns.hand_over(edit shop, tag(van.name), [], date_of(today))
    :close(ahead) =>
      closures.close(edit shop, date_of(today + ahead), none, CloseOptions { long: false })
    :reopen(ahead) => closures.reopen(edit shop, date_of(today + ahead), none)
    :resize(code, size) => corrections.correct(edit shop, tag(code.name), Corrections {
      code: none,
      courier: none,
      name: none,
      size,
      until: none,
      long: false,
    })
    :tidy => tidy(edit shop, date_of(today))
    :night => ""
  }
}

fn expect_agreement(shop: Shop, diary: Diary) {
  expect shop.parcels.size == diary.entries.size
  for at, entry in diary.entries {
    parcel = shop.parcels[at]
    expect parcel.last_day == date_of(entry.promised) and parcel.details.size == entry.size
    expect if entry.gone is some(place) { parcel.place == place } else { parcel.is_held() }
  }

  printed_labels = labels.for_shelves(shop, none)
  for code in Code.all {
    printed_code = " {tag(code.name)} "
    entry = diary.held(code).map(at => diary.entries[at])
    expect printed_labels.count(printed_code) == if entry is none { 0 } else { 1 }
    for van in Van.all {
      pile = returns.list_piles(shop, tag(van.name), date_of(diary.today))
      expect pile.count(printed_code)
        == if entry is some(held) and diary.is_due(held, van) { 1 } else { 0 }
    }
  }

  // Reading it back also tests that no shelf is over full.
  expect json.decode_saved<Shop>(json.encode(shop)) == shop
}

test "the record, the labels and the return lists agree with a diary" (steps: List<Step>) {
  var shop = shop_with([("A", 2, :small), ("B", 3, :medium), ("C", 5, :large)]), diary = Diary {}
  shop.set_courier(tag("swift"), Terms { days: 2, counting: :calendar, counts_arrival_day: false })
  shop.set_courier(tag("kite"), Terms { days: 2, counting: :open, counts_arrival_day: false })

  // The nights at the end bring whatever is left onto a return list.
  for step in steps + List.filled(4, Step.night) {
    // An entry that's wrongly refused shows up as a difference from the diary.
    _ = enter(edit shop, step, diary.today) catch _ { "" }
    diary.follow(step)
    expect_agreement(shop, diary)
  }
}
