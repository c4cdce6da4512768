// The shelves as they're expected to be, partway through a day that's being played through.
import time { Date }
import ../names/reading { NameKey }
import ../parcels { Parcel, ParcelSize, Place, Shelf, load }
import ../shelving { Rank, choose_among, holds_customer, holds_lookalike, size_rank }
import ../shop { Shop }
import ../specs { is_moved, is_shelved }
import ../typed { Tag }

// The spaces on a shelf that are taken by parcels now here, and by those that the vans will bring.
pub data Usage { shelf: Shelf, held: Int, delivered: Int = 0 }

fn Usage.free(self) -> Int { @shelf.room - @held - @delivered }

fn Usage.fits(self, size: ParcelSize) -> Bool { @shelf.takes(size) and size.spaces <= @free() }

fn Usage.rank(self, size: ParcelSize) -> Rank { size_rank(@shelf, @free(), size) }

// A parcel that a van is expected to bring, and where it would go.
pub data Delivery { size: ParcelSize, shelf: Tag }

pub type Outlook {
  pub readonly day: Date,
  // The parcels that are now here, each in the place where it's expected to be.
  pub readonly parcels: List<Parcel>,
  pub readonly shelves: Map<Tag, Usage>,
}
  // What's on each shelf is counted rightly, and with what's delivered, is no more than it holds.
  claim every name, usage in @shelves {
    usage.held == load(@parcels, name) and usage.held + usage.delivered <= usage.shelf.room
  }

  claim every method { @day == old @day and @parcels.size == old @parcels.size }
  claim every method {
    every name: Tag { @shelves.get(name)?.shelf == (old @shelves).get(name)?.shelf }
  }

  claim every method except [deliver] {
    every name: Tag {
      @shelves.get(name)?.delivered == (old @shelves).get(name)?.delivered
    }
  }

// The start of the day, when nothing has left yet.
pub fn Outlook.new(shop: Shop, day: Date) -> Outlook {
  claim result.day == day and result.parcels == shop.parcels.filter(parcel => parcel.is_held())
  claim every name: Tag { result.shelves.get(name)?.shelf == shop.shelves.get(name) }
  claim every _, usage in result.shelves { usage.delivered == 0 }

  here = shop.parcels.filter(parcel => parcel.is_held())
  var shelves = Map<Tag, Usage>()
  for name, shelf in shop.shelves { shelves[name] = Usage { shelf, held: load(here, name) } }

  Outlook { day, parcels: here, shelves }
}

fn Outlook.leave(edit self, at: Size, fate: Place) {
  require at < @parcels.size and fate is :collected(_) | :returned(_)
  claim is_moved(old @parcels, @parcels, at, fate)

  parcel = @parcels[at]
  if parcel.place is :shelf(name) and edit @shelves.get(name) is some(usage) {
    usage.held -= parcel.details.size.spaces
  }

  @parcels[at].place = fate
}

// This courier's van takes its own parcels that are due back.
pub fn Outlook.send_back(edit self, courier: Tag) {
  claim every at, was in old @parcels {
    if was.is_held() and was.details.courier == courier and was.last_day < @day {
      @parcels[at] == Parcel { ..was, place: :returned(@day) }
    } else {
      @parcels[at] == was
    }
  }

  for at in 0..@parcels.size {
    if @parcels[at].details.courier == courier and @parcels[at].is_due_back(@day) {
      @leave(at, :returned(@day))
    }
  }
}

// The parcels at these positions are collected, if they haven't been already.
pub fn Outlook.collect(edit self, positions: [Size]) {
  claim every at, was in old @parcels {
    @parcels[at] == if positions.has(at) { Parcel { ..was, place: :collected(@day) } } else { was }
  }

  for at in positions { @leave(at, :collected(@day)) }
}

// Overflow takes what room it can, in the order that it was entered.
pub fn Outlook.tidy(edit self) {
  claim every at, was in old @parcels { @parcels[at] == was or is_shelved(was, @parcels[at]) }
  claim @is_tidy()

  for at in 0..@parcels.size {
    if not @parcels[at].waits_for_shelf(@day) { continue }
    size = @parcels[at].details.size
    if @shelf_for_overflow(size, @parcels[at].customer_key()) is some(name) {
      @shelves[name].held += size.spaces
      @parcels[at].place = :shelf(name)
    }
  }
}

// No parcel that can still be collected is left in overflow while a shelf has room for it.
pub spec fn Outlook.is_tidy(self) -> Bool {
  every parcel in @parcels {
    if parcel.place == :overflow and parcel.last_day >= @day {
      every _, usage in @shelves { not usage.fits(parcel.details.size) }
    }
  }
}

// Where the `tidy` command would put a parcel, if the shelves were as they're expected to be.
fn Outlook.shelf_for_overflow(self, size: ParcelSize, customer: NameKey) -> Tag? {
  claim if result is some(name) { @shelves.get(name) is some(usage) and usage.fits(size) }
  claim if result is none {
    every _, usage in @shelves { not usage.fits(size) }
  }

  // It goes beside a lookalike only if every shelf with room has one.
  claim if result is some(chosen) and holds_lookalike(@parcels, chosen, customer) {
    every name, usage in @shelves {
      if usage.fits(size) { holds_lookalike(@parcels, name, customer) }
    }
  }

  // It joins its customer's other parcels if their shelf has room and no lookalike.
  claim if result is some(chosen) and not holds_customer(@parcels, chosen, customer) {
    every name, usage in @shelves {
      if usage.fits(size) and holds_customer(@parcels, name, customer) {
        holds_lookalike(@parcels, name, customer)
      }
    }
  }

  with_room = @shelves.keys().filter(name => @shelves[name].fits(size))
  choose_among(with_room, @parcels, customer, name => @shelves[name].rank(size))
}

// Shelves a new parcel, or returns none if it would overflow.
pub fn Outlook.deliver(edit self, size: ParcelSize) -> Delivery? {
  proved require @is_tidy()  // Overflow gets its room before any van does.
  claim @parcels == old @parcels and @is_tidy()
  claim if result is some(delivery) {
    delivery.size == size
      and @shelves.get(delivery.shelf) is some(usage)
      and usage.shelf.takes(size)
  }

  claim every name, was in old @shelves {
    @shelves.get(name) is some(now)
      and now.delivered == was.delivered + if result?.shelf == name { size.spaces } else { 0 }
  }

  name = try @shelf_for_delivery(size)
  @shelves[name].delivered += size.spaces
  Delivery { size, shelf: name }
}

// Where a van's parcel would go. Only size can count, since the name on it isn't known yet.
fn Outlook.shelf_for_delivery(self, size: ParcelSize) -> Tag? {
  claim if result is some(name) { @shelves.get(name) is some(usage) and usage.fits(size) }
  claim if result is none {
    every _, usage in @shelves { not usage.fits(size) }
  }

  // This runs for each parcel that's accepted, so it makes no list of the shelves with room.
  var best: (read Tag, Rank)? = none
  for name, usage in @shelves {
    if not usage.fits(size) { continue }
    rank = usage.rank(size)
    if best is some((_, best_rank)) and best_rank <= rank { continue }
    best = (name, rank)
  }

  (try best).0
}

pub fn Outlook.free_spaces(self) -> Int { @shelves.values().sum(usage => usage.free()) }
