// The shelves as they're expected to be, partway through a day that's being played through.
import time { Date }
import ./parcels { Parcel, ParcelSize, Place, Shelf, load }
import ./shelving { size_rank }
import ./shop { Shop }
import ./typed { Tag }

// The spaces on a shelf that are taken by parcels now here, and by those that the vans will bring.
pub data Usage { shelf: Shelf, held: Int, delivered: Int = 0 }

fn Usage.free(self) -> Int { @shelf.room - @held - @delivered }

// A parcel that a van is expected to bring, and where it would go.
pub data Delivery { size: ParcelSize, shelf: Tag }

pub type Outlook {
  pub readonly day: Date,
  // The parcels that are now here, each in the place where it's expected to be.
  pub readonly parcels: List<Parcel>,
  pub readonly shelves: Map<Tag, Usage>,
}

// The start of the day, when nothing has left yet.
pub fn Outlook.new(shop: Shop, day: Date) -> Outlook {
  here = shop.parcels.filter(parcel => parcel.is_held())
  var shelves = Map<Tag, Usage>()
  for name, shelf in shop.shelves { shelves[name] = Usage { shelf, held: load(here, name) } }

  Outlook { day, parcels: here, shelves }
}

fn Outlook.leave(edit self, at: Size, fate: Place) {
  parcel = @parcels[at]
  if parcel.place is :shelf(name) and edit @shelves.get(name) is some(usage) {
    usage.held -= parcel.details.size.spaces
  }

  @parcels[at].place = fate
}

// This courier's van takes its own parcels that are due back.
pub fn Outlook.send_back(edit self, courier: Tag) {
  for at in 0..@parcels.size {
    if @parcels[at].details.courier == courier and @parcels[at].is_due_back(@day) {
      @leave(at, :returned(@day))
    }
  }
}

// The parcels at these positions are collected, if they haven't been already.
pub fn Outlook.collect(edit self, positions: [Size]) {
  for at in positions { @leave(at, :collected(@day)) }
}

// Overflow takes what room it can, in the order that it was entered.
pub fn Outlook.tidy(edit self) {
  for at in 0..@parcels.size {
    size = @parcels[at].details.size
    if @parcels[at].waits_for_shelf(@day) and @best_shelf(size) is some(name) {
      @shelves[name].held += size.spaces
      @parcels[at].place = :shelf(name)
    }
  }
}

// Shelves a new parcel, or returns none if it would overflow.
pub fn Outlook.deliver(edit self, size: ParcelSize) -> Delivery? {
  name = try @best_shelf(size)
  @shelves[name].delivered += size.spaces
  Delivery { size, shelf: name }
}

// Only size can count, since the names on tomorrow's parcels aren't known.
fn Outlook.best_shelf(self, size: ParcelSize) -> Tag? {
  var best: Tag? = none, best_rank = (0, 0)
  for name, usage in @shelves {
    if not usage.shelf.takes(size) or usage.free() < size.spaces { continue }
    rank = size_rank(usage.shelf, usage.free(), size)
    if best is none or rank < best_rank {
      best = name
      best_rank = rank
    }
  }

  best
}

pub fn Outlook.free_spaces(self) -> Int { @shelves.values().sum(usage => usage.free()) }
