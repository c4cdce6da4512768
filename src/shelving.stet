// Chooses a shelf for a parcel.
import ./names/comparing { is_same_customer, look_alike }
import ./names/reading { NameKey, key_of }
import ./parcels { Parcel, ParcelSize, Shelf, load }
import ./shop { Shop }
import ./specs { is_moved }
import ./typed { Name, Tag }

// The claims don't use `Parcel.customer_key`, so that a slip there can't change them too.
spec fn addressee(parcel: Parcel) -> NameKey { key_of(parcel.details.customer.spelling) }

// The customer of each parcel on this shelf. `has_lookalike` and `has_customer` gather these before
// they compare any, which `tidy` needs for its speed: a loop that only picks out a shelf's parcels
// gets through years of them faster than one that also compares names.
fn customers_on(parcels: [Parcel], shelf: Tag) -> List<Name> {
  claim every parcel in parcels {
    if parcel.place == :shelf(shelf) { result.has(parcel.details.customer) }
  }

  claim every name in result {
    any parcel in parcels {
      parcel.place == :shelf(shelf) and parcel.details.customer == name
    }
  }

  var customers = List<Name>()
  for parcel in parcels {
    if parcel.is_on(shelf) { customers.push(parcel.details.customer) }
  }

  customers
}

// The names to warn about, each once.
pub fn lookalikes_on(parcels: [Parcel], shelf: Tag, customer: NameKey) -> List<Name> {
  claim every parcel in parcels {
    if parcel.place == :shelf(shelf) {
      result.has(parcel.details.customer) == look_alike(addressee(parcel), customer)
    }
  }

  claim every name in result {
    any parcel in parcels {
      parcel.place == :shelf(shelf) and parcel.details.customer == name
    }
  }

  customers = Set.of(customers_on(parcels, shelf)).keys()
  prove every parcel in parcels {
    if parcel.place == :shelf(shelf) { customers.has(parcel.details.customer) }
  }

  customers.filter(other => look_alike(other.key(), customer))
}

pub spec fn holds_lookalike(parcels: [Parcel], shelf: Tag, customer: NameKey) -> Bool {
  any parcel in parcels {
    parcel.place == :shelf(shelf) and look_alike(addressee(parcel), customer)
  }
}

fn has_lookalike(parcels: [Parcel], shelf: Tag, customer: NameKey) -> Bool {
  claim result == holds_lookalike(parcels, shelf, customer)

  customers_on(parcels, shelf).any(other => look_alike(other.key(), customer))
}

pub spec fn holds_customer(parcels: [Parcel], shelf: Tag, customer: NameKey) -> Bool {
  any parcel in parcels {
    parcel.place == :shelf(shelf) and is_same_customer(addressee(parcel), customer)
  }
}

fn has_customer(parcels: [Parcel], shelf: Tag, customer: NameKey) -> Bool {
  claim result == holds_customer(parcels, shelf, customer)

  customers_on(parcels, shelf).any(other => is_same_customer(other.key(), customer))
}

// How well a shelf suits a parcel, where lower is better.
pub type Rank = (Int, Int)

// Ranks a shelf by size alone. The smallest kind of shelf comes first. Parcels spread out over the
// shelves of their own size, which leaves room for a customer's next one. On shelves for bigger
// parcels they take the tightest gap, which leaves the wide gaps for those.
pub fn size_rank(shelf: Shelf, free: Int, size: ParcelSize) -> Rank {
  (shelf.largest.spaces, if shelf.largest == size { -free } else { free })
}

// Returns the best shelf that has room, or none if the parcel has to go in overflow.
pub fn choose_shelf(shop: Shop, size: ParcelSize, customer: NameKey) -> Tag? {
  claim if result is some(chosen) { shop.has_room(chosen, size) }

  // A parcel goes in overflow only if no shelf has room for it.
  claim if result is none {
    every name, _ in shop.shelves { not shop.has_room(name, size) }
  }

  // It goes beside a lookalike only if every shelf with room has one.
  claim if result is some(chosen) and holds_lookalike(shop.parcels, chosen, customer) {
    every name, _ in shop.shelves {
      if shop.has_room(name, size) { holds_lookalike(shop.parcels, name, customer) }
    }
  }

  // It joins its customer's other parcels if their shelf has room and no lookalike.
  claim if result is some(chosen) and not holds_customer(shop.parcels, chosen, customer) {
    every name, _ in shop.shelves {
      if shop.has_room(name, size) and holds_customer(shop.parcels, name, customer) {
        holds_lookalike(shop.parcels, name, customer)
      }
    }
  }

  with_room = shop.shelves.keys().filter(name => shop.has_room(name, size))
  choose_among(with_room, shop.parcels, customer, name => {
    shelf = shop.shelves[name]
    size_rank(shelf, shelf.room - load(shop.parcels, name), size)
  })
}

// Chooses by the names that are on these shelves, and then by the lowest rank. The plan for
// tomorrow comes through here too, so that it expects the choices that will really be made.
pub fn choose_among(
  with_room: [Tag],
  parcels: [Parcel],
  customer: NameKey,
  rank: fn(Tag) -> Rank,
) -> Tag? {
  claim if result is some(chosen) { with_room.has(chosen) } else { with_room.is_empty() }
  claim if result is some(chosen) and holds_lookalike(parcels, chosen, customer) {
    every name in with_room { holds_lookalike(parcels, name, customer) }
  }

  claim if result is some(chosen) and not holds_customer(parcels, chosen, customer) {
    every name in with_room {
      if holds_customer(parcels, name, customer) { holds_lookalike(parcels, name, customer) }
    }
  }

  apart = preferring(with_room, name => not has_lookalike(parcels, name, customer))
  prove every name in with_room {
    if not holds_lookalike(parcels, name, customer) {
      apart.has(name) and every other in apart { not holds_lookalike(parcels, other, customer) }
    }
  }

  together = preferring(apart, name => has_customer(parcels, name, customer))
  prove every name in apart {
    if holds_customer(parcels, name, customer) {
      every other in together { holds_customer(parcels, other, customer) }
    }
  }

  try together.min_by(rank)
}

// Narrows the choice to the shelves that are wanted, unless that would leave none.
fn preferring(shelves: [Tag], is_wanted: fn(Tag) -> Bool) -> List<Tag> {
  claim every name in result { shelves.has(name) }
  claim every name in shelves {
    if is_wanted(name) { result.has(name) and result.all(is_wanted) }
  }

  claim result.is_empty() == shelves.is_empty()

  wanted = shelves.filter(is_wanted)
  if wanted.is_empty() { copy shelves } else { wanted }
}

// Moves a parcel from overflow to the best shelf, if there's room on one.
pub fn shelve(edit shop: Shop, at: Size) {
  require at < shop.parcels.size and shop.parcels[at].place == :overflow
  claim never fails
  claim shop.parcels.size == old shop.parcels.size
  claim is_well_placed(shop, at)
  claim is_moved(old shop.parcels, shop.parcels, at, shop.parcels[at].place)

  // No shelf gains room.
  claim every name, _ in shop.shelves {
    every any_size: ParcelSize {
      if shop.has_room(name, any_size) { (old shop).has_room(name, any_size) }
    }
  }

  size = shop.parcels[at].details.size
  customer = shop.parcels[at].customer_key()
  if choose_shelf(shop, size, customer) is some(name) {
    shop.move_to_shelf(at, name)

    // Every step is for `is_well_placed`, which is about the shop as it is now, while the claims on
    // `choose_shelf` are about the shop as it was. Its parts on lookalikes and on a customer's
    // other parcels both need a shelf that has room to have had it before.
    prove every other, _ in shop.shelves {
      if shop.has_room(other, size) { (old shop).has_room(other, size) }
    }

    // These three are for its part on lookalikes. The move has added or removed none, so if the
    // chosen shelf has one, so does every shelf with room.
    prove if holds_lookalike(shop.parcels, name, customer) {
      holds_lookalike(old shop.parcels, name, customer)
    }

    prove every other, _ in shop.shelves {
      if holds_lookalike(old shop.parcels, other, customer) {
        holds_lookalike(shop.parcels, other, customer)
      }
    }

    prove if holds_lookalike(old shop.parcels, name, customer) {
      every other, _ in shop.shelves {
        if (old shop).has_room(other, size) { holds_lookalike(old shop.parcels, other, customer) }
      }
    }

    // These three are for its part on the customer's other parcels. They're where they were, so the
    // chosen shelf has one of them, unless each of their shelves has a lookalike or no room.
    prove every other, _ in shop.shelves {
      if holds_another(shop.parcels, at, other, customer) {
        holds_customer(old shop.parcels, other, customer)
      }
    }

    prove if holds_customer(old shop.parcels, name, customer) {
      holds_another(shop.parcels, at, name, customer)
    }

    prove every other, _ in shop.shelves {
      if shop.has_room(other, size) and holds_another(shop.parcels, at, other, customer) {
        holds_another(shop.parcels, at, name, customer)
          or holds_lookalike(shop.parcels, other, customer)
      }
    }
  }
}

// Whether this shelf has a parcel of the customer's, apart from the one at this position.
spec fn holds_another(parcels: [Parcel], at: Int, shelf: Tag, customer: NameKey) -> Bool {
  any other, parcel in parcels {
    other != at and parcel.place == :shelf(shelf) and is_same_customer(addressee(parcel), customer)
  }
}

// The parcel is in overflow only if no shelf has room for it, and beside a lookalike only if every
// shelf with room has one. It's apart from its customer's others only if each of their shelves has
// a lookalike or no room.
pub spec fn is_well_placed(shop: Shop, at: Int) -> Bool {
  parcel = shop.parcels.get(at) else return false
  customer = addressee(parcel)
  parcel.is_held() and every name, _ in shop.shelves {
    if shop.has_room(name, parcel.details.size) {
      parcel.place is :shelf(chosen)
        and (not holds_lookalike(shop.parcels, chosen, customer)
          or holds_lookalike(shop.parcels, name, customer))
        and (holds_another(shop.parcels, at, chosen, customer)
          or not holds_another(shop.parcels, at, name, customer)
          or holds_lookalike(shop.parcels, name, customer))
    }
  }
}
