// The commands that describe the shop. Each returns what to print.
import cli
import ./holding { Counting, Days, Terms }
import ./parcels { ParcelSize, Room, Shelf }
import ./shop { Shop }
import ./typed { Tag }
import ./wording { terms_text }

pub data ShelfOptions {
  room: Room,                    // how many small parcels it holds; a medium takes 2, a large 4
  largest: ParcelSize = :large,  // the largest parcel that fits on it
}

pub ShelfOptions is cli.Cli { largest as "--largest" }

pub data CourierOptions {
  days: Days,  // how many days a parcel is held
  // which days count; working days are open days from Monday to Friday
  counting: Counting = :calendar,
  count_arrival_day: Bool,  // the day of arrival is day one
}

pub CourierOptions is cli.Cli { counting as "--counting" }

pub fn set_shelf(edit shop: Shop, name: Tag, options: ShelfOptions) -> Text {
  shop.set_shelf(name, Shelf { room: options.room, largest: options.largest })
  "Shelf {name} has {options.room.with_noun("space", "spaces")}, for parcels up to {options.largest}.\n"
}

pub fn remove_shelf(edit shop: Shop, name: Tag) -> Text {
  shop.remove_shelf(name)
  "Shelf {name} is removed.\n"
}

pub fn set_courier(edit shop: Shop, name: Tag, options: CourierOptions) -> Text {
  CourierOptions { days, counting, count_arrival_day } = options
  terms = Terms { days, counting, counts_arrival_day: count_arrival_day }
  shop.set_courier(name, terms)
  "{name} parcels are held for {terms_text(terms)}.\n"
}
