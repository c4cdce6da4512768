import time { Date }
import ./holding { Terms }
import ./parcels { Details, ParcelSize, Room, Shelf }
import ./shop { Shop }
import ./typed { Name, Tag }

// A day that's written as it is on the command line, as in 2026-03-02.
pub fn date(text: Str) -> Date { Date.parse(text) else panic("that's not a date") }

// The tests of single modules count in days of March 2027, which starts on a Monday.
pub fn march(day: Int) -> Date { Date.of(2027, 3, day) else panic("March has no such day") }

pub fn tag(text: Str) -> Tag { Tag.read(text) else panic("that's not a tag") }

pub fn details(code: Str, size: ParcelSize = :small, customer: Str = "Ann Lee") -> Details {
  name = Name.read(customer) else panic("that's not a name")
  Details { code: tag(code), courier: tag("swift"), customer: name, size }
}

// A shop that never closes, whose one courier, SWIFT, gives seven days.
pub fn shop_with(shelves: [(Str, Room, ParcelSize)]) -> Shop {
  var shop = Shop.new()
  shop.set_courier(tag("swift"), Terms { days: 7, counting: :calendar, counts_arrival_day: false })
  for (name, room, largest) in shelves { shop.set_shelf(tag(name), Shelf { room, largest }) }

  shop
}
