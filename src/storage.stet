// Keeps the shop in one JSON file.
import io
import json
import ./parcels { codes_are_distinct, shared_code }
import ./shop { Shop }
import ./specs { all_have_a_courier, keeps_whole_periods }
import ./typed { Tag }

pub type Unusable = missing | damaged(json.Error) | shared_code(Tag)

pub fn read(file: Path) -> Shop {
  saved = io.read(file) catch io.Error { reason: :missing, .. } { fail Unusable.missing }
  decode(saved)
}

// Makes one entry, while other runs wait, and returns its message once it's saved. If the entry
// fails, none of it is saved. Only an entry that `may_start` a shop can create the file.
pub fn change<E>(
  file: Path,
  may_start: Bool = false,
  entry: pure fn(edit Shop) -> Text fails E,
) -> Text {
  var message = ""
  io.update(file, contents => {
    if contents is none and not may_start { fail Unusable.missing }
    var shop = if contents is some(saved) { decode(saved) } else { Shop.new() }
    message = make(edit shop, entry)
    json.encode(shop).into_bytes()
  })

  message
}

// Every command that saves comes through here, so these hold even for one that replaces the shop.
fn make<E>(edit shop: Shop, entry: pure fn(edit Shop) -> Text fails E) -> Text {
  claim if succeeds {
    shop.parcels.size >= old shop.parcels.size and every at, was in old shop.parcels {
      shop.parcels[at].arrived == was.arrived and shop.parcels[at].last_day >= was.last_day
    }
  }

  claim if succeeds and codes_are_distinct(old shop.parcels) { codes_are_distinct(shop.parcels) }
  claim if succeeds { keeps_whole_periods(old shop, shop) }
  claim if succeeds and all_have_a_courier(old shop) { all_have_a_courier(shop) }

  entry(edit shop)
}

// This also tests the shop's rules, in case the file was edited by hand.
fn decode(saved: [u8]) -> Shop {
  claim if succeeds { codes_are_distinct(result.parcels) }

  shop = json.decode_saved<Shop>(saved) catch e { fail Unusable.damaged(e) }
  if shared_code(shop.parcels) is some(code) { fail Unusable.shared_code(code) }
  shop
}
