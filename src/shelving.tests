import ./helpers { details, march, shop_with, tag }

// Receives the parcels in turn, and lists the shelf that each was given, or - for overflow.
fn shelves_given(take shop: Shop, arrivals: [(Str, ParcelSize)]) -> Text {
  for number, (customer, size) in arrivals {
    shelve(edit shop, shop.receive(details("P{number}", size, customer), march(1)))
  }

  shop.parcels.map(parcel => if parcel.place is :shelf(name) { "{name}" } else { "-" }).join(" ")
}

test "a parcel takes the smallest kind of shelf that has room, and then overflow" {
  shop = shop_with([("L", 4, :large), ("M", 2, :medium), ("S", 1, :small)])
  expect shelves_given(shop, [("Abe", :small), ("Bo", :small), ("Cy", :medium), ("Di", :large)])
    == "S M L -"
}

test "parcels spread over their own size of shelf, and pack tightly on bigger ones" {
  arrivals: List<(Str, ParcelSize)> = [("Abe", :small), ("Bo", :small), ("Cyril", :small)]
  expect shelves_given(shop_with([("A", 4, :small), ("B", 4, :small)]), arrivals) == "A B A"
  expect shelves_given(shop_with([("A", 4, :large), ("B", 4, :large)]), arrivals) == "A A A"
}

test "a customer's parcels stay together while there's room" {
  shop = shop_with([("S", 9, :small), ("L", 5, :large)])
  expect shelves_given(shop, [("Ann Lee", :large), ("LEE, ANN", :small), ("Ann Lee", :small)])
    == "L L S"
}

test "lookalikes are kept apart, and share a shelf only to stay out of overflow" {
  shop = shop_with([("S", 9, :small), ("L", 1, :large)])
  expect shelves_given(shop, [("Ann Smith", :small), ("Jo Smyth", :small), ("Al Smith", :small)])
    == "S L S"
}

test "keeping lookalikes apart comes before keeping a customer together" {
  shop = shop_with([("S", 9, :small), ("L", 9, :large)])
  expect shelves_given(shop, [("Ann Smith", :large), ("Jo Smith", :large), ("Jo Smith", :small)])
    == "L L S"
}

test "each lookalike on a shelf is named once" {
  var shop = shop_with([("A", 9, :small)])
  for code, customer in ["Jo Smyth", "Jo Smyth", "Ann Smith", "Bo Jones"] {
    shelve(edit shop, shop.receive(details("P{code}", :small, customer), march(1)))
  }

  expect "{lookalikes_on(shop.parcels, tag("A"), key_of("Ann Smith"))}" == "[Jo Smyth]"
}

// Twenty customers whose names look like nobody else's.
fn crowd() -> List<Text> { List.filled_by(20, number => "{number}") }

// Shelf A has the crowd, with this customer at one position among them. Shelf B is empty.
fn busy_shop(customer: Str, position: Int) -> Shop {
  var shop = shop_with([("A", 30, :small), ("B", 30, :large)]), customers = crowd()
  customers.insert(position, customer)
  for number, name in customers {
    shop.move_to_shelf(shop.receive(details("P{number}", :small, name), march(1)), tag("A"))
  }

  shop
}

test "a lookalike is noticed anywhere on a busy shelf" {
  shop = busy_shop("Jo Smyth", each(0..=20))
  expect choose_shelf(shop, :small, key_of("Ann Smith")) == tag("B")
  expect "{lookalikes_on(shop.parcels, tag("A"), key_of("Ann Smith"))}" == "[Jo Smyth]"
}

test "a customer is noticed anywhere on a busy shelf" {
  var shop = busy_shop("Ann Lee", each(0..=20))
  shop.set_shelf(tag("B"), Shelf { room: 30, largest: :small })
  expect choose_shelf(shop, :small, key_of("Bo Hardy")) == tag("B")
  expect choose_shelf(shop, :small, key_of("Ann Lee")) == tag("A")
}
