import ./reading { key_of }
import ./samples { Addressee, Ending, Suffix }
import ./searching { has_parts }

fn alike(a: Str, b: Str) -> Bool { look_alike(key_of(a), key_of(b)) }

fn same(a: Str, b: Str) -> Bool { is_same_customer(key_of(a), key_of(b)) }

test "one customer, however the label is written" {
  written = each("JOSE ONEILL", " jose  o’neill ", "O'Neill, José", "Jose\u{301} O'Neill.")
  expect same(written, "José O'Neill")
  expect not alike(written, "José O'Neill")
}

const lookalikes: List<(Text, Text)> = [
  ("Ann Smith", "Tom Smith"),
  ("Ann Smith", "Jo Smyth"),
  ("Ali Khan", "Eva Kahn"),
  ("Ian McKay", "Una MacKay"),
  ("James Lee", "Lee James"),
  ("Ann Smith-Jones", "Tom Smith"),
  ("Rui De Souza", "Rui DeSouza"),
  ("Ann Lee 14", "Ann Lee 92"),
  ("Flat 2 Ann Lee", "Tom Lea"),
  ("王伟", "王芳"),
]

test "names that look alike" {
  (a, b) = each(lookalikes)
  expect alike(a, b) and alike(b, a)
}

test "names that don't look alike" {
  (a, b) = each(
    ("Ann Smith", "Ann Jones"),
    ("Ann Brown", "Ann Bryan"),
    ("Ann B", "Tom C"),
    ("Ann Lee 14", "Tom Hardy 14"),
    ("Ann Lee 14a", "Tom Hardy 14b"),
    ("John A Smith", "John B Hardy"),
    ("14", "Tom Hardy"),
  )
  expect not alike(a, b) and not alike(b, a)
}

test "looking alike goes both ways" (a: Text, b: Text) { expect alike(a, b) == alike(b, a) }

test "whatever follows two lookalikes, they still look alike" (one: Ending, other: Ending) {
  for (a, b) in lookalikes { expect alike("{a} {one.written()}", "{b} {other.written()}") }
}

test "a door number, or a word that's like one, never makes strangers look alike" (
  one: Ending,
  other: Ending,
) {
  // These have words that may be a surname.
  if [one, other].any(ending => ending is :initial(_) | :number_dash_letter(_, _) | :address(_)) {
    return
  }

  expect not alike("Ann Lee {one.written()}", "Bo Hardy {other.written()}")
}

test "namesakes who are told apart look alike" (one: Ending, other: Ending) {
  for name in ["Ann Lee", "Smith", "Ann B", "王", "王 伟"] {
    expect alike("{name} {one.written()}", "{name} {other.written()}")
      == (one.written() != other.written())
  }
}

test "a door number belongs to one customer, wherever the commas put it" (ending: Ending) {
  if ending is :initial(_) { return }  // That's part of the name, so it stays with its words.
  door = ending.written()
  for written in [
    "Ann Lee, {door}",
    "Lee, Ann {door}",
    "Lee, Ann, {door}",
    "Lee {door}, Ann",
    "{door}, Ann Lee",
    "Lee，Ann {door}",
  ] {
    expect same(written, "Ann Lee {door}")
  }
}

test "a suffix and a door number may each be on either side of a comma" (
  suffix: Suffix,
  ending: Ending,
) {
  if ending is :initial(_) | :suffix(_) | :suffix_and_door(_, _) { return }  // Not a door number.
  door = ending.written()
  for written in [
    "Ann Lee, {suffix}, {door}",
    "Ann Lee {suffix}, {door}",
    "{door}, Ann Lee {suffix}",
    "Lee, Ann {suffix} {door}",
    "Lee {suffix}, Ann {door}",
    "Lee {door}, Ann {suffix}",
    "Lee {suffix} {door}, Ann",
    "Lee, {suffix}., Ann {door}",
  ] {
    expect same(written, "Ann Lee {suffix} {door}")
  }
}

test "every label of a customer is that customer, and looks like the same strangers" (
  customer: Addressee,
) {
  labels = customer.labels()
  for at, label in labels {
    for other in [customer.plainly(), labels[labels.size - 1 - at]] {
      expect same(label, other) and same(other, label) and not alike(label, other)
    }

    expect alike(label, customer.person.lookalike)
    expect has_parts(key_of(label), key_of(customer.plainly().replace(" ", "")))
  }
}

test "no label is taken for a customer with another name, number or suffix" (
  one: Addressee,
  other: Addressee,
) {
  for neighbor in [
    Addressee { ..one, person: other.person },
    Addressee { ..one, home: other.home },
    Addressee { ..one, door: other.door },
    Addressee { ..one, suffix: other.suffix },
  ] {
    for label in one.labels() { expect same(label, neighbor.plainly()) == (neighbor == one) }
  }
}

test "names that only seem to have a door number in another place" {
  (a, b) = each(
    ("JR Smith", "Smith, JR"),
    ("14 James Lee", "Lee James 14"),
    ("Ann Lee 2/14", "14/2 Ann Lee"),
    ("Flat 2 Ann Lee 14", "Flat 14 Ann Lee 2"),
    ("14 Ann Lee", "Ann Lee"),
  )
  expect alike(a, b) and not same(a, b)
}

test "a street is the same address before a comma or after the name, and hides no surname" {
  street = each("Broadway", "High St", "Old Mill Lane")
  name = each("Hardy", "Bo Hardy")
  for label in ["9 {street}, {name}", "{name}, 9 {street}", "{name}, 9, {street}"] {
    expect same(label, "{name} 9 {street}") and alike(label, "Jo Handy")
  }
}

test "commas that may only part the words don't have to turn the name round" {
  expect same("14, Ann, Lee", "Ann Lee 14")
}

test "Flat or Apt is a surname unless a door number follows" {
  surname = each("Flat", "Apt")
  name = each("Tom {surname}", "{surname}, Tom", "Tom {surname} Jr", "{surname} T")
  expect alike(name, "Ann {surname}t") and not alike(name, "Tom Hardy")
  expect same("{surname}, Tom", "Tom {surname}")
}

test "whatever is typed for an apostrophe, it's the same customer" {
  for mark in "'’‘`´ʼ′＇".chars { expect same("Pat O{mark}Neill", "Pat ONeill") }
}

test "a character that can't be seen doesn't make another customer" {
  name = "Ann Lee"
  at = each(0..=name.size)
  for unseen in "\u{ad}\u{200b}\u{200c}\u{200d}\u{2060}\u{feff}".chars {
    expect same("{name[..at]}{unseen}{name[at..]}", name)
  }
}

// Every word of two to four letters from a, b and c.
fn short_words() -> List<Text> {
  var words = List<Text>(), stems: List<Text> = ["a", "b", "c"]
  for _ in 0..3 {
    stems = stems.flat_map(stem => ["{stem}a", "{stem}b", "{stem}c"])
    words.extend(stems)
  }

  words
}

fn slips_of(word: Str) -> Set<Text> {
  var slips = Set<Text>()
  for at in 0..=word.size {
    for letter in ["", "a", "b", "c"] {
      slips.add("{word[..at]}{letter}{word[at..]}")
      if at < word.size { slips.add("{word[..at]}{letter}{word[at + 1..]}") }
    }

    if at + 2 <= word.size {
      slips.add("{word[..at]}{word[at + 1..at + 2]}{word[at..at + 1]}{word[at + 2..]}")
    }
  }

  slips
}

test "one slip apart agrees with trying every slip" {
  words = short_words()
  for a in words {
    slips = slips_of(a)
    for b in words { expect is_one_slip_apart(a, b) == (a != b and slips.has(b)) }
  }
}
