// Customers' names: which are the same person, and which could be mistaken for each other.
import text_search
import unicode

// A name as it's compared: its words, without case, accents or punctuation.
//
// The first order is as the name is written, with "Surname, First" turned round. The last has any
// door number after all of the name. For most names those are the same, so there's only one.
pub type NameKey { pub readonly orders: List<List<Text>> where it.size > 0 }

pub fn NameKey.as_written(self) -> [Text] { @orders[0] }

pub fn NameKey.with_door_last(self) -> [Text] { @orders[@orders.size - 1] }

pub fn key_of(name: Str) -> NameKey {
  parts = plain_spelling(name).split(',').map(part => words_of(part))
  var orders: List<List<Text>> = [turned_round(parts, :anywhere)]
  if orders[0].any(word => is_door_number(word)) {
    orders.push_unique(with_extras_last(turned_round(parts, :between_names)))
  }

  NameKey { orders }
}

// Couriers write one customer as "José O'Neill 14" and as "14 ONEILL, JOSE". Either order will do,
// since the commas in "14, Ann, Lee" may or may not turn the name round.
pub fn is_same_customer(a: NameKey, b: NameKey) -> Bool {
  claim if a == b { result }

  a.as_written() == b.as_written() or a.with_door_last() == b.with_door_last()
}

// Where the comma of "Surname, First" may be. In "14, Lee, Ann", it's the first comma if it may be
// anywhere, and the second if it has to be between names.
type Comma = anywhere | between_names

// Returns the words on each side of the comma of "Surname, First". Any other comma only parts
// words, as one before a suffix does in "Lee, Jr, Ann".
fn split_at_comma(parts: [List<Text>], comma: Comma) -> (List<Text>, List<Text>) {
  var before = List<Text>(), last_tried = 0
  for at, part in parts {
    may_follow_comma = match comma {
      :anywhere => at > 0 and not part.is_empty()
      :between_names => has_name(before[last_tried..]) and has_name(part)
    }

    if may_follow_comma {
      if not starts_with_suffix(part) { return (before, parts[at..].join([])) }
      last_tried = before.size
    }

    before.extend(part)
  }

  (before, [])
}

// Joins the parts that commas set apart, with "Surname, First" as "First Surname".
fn turned_round(parts: [List<Text>], comma: Comma) -> List<Text> {
  (before_comma, after_comma) = split_at_comma(parts, comma)
  (surname, after_surname) = split_at_extra(before_comma)
  (first_names, after_first_names) = split_at_extra(after_comma)

  // A suffix stays next to the name, so "14, Ann Lee Jr" is "Ann Lee Jr 14".
  rest = if starts_with_suffix(after_first_names) {
    after_first_names + after_surname
  } else {
    after_surname + after_first_names
  }

  first_names + surname + rest
}

// Puts the name first, then the door numbers with any Flat or Apt, and then the suffixes, each in
// the order that they came.
fn with_extras_last(words: [Text]) -> List<Text> {
  var name = List<Text>(), numbers = List<Text>(), suffixes = List<Text>()
  for at, word in words {
    if is_suffix(word) {
      suffixes.push(word)
    } else if starts_with_extra(words[at..]) {
      numbers.push(word)
    } else {
      name.push(word)
    }
  }

  name + numbers + suffixes
}

// Drops case, accents, apostrophes and characters that can't be seen.
fn plain_spelling(name: Str) -> Text {
  kept = unicode.split_where(name, c => c is '`' | '´' or unicode.is_default_ignorable(c))
  text_search.fold(kept.join("")).replace("'", "").replace("’", "")
}

fn words_of(text: Str) -> List<Text> {
  parts = unicode.split_where(text, c => c.is_space() or unicode.is_punctuation_or_symbol(c))
  parts.filter(part => not part.is_empty()).map(part => copy part)
}

// Returns the words before any extra, and the rest.
fn split_at_extra(take words: List<Text>) -> (List<Text>, List<Text>) {
  rest = words.split_off(find_extra(words))
  (words, rest)
}

// The position of the first extra, or else the number of words.
fn find_extra(words: [Text]) -> Size {
  for at in 0..words.size {
    if starts_with_extra(words[at..]) { return at }
  }

  words.size
}

// Whether there's a word that isn't an extra.
fn has_name(words: [Text]) -> Bool {
  for at in 0..words.size {
    if not starts_with_extra(words[at..]) { return true }
  }

  false
}

// An extra tells namesakes apart, and is never a surname. It's a door number, the Flat or Apt
// before one, or a suffix.
fn starts_with_extra(words: [Text]) -> Bool {
  word = words.first() else return false
  is_home = word is "flat" | "apt" and words.get(1) is some(next) and is_door_number(next)
  is_home or is_suffix(word) or is_door_number(word)
}

fn is_suffix(word: Str) -> Bool { word is "jr" | "sr" | "ltd" }

fn starts_with_suffix(words: [Text]) -> Bool { words.first() is some(word) and is_suffix(word) }

// Such as 14, 14a or B14.
fn is_door_number(word: Str) -> Bool { word.bytes.first_items(2).any(byte => byte.is_digit()) }

// The runs of words that could be the name itself, each of which ends in a possible surname. A door
// number, an address or initials may have been added to tell two people apart.
fn readings_of(name: NameKey) -> List<[Text]> {
  var readings = List<[Text]>()
  for words in name.orders {
    var start = 0
    while start < words.size {
      run = words[start..start + find_extra(words[start..])]
      last_full_word = run.find_last_where(word => word.char_count() > 1) else 0
      for last in last_full_word..run.size { readings.push(run[..last + 1]) }
      start += run.size + 1
    }
  }

  readings
}

// Whether each word of the query is somewhere in this name, in any order.
pub fn has_parts(name: NameKey, query: NameKey) -> Bool {
  parts = query.as_written()
  not parts.is_empty() and parts.all(part => name.orders.any(words => has_part(words, part)))
}

// A part may be inside one word, or run on from the start of one, as "desou" does in Eve De Souza.
fn has_part(words: [Text], part: Str) -> Bool {
  for at, word in words {
    if word.contains(part) or words[at..].join("").starts_with(part) { return true }
  }

  false
}

// Whether these are different customers whose parcels could be mixed up in a hurry.
pub fn look_alike(a: NameKey, b: NameKey) -> Bool {
  claim if is_same_customer(a, b) { not result }

  if is_same_customer(a, b) { return false }
  if a.as_written().join("") == b.as_written().join("") { return true }
  b_readings = readings_of(b)
  for a_name in readings_of(a) {
    for b_name in b_readings {
      a_surname = a_name[a_name.size - 1]
      b_surname = b_name[b_name.size - 1]
      if b.as_written().has(a_surname)
          or a.as_written().has(b_surname)
          or is_one_slip_apart(a_surname, b_surname)
          or a_name.join("") == b_name.join("") {
        return true
      }
    }
  }

  false
}

// A slip changes, adds or drops a letter, or swaps two that are side by side.
fn is_one_slip_apart(a: Str, b: Str) -> Bool {
  var left = a.char_list(), right = b.char_list()
  if left.size == 1 and right.size == 1 { return false }  // Two initials have nothing in common.

  // Drop the ending that they share, and then the beginning, which leaves the difference.
  for _ in 0..2 {
    while not left.is_empty() and left.last() == right.last() {
      _ = left.pop()
      _ = right.pop()
    }

    left.reverse()
    right.reverse()
  }

  max(left.size, right.size) == 1 or (left.size == 2 and left == right.reversed())
}
