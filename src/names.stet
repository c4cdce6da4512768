// Customers' names: which are the same person, and which could be mistaken for each other.
import text_search
import unicode

// A name as it's compared: its words, without case, accents or punctuation.
pub data NameKey { words: List<Text> }

// Couriers write one customer as "José O'Neill 14" and "ONEILL, JOSE 14", and both get one key.
pub fn key_of(name: Str) -> NameKey {
  (before_comma, after_comma) = split_at_comma(plain_spelling(name))
  (surname, first_door) = split_at_door(before_comma)
  (first_names, second_door) = split_at_door(after_comma)

  // A suffix stays next to the name, so "14, Ann Lee Jr" is "Ann Lee Jr 14".
  doors = if starts_with_suffix(second_door) {
    second_door + first_door
  } else {
    first_door + second_door
  }

  NameKey { words: first_names + surname + doors }
}

// Drops case, accents, apostrophes and characters that can't be seen.
fn plain_spelling(name: Str) -> Text {
  kept = unicode.split_where(name, c => c is '`' | '´' or unicode.is_default_ignorable(c))
  text_search.fold(kept.join("")).replace("'", "").replace("’", "")
}

fn words_of(text: Str) -> List<Text> {
  parts = unicode.split_where(text, c => c.is_space() or unicode.is_punctuation_or_symbol(c))
  parts.filter(part => not part.is_empty()).map(part => copy part)
}

// Returns the words on each side of the first comma, passing over one as in "Lee, Jr, Ann".
fn split_at_comma(text: Str) -> (List<Text>, List<Text>) {
  var before = List<Text>(), after = List<Text>()
  for at, part in text.split(',') {
    words = words_of(part)
    if at == 0 or (after.is_empty() and starts_with_suffix(words)) {
      before.append(words)
    } else {
      after.append(words)
    }
  }

  (before, after)
}

// Returns the words before any door number, and the rest.
fn split_at_door(take words: List<Text>) -> (List<Text>, List<Text>) {
  door = words.split_off(find_door(words))
  (words, door)
}

// The position of the first door number or word that counts as one, or else the number of words.
fn find_door(words: [Text]) -> Size {
  for at, word in words {
    is_home = word is "flat" | "apt" and words.get(at + 1) is some(next) and is_door_number(next)
    if is_home or is_suffix(word) or is_door_number(word) { return at }
  }

  words.size
}

fn is_suffix(word: Str) -> Bool { word is "jr" | "sr" | "ltd" }

fn starts_with_suffix(words: [Text]) -> Bool { words.first() is some(word) and is_suffix(word) }

// Such as 14, 14a or B14.
fn is_door_number(word: Str) -> Bool { word.bytes.first_items(2).any(byte => byte.is_digit()) }

// The runs of words that could be the name itself, each of which ends in a possible surname. A door
// number, an address or initials may have been added to tell two people apart.
fn NameKey.readings(self) -> List<[Text]> {
  var readings = List<[Text]>(), start = 0
  while start < @words.size {
    run = @words[start..start + find_door(@words[start..])]
    last_full_word = run.find_last_where(word => word.char_count() > 1) else 0
    for last in last_full_word..run.size { readings.push(run[..last + 1]) }
    start += run.size + 1
  }

  readings
}

// Whether each word of the query is somewhere in this name, in any order.
pub fn NameKey.has_parts(self, query: NameKey) -> Bool {
  not query.words.is_empty() and query.words.all(part => @has_part(part))
}

// A part may be inside one word, or run on from the start of one, as "desou" does in Eve De Souza.
fn NameKey.has_part(self, part: Str) -> Bool {
  for at, word in @words {
    if word.contains(part) or @words[at..].join("").starts_with(part) { return true }
  }

  false
}

// Whether these are different customers whose parcels could be mixed up in a hurry.
pub fn look_alike(a: NameKey, b: NameKey) -> Bool {
  claim if a == b { not result }

  if a == b { return false }
  if a.words.join("") == b.words.join("") { return true }
  for a_name in a.readings() {
    for b_name in b.readings() {
      a_surname = a_name[a_name.size - 1]
      b_surname = b_name[b_name.size - 1]
      if b.words.has(a_surname)
          or a.words.has(b_surname)
          or is_one_slip_apart(a_surname, b_surname)
          or a_name.join("") == b_name.join("") {
        return true
      }
    }
  }

  false
}

// A slip changes, adds or drops a letter, or swaps two that are side by side.
fn is_one_slip_apart(a: Str, b: Str) -> Bool {
  var left = a.char_list(), right = b.char_list()
  if left.size == 1 and right.size == 1 { return false }  // Two initials have nothing in common.

  // Drop the ending that they share, and then the beginning, which leaves the difference.
  for _ in 0..2 {
    while not left.is_empty() and left.last() == right.last() {
      _ = left.pop()
      _ = right.pop()
    }

    left.reverse()
    right.reverse()
  }

  max(left.size, right.size) == 1 or (left.size == 2 and left == right.reversed())
}
