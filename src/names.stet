// Customers' names: which are the same person, and which could be mistaken for each other.
import text_search
import unicode

// A name as it's compared: its words, without case, accents or punctuation.
pub data NameKey { words: List<Text> }

// Couriers write the same customer as "José O'Neill" and "ONEILL, JOSE", and both get one key.
pub fn key_of(name: Str) -> NameKey {
  (before_comma, after_comma) = name.cut(',')
  NameKey { words: words_of(after_comma else "") + words_of(before_comma) }
}

fn words_of(text: Str) -> List<Text> {
  plain = text_search.fold(text).replace("'", "").replace("’", "")
  parts = unicode.split_where(plain, c => c.is_space() or unicode.is_punctuation_or_symbol(c))
  parts.filter(part => not part.is_empty()).map(part => copy part)
}

// The last word that isn't a number, since a door number may be added to tell two people apart.
fn NameKey.surname(self) -> Str? {
  try @words.last_where(word => not word.bytes.all(byte => byte.is_digit()))
}

// Whether each word of the query is somewhere in this name, in any order.
pub fn NameKey.has_parts(self, query: NameKey) -> Bool {
  not query.words.is_empty() and query.words.all(part => @words.any(word => word.contains(part)))
}

// Whether these are different customers whose parcels could be mixed up in a hurry.
pub fn look_alike(a: NameKey, b: NameKey) -> Bool {
  claim if a == b { not result }

  if a == b { return false }
  if a.words.join("") == b.words.join("") { return true }
  a_surname = a.surname() else return false
  b_surname = b.surname() else return false
  b.words.has(a_surname) or a.words.has(b_surname) or is_one_slip_apart(a_surname, b_surname)
}

// A slip changes, adds or drops a letter, or swaps two that are side by side.
fn is_one_slip_apart(a: Str, b: Str) -> Bool {
  var left = a.char_list(), right = b.char_list()
  if left.size == 1 and right.size == 1 { return false }  // Two initials have nothing in common.

  // Drop the ending that they share, and then the beginning, which leaves the difference.
  for _ in 0..2 {
    while not left.is_empty() and left.last() == right.last() {
      _ = left.pop()
      _ = right.pop()
    }

    left.reverse()
    right.reverse()
  }

  max(left.size, right.size) == 1 or (left.size == 2 and left == right.reversed())
}
