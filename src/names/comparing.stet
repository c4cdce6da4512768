// Which names are the same customer, and which could be mistaken for each other.
import ./extras { find_extra }
import ./reading { NameKey }

// Couriers write one customer as "José O'Neill 14" and as "14 ONEILL, JOSE". Two names may match as
// they're written or with the door number last, since the commas in "14, Ann, Lee" may or may not
// turn the name round.
pub fn is_same_customer(a: NameKey, b: NameKey) -> Bool {
  claim if a == b { result }

  // The proof of `shelve` doesn't go through if this calls `as_written`.
  a.orders.first() == b.orders.first() or a.orders.last() == b.orders.last()
}

// Whether these are different customers whose parcels could be mixed up in a hurry.
pub fn look_alike(a: NameKey, b: NameKey) -> Bool {
  claim if is_same_customer(a, b) { not result }

  if is_same_customer(a, b) { return false }
  if a.as_written().join("") == b.as_written().join("") { return true }
  b_names = candidates_in(b)
  for a_name in candidates_in(a) {
    for b_name in b_names {
      a_surname = a_name[a_name.size - 1]
      b_surname = b_name[b_name.size - 1]
      if b.as_written().has(a_surname)
          or a.as_written().has(b_surname)
          or is_one_slip_apart(a_surname, b_surname)
          or a_name.join("") == b_name.join("") {
        return true
      }
    }
  }

  false
}

// The runs of words that could be the name itself, each of which ends in a possible surname. A door
// number, an address or initials may have been added to tell two people apart.
fn candidates_in(name: NameKey) -> List<[Text]> {
  var candidates = List<[Text]>()
  for words in name.orders {
    var start = 0
    while start < words.size {
      run = words[start..start + find_extra(words[start..])]
      last_full_word = run.find_last_where(word => word.char_count() > 1) else 0
      for last in last_full_word..run.size { candidates.push(run[..last + 1]) }
      start += run.size + 1
    }
  }

  candidates
}

// A slip changes, adds or drops a letter, or swaps two that are side by side.
fn is_one_slip_apart(a: Str, b: Str) -> Bool {
  var left = a.char_list(), right = b.char_list()
  if left.size == 1 and right.size == 1 { return false }  // Two initials have nothing in common.

  // Drop the ending that they share, and then the beginning, which leaves the difference.
  for _ in 0..2 {
    while not left.is_empty() and left.last() == right.last() {
      _ = left.pop()
      _ = right.pop()
    }

    left.reverse()
    right.reverse()
  }

  max(left.size, right.size) == 1 or (left.size == 2 and left == right.reversed())
}
