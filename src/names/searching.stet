// Which names `find` matches.
import ./reading { NameKey }

// Whether each word of the query is somewhere in this name, in any order.
pub fn has_parts(name: NameKey, query: NameKey) -> Bool {
  parts = query.as_written()
  not parts.is_empty() and parts.all(part => name.orders.any(words => has_part(words, part)))
}

// A part may be inside one word, or run on from the start of one, as "desou" does in Eve De Souza.
fn has_part(words: [Text], part: Str) -> Bool {
  for at, word in words {
    if word.contains(part) or words[at..].join("").starts_with(part) { return true }
  }

  false
}
