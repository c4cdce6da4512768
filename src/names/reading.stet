// Reads a customer's name, however a courier has written it.
import text_search
import unicode
import ./extras { has_name, is_door_number, split_at_extra, starts_with_suffix, with_extras_last }

// A name as it's compared: its words, without case, accents or punctuation.
//
// The first order is as the name is written, with "Surname, First" turned round. The last has any
// door number after all of the name. For most names those are the same, so there's only one.
pub type NameKey { pub readonly orders: List<List<Text>> where it.size > 0 }

pub fn NameKey.as_written(self) -> [Text] { @orders[0] }

pub fn key_of(name: Str) -> NameKey {
  parts = plain_spelling(name).split(',').map(part => words_of(part))
  var orders: List<List<Text>> = [turned_round(parts, :anywhere)]
  if orders[0].any(word => is_door_number(word)) {
    orders.push_unique(with_extras_last(turned_round(parts, :between_names)))
  }

  NameKey { orders }
}

// Drops case, accents, apostrophes and characters that can't be seen.
fn plain_spelling(name: Str) -> Text {
  kept = unicode.split_where(name, c => c is '`' | '´' or unicode.is_default_ignorable(c))
  text_search.fold(kept.join("")).replace("'", "").replace("’", "")
}

fn words_of(text: Str) -> List<Text> {
  parts = unicode.split_where(text, c => c.is_space() or unicode.is_punctuation_or_symbol(c))
  parts.filter(part => not part.is_empty()).map(part => copy part)
}

// Where the comma of "Surname, First" may be. In "14, Lee, Ann", it's the first comma if it may be
// anywhere, and the second if it has to be between names.
type Comma = anywhere | between_names

// Returns the words on each side of the comma of "Surname, First". One that's followed by a suffix,
// as in "Lee, Jr, Ann", is passed over. All the other commas only part the words.
fn split_at_comma(parts: [List<Text>], comma: Comma) -> (List<Text>, List<Text>) {
  var before = List<Text>()
  var passed_over = 0  // How many of those words came before the last comma that was passed over.
  for at, part in parts {
    may_follow_comma = match comma {
      :anywhere => at > 0 and not part.is_empty()
      :between_names => has_name(before[passed_over..]) and has_name(part)
    }

    if may_follow_comma {
      if not starts_with_suffix(part) { return (before, parts[at..].join([])) }
      passed_over = before.size
    }

    before.extend(part)
  }

  (before, [])
}

// Joins the parts that commas set apart, with "Surname, First" as "First Surname".
fn turned_round(parts: [List<Text>], comma: Comma) -> List<Text> {
  (before_comma, after_comma) = split_at_comma(parts, comma)
  (surname, after_surname) = split_at_extra(before_comma)
  (first_names, after_first_names) = split_at_extra(after_comma)

  // A suffix stays next to the name, so "14, Ann Lee Jr" is "Ann Lee Jr 14".
  rest = if starts_with_suffix(after_first_names) {
    after_first_names + after_surname
  } else {
    after_surname + after_first_names
  }

  first_names + surname + rest
}
