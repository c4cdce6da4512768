// An extra is added to a name to tell namesakes apart, and is never a surname. It's a door number,
// the Flat or Apt before one, or a suffix, which is Jr, Sr or Ltd.

// Such as 14, 14a or B14.
pub fn is_door_number(word: Str) -> Bool { word.bytes.first_items(2).any(byte => byte.is_digit()) }

fn is_suffix(word: Str) -> Bool { word is "jr" | "sr" | "ltd" }

pub fn starts_with_suffix(words: [Text]) -> Bool { words.first() is some(word) and is_suffix(word) }

fn starts_with_extra(words: [Text]) -> Bool {
  word = words.first() else return false
  is_home = word is "flat" | "apt" and words.get(1) is some(next) and is_door_number(next)
  is_home or is_suffix(word) or is_door_number(word)
}

// The position of the first extra, or else the number of words.
pub fn find_extra(words: [Text]) -> Size {
  for at in 0..words.size {
    if starts_with_extra(words[at..]) { return at }
  }

  words.size
}

// Returns the words before any extra, and the rest.
pub fn split_at_extra(take words: List<Text>) -> (List<Text>, List<Text>) {
  rest = words.split_off(find_extra(words))
  (words, rest)
}

// Whether there's a word that isn't an extra.
pub fn has_name(words: [Text]) -> Bool {
  for at in 0..words.size {
    if not starts_with_extra(words[at..]) { return true }
  }

  false
}

// Puts the name first, then the door numbers with any Flat or Apt, and then the suffixes, each in
// the order that they came.
pub fn with_extras_last(words: [Text]) -> List<Text> {
  var name = List<Text>(), numbers = List<Text>(), suffixes = List<Text>()
  for at, word in words {
    if is_suffix(word) {
      suffixes.push(word)
    } else if starts_with_extra(words[at..]) {
      numbers.push(word)
    } else {
      name.push(word)
    }
  }

  name + numbers + suffixes
}
