import ./reading { key_of }

// Short words from two letters, so that a search often overlaps them.
type Syllable = a | b | ab | ba | aab | bab

// All that finds a name as one word: any piece of a word, or a stretch from the start of one.
fn search_words(words: [Text]) -> Set<Text> {
  var found = Set<Text>()
  for at, word in words {
    for end in 1..=word.size {
      for start in 0..end { found.add(word[start..end]) }

      for first in 0..at { found.add("{words[first..at].join("")}{word[..end]}") }
    }
  }

  found
}

test "a name is found by just the words that are in it, or run on through it" (
  syllables: [Syllable; 4],
  query: [Syllable; 2],
) {
  words = syllables.map(syllable => "{syllable}")
  name = key_of(words.join(" "))
  found = search_words(words)
  for word in found { expect has_parts(name, key_of(word)) }

  (first, second) = ("{query[0]}", "{query[1]}")
  expect has_parts(name, key_of(first + second)) == found.has(first + second)
  expect has_parts(name, key_of("{first} {second}")) == (found.has(first) and found.has(second))
}
