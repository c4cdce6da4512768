test "case and stray spaces don't make a new tag" {
  expect Tag.read(" back  room\r\n") == Tag { capitals: "BACK ROOM" }
  expect Name.read(" Ann\tLee ") == Name { spelling: "Ann Lee" }
}

test "blank text and control characters are refused" {
  text = each("", "  ", "a\u{1b}[2J", "a\u{202e}b")
  expect Tag.read(text) is none and Name.read(text) is none
}

test "what was accepted reads back the same" (text: Text) {
  if Tag.read(text) is some(tag) { expect Tag.read("{tag}") == tag }
  if Name.read(text) is some(name) { expect Name.read("{name}") == name }
}
