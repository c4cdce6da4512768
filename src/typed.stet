// Text that the shopkeeper types or scans. It's tidied and checked once, as it comes in.
import unicode
import ./names/reading { NameKey, key_of }

// A tracking code, or the name of a shelf or a courier. It's kept in capitals, so that a1 is A1.
pub type Tag { pub readonly capitals: Text }

pub Tag is Shown, FromText {
  misfit = "must be printable text that isn't blank"
  fn text(self) -> Text { @capitals }
  fn read(text: Str) -> Tag? { Tag { capitals: unicode.upper(try one_line(text)) } }
}

// A customer's name, as it's spelled on the parcel.
pub type Name { pub readonly spelling: Text }

pub Name is Shown, FromText {
  misfit = "must be printable text that isn't blank"
  fn text(self) -> Text { @spelling }
  fn read(text: Str) -> Name? { Name { spelling: try one_line(text) } }
}

pub fn Name.key(self) -> NameKey { key_of(@spelling) }

// Leaves one space between words. Returns none for text that's blank or could upset a terminal.
fn one_line(text: Str) -> Text? {
  line = unicode.words(text).join(" ")
  if line.is_empty() or line.chars.any(c => c.is_unsafe_to_print()) { none } else { line }
}
