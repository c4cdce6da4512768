// The names and extras that the tests draw, and the ways to write them.

pub type Number = Int where 1 <= it <= 999
pub type Letter = a | b | j
pub type Home = flat | apt
pub type Suffix = jr | sr | ltd
pub type Door = plain(Number) | lettered(Number, Letter) | in_block(Letter, Number)

fn Door.written(self) -> Text {
  match self {
    :plain(number) => "{number}"
    :lettered(number, letter) => "{number}{letter}"
    :in_block(letter, number) => "{letter}{number}"
  }
}

// What may follow a name on a label, to tell two people apart.
pub type Ending =
  | nothing
  | initial(Letter)
  | door(Door)
  | number_dash_letter(Number, Letter)
  | address(Number)
  | home(Home, Door)
  | suffix(Suffix)
  | suffix_and_door(Suffix, Door)

pub fn Ending.written(self) -> Text {
  match self {
    :nothing => ""
    :initial(letter) => "{letter}."
    :door(door) => door.written()
    :number_dash_letter(number, letter) => "{number}-{letter}"
    :address(number) => "{number} {if number % 2 == 0 { "High St" } else { "Mill Lane" }}"
    :home(home, door) => "{home}{if door is :in_block(_, _) { "." } else { "" }} {door.written()}"
    :suffix(suffix) => "{suffix}."
    :suffix_and_door(suffix, door) => "{suffix} {door.written()}"
  }
}

pub table Person | first: Str  | surname: Str | lookalike: Str {
  ann            | "Ann"       | "Lee"        | "Tom Lea"
  mary_jane      | "Mary Jane" | "Smith"      | "Jo Smyth"
  eve            | "Eve"       | "De Souza"   | "Eve DeSouza"
  initial        | "A"         | "Khan"       | "Eva Kahn"
}

pub data Addressee { person: Person, home: Home?, door: Door, suffix: Suffix? }

// The door number, and then any suffix.
fn Addressee.extras(self) -> List<Text> {
  door = if @home is some(home) { "{home} {@door.written()}" } else { @door.written() }
  if @suffix is some(suffix) { [door, "{suffix}"] } else { [door] }
}

pub fn Addressee.plainly(self) -> Text { "{@person.first} {@person.surname} {@extras().join(" ")}" }

// Each way to add these in turn, before the text or after it, with a comma or without.
fn surrounded(text: Str, extras: [Text]) -> List<Text> {
  extra = extras.first() else return [text]
  ["{extra} {text}", "{extra}, {text}", "{text} {extra}", "{text}, {extra}"].flat_map(
    longer => surrounded(longer, extras[1..])
  )
}

// Every way to write this customer. In "Surname, First", an extra may also go beside the surname.
pub fn Addressee.labels(self) -> List<Text> {
  var labels = List<Text>()
  for extras in [@extras(), @extras().reversed()] {
    labels.append(surrounded("{@person.first} {@person.surname}", extras))
    for inner in 0..=extras.size {
      for surname in surrounded(@person.surname, extras[..inner]) {
        labels.append(surrounded("{surname}, {@person.first}", extras[inner..]))
      }
    }
  }

  labels
}
