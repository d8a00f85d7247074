// The usual ways of naming apartments, for adding whole floors at once.
import ./places { Place }

pub table Numbering | example: Str {
  letters           | "4A, 4B, 4C"
  numbers           | "401, 402, 403"
}

const alphabet = "ABCDEFGHIJKLMNOPQRSTUVWXYZ"

pub fn Numbering.name_for(self, place: Place) -> Text {
  floor: Text = if place.floor < 0 { "B{-place.floor}" } else { "{place.floor}" }
  match self {
    :letters => "{floor}{letters_for(place.position)}"
    :numbers => "{floor}{place.position.zero_pad(2)}"
  }
}

// AA follows Z, as in a spreadsheet.
fn letters_for(position: places.Position) -> Text {
  (rounds, last) = ((position - 1) / 26, Char(alphabet[(position - 1) % 26]))
  if rounds == 0 { "{last}" } else { "{Char(alphabet[rounds - 1])}{last}" }
}

expect Numbering.letters.name_for(Place { floor: 4, position: 3 }) == "4C"
expect Numbering.letters.name_for(Place { floor: 4, position: 26 }) == "4Z"
expect Numbering.letters.name_for(Place { floor: -1, position: 27 }) == "B1AA"
expect Numbering.numbers.name_for(Place { floor: 12, position: 3 }) == "1203"
