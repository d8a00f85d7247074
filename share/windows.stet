// An apartment as a note's diagram shows it.
import ./places { Place }

pub table Shade | label: Str {
  origin        | "Sender"
  reached       | "Reached"
  affected      | "Affected"
  unaffected    | "Not affected"
  vacant        | "Vacant"
  plain         | "Not reached"
}

pub data Window { name: Text, place: Place, shade: Shade, residents: List<Text> = [] }
