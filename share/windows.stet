// An apartment as a note's diagram shows it.
import ./places { Place }

pub table Shade | label: Str {
  origin        | "Sender"
  reached       | "Reached"
  affected      | "Affected"
  unaffected    | "Not affected"
  vacant        | "Vacant"
  plain         | "Not reached"
}

// `is_picked` marks an apartment that a note from the office is about, whatever its shade.
pub data Window {
  name: Text,
  place: Place,
  shade: Shade,
  residents: List<Text> = [],
  is_picked: Bool = false,
}
