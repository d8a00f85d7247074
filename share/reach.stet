// How far a note goes. The page draws its preview with the same function that the server uses to
// address the note.
import ./places { Place }

// A line is the apartments that are stacked at one position, and so share their pipes.
pub table Reach | label: Str         | hint: Str {
  adjoining     | "Adjoining homes"  | "Directly beside, above and below"
  floor         | "The whole floor"  | "From one end of the hall to the other"
  above         | "Everything above" | "Straight up, to the roof"
  below         | "Everything below" | "Straight down, to the bottom"
  line          | "Above and below"  | "The whole line, top to bottom"
}

// Whether a note that's sent from `origin` reaches the apartment at `place`.
pub fn Reach.covers(self, origin: Place, place: Place) -> Bool {
  spec steps = (place.floor - origin.floor).abs() + (place.position - origin.position).abs()
  claim if self is :adjoining { result == (steps == 1) }
  claim if self is :floor { result == (place.floor == origin.floor and place != origin) }
  claim if self is :line {
    result == (place.position == origin.position and place != origin)
  }

  // No note goes diagonally, or back to the apartment that it came from.
  claim if result {
    (place.floor == origin.floor) != (place.position == origin.position)
  }

  (up, along) = (place.floor - origin.floor, place.position - origin.position)
  match self {
    :adjoining => (up, along) is (0, -1 | 1) | (-1 | 1, 0)
    :floor => up == 0 and along != 0
    :above => along == 0 and up > 0
    :below => along == 0 and up < 0
    :line => along == 0 and up != 0
  }
}

// Two adjoining homes have no position between them, so an empty one is never skipped.
pub proof fn adjoining_skips_nothing(a: Place, b: Place, other: Place) {
  require Reach.adjoining.covers(a, b)
  claim Reach.adjoining.covers(b, a)
  claim not (a.position < other.position < b.position) and not (a.floor < other.floor < b.floor)
}

// Each other home in the line is reached by just one of above and below, and by the right one.
pub proof fn above_and_below_split_the_line(origin: Place, place: Place) {
  spec is_in_line = Reach.line.covers(origin, place)
  claim Reach.above.covers(origin, place) == (is_in_line and place.floor > origin.floor)
  claim Reach.below.covers(origin, place) == (is_in_line and place.floor < origin.floor)
}
