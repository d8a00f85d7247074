// What a note can be about. A topic suggests a reach, which the sender is free to change.
import ./reach { Reach }

pub table Topic | label: Str | usual_reach: Reach | example: Str {
  party         | "Party"    | :adjoining         | "Birthday dinner on Saturday, until midnight"
  drilling      | "Drilling" | :adjoining         | "Putting up shelves for an hour or so"
  leak          | "Leak"     | :below             | "Our dishwasher leaked. Is your ceiling dry?"
  noise         | "Noise"    | :adjoining         | "Does anyone else hear that humming?"
  other         | "Other"    | :floor             | "Has anyone got a ladder that I could borrow?"
}
