// Whom a sender means a note for. The server works out the note's route from this.
import ./reach { Reach }

pub type Aim =
  | neighbors(Reach)  // from the sender's apartment
  | office            // from the sender's apartment
  | building          // from the office

pub fn Aim.label(self) -> Str {
  match self {
    :neighbors(reach) => reach.label
    :office => "The office only"
    :building => "The whole building"
  }
}
