// Whom a sender means a note for. The server works out the note's route from this.
import ./reach { Reach }

pub const max_picked = 20

// The page or the server may be the first to find this out.
pub const people_changed =
  "The people who would get this have changed. Check the diagram, and send it again."

pub type Aim =
  // These are from the sender's apartment.
  | neighbors(Reach)
  | office

  // These are from the office. With no reach, a note is for just the picked apartments.
  | building
  | picked(ids: List<Text>, reach: Reach?)

pub fn Aim.label(self) -> Str {
  match self {
    :neighbors(reach) | :picked(_, some(reach)) => reach.label
    :office => "The office only"
    :building => "The whole building"
    :picked(_, none) => "Just these homes"
  }
}

pub fn Aim.picked_ids(self) -> List<Text> {
  if self is :picked(ids, _) { ids } else { [] }
}

// Picking an apartment for a notice to the whole building narrows it to just that home.
pub fn Aim.with_picked(self, ids: [Text]) -> Aim {
  :picked(ids, if self is :picked(_, reach) { reach } else { none })
}
