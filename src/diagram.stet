// The diagram of a note that has been sent.
import server/backend { User }
import ../share/windows { Shade, Window }
import ./access { Thread }
import ./answers
import ./rows { Answer, Apartment, Route }
import ./state { State }

// The sender's apartment and the reached ones are drawn as they were when the note was sent. The
// rest of the building is only a backdrop, so it's drawn as it is now, wherever there's room.
pub fn windows(db: State, user: User, thread: Thread) -> List<Window> {
  (route, reached) = (thread.note.route, thread.note.audience.apartments)
  var drawn = reached.map((id, apartment) => reached_window(db, thread, id, apartment))
  if route is some(Route { origin, .. }) {
    sender: Text = db.name_of(thread.note.sender_id)
    drawn.push(Window {
      name: origin.name,
      place: origin.place,
      shade: :origin,
      residents: [sender],
    })
  }

  taken = Set.of(drawn.map(window => window.place))
  for id, apartment in access.apartments(db, user) {
    if id == route?.origin_id or reached.has(id) or taken.has(apartment.place) { continue }
    drawn.push(Window { name: apartment.name, place: apartment.place, shade: :plain })
  }

  drawn
}

fn reached_window(db: State, thread: Thread, id: Str, apartment: Apartment) -> Window {
  user_ids = thread.note.audience.recipients.filter((_, home_id) => home_id == id).keys()
  Window {
    name: apartment.name,
    place: apartment.place,
    shade: shade(user_ids.map(user_id => answers.given_by(db, thread, user_id))),
    residents: user_ids.map(user_id => Text(db.name_of(user_id))).sorted(),
  }
}

// `ticks` has an item for each recipient in one apartment. One of them may have noticed what
// another hasn't, so "affected" wins.
fn shade(ticks: [Answer?]) -> Shade {
  claim (result is :affected) == any tick in ticks { tick is some(:affected) }
  claim if result is :unaffected {
    any tick in ticks { tick is some(:unaffected) }
  }

  if ticks.has(some(:affected)) { return :affected }
  if ticks.has(some(:unaffected)) { return :unaffected }
  if ticks.is_empty() { :vacant } else { :reached }
}
