// The diagram of a note that has been sent.
import server/backend { User }
import server/private_rows { Private }
import ../share/windows { Shade, Window }
import ./access { Thread }
import ./answers
import ./rows { Answer, Apartment, Origin }
import ./state { State }

// The sender's apartment and the reached ones are drawn as they were when the note was sent. The
// rest of the building is only a backdrop, so it's drawn as it is now, wherever there's room.
pub fn windows(db: State, user: User, thread: Thread) -> List<Window> {
  // Every reached apartment is drawn, in the shade that its own recipients' ticks call for, and is
  // marked just if it was picked.
  claim every id, apartment in thread.note.audience.apartments {
    any window in result { shows_reached(window, db, thread, id, apartment) }
  }

  claim if thread.note.route is :neighbors(given, _) | :office(given) {
    any window in result { shows(window, given.apartment, :origin, false) }
  }

  // Nothing else is shaded or marked, and the backdrop hides nothing that is.
  claim every window in result {
    (window.shade is :plain and not window.is_picked) or shows_part_of_note(db, thread, window)
  }

  claim backdrop_hides_nothing(result)

  (origin, reached) = (thread.note.route.origin(), thread.note.audience.apartments)
  households = by_apartment(thread.note.audience.recipients)
  var drawn = reached.map((id, apartment) => {
    reached_window(db, thread, id, apartment, households.get(id) else [])
  })

  prove every window in drawn { shows_part_of_note(db, thread, window) }
  prove every id, apartment in reached {
    any window in drawn { shows_reached(window, db, thread, id, apartment) }
  }

  if origin is some(Origin { apartment, .. }) {
    sender: Text = db.name_of(thread.note.sender_id)
    drawn.push(Window {
      name: apartment.name,
      place: apartment.place,
      shade: :origin,
      residents: [sender],
    })
  }

  taken = Set.of(drawn.map(window => window.place))
  for id, apartment in access.apartments(db, user) {
    invariant every window in drawn { (window.shade is :plain) != taken.has(window.place) }
    invariant every window in drawn {
      (window.shade is :plain and not window.is_picked) or shows_part_of_note(db, thread, window)
    }

    if id == origin?.id or reached.has(id) or taken.has(apartment.place) { continue }
    drawn.push(Window { name: apartment.name, place: apartment.place, shade: :plain })
  }

  drawn
}

// The ids of the apartments that `windows` shades as affected. This reads only the ticks, so it's
// cheap enough for every note on a board.
pub fn affected_homes(db: State, thread: Thread) -> Set<Text> {
  claim every id: Text { result.has(id) == (shade_due(db, thread, id) is :affected) }

  var homes = Set<Text>()
  ticked = db.answers.all().under(thread.id).keys()
  for at, (_, user_id) in ticked {
    invariant every id in homes { has_ticked(db, thread, id, :affected) }
    invariant every (_, done) in ticked[..at] {
      if thread.note.audience.recipients.get(done) is some(id)
          and db.answers.row((thread.id, done)) == Private(thread.id, Answer.affected) {
        homes.has(id)
      }
    }

    home_id = thread.note.audience.recipients.get(user_id) else continue
    if answers.given_by(db, thread, user_id) is some(:affected) { homes.add(home_id) }
  }

  prove every user_id, _ in thread.note.audience.recipients {
    db.answers.row((thread.id, user_id)) is none or ticked.has((thread.id, user_id))
  }

  homes
}

// The recipients' ids, by the id of their apartment.
fn by_apartment(recipients: Map<Text, Text>) -> Map<Text, List<Text>> {
  claim every id: Text {
    every user_id: Text {
      (result.get(id) is some(household) and household.has(user_id))
        == (recipients.get(user_id) == id)
    }
  }

  var households = Map<Text, List<Text>>()
  for user_id, home_id in recipients {
    invariant every id: Text {
      every other: Text {
        (households.get(id) is some(household) and household.has(other))
          == (recipients.get(other) == id and not _rest.has(other))
      }
    }

    households.get_or_insert(home_id, []).push(user_id)
  }

  households
}

fn reached_window(
  db: State,
  thread: Thread,
  id: Str,
  apartment: Apartment,
  user_ids: [Text],
) -> Window {
  proved require every user_id: Text {
    user_ids.has(user_id) == (thread.note.audience.recipients.get(user_id) == id)
  }

  claim shows_reached(result, db, thread, id, apartment)

  ticks = user_ids.map(user_id => answers.given_by(db, thread, user_id))
  prove every user_id in user_ids { thread.note.audience.recipients.get(user_id) == id }
  prove every user_id, home_id in thread.note.audience.recipients {
    if home_id == id { user_ids.has(user_id) }
  }

  prove every answer: Answer {
    ticks.has(some(answer)) == has_ticked(db, thread, id, answer)
  }

  Window {
    name: apartment.name,
    place: apartment.place,
    shade: shade(ticks),
    residents: user_ids.map(user_id => Text(db.name_of(user_id))).sorted(),
    is_picked: thread.note.route is :picked(picked, _) and picked.has(id),
  }
}

// `ticks` has an item for each recipient in one apartment. One of them may have noticed what
// another hasn't, so "affected" wins.
fn shade(ticks: [Answer?]) -> Shade {
  claim (result is :affected) == any tick in ticks { tick is some(:affected) }
  claim (result is :unaffected)
    == (result is not :affected and any tick in ticks { tick is some(:unaffected) })
  claim (result is :reached) == (ticks.size > 0 and every tick in ticks { tick is none })
  claim (result is :vacant) == ticks.is_empty()

  if ticks.has(some(:affected)) { return :affected }
  if ticks.has(some(:unaffected)) { return :unaffected }
  if ticks.is_empty() { :vacant } else { :reached }
}

// ## What the claims mean

spec fn shows(window: Window, apartment: Apartment, shade: Shade, is_picked: Bool) -> Bool {
  window.name == apartment.name
    and window.place == apartment.place
    and window.shade == shade
    and window.is_picked == is_picked
}

spec fn shows_reached(
  window: Window,
  db: State,
  thread: Thread,
  id: Str,
  apartment: Apartment,
) -> Bool {
  was_picked = thread.note.route is :picked(picked, _) and picked.has(id)
  shows(window, apartment, shade_due(db, thread, id), was_picked)
}

// Whether it's the sender's apartment or a reached one, drawn as it should be.
spec fn shows_part_of_note(db: State, thread: Thread, window: Window) -> Bool {
  (thread.note.route is :neighbors(origin, _) | :office(origin)
      and shows(window, origin.apartment, :origin, false))
    or any id, apartment in thread.note.audience.apartments {
      shows_reached(window, db, thread, id, apartment)
    }
}

// The page has room for one window at each place.
spec fn backdrop_hides_nothing(drawn: [Window]) -> Bool {
  every a in drawn {
    every b in drawn {
      if a.shade is :plain and b.shade is not :plain { a.place != b.place }
    }
  }
}

spec fn shade_due(db: State, thread: Thread, apartment_id: Str) -> Shade {
  if has_ticked(db, thread, apartment_id, :affected) { return :affected }
  if has_ticked(db, thread, apartment_id, :unaffected) { return :unaffected }
  was_lived_in = any _, home_id in thread.note.audience.recipients { home_id == apartment_id }
  if was_lived_in { :reached } else { :vacant }
}

// Whether someone who got this note in that apartment has that answer saved for it.
spec fn has_ticked(db: State, thread: Thread, apartment_id: Str, answer: Answer) -> Bool {
  any user_id, home_id in thread.note.audience.recipients {
    home_id == apartment_id and db.answers.row((thread.id, user_id)) == Private(thread.id, answer)
  }
}
