// Sending a note.
import calls { Seen }
import server/backend { Tx, User }
import server/private_rows { Private }
import ../share/aim { Aim, people_changed }
import ../share/topics { Topic }
import ./access
import ./addressing
import ./announcement_mail
import ./rows { Note, Route }
import ./state { database, State }

pub type Message = rows.Message
pub type Housemates = access.Housemates

// People often write just after they've begun.
const grace = 1h

// `previewed` has the ids of the people whom the sender's diagram showed, in order. It comes from
// the browser, so it's only compared with the real audience.
export mutation send(
  edit db: State,
  edit tx: Tx,
  aim: Aim,
  previewed: Seen<List<Text>>,
  topic: Topic,
  message: Message,
) -> Text {
  // The words are saved as they were written, under the id that's returned, and under no other.
  claim if succeeds {
    db.notes.row(result)?.message == Private(result, message)
      and db.notes.differs_only_at(old db.notes, result)
  }

  claim if succeeds {
    db.notes.row(result) is some(saved) and saved.topic == topic and saved.sent == tx.now
  }

  // It goes to everyone whom the diagram showed, and to nobody else, by the reach that was picked.
  claim if succeeds {
    db.notes.row(result) is some(saved) and is_as_aimed(saved.route, aim) and every user_id: Text {
      saved.audience.recipients.has(user_id) == previewed.value.has(user_id)
    }
  }

  // A note to the office has no recipients, and every other note has some.
  claim if succeeds {
    db.notes.row(result) is some(saved) and saved.audience.recipients.is_empty() == (aim is :office)
  }

  if message.starts is some(starts) and starts < tx.now - grace {
    fail calls.invalid("That time has already passed.", field: "starts")
  }

  route = access.route(db, tx, aim)
  audience = addressing.audience(db, route)
  previewed.check_unchanged(audience.recipients.keys().sorted(), message: people_changed)

  if audience.recipients.is_empty() and route is not :office(_) {
    fail calls.invalid("Nobody lives within that reach.")
  }

  id = tx.new_id()
  note = Note {
    sender_id: tx.user_id,
    sent: tx.now,
    topic,
    route,
    audience,
    message: Private(id, message),
  }

  announcement_mail.add_for(note, id, edit tx)
  db.notes.insert(id, note)
  id
}

spec fn is_as_aimed(route: Route, aim: Aim) -> Bool {
  match aim {
    :neighbors(wanted) => route is :neighbors(_, reach) and reach == wanted
    :office => route is :office(_)
    :building => route is :building
    :picked(ids, wanted) => route is :picked(picked, reach)
      and reach == wanted
      and every id: Text { picked.has(id) == ids.has(id) }
  }
}

// The form tells its sender this. Roles aren't part of State, so the query can't take `db`.
export query housemates(user: User) -> Housemates {
  access.housemates(database.state(), database.members(), user)
}
