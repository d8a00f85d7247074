// Each recipient's tick, which says whether they're affected.
import server/backend { User }
import server/private_rows { Private }
import ./access { Thread }
import ./state { State }
import ./rows

pub type Answer = rows.Answer

// None takes the tick back.
export mutation tick(user: User, edit db: State, id: Text, answer: Answer?) {
  claim succeeds
    == (db.notes.row(id) is some(note)
      and db.homes.row(user.id) is some(home_id)
      and note.audience.recipients.get(user.id) == home_id
      and db.settled.row(id) is none)

  // It's saved as it was given, under the note that was asked for, and no other tick changes.
  claim if succeeds {
    db.answers.row((id, user.id)) == answer.map(given => Private(id, given))
      and db.answers.differs_only_at(old db.answers, (id, user.id))
  }

  access.permit(db, user, id, :tick)
  match answer {
    some(given) => db.answers.put((id, user.id), Private(id, given))
    none => db.answers.remove((id, user.id))
  }
}

pub fn given_by(db: State, thread: Thread, user_id: Str) -> Answer? {
  spec saved = db.answers.row((thread.id, user_id))
  claim if result is some(answer) { saved == Private(thread.id, answer) } else { saved is none }

  thread.open(try db.answers.get((thread.id, user_id)))
}
