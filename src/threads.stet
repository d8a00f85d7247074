// Reading one note, and settling it.
import server/backend { Tx, User }
import server/private_rows { Private }
import ../share/aim { Aim }
import ../share/topics { Topic }
import ../share/windows { Window }
import ./access { Action, Thread }
import ./answers
import ./diagram
import ./replies { ShownReply }
import ./roles { Role }
import ./rows { Answer, Message, Note, Route }
import ./state { State }
import ./unread { Unread }

pub data Recipient { key id: Text, name: Text, apartment: Text, answer: Answer? }

// A note as it was written, without its thread.
pub data Letter { from: Text, to: Text, sent: Moment, topic: Topic, message: Message }

pub data ShownNote {
  id: Text,
  letter: Letter,
  is_for_office: Bool,
  recipients: List<Recipient>,
  windows: List<Window>,
  replies: List<ShownReply>,
  unread: Unread,
  my_answer: Answer?,
  settled: Moment?,
  allowed: List<Action>,
}

export query one(user: User, db: State, id: Text) -> ShownNote {
  claim succeeds == access.is_reader(db, user, id)
  claim if succeeds {
    db.notes.row(id)?.message == Private(id, result.letter.message)
  }

  thread = access.thread(db, user, id)
  ShownNote {
    id,
    letter: letter(db, thread),
    is_for_office: thread.note.route is :office(_),
    recipients: recipients(db, thread),
    windows: diagram.windows(db, user, thread),
    replies: replies.shown(db, user, thread),
    unread: unread.in_thread(db, user, thread),
    my_answer: answers.given_by(db, thread, user.id),
    settled: db.settled.get(id),
    allowed: Action.all.filter(action => access.refusal(db, user, thread, action) is none),
  }
}

export mutation set_settled(user: User, edit db: State, edit tx: Tx, id: Text, is_settled: Bool) {
  claim succeeds
    == (db.notes.row(id) is some(note)
      and (note.sender_id == user.id or user.role >= Role.superintendent.rank()))
  claim if succeeds {
    (db.settled.row(id) is not none) == is_settled
      and db.settled.differs_only_at(old db.settled, id)
  }

  access.permit(db, user, id, :settle)
  if not is_settled {
    db.settled.remove(id)
  } else if not db.settled.has(id) {
    db.settled.insert(id, tx.now)
  }
}

pub fn letter(db: State, thread: Thread) -> Letter {
  Note { sender_id, sent, topic, route, message, .. } = thread.note
  place: Text = if route.origin() is some(origin) { origin.apartment.name } else { "the office" }
  Letter {
    from: "{db.name_of(sender_id)} in {place}",
    to: destination(route),
    sent,
    topic,
    message: thread.open(message),
  }
}

fn destination(route: Route) -> Text {
  match route {
    :neighbors(_, reach) => reach.label
    :office(_) => Aim.office.label()
    :building => Aim.building.label()
    :picked(picked, reach) =>
      "About {in_words(route.picked_names())} · {Aim.picked(picked.keys(), reach).label()}"
  }
}

fn in_words(names: [Text]) -> Text {
  if names.size <= 2 { return names.join(" and ") }
  "{names[..names.size - 1].join(", ")} and {names[names.size - 1]}"
}

// They're in the diagram's order, from the top floor down.
fn recipients(db: State, thread: Thread) -> List<Recipient> {
  audience = thread.note.audience
  var placed = audience.recipients.map((id, _) => {
    home = audience.home_of(id) else panic("a recipient's home was reached")
    answer = answers.given_by(db, thread, id)
    (home.place, Recipient { id, name: db.name_of(id), apartment: home.name, answer })
  })

  placed.sort_by(((place, person)) => (-place.floor, place.position, person.name[..]))
  placed.map(((_, person)) => person)
}
