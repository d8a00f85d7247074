// Reading one note.
import server/backend { User }
import ../share/reach { Reach }
import ../share/topics { Topic }
import ../share/windows { Window }
import ./access
import ./diagram
import ./replies { ShownReply }
import ./rows { Message, Note }
import ./state { State }

pub data Recipient { key id: Text, name: Text, apartment: Text }

pub data ShownNote {
  id: Text,
  sender: Text,
  sent: Moment,
  topic: Topic,
  apartment: Text,
  reach: Reach,
  message: Message,
  recipients: List<Recipient>,
  windows: List<Window>,
  replies: List<ShownReply>,
}

export query one(user: User, db: State, id: Text) -> ShownNote {
  thread = access.thread(db, user, id)
  Note { sender_id, sent, topic, route, message, .. } = thread.note
  ShownNote {
    id,
    sender: db.name_of(sender_id),
    sent,
    topic,
    apartment: route.origin.name,
    reach: route.reach,
    message: thread.open(message),
    recipients: recipients(db, thread.note),
    windows: diagram.windows(db, user, thread),
    replies: replies.shown(db, user, thread),
  }
}

// They're in the diagram's order, from the top floor down.
fn recipients(db: State, note: Note) -> List<Recipient> {
  var placed = note.audience.recipients.map((id, _) => {
    home = note.audience.home_of(id) else panic("a recipient's home was reached")
    (home.place, Recipient { id, name: db.name_of(id), apartment: home.name })
  })

  placed.sort_by(((place, person)) => (-place.floor, place.position, person.name[..]))
  placed.map(((_, person)) => person)
}
