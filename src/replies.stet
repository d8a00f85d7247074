// The replies in a note's thread.
import server/backend { Tx, User }
import server/private_rows { Private }
import ./access { Thread }
import ./reply_mail
import ./roles { Role }
import ./rows { Note, Reply }
import ./state { State }

pub type ReplyText = rows.ReplyText

pub data ShownReply {
  key number: Int,
  author: Text,
  from: Text,
  sent: Moment,
  text: Text?,
  is_mine: Bool,
  may_remove: Bool,
}

export mutation add(user: User, edit db: State, edit tx: Tx, id: Text, text: ReplyText) {
  claim succeeds == (access.is_reader(db, user, id) and db.settled.row(id) is none)

  // It's saved as it was written, under the note that was asked for, and no other reply changes.
  spec key = (id, (old db).replies.count_in(:under(id)) + 1)
  claim if succeeds {
    db.replies.row(key)?.text == Private(id, text)
      and db.replies.differs_only_at(old db.replies, key)
  }

  // A mail is queued for just those who should be told.
  claim before reply_mail.enqueue(_, _, to, about) {
    about == id and reply_mail.should_be_told(old db, id, user.id, to)
  }

  claim if succeeds {
    every to: Text {
      if reply_mail.should_be_told(old db, id, user.id, to) {
        reply_mail.enqueue(_, _, to, _) called
      }
    }
  }

  // Nobody is mailed about their own reply, or twice about this one.
  claim before reply_mail.enqueue(_, _, to, _) {
    to != user.id and not reply_mail.enqueue(_, _, to, _) called
  }

  access.permit(db, user, id, :reply)
  reply_mail.add_for(db, id, user.id, edit tx)
  reply = Reply { author_id: user.id, sent: tx.now, text: Private(id, text) }
  db.replies.insert((id, db.replies.count_under(id) + 1), reply)
}

export mutation remove(user: User, edit db: State, id: Text, number: Int) {
  claim succeeds
    == (access.is_reader(db, user, id)
      and (old db).replies.row((id, number)) is some(saved)
      and (saved.author_id == user.id or user.role >= Role.superintendent.rank()))
  claim if succeeds {
    db.replies.row((id, number))?.text is none
      and db.replies.differs_only_at(old db.replies, (id, number))
  }

  reply = access.reply_to_remove(db, user, id, number)
  db.replies.put((id, number), Reply { ..reply, text: none })
}

// The oldest comes first.
pub fn shown(db: State, user: User, thread: Thread) -> List<ShownReply> {
  // Each is one of this thread's, with the words that are saved for it, or none once it's removed.
  claim every listed in result {
    db.replies.row((thread.id, listed.number)) is some(saved)
      and if listed.text is some(words) {
        saved.text is some(stored) and thread.open(stored) == words
      } else {
        saved.text is none
      }
  }

  // Beside each is the apartment that the note was sent from, or that its author got it in.
  claim every listed in result {
    db.replies.row((thread.id, listed.number)) is some(saved)
      and if saved.author_id == thread.note.sender_id
          and thread.note.route is :neighbors(origin, _) | :office(origin) {
            listed.from == origin.apartment.name
          } else if thread.note.audience.recipients.get(saved.author_id) is some(home_id) {
            if thread.note.audience.apartments.get(home_id) is some(home) {
              listed.from == home.name
            }
          } else {
            listed.from == "Office"
          }
  }

  db.replies.all().under(thread.id).map(row => {
    ((_, number), reply) = (row.key(), row.value())
    ShownReply {
      number,
      author: db.name_of(reply.author_id),
      from: apartment_then(reply.author_id, thread.note),
      sent: reply.sent,
      text: reply.text.map(text => Text(thread.open(text))),
      is_mine: reply.author_id == user.id,
      may_remove: access.may_remove(user, reply),
    }
  })
}

// Where someone lived when the note was sent. Unlike a name, this isn't theirs to choose.
fn apartment_then(user_id: Str, note: Note) -> Text {
  if user_id == note.sender_id and note.route.origin() is some(origin) {
    return origin.apartment.name
  }

  if note.audience.home_of(user_id) is some(home) { home.name } else { "Office" }
}
