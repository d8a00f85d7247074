// How far each person has read in each thread. Nobody else is shown that.
import server/backend { User }
import ./access { Thread }
import ./state { State }

pub data Unread { is_new: Bool, replies: Int }

// What someone wrote themselves is never unread.
pub fn in_thread(db: State, user: User, thread: Thread) -> Unread {
  claim (result.replies > 0) == has_unread(db, thread.id, user.id)

  mark = db.read_marks.get((thread.id, user.id))
  later = db.replies.all().under(thread.id).after((thread.id, mark else 0)).values()
  prove every reply in later {
    any key: (Text, Int) {
      key.0 == thread.id and key.1 > (mark else 0) and db.replies.row(key) == reply
    }
  }

  prove every key: (Text, Int) {
    if key.0 == thread.id and key.1 > (mark else 0) and db.replies.row(key) is some(reply) {
      later.has(reply)
    }
  }

  prove later.any(reply => reply.author_id != user.id and reply.text is not none)
    == has_unread(db, thread.id, user.id)

  Unread {
    is_new: mark is none and thread.note.sender_id != user.id,
    replies: later.count(reply => reply.author_id != user.id and reply.text is not none),
  }
}

// `shown` is how many replies the page had, so one that has come since stays unread. A mark never
// moves back, in case this is from a tab that's behind.
export mutation mark_read(user: User, edit db: State, id: Text, shown: Int) {
  thread = access.thread(db, user, id)
  mark = db.read_marks.get((thread.id, user.id)) else 0
  db.read_marks.put((thread.id, user.id), max(mark, min(shown, db.replies.count_under(id))))
}

// Returns those of these people who have no unread reply in the thread. It reads the thread once
// for them all, since a whole building may have replied to a notice.
pub fn caught_up(db: State, id: Str, people: Set<Text>) -> Set<Text> {
  claim every user_id: Text {
    result.has(user_id) == (people.has(user_id) and not has_unread(db, id, user_id))
  }

  rows = db.replies.all().under(id).to_list()
  prove every row in rows { row.0.0 == id and db.replies.row(row.0) == row.1 }
  prove every key: (Text, Int) {
    if key.0 == id and db.replies.row(key) is some(reply) { rows.has((key, reply)) }
  }

  // The replies are in order, so the last one by someone else is the only one that matters.
  prove every i in 0..rows.size {
    every j in 0..i { rows[j].0.1 < rows[i].0.1 }
  }

  kept = rows.filter(((_, reply)) => reply.text is not none)
  prove every i in 0..kept.size {
    every j in 0..i { kept[j].0.1 < kept[i].0.1 }
  }

  var found = Set<Text>()
  for user_id in people {
    mark = db.read_marks.get((id, user_id)) else 0
    latest = kept.last_where(((_, reply)) => reply.author_id != user_id)
    if latest is some(((_, number), _)) and number > mark { continue }
    found.add(user_id)
  }

  found
}

// Whether someone else has written a reply past their mark, and it hasn't been removed.
pub spec fn has_unread(db: State, id: Str, user_id: Str) -> Bool {
  any key: (Text, Int) {
    key.0 == id
      and key.1 > (db.read_marks.row((id, user_id)) else 0)
      and db.replies.row(key) is some(reply)
      and reply.author_id != user_id
      and reply.text is not none
  }
}
