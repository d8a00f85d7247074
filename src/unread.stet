// How far each person has read in each thread. Nobody else is shown that.
import server/backend { User }
import ./access { Thread }
import ./state { State }

pub data Unread { is_new: Bool, replies: Int }

// What someone wrote themselves is never unread.
pub fn in_thread(db: State, user: User, thread: Thread) -> Unread {
  mark = db.read_marks.get((thread.id, user.id))
  later = db.replies.all().under(thread.id).after((thread.id, mark else 0)).values()
  Unread {
    is_new: mark is none and thread.note.sender_id != user.id,
    replies: later.count(reply => reply.author_id != user.id and reply.text is not none),
  }
}

// `shown` is how many replies the page had, so one that has come since stays unread. A mark never
// moves back, in case this is from a tab that's behind.
export mutation mark_read(user: User, edit db: State, id: Text, shown: Int) {
  thread = access.thread(db, user, id)
  mark = db.read_marks.get((thread.id, user.id)) else 0
  db.read_marks.put((thread.id, user.id), max(mark, min(shown, db.replies.count_under(id))))
}

// Returns those of these people who have no unread reply in the thread. It reads the thread once
// for them all, since a whole building may have replied to a notice.
pub fn caught_up(db: State, id: Str, people: Set<Text>) -> Set<Text> {
  kept = db.replies.all().under(id).to_list().filter(((_, reply)) => reply.text is not none)
  var found = Set<Text>()
  for user_id in people {
    mark = db.read_marks.get((id, user_id)) else 0
    latest = kept.last_where(((_, reply)) => reply.author_id != user_id)
    if latest is some(((_, number), _)) and number > mark { continue }
    found.add(user_id)
  }

  found
}
