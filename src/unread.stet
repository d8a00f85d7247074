// How far each person has read in each thread. Nobody else is shown that.
import server/backend { User }
import ./access { Thread }
import ./state { State }

pub data Unread { is_new: Bool, replies: Int }

// What someone wrote themselves is never unread.
pub fn in_thread(db: State, user: User, thread: Thread) -> Unread {
  mark = db.read_marks.get((thread.id, user.id))
  later = db.replies.all().under(thread.id).after((thread.id, mark else 0)).values()
  Unread {
    is_new: mark is none and thread.note.sender_id != user.id,
    replies: later.count(reply => reply.author_id != user.id and reply.text is not none),
  }
}

// `shown` is how many replies the page had, so one that has come since stays unread. A mark never
// moves back, in case this is from a tab that's behind.
export mutation mark_read(user: User, edit db: State, id: Text, shown: Int) {
  thread = access.thread(db, user, id)
  mark = db.read_marks.get((thread.id, user.id)) else 0
  db.read_marks.put((thread.id, user.id), max(mark, min(shown, db.replies.count_under(id))))
}
