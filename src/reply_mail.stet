// The email about a reply: who gets it, and how it begins. note_mail.stet sends it.
import smtp
import server/backend { Tx }
import server/jobs
import server/mail
import server/saved_state
import ../share/topics { Topic }
import ./announcement_mail
import ./note_mail { Delivery, Wording }
import ./state { database, State }
import ./unread

// These have a queue of their own, so that no number of replies holds up the news of a leak.
data ReplyMails {}

ReplyMails is jobs.Queue {
  name = "reply_mails"
  Value = Delivery
}

// Call this before the reply is saved, or everyone would have an unread one.
pub fn add_for(db: State, note_id: Str, author_id: Str, edit tx: Tx) {
  for user_id in people_to_tell(db, note_id, author_id) {
    enqueue(edit tx, author_id, user_id, note_id)
  }
}

// This is a function so that claims can name it. The job is the author's, since a queue's owners
// take turns.
fn enqueue(edit tx: Tx, author_id: Str, user_id: Str, note_id: Str) {
  ReplyMails {}.add(edit tx, author_id, Delivery { user_id, note_id })
}

// This is a set, so someone who has written several times is told once.
fn people_to_tell(db: State, note_id: Str, author_id: Str) -> Set<Text> {
  claim every id: Text { result.has(id) == should_be_told(db, note_id, author_id, id) }

  var ids = db.replies.all().under(note_id).values().map(reply => reply.author_id)
  if db.notes.read(note_id, note => copy note.sender_id) is some(sender_id) { ids.push(sender_id) }
  unread.caught_up(db, note_id, Set.of(ids.filter(id => id != author_id)))
}

// Whether someone should hear of a new reply by this author, given what was saved before it.
pub spec fn should_be_told(db: State, note_id: Str, author_id: Str, user_id: Str) -> Bool {
  has_replied = any key: (Text, Int) {
    key.0 == note_id and db.replies.row(key)?.author_id == user_id
  }

  (db.notes.row(note_id)?.sender_id == user_id or has_replied)
    and user_id != author_id
    and not unread.has_unread(db, note_id, user_id)
}

// Runs until the server stops.
pub fn send_all() {
  ReplyMails {}.run_calls(database, :one_peer, job => send(job.value, job.idempotency_key))
}

// Every try of one job has the same `key`, so a mailbox can drop a second copy.
fn send(delivery: Delivery, key: Str) {
  // A mail has only fixed words, the link, and a subject that depends on the note's topic.
  claim before mail.try_send(_, sent) {
    any saved_state.Database<State>.state(_) returned saved {
      any note_mail.link_to(id) returned url {
        id == delivery.note_id
          and saved.notes.row(id) is some(about)
          and tells_of_reply(sent, about.topic, url)
      }
    }
  }

  note_mail.send(delivery, key, note => Wording {
    subject: "Re: {announcement_mail.subject(note.topic)}",
    first_line: "There's a new reply to a note that you sent or replied to.",
  })
}

spec fn tells_of_reply(sent: smtp.Mail, topic: Topic, link: Href) -> Bool {
  first_line = "There's a new reply to a note that you sent or replied to."
  note_mail.says_only(sent, "Re: {announcement_mail.subject(topic)}", first_line, link)
}
