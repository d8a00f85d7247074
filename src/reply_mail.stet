// The email that tells someone of a reply, in a thread that they began or have replied in. Like a
// note's own email, it has a link, and nobody's name or words.
import smtp
import server/backend { Tx }
import server/jobs
import server/mail
import ./mail_settings
import ./note_mail { Delivery, closing }
import ./state { database, State }
import ./unread

// These have a queue of their own, so that no number of replies holds up the news of a leak.
data ReplyMails {}

ReplyMails is jobs.Queue {
  name = "reply_mails"
  Value = Delivery
}

// Call this before the reply is saved, or everyone would have an unread one. The jobs are the
// author's, since a queue's owners take turns.
pub fn add_for(db: State, note_id: Str, author_id: Str, edit tx: Tx) {
  for user_id in people_to_tell(db, note_id, author_id) {
    ReplyMails {}.add(edit tx, author_id, Delivery { user_id, note_id })
  }
}

// This is a set, so someone who has written several times is told once.
fn people_to_tell(db: State, note_id: Str, author_id: Str) -> Set<Text> {
  var ids = db.replies.all().under(note_id).values().map(reply => reply.author_id)
  if db.notes.read(note_id, note => copy note.sender_id) is some(sender_id) { ids.push(sender_id) }
  unread.caught_up(db, note_id, Set.of(ids.filter(id => id != author_id)))
}

// Runs until the server stops.
pub fn send_all() {
  ReplyMails {}.run_calls(database, :one_peer, job => send(job.value, job.idempotency_key))
}

// If the relay took a mail and its answer was lost, the next try has the same `key`. That lets a
// mailbox drop the second copy.
fn send(delivery: Delivery, key: Str) {
  Delivery { user_id, note_id } = delivery
  db = database.state()
  note = db.notes.get(note_id) else return
  address = note_mail.address_of(db, user_id, note) else return
  mailer = mail_settings.mailer()
  link = note_mail.link_to(note_id)
  message = smtp.Mail {
    sender: smtp.Mailbox { name: "Notes Through the Wall", address: mailer.sender },
    to: [smtp.Mailbox { name: "", address }],
    subject: "Re: {note_mail.subject(note.topic)}",
    text: "There's a new reply to a note that you sent or replied to.\n\n{link}\n\n{closing}",
  }

  with mail.Transport = mailer.relay { jobs.require_sent(mail.try_send(key, message)) }
}
