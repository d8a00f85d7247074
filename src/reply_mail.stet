// The email that tells someone of a reply, in a thread that they began or have replied in. Like a
// note's own email, it has a link, and nobody's name or words.
import smtp
import server/backend { Tx }
import server/jobs
import server/mail
import server/saved_state
import ../share/topics { Topic }
import ./access
import ./mail_settings
import ./note_mail { Delivery, closing }
import ./state { database, State }
import ./unread

// These have a queue of their own, so that no number of replies holds up the news of a leak.
data ReplyMails {}

ReplyMails is jobs.Queue {
  name = "reply_mails"
  Value = Delivery
}

// Call this before the reply is saved, or everyone would have an unread one.
pub fn add_for(db: State, note_id: Str, author_id: Str, edit tx: Tx) {
  for user_id in people_to_tell(db, note_id, author_id) {
    enqueue(edit tx, author_id, user_id, note_id)
  }
}

// This is a function so that claims can name it. The job is the author's, since a queue's owners
// take turns.
fn enqueue(edit tx: Tx, author_id: Str, user_id: Str, note_id: Str) {
  ReplyMails {}.add(edit tx, author_id, Delivery { user_id, note_id })
}

// This is a set, so someone who has written several times is told once.
fn people_to_tell(db: State, note_id: Str, author_id: Str) -> Set<Text> {
  claim every id: Text { result.has(id) == is_due(db, note_id, author_id, id) }
  claim not result.has(author_id)

  var ids = db.replies.all().under(note_id).values().map(reply => reply.author_id)
  if db.notes.read(note_id, note => copy note.sender_id) is some(sender_id) { ids.push(sender_id) }
  unread.caught_up(db, note_id, Set.of(ids.filter(id => id != author_id)))
}

// Whether someone should hear of a new reply by this author, given what was saved before it.
pub spec fn is_due(db: State, note_id: Str, author_id: Str, user_id: Str) -> Bool {
  has_replied = any key: (Text, Int) {
    key.0 == note_id and db.replies.row(key)?.author_id == user_id
  }

  (db.notes.row(note_id)?.sender_id == user_id or has_replied)
    and user_id != author_id
    and not unread.has_unread(db, note_id, user_id)
}

// Runs until the server stops.
pub fn send_all() {
  ReplyMails {}.run_calls(database, :one_peer, job => send(job.value, job.idempotency_key))
}

// If the relay took a mail and its answer was lost, the next try has the same `key`. That lets a
// mailbox drop the second copy.
fn send(delivery: Delivery, key: Str) {
  // A mail has only fixed words, the link, and a subject that depends on the note's topic.
  claim before mail.try_send(_, sent) {
    any saved_state.Database<State>.state(_) returned saved {
      any note_mail.link_to(id) returned url {
        id == delivery.note_id
          and saved.notes.row(id) is some(about)
          and says_only(sent, about.topic, url)
      }
    }
  }

  // It goes to one person, who may read the note in the role that they have now.
  claim before mail.try_send(_, sent) {
    any saved_state.Database<State>.state(_) returned saved {
      any saved_state.Database<State>.members(_) returned accounts {
        accounts.get(delivery.user_id) is some(member)
          and access.is_reader_as(saved, member.id, member.role, delivery.note_id)
          and note_mail.is_only_to(sent, member)
      }
    }
  }

  claim mail.try_send.calls.size <= 1

  Delivery { user_id, note_id } = delivery
  db = database.state()
  note = db.notes.get(note_id) else return
  address = note_mail.address_of(db, user_id, note) else return
  mailer = mail_settings.mailer()
  link = note_mail.link_to(note_id)
  message = smtp.Mail {
    sender: smtp.Mailbox { name: "Notes Through the Wall", address: mailer.sender },
    to: [smtp.Mailbox { name: "", address }],
    subject: "Re: {note_mail.subject(note.topic)}",
    text: "There's a new reply to a note that you sent or replied to.\n\n{link}\n\n{closing}",
  }

  with mail.Transport = mailer.relay { jobs.require_sent(mail.try_send(key, message)) }
}

spec fn says_only(sent: smtp.Mail, topic: Topic, link: Href) -> Bool {
  sent.sender.name == "Notes Through the Wall"
    and sent.to.all(mailbox => mailbox.name == "")
    and sent.subject == "Re: {note_mail.subject(topic)}"
    and sent.text
      == "There's a new reply to a note that you sent or replied to.\n\n{link}\n\n{closing}"
    and sent.html is none
    and sent.reply_to.is_empty()
    and sent.headers.is_empty()
    and sent.attachments.is_empty()
}
