// What every email about a note shares, whether it announces the note or a reply to it: the switch
// that turns them off, who may get one, and all but its subject and first line.
// announcement_mail.stet and reply_mail.stet each choose their own people and words.
//
// Mail gets forwarded and read over shoulders, so it has a link and none of the thread's words.
// People trust it, so it has nobody's name either, since they choose their own.
import json { Json }
import smtp
import server/backend { User }
import server/jobs
import server/mail
import server/members { Member }
import server/saved_state
import ./access
import ./mail_settings
import ./rows { Note }
import ./state { database, State }

export query is_wanted(user: User, db: State) -> Bool { db.wants_mail.get(user.id) else true }

export mutation set_wanted(user: User, edit db: State, is_wanted: Bool) {
  db.wants_mail.put(user.id, is_wanted)
}

// An email that's waiting in a queue. The rest is looked up at each try.
pub data Delivery { user_id: Text, note_id: Text }

pub Delivery is Json { is_saved = true }

pub data Wording { subject: Text, first_line: Text }

// Makes one try, and fails if there should be another. If the relay took a mail and its answer was
// lost, the next try sends a second copy. Tries with the same `key` have the same Message-ID, which
// lets a mailbox drop that copy. With an empty one, each try has a new Message-ID.
pub fn send(delivery: Delivery, key: Str, wording_for: fn(Note) -> Wording) {
  // It goes to one person, who may read the note in the role that they have now.
  claim before mail.try_send(_, sent) {
    any saved_state.Database<State>.state(_) returned saved {
      any saved_state.Database<State>.members(_) returned accounts {
        accounts.get(delivery.user_id) is some(member)
          and access.is_reader_as(saved, member.id, member.role, delivery.note_id)
          and is_only_to(sent, member)
      }
    }
  }

  claim mail.try_send.calls.size <= 1

  Delivery { user_id, note_id } = delivery
  db = database.state()
  note = db.notes.get(note_id) else return
  address = email_address(db, user_id, note) else return
  mailer = mail_settings.mailer()
  link = link_to(note_id)
  Wording { subject, first_line } = wording_for(note)
  message = smtp.Mail {
    sender: smtp.Mailbox { name: "Notes Through the Wall", address: mailer.sender },
    to: [smtp.Mailbox { name: "", address }],
    subject,
    text: "{first_line}\n\n{link}\n\n{closing}",
  }

  with mail.Transport = mailer.relay { jobs.require_sent(mail.try_send(key, message)) }
}

fn link_to(note_id: Str) -> Href { "{mail_settings.site_url()}/notes/{note_id}" }

const closing = "You can turn these emails off on your account's page.\n"

// Returns none if they shouldn't be mailed. A superintendent may have been demoted while the mail
// waited, and an invitation's address may have been mistyped.
fn email_address(db: State, user_id: Str, note: Note) -> smtp.Address? {
  member = try database.members().get(user_id)
  if not access.may_read(member.id, member.role, note) { return none }
  if member.disabled or member.invited or db.wants_mail.get(user_id) == false { return none }
  smtp.Address.parse_international(member.name)
}

// ## What the claims mean

pub spec fn says_only(sent: smtp.Mail, subject: Str, first_line: Str, link: Href) -> Bool {
  sent.sender.name == "Notes Through the Wall"
    and sent.to.all(mailbox => mailbox.name == "")
    and sent.subject == subject
    and sent.text == "{first_line}\n\n{link}\n\n{closing}"
    and sent.html is none
    and sent.reply_to.is_empty()
    and sent.headers.is_empty()
    and sent.attachments.is_empty()
}

spec fn is_only_to(sent: smtp.Mail, member: Member) -> Bool {
  sent.to is [only]
    and smtp.Address.parse_international(member.name) == only.address
    and sent.cc.is_empty()
    and sent.bcc.is_empty()
}
