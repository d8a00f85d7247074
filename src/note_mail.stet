// The email that tells someone that they have a note. Mail gets forwarded and read over shoulders,
// so it has a link and none of the note's words. People trust it, so it has nobody's name either,
// since they choose their own.
import json { Json }
import smtp
import server/backend { Tx, User }
import server/jobs
import server/mail
import server/members { Member }
import server/saved_state
import ../share/topics { Topic }
import ./access
import ./mail_settings
import ./names { on_one_line }
import ./roles { Role }
import ./rows { Note, Route }
import ./state { database, State }

pub data Delivery { user_id: Text, note_id: Text }

pub Delivery is Json { is_saved = true }

data NoteMails {}

NoteMails is jobs.Queue {
  name = "note_mails"
  Value = Delivery
}

export query is_wanted(user: User, db: State) -> Bool { db.wants_mail.get(user.id) else true }

export mutation set_wanted(user: User, edit db: State, is_wanted: Bool) {
  db.wants_mail.put(user.id, is_wanted)
}

// The jobs are the sender's, since a queue's owners take turns. So a notice to the whole building
// doesn't hold up the news of a leak.
pub fn add_for(note: Note, note_id: Str, edit tx: Tx) {
  for user_id in people_to_tell(note, tx.members.list().items) {
    NoteMails {}.add(edit tx, note.sender_id, Delivery { user_id, note_id })
  }
}

// This is a set, so a superintendent who is also a recipient is told once.
fn people_to_tell(note: Note, everyone: [Member]) -> Set<Text> {
  spec is_for_office =
    note.route is :office(_) or (note.route is :neighbors(_, _) and note.topic is :leak)
  claim every id: Text {
    spec in_office = any member in everyone {
      member.id == id and member.role >= Role.superintendent.rank()
    }

    result.has(id)
      == (id != note.sender_id
        and (note.audience.recipients.has(id) or (is_for_office and in_office)))
  }

  var ids = note.audience.recipients.keys()
  if is_office_told(note.route, note.topic) {
    ids += everyone.filter(member => roles.is_superintendent(member.role)).map(member => member.id)
  }

  Set.of(ids.filter(id => id != note.sender_id))
}

table is_office_told(route: Route, topic: Topic) -> Bool {
  :office(_)       | _     => true
  :neighbors(_, _) | :leak => true
  _                | _     => false
}

// Runs until the server stops.
pub fn send_all() {
  NoteMails {}.run_calls(database, :one_peer, job => send(job.value))
}

fn send(delivery: Delivery) {
  // A mail has only fixed words, the link, and where the saved note says that it came from.
  claim before mail.try_send(_, sent) {
    any saved_state.Database<State>.state(_) returned saved {
      any link_to(id) returned url {
        id == delivery.note_id
          and saved.notes.row(id) is some(about)
          and if about.route is :neighbors(origin, _) | :office(origin) {
            any on_one_line(name) returned home {
              name == origin.apartment.name
                and says_only(sent, about.topic, "A neighbor in {home}", url)
            }
          } else {
            says_only(sent, about.topic, "The office", url)
          }
      }
    }
  }

  // It goes to one person, who may read the note in the role that they have now.
  claim before mail.try_send(_, sent) {
    any saved_state.Database<State>.state(_) returned saved {
      any saved_state.Database<State>.members(_) returned accounts {
        accounts.get(delivery.user_id) is some(member)
          and access.is_reader_as(saved, member.id, member.role, delivery.note_id)
          and is_only_to(sent, member)
      }
    }
  }

  Delivery { user_id, note_id } = delivery
  db = database.state()
  note = db.notes.get(note_id) else return
  address = address_of(db, user_id, note) else return
  mailer = mail_settings.mailer()
  link = link_to(note_id)
  message = smtp.Mail {
    sender: smtp.Mailbox { name: "Notes Through the Wall", address: mailer.sender },
    to: [smtp.Mailbox { name: "", address }],
    subject: subject(note.topic),
    text: "{source(note)} has sent you a note.\n\n{link}\n\n{closing}",
  }

  with mail.Transport = mailer.relay { jobs.require_sent(mail.try_send("", message)) }
}

pub fn link_to(note_id: Str) -> Href { "{mail_settings.site_url()}/notes/{note_id}" }

// The route is a copy, so a later move or a new name for the apartment makes no difference.
fn source(note: Note) -> Text {
  origin = note.route.origin() else return "The office"
  "A neighbor in {on_one_line(origin.apartment.name)}"
}

pub table subject(topic: Topic) -> Str {
  :party    => "A note about a party"
  :drilling => "A note about drilling"
  :leak     => "A note about a leak"
  :noise    => "A note about noise"
  :other    => "A note for you"
}

pub const closing = "You can turn these emails off on your account's page.\n"

// Returns none if they shouldn't be mailed. A superintendent may have been demoted while the mail
// waited, and an invitation's address may have been mistyped.
pub fn address_of(db: State, user_id: Str, note: Note) -> smtp.Address? {
  member = try database.members().get(user_id)
  if not access.may_read(member.id, member.role, note) { return none }
  if member.disabled or member.invited or db.wants_mail.get(user_id) == false { return none }
  smtp.Address.parse_international(member.name)
}

spec fn says_only(sent: smtp.Mail, topic: Topic, from: Str, link: Href) -> Bool {
  sent.sender.name == "Notes Through the Wall"
    and sent.subject == subject(topic)
    and sent.text == "{from} has sent you a note.\n\n{link}\n\n{closing}"
    and sent.html is none
    and sent.reply_to.is_empty()
    and sent.headers.is_empty()
    and sent.attachments.is_empty()
}

pub spec fn is_only_to(sent: smtp.Mail, member: Member) -> Bool {
  sent.to is [only]
    and smtp.Address.parse_international(member.name) == only.address
    and sent.cc.is_empty()
    and sent.bcc.is_empty()
}
