// The email that announces a note: who gets it, and how it begins. note_mail.stet sends it.
import smtp
import server/backend { Tx }
import server/jobs
import server/mail
import server/members { Member }
import server/saved_state
import ../share/topics { Topic }
import ./names { on_one_line }
import ./note_mail { Delivery, Wording }
import ./roles { Role }
import ./rows { Note, Route }
import ./state { database, State }

data Announcements {}

Announcements is jobs.Queue {
  name = "note_mails"  // Waiting jobs are saved under this name.
  Value = Delivery
}

// The jobs are the sender's, since a queue's owners take turns. So a notice to the whole building
// doesn't hold up the news of a leak.
pub fn add_for(note: Note, note_id: Str, edit tx: Tx) {
  for user_id in people_to_tell(note, tx.members.list().items) {
    Announcements {}.add(edit tx, note.sender_id, Delivery { user_id, note_id })
  }
}

// This is a set, so a superintendent who is also a recipient is told once.
fn people_to_tell(note: Note, everyone: [Member]) -> Set<Text> {
  spec concerns_office =
    note.route is :office(_) or (note.route is :neighbors(_, _) and note.topic is :leak)
  claim every id: Text {
    spec in_office = any member in everyone {
      member.id == id and member.role >= Role.superintendent.rank()
    }

    result.has(id)
      == (id != note.sender_id
        and (note.audience.recipients.has(id) or (concerns_office and in_office)))
  }

  var ids = note.audience.recipients.keys()
  if is_office_told(note.route, note.topic) {
    ids += everyone.filter(member => roles.is_superintendent(member.role)).map(member => member.id)
  }

  Set.of(ids.filter(id => id != note.sender_id))
}

table is_office_told(route: Route, topic: Topic) -> Bool {
  :office(_)       | _     => true
  :neighbors(_, _) | :leak => true
  _                | _     => false
}

// Runs until the server stops.
pub fn send_all() {
  Announcements {}.run_calls(database, :one_peer, job => send(job.value))
}

// Unlike a reply's email, this has no key, so a second copy has a Message-ID of its own. Nothing
// depends on that. It's how these have always gone out, and README.md gives it as a limit.
fn send(delivery: Delivery) {
  // A mail has only fixed words, the link, and where the saved note says that it came from.
  claim before mail.try_send(_, sent) {
    any saved_state.Database<State>.state(_) returned saved {
      any note_mail.link_to(id) returned url {
        id == delivery.note_id
          and saved.notes.row(id) is some(about)
          and if about.route is :neighbors(origin, _) | :office(origin) {
            any on_one_line(name) returned home {
              name == origin.apartment.name
                and announces(sent, about.topic, "A neighbor in {home}", url)
            }
          } else {
            announces(sent, about.topic, "The office", url)
          }
      }
    }
  }

  note_mail.send(delivery, "", note => Wording {
    subject: subject(note.topic),
    first_line: "{source(note)} has sent you a note.",
  })
}

// The route is a copy, so a later move or a new name for the apartment makes no difference.
fn source(note: Note) -> Text {
  origin = note.route.origin() else return "The office"
  "A neighbor in {on_one_line(origin.apartment.name)}"
}

pub table subject(topic: Topic) -> Str {
  :party    => "A note about a party"
  :drilling => "A note about drilling"
  :leak     => "A note about a leak"
  :noise    => "A note about noise"
  :other    => "A note for you"
}

spec fn announces(sent: smtp.Mail, topic: Topic, from: Str, link: Href) -> Bool {
  note_mail.says_only(sent, subject(topic), "{from} has sent you a note.", link)
}
