// The rows that the server saves. A form shows the message that follows each `where`.
import json { Json }
import server/private_rows { Private }
import server/store
import ../share/places { Place }
import ../share/reach { Reach }
import ../share/topics { Topic }

pub type UserName = Text
  where not it.is_blank() and it.char_count() <= 100, "Enter a name of up to 100 characters."

pub type ApartmentName = Text
  where not it.is_blank() and it.char_count() <= 12, "Enter a name of up to 12 characters."

// Every field is sent to the page and set by the superintendent, so add none that's private.
pub data Apartment { name: ApartmentName, place: Place }

pub Apartment is Json

pub type Title = Text
  where not it.is_blank() and it.char_count() <= 100, "Enter a headline of up to 100 characters."

pub type Body = Text where it.char_count() <= 2_000, "Keep the details to 2,000 characters."

// `starts` is for something that's planned, such as a party.
pub data Message { title: Title, body: Body, starts: Moment? = none }

// The apartment that a note was sent from, as it was then.
pub data Origin { id: Text, apartment: Apartment }

// Where a note came from, and how far it went. There's a case for each kind of Aim.
pub type Route =
  | neighbors(origin: Origin, reach: Reach)
  | office(origin: Origin)
  | building
  | picked(apartments: Map<Text, Apartment>, reach: Reach?)  // by id, as they were then

// This is none for a note from the office.
pub fn Route.origin(self) -> Origin? {
  match self {
    :neighbors(origin, _) | :office(origin) => origin
    :building | :picked(_, _) => none
  }
}

// The picked apartments' names, from the top floor down and then along the hall.
pub fn Route.picked_names(self) -> List<Text> {
  :picked(apartments, _) = self else return []
  apartments.values().sorted_by(it => (-it.place.floor, it.place.position)).map(it => Text(it.name))
}

// The reached apartments by id, and the id of each recipient's apartment by user id. These are
// copies, so that a later move or a change to the layout makes no difference to who may read a
// note.
pub data Audience { apartments: Map<Text, Apartment>, recipients: Map<Text, Text> }

pub fn Audience.home_of(self, user_id: Str) -> read Apartment? {
  @apartments.get(try @recipients.get(user_id))
}

// Whatever is private in a thread has the note's id as its owner, and only access.stet can open it.
pub data Note {
  sender_id: Text,
  sent: Moment,
  topic: Topic,
  route: Route,
  audience: Audience,
  message: Private<Message>,
}

pub Note is store.Row {
  version = 2

  fn upgrade(take old: NoteV1) -> Note {
    route: Route = match old.route {
      some(RouteV1 { origin_id, origin, reach }) =>
        :neighbors(Origin { id: origin_id, apartment: origin }, reach)
      none => :building
    }

    Note {
      sender_id: old.sender_id,
      sent: old.sent,
      topic: old.topic,
      route,
      audience: old.audience,
      message: old.message,
    }
  }
}

// A note as earlier releases saved it. With no route, it was a notice to the whole building.
data NoteV1 {
  sender_id: Text,
  sent: Moment,
  topic: Topic,
  route: RouteV1?,
  audience: Audience,
  message: Private<Message>,
}

pub NoteV1 is store.Row

data RouteV1 { origin_id: Text, origin: Apartment, reach: Reach }

pub type ReplyText = Text
  where not it.is_blank() and it.char_count() <= 2_000, "Enter a reply of up to 2,000 characters."

// A reply that's removed loses its text, and keeps its place in the thread.
pub data Reply { author_id: Text, sent: Moment, text: Private<ReplyText>? }

pub type Answer = affected | unaffected
