// The list of the notes that someone may read.
import text_search
import server/backend { User }
import ./access { Thread }
import ./diagram
import ./state { State }
import ./threads { Letter }
import ./unread { Unread }

pub type Folder = open | sent | settled

// Each word is looked for in every note, so the length has to be bounded. A whole headline fits.
pub type Search = Text where it.char_count() <= 100, "Search for up to 100 characters."

pub data ListedNote {
  key id: Text,
  letter: Letter,
  reply_count: Int,
  affected_homes: Int,
  unread: Unread,
}

// `page` counts from 1, and is the nearest one that there is to the page that was asked for.
pub data Board { notes: List<ListedNote>, page: Size, page_count: Size }

const page_size = 20

// The note that was sent or replied to most recently comes first.
export query list(user: User, db: State, folder: Folder, search: Search, page: Int) -> Board {
  claim succeeds and every note in result.notes { access.is_reader(db, user, note.id) }

  var found = access.threads(db, user)
  found.retain(thread => is_in(folder, db, user, thread) and matches(db, thread, search))
  found.sort_by(thread => last_activity(db, thread))
  found.reverse()
  prove every thread in found { access.is_reader(db, user, thread.id) }

  page_count = max(1, found.size.ceil_div(page_size))
  number = page.clamp(1, page_count)
  on_page = found[(number - 1) * page_size..min(number * page_size, found.size)]
  Board { notes: on_page.map(thread => listed(db, user, thread)), page: number, page_count }
}

fn is_in(folder: Folder, db: State, user: User, thread: Thread) -> Bool {
  match folder {
    :open => not db.settled.has(thread.id)
    :sent => thread.note.sender_id == user.id
    :settled => db.settled.has(thread.id)
  }
}

fn matches(db: State, thread: Thread, search: Search) -> Bool {
  if search.is_blank() { return true }
  Letter { from, topic, message, .. } = threads.letter(db, thread)
  picked = thread.note.route.picked_names().join(" ")
  text: Text = "{from} {picked} {topic.label} {message.title} {message.body}"
  search.words().list().all(word => text_search.contains(text, word))
}

fn last_activity(db: State, thread: Thread) -> Moment {
  db.replies.get((thread.id, db.replies.count_under(thread.id)))?.sent else thread.note.sent
}

fn listed(db: State, user: User, thread: Thread) -> ListedNote {
  ListedNote {
    id: thread.id,
    letter: threads.letter(db, thread),
    reply_count: db.replies.count_under(thread.id),
    affected_homes: diagram.affected_homes(db, thread).size,
    unread: unread.in_thread(db, user, thread),
  }
}
