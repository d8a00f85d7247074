// Who may see and do what. Queries and mutations get their rows from these functions, and don't
// test the user themselves. The exports that are only for a superintendent take `Staff` instead.
import calls
import server/backend { Tx, User }
import server/members { Members }
import server/private_rows { Private, Reader }
import ../share/aim { Aim, max_picked }
import ./roles { Role }
import ./rows { Apartment, Note, Origin, Reply, Route }
import ./state { State }

// Anyone can make an account, so that alone doesn't let them see the building or write to it.
pub fn belongs(db: State, user: User) -> Bool {
  db.homes.has(user.id) or roles.is_superintendent(user.role)
}

// Returns the apartments by id, from the bottom floor up.
pub fn apartments(db: State, user: User) -> Map<Text, Apartment> {
  if not belongs(db, user) { return Map() }
  db.apartments.all_by(it => it.place).to_map()
}

// A note can only start from its sender's own home, or from the office if they're a superintendent.
pub fn route(db: State, tx: Tx, aim: Aim) -> Route {
  claim succeeds == match aim {
    :neighbors(_) | :office =>
      db.homes.row(tx.user_id) is some(home_id) and db.apartments.row(home_id) is not none
    :building => tx.role >= Role.superintendent.rank()
    :picked(ids, _) => tx.role >= Role.superintendent.rank()
      and 1 <= ids.size <= 20
      and every id in ids { db.apartments.row(id) is not none }
  }

  match aim {
    :neighbors(reach) => :neighbors(own_home(db, tx), reach)
    :office => :office(own_home(db, tx))
    :building if roles.is_superintendent(tx.role) => :building
    :building => fail calls.forbidden("Only the superintendent can write to the whole building.")
    :picked(ids, reach) if roles.is_superintendent(tx.role) =>
      :picked(picked_apartments(db, ids), reach)
    :picked(_, _) => fail calls.forbidden("Only the superintendent can pick apartments for a note.")
  }
}

fn picked_apartments(db: State, ids: [Text]) -> Map<Text, Apartment> {
  claim succeeds == (1 <= ids.size <= 20 and every id in ids { db.apartments.row(id) is not none })
  claim if succeeds {
    1 <= result.size <= 20 and every id: Text {
      result.get(id) == if ids.has(id) { db.apartments.row(id) } else { none }
    }
  }

  if not (1 <= ids.size <= max_picked) { fail calls.invalid("Pick 1 to {max_picked} apartments.") }

  var picked = Map<Text, Apartment>()
  for at, id in ids {
    invariant picked.size <= at and (at == 0 or picked.size >= 1)
    invariant every done in ids[..at] { db.apartments.row(done) is not none }
    invariant every other: Text {
      picked.get(other) == if ids[..at].has(other) { db.apartments.row(other) } else { none }
    }

    picked[id] = db.apartments.get(id)
      else fail calls.invalid("An apartment that you picked has been removed.")
  }

  picked
}

fn own_home(db: State, tx: Tx) -> Origin {
  if db.homes.get(tx.user_id) is some(id) and db.apartments.get(id) is some(apartment) {
    return Origin { id, apartment }
  }

  fail calls.forbidden("You can send notes once the superintendent has given you an apartment.")
}

// A note that someone may read. Only `thread` makes one, and nothing else can open what's private.
pub check Thread { pub readonly id: Text, pub readonly note: Note, reader: Reader }
  where reader.owner == id

// Everyone else is told the same as if there were no such note.
pub fn thread(db: State, user: User, id: Str) -> Thread {
  claim succeeds == is_reader(db, user, id)
  claim if succeeds { result.reader.owner == id }
  claim if succeeds {
    result.id == id and identical(db.notes.row(id), some(result.note))
  }

  if db.notes.get(id) is some(note) and may_read(user.id, user.role, note) {
    return Thread { id, note, reader: private_rows.read_as(id) }
  }

  fail calls.not_found("That note doesn't exist, or wasn't sent to you.")
}

// Returns every thread that the user may read, oldest first.
pub fn threads(db: State, user: User) -> List<Thread> {
  claim succeeds and every id: Text {
    is_reader(db, user, id) == any listed in result { listed.id == id }
  }

  claim succeeds and every i in 0..result.size {
    every j in 0..i { result[j].id != result[i].id }
  }

  ids = if roles.is_superintendent(user.role) {
    db.notes.all().keys()
  } else {
    db.notes.all_with_key(it => it.reader, user.id).keys()
  }

  ids.map(id => thread(db, user, id))
}

// The rule as the spec gives it. Claims use this, and not `may_read`, which they check.
pub spec fn is_reader_as(db: State, user_id: Str, role: Int, id: Str) -> Bool {
  db.notes.row(id) is some(saved)
    and (saved.sender_id == user_id
      or role >= Role.superintendent.rank()
      or saved.audience.recipients.has(user_id))
}

pub spec fn is_reader(db: State, user: User, id: Str) -> Bool {
  is_reader_as(db, user.id, user.role, id)
}

pub fn may_read(user_id: Str, role: Int, note: Note) -> Bool {
  note.sender_id == user_id
    or note.audience.recipients.has(user_id)
    or roles.is_superintendent(role)
}

// Whether the people that someone lives with can read a note from their home.
pub type Housemates = nobody | shut_out | some_may_read

// No reach covers the home that it starts from, so only a role can let a housemate in.
pub fn housemates(db: State, accounts: Members, user: User) -> Housemates {
  claim (result is :nobody) == every id: Text { not lives_with(db, user, id) }
  claim (result is :some_may_read) == any id: Text {
    lives_with(db, user, id)
      and accounts.get(id) is some(member)
      and member.role >= Role.superintendent.rank()
  }

  home_id = db.homes.get(user.id) else return :nobody
  ids = db.homes.all_with_key(it => it.apartment, home_id).keys().filter(id => id != user.id)
  if ids.is_empty() { return :nobody }
  in_office =
    ids.any(id => accounts.get(id) is some(member) and roles.is_superintendent(member.role))
  if in_office { :some_may_read } else { :shut_out }
}

spec fn lives_with(db: State, user: User, id: Str) -> Bool {
  id != user.id and db.homes.row(user.id) is some(home_id) and db.homes.row(id) == home_id
}

pub fn Thread.open<T: Copy + Owned>(self, stored: Private<T>) -> T {
  copy (stored.read(@reader) else panic("that belongs to another note"))
}

pub type Action = reply | tick | settle

// Returns why a reader of this thread may not do that, or none if they may. The page is sent these
// answers too, so it offers only what the server would allow.
pub fn refusal(db: State, user: User, thread: Thread, action: Action) -> Literal? {
  home_then = thread.note.audience.recipients.get(user.id)
  is_in_charge = thread.note.sender_id == user.id or roles.is_superintendent(user.role)
  match action {
    :tick if home_then is none => "Only those who got this note can say whether they're affected."
    :tick if home_then != db.homes.get(user.id) => "You've moved since this note was sent."
    :reply | :tick if db.settled.has(thread.id) =>
      "This note has been settled, so its thread is closed."
    :settle if not is_in_charge => "Only its sender or the superintendent can settle a note."
    :reply | :tick | :settle => none
  }
}

pub fn permit(db: State, user: User, id: Str, action: Action) {
  if refusal(db, user, thread(db, user, id), action) is some(reason) {
    fail calls.forbidden(reason)
  }
}

pub fn may_remove(user: User, reply: Reply) -> Bool {
  reply.author_id == user.id or roles.is_superintendent(user.role)
}

pub fn reply_to_remove(db: State, user: User, id: Str, number: Int) -> Reply {
  _ = thread(db, user, id)
  reply = db.replies.get((id, number)) else fail calls.not_found("There's no such reply.")
  if not may_remove(user, reply) {
    fail calls.forbidden("Only its author or the superintendent can remove a reply.")
  }

  reply
}
