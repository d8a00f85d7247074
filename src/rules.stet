// The tests behind `State.rules`. Each says whether a change from `before` to `after` keeps a rule.
import server/saved_state { Tx }
import ../share/places { Place }
import ../share/reach { Reach }
import ./addressing
import ./roles { is_superintendent }
import ./rows { Note, Reply, Route }
import ./state { State }

// ## The building

pub fn names_are_own(before: State, after: State, tx: Tx) -> Bool {
  is_superintendent(tx.role)
    or after.names.all_changes(before.names, (user_id, _, _) => user_id == tx.user_id)
}

pub fn superintendent_runs_building(before: State, after: State, tx: Tx) -> Bool {
  is_unchanged = after.apartments.all_changes(before.apartments, (_, _, _) => false)
    and after.homes.all_changes(before.homes, (_, _, _) => false)
  is_unchanged or is_superintendent(tx.role)
}

pub fn homes_exist(before: State, after: State) -> Bool {
  State { apartments, homes, .. } = after
  moved_into_real_ones = homes.all_new_values(before.homes, id => id, id => apartments.has(id))
  removed_vacant_ones = apartments.all_changes(
    before.apartments,
    (id, old_apartment, new_apartment) => {
      is_removed = old_apartment is not none and new_apartment is none
      not is_removed or homes.count_by(it => it.apartment, id) == 0
    },
  )

  moved_into_real_ones and removed_vacant_ones
}

// ## Notes

pub fn notes_are_own(before: State, after: State, tx: Tx) -> Bool {
  after.notes.all_changes(before.notes, (_, _, new_note) => {
    note = new_note else return true
    if note.sender_id != tx.user_id { return false }
    match note.route {
      :neighbors(origin, _) | :office(origin) => before.homes.get(tx.user_id) == origin.id
        and before.apartments.get(origin.id) == origin.apartment
      :building | :picked(_, _) => is_superintendent(tx.role)
    }
  })
}

pub fn picked_apartments_exist(before: State, after: State) -> Bool {
  after.notes.all_changes(before.notes, (_, _, new_note) => {
    some(:picked(picked, _)) = new_note?.route else return true
    1 <= picked.size <= 20 and picked.all((id, apartment) => before.apartments.get(id) == apartment)
  })
}

pub fn notes_follow_reach(before: State, after: State) -> Bool {
  after.notes.all_changes(before.notes, (_, _, new_note) => {
    note = new_note else return true
    note.audience == addressing.audience(before, note.route)
  })
}

// This uses neither `addressing.audience` nor `Reach.covers`, so it can't share a slip with them.
pub fn notes_never_stray(before: State, after: State) -> Bool {
  after.notes.all_changes(before.notes, (_, _, new_note) => {
    Note { route, audience, .. } = new_note else return true
    audience.recipients.all((_, home_id) => audience.apartments.has(home_id))
      and not audience.apartments.any((id, apartment) => is_astray(route, id, apartment.place))
  })
}

fn is_astray(route: Route, id: Str, place: Place) -> Bool {
  match route {
    :neighbors(origin, reach) => is_astray_from(origin.apartment.place, reach, place)
    :office(_) => true
    :building => false
    :picked(picked, none) => not picked.has(id)
    :picked(picked, some(reach)) =>
      not picked.has(id) and picked.all((_, it) => is_astray_from(it.place, reach, place))
  }
}

fn is_astray_from(origin: Place, reach: Reach, place: Place) -> Bool {
  floors_away = (place.floor - origin.floor).abs()
  doors_away = (place.position - origin.position).abs()
  is_diagonal = floors_away > 0 and doors_away > 0
  is_diagonal or place == origin or (reach is :adjoining and floors_away + doors_away > 1)
}

pub fn notes_never_change(before: State, after: State) -> Bool {
  after.notes.all_old_rows(before.notes, _ => false)
}

// ## Threads

pub fn replies_are_from_readers(before: State, after: State, tx: Tx) -> Bool {
  after.replies.all_changes(before.replies, ((note_id, _), old_reply, new_reply) => {
    (none, some(reply)) = (old_reply, new_reply) else return true
    note = before.notes.get(note_id) else return false
    is_reader = note.sender_id == tx.user_id
      or note.audience.recipients.has(tx.user_id)
      or is_superintendent(tx.role)
    is_reader and reply.author_id == tx.user_id and not before.settled.has(note_id)
  })
}

pub fn replies_keep_their_words(before: State, after: State, tx: Tx) -> Bool {
  after.replies.all_changes(before.replies, (_, old_reply, new_reply) => {
    reply = old_reply else return true
    new_reply == Reply { ..reply, text: none }
      and (reply.author_id == tx.user_id or is_superintendent(tx.role))
  })
}

pub fn answers_are_from_recipients(before: State, after: State, tx: Tx) -> Bool {
  after.answers.all_changes(before.answers, ((note_id, user_id), _, _) => {
    note = before.notes.get(note_id) else return false
    home_id = note.audience.recipients.get(user_id) else return false
    user_id == tx.user_id
      and before.homes.get(user_id) == home_id
      and not before.settled.has(note_id)
  })
}

pub fn senders_settle(before: State, after: State, tx: Tx) -> Bool {
  after.settled.all_changes(before.settled, (note_id, _, _) => {
    before.notes.get(note_id)?.sender_id == tx.user_id or is_superintendent(tx.role)
  })
}

pub fn marks_are_own(before: State, after: State, tx: Tx) -> Bool {
  after.read_marks.all_changes(before.read_marks, ((_, user_id), _, _) => user_id == tx.user_id)
    and after.wants_mail.all_changes(before.wants_mail, (user_id, _, _) => user_id == tx.user_id)
}

// ## What's private

// A Thread opens whatever has its note's id as the owner. So anything that had another note's id
// could be opened by that note's readers.
pub fn private_parts_belong_to_their_note(before: State, after: State) -> Bool {
  words = after.notes.all_changes(before.notes, (note_id, _, new_note) => {
    note = new_note else return true
    note.message.owner == note_id
  })

  replies = after.replies.all_changes(before.replies, ((note_id, _), _, new_reply) => {
    text = new_reply?.text else return true
    text.owner == note_id
  })

  ticks = after.answers.all_changes(before.answers, ((note_id, _), _, new_answer) => {
    answer = new_answer else return true
    answer.owner == note_id
  })

  words and replies and ticks
}
