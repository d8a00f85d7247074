// Moving people in and out, which the superintendent does.
import calls
import server/backend { Staff, Tx }
import ./state { State }

// `from` is where the superintendent's screen said that they live, and none is no apartment.
export mutation assign(_: Staff, edit db: State, edit tx: Tx, id: Text, from: Text?, to: Text?) {
  member = tx.members.get(id) else fail calls.not_found("That person no longer has an account.")
  if db.homes.get(id) != from {
    fail calls.invalid("{db.name_of(id)} has been moved since you looked. Check, and try again.")
  }

  if member.disabled {
    fail calls.invalid("Enable {db.name_of(id)}'s account first.")
  }

  if to is some(apartment_id) { move_in(edit db, id, apartment_id) } else { db.homes.remove(id) }
}

pub fn move_in(edit db: State, user_id: Str, apartment_id: Str) {
  if not db.apartments.has(apartment_id) {
    fail calls.not_found("That apartment has been removed.")
  }

  db.homes.put(user_id, apartment_id)
}
