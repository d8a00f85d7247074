// Who may see and do what. Queries and mutations get their rows from these functions, and don't
// test the user themselves. The exports that are only for a superintendent take `Staff` instead.
import server/backend { User }
import ./roles
import ./state { Apartment, State }

// Returns the apartments by id, from the bottom floor up. Anyone can make an account, so someone
// who hasn't been given a home sees none.
pub fn apartments(db: State, user: User) -> Map<Text, Apartment> {
  if not db.homes.has(user.id) and not roles.is_superintendent(user.role) { return Map() }
  db.apartments.all_by(it => it.place).to_map()
}
