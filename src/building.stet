// The building's apartments, which the superintendent enters.
import calls { Edit, Seen }
import unicode
import server/backend { Staff, Tx, User }
import ../share/numbering { Numbering }
import ../share/places { Bounds, Place }
import ./access
import ./roles { Role }
import ./rows
import ./state { State }

pub type ApartmentName = rows.ApartmentName
pub type Apartment = rows.Apartment

pub data Resident { key id: Text, name: Text }
pub data Home { key id: Text, name: ApartmentName, place: Place, residents: List<Resident> }

export query homes(user: User, db: State) -> List<Home> {
  // The page draws its preview from this, so it has every apartment, each with just its residents.
  claim succeeds
    and if db.homes.row(user.id) is not none or user.role >= Role.superintendent.rank() {
      every id: Text {
        db.apartments.row(id) is none or any home in result { home.id == id }
      }
    } else {
      result.is_empty()
    }

  claim succeeds and every home in result {
    db.apartments.row(home.id) is some(saved)
      and home.name == saved.name
      and home.place == saved.place
      and are_residents_of(db, home.id, home.residents)
  }

  access.apartments(db, user).map((id, apartment) => Home {
    id,
    name: apartment.name,
    place: apartment.place,
    residents: residents_of(db, id),
  })
}

// The editor awaits this, so anyone but a superintendent gets a refusal in place of its screen.
export query editable_homes(staff: Staff, db: State) -> List<Home> {
  homes(User.of_staff(staff), db)
}

fn residents_of(db: State, apartment_id: Str) -> List<Resident> {
  claim are_residents_of(db, apartment_id, result)

  ids = db.homes.all_with_key(it => it.apartment, apartment_id).keys()
  ids.map(id => Resident { id, name: db.name_of(id) }).sorted_by(resident => resident.name[..])
}

spec fn are_residents_of(db: State, apartment_id: Str, listed: [Resident]) -> Bool {
  every user_id: Text {
    (db.homes.row(user_id) == apartment_id) == any person in listed { person.id == user_id }
  }
}

// allow(mass-assignment): a superintendent enters every field of an apartment.
export mutation add(_: Staff, edit db: State, edit tx: Tx, details: Apartment) -> Text {
  id = tx.new_id()
  save(edit db, id, details)
  id
}

// Puts an apartment at each empty place within `bounds`, and returns how many that was.
export mutation add_floors(
  _: Staff,
  edit db: State,
  edit tx: Tx,
  bounds: Bounds,
  numbering: Numbering,
) -> Int {
  if bounds.top < bounds.bottom {
    fail calls.invalid("The last floor can't be below the first.", field: "top")
  }

  count_before = db.apartments.size()
  for place in bounds.places() {
    // No apartment is removed, so everyone still has their home.
    invariant every id: Text {
      if (old db).apartments.row(id) is not none { db.apartments.row(id) is not none }
    }

    if db.apartments.find(it => it.place, (place.floor, place.position)) is not none { continue }
    name = ApartmentName.of(numbering.name_for(place)) else panic("those names are all short")
    save(edit db, tx.new_id(), Apartment { name, place })
  }

  db.apartments.size() - count_before
}

// An apartment's residents move with it.
// allow(mass-assignment): a superintendent enters every field of an apartment.
export mutation change(_: Staff, edit db: State, id: Text, typed: Edit<Apartment>) -> Apartment {
  saved = db.apartments.get(id) else fail calls.not_found("That apartment has been removed.")
  changed = typed.over(saved)
  save(edit db, id, changed)
  changed
}

// allow(mass-assignment): `seen` is only compared.
export mutation remove(_: Staff, edit db: State, id: Text, seen: Seen<Apartment>) {
  saved = db.apartments.get(id) else return
  seen.check_unchanged(saved)
  if db.homes.count_by(it => it.apartment, id) > 0 {
    fail calls.invalid("Move everyone out of {saved.name} before you remove it.")
  }

  db.apartments.remove(id)
}

// The indexes would refuse a clash too, but couldn't say which apartment is in the way.
fn save(edit db: State, id: Str, apartment: Apartment) {
  Apartment { name, place } = apartment
  at_place = db.apartments.find(it => it.place, (place.floor, place.position))
  if at_place is some((other_id, other)) and other_id != id {
    fail calls.invalid("{other.name} is already at position {place.position} on that floor.")
  }

  with_name = db.apartments.find(it => it.name, unicode.name_key(name))
  if with_name is some((other_id, other)) and other_id != id {
    fail calls.invalid("There's already an apartment called {other.name}.")
  }

  db.apartments.put(id, apartment)
}
