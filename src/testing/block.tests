// Gives a scene its building, and moves people in and out.
import calls { Edit, Seen }
import server/scenarios { TestClient }
import ../../share/places { Bounds, Place }
import ../account
import ../building
import ../residents
import ../rows { Apartment }
import ./accounts { invited, listed, signed_in }

pub fn details(name: Str, floor: Int, position: Int) -> Apartment {
  Apartment { name, place: Place { floor, position } }
}

// Enters the building that most scenes use, and returns the superintendent. It has no 2D or 3B.
//
//     4A 4B 4C 4D 4E
//     3A    3C 3D 3E
//     2A 2B 2C    2E
//     1A 1B 1C 1D 1E
pub fn lay_out() -> TestClient {
  sam = signed_in("sam")
  for floor in 1..=4 {
    for index, letter in ["A", "B", "C", "D", "E"] {
      name: Text = "{floor}{letter}"
      if name == "2D" or name == "3B" { continue }
      _ = sam.send(Server.building.add(details(name, floor, index + 1)))
    }
  }

  sam
}

pub fn apartment_id(client: TestClient, name: Str) -> Text {
  homes = client.send(Server.building.homes())
  copy (homes.first_where(home => home.name == name) else panic("no such apartment")).id
}

// Returns a new resident of that apartment.
pub fn resident(name: Str, apartment: Str) -> TestClient {
  (client, _) = invited(name)
  move(name, apartment)
  client
}

pub fn move(name: Str, apartment: Str?) {
  sam = signed_in("sam")
  person = listed(sam, name)
  to: Text? = if apartment is some(wanted) { apartment_id(sam, wanted) } else { none }
  sam.send(Server.residents.assign(person.id, person.home_id, to))
}

pub data Block {
  al: TestClient,
  ann: TestClient,
  bo: TestClient,
  di: TestClient,
  ed: TestClient,
  flo: TestClient,
  gus: TestClient,
  hal: TestClient,
  sam: TestClient,
}

// Sam is the superintendent, and has no apartment. There's no 3B.
//
//     4A      4B Flo  4C Ann and Al
//     3A Gus          3C
//     2A      2B Ed   2C Bo
//     1A      1B Hal  1C Di
pub fn four_floors() -> Block {
  sam = signed_in("sam")
  _ = sam.send(Server.building.add_floors(Bounds { bottom: 1, top: 4, width: 3 }, :letters))
  sam.send(Server.building.remove(apartment_id(sam, "3B"), Seen.of(details("3B", 3, 2))))

  // The server calls its first account "Superintendent".
  _ = sam.send(Server.account.rename(Edit.of("Superintendent", "sam")))
  Block {
    al: resident("al", "4C"),
    ann: resident("ann", "4C"),
    bo: resident("bo", "2C"),
    di: resident("di", "1C"),
    ed: resident("ed", "2B"),
    flo: resident("flo", "4B"),
    gus: resident("gus", "3A"),
    hal: resident("hal", "1B"),
    sam: signed_in("sam"),
  }
}
