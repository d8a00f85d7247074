// The building that every scene uses, and who lives where in it. There's no 3B, and Sam has no
// apartment.
//
//     4A      4B Flo  4C Ann and Al
//     3A Gus          3C
//     2A      2B Ed   2C Bo
//     1A      1B Hal  1C Di
import calls { Edit, Seen }
import server/scenarios { TestClient }
import ../../share/places { Bounds, Place }
import ../account
import ../building
import ../residents
import ../rows { Apartment }
import ./accounts { invited, listed, signed_in }

pub data Block {
  al: TestClient,
  ann: TestClient,
  bo: TestClient,
  di: TestClient,
  ed: TestClient,
  flo: TestClient,
  gus: TestClient,
  hal: TestClient,
  sam: TestClient,
}

// The building, with everyone in it.
pub fn four_floors() -> Block {
  // The server calls its first account "Superintendent".
  _ = lay_out().send(Server.account.rename(Edit.of("Superintendent", "sam")))
  Block {
    al: resident("al"),
    ann: resident("ann"),
    bo: resident("bo"),
    di: resident("di"),
    ed: resident("ed"),
    flo: resident("flo"),
    gus: resident("gus"),
    hal: resident("hal"),
    sam: signed_in("sam"),
  }
}

// The same building with nobody in it, for a scene that needs few people or is run many times.
// Returns Sam.
pub fn lay_out() -> TestClient {
  sam = signed_in("sam")
  _ = sam.send(Server.building.add_floors(Bounds { bottom: 1, top: 4, width: 3 }, :letters))
  sam.send(Server.building.remove(apartment_id(sam, "3B"), Seen.of(details("3B", 3, 2))))
  sam
}

// Moves one of the people in the drawing into their home.
pub fn resident(name: Str) -> TestClient {
  newcomer(name, usual_home(name) else panic("that's nobody in the drawing"))
}

table usual_home(name: Str) -> Str? {
  "al" or "ann" => "4C"
  "bo"          => "2C"
  "di"          => "1C"
  "ed"          => "2B"
  "flo"         => "4B"
  "gus"         => "3A"
  "hal"         => "1B"
  else          => none
}

// Moves anyone else into that apartment.
pub fn newcomer(name: Str, apartment: Str) -> TestClient {
  (client, _) = invited(name)
  move(name, apartment)
  client
}

pub fn move(name: Str, apartment: Str?) {
  sam = signed_in("sam")
  person = listed(sam, name)
  to: Text? = if apartment is some(wanted) { apartment_id(sam, wanted) } else { none }
  sam.send(Server.residents.assign(person.id, person.home_id, to))
}

pub fn details(name: Str, floor: Int, position: Int) -> Apartment {
  Apartment { name, place: Place { floor, position } }
}

pub fn apartment_id(client: TestClient, name: Str) -> Text {
  homes = client.send(Server.building.homes())
  copy (homes.first_where(home => home.name == name) else panic("no such apartment")).id
}
