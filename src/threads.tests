import server/scenarios { TestClient }
import ./building { lay_out }
import ./notes { note_to }
import ./residents { resident }

pub data Leak {
  id: Text,
  admin: TestClient,
  ann: TestClient,
  bo: TestClient,
  cy: TestClient,
  di: TestClient,
  outsider: TestClient,
}

// Ann in 3C has written to everyone below her, who are Bo and Cy in 2C, and Di in 1C. The outsider
// lives next door to her.
pub fn start_leak() -> Leak {
  (admin, ann, outsider) = (lay_out(), resident("ann", "3C"), resident("out", "3D"))
  (bo, cy, di) = (resident("bo", "2C"), resident("cy", "2C"), resident("di", "1C"))
  id = ann.send(note_to(["bo", "cy", "di"], :below))
  Leak { id, admin, ann, bo, cy, di, outsider }
}
