// These tests break each rule on purpose. The mutations never do, so nothing else would notice if
// one were weakened.
import ../share/places { Place }
import ./roles { Role }
import ./rows { Apartment }

// Ann lives in 2A, Bo is beside her in 2B, and Cy is diagonally below her in 1B. 1A is vacant.
fn sample_state() -> State {
  var sample = State {}
  for (name, floor, position) in [("2A", 2, 1), ("2B", 2, 2), ("1A", 1, 1), ("1B", 1, 2)] {
    sample.apartments.insert(name, Apartment { name, place: Place { floor, position } })
  }

  for (user_id, home) in [("ann", "2A"), ("bo", "2B"), ("cy", "1B")] {
    sample.homes.insert(user_id, home)
  }

  sample
}

// Sue is the superintendent.
fn is_allowed(user_id: Str, make_edit: fn(edit State)) -> Bool {
  before = sample_state()
  role: Role = if user_id == "sue" { :superintendent } else { :resident }
  var after = copy before, tx = saved_state.fake_tx(user_id, Moment.epoch(), role.rank())
  make_edit(edit after)
  saved_state.run_rules(before, after, edit tx)
  tx.broken_rule is none
}

test "only a superintendent sets someone else's name" {
  expect is_allowed(each("ann", "sue"), db => db.names.put("ann", "Ann"))
  expect not is_allowed("bo", db => db.names.put("ann", "Ann"))
}

test "only a superintendent changes the apartments, or who lives in them" {
  expect is_allowed("sue", db => db.apartments.remove("1A"))
  expect is_allowed("sue", db => db.homes.put("ann", "1A"))
  expect not is_allowed("ann", db => db.apartments.remove("1A"))
  expect not is_allowed("ann", db => db.homes.put("ann", "1A"))
  expect not is_allowed("ann", db => db.homes.remove("bo"))
}

test "nobody lives in an apartment that doesn't exist" {
  expect not is_allowed("sue", db => db.homes.put("ann", "9Z"))
  expect not is_allowed("sue", db => db.apartments.remove("2A"))
}
