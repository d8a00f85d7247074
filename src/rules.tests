// These tests break each rule on purpose. The mutations never do, so nothing else would notice if
// one were weakened.
import server/private_rows { Private }
import ../share/places { Place }
import ../share/reach { Reach }
import ./roles { Role }
import ./rows { Apartment, Audience, Message, Note, Origin, Reply, Route }

// Ann lives in 2A, Bo is beside her in 2B, and Cy is diagonally below her in 1B. 1A is vacant. Ann
// has sent one note, and Bo has replied. Di got it too, and has since moved out. Another note of
// hers is settled.
fn sample_state() -> State {
  var sample = State {}
  for (name, floor, position) in [("2A", 2, 1), ("2B", 2, 2), ("1A", 1, 1), ("1B", 1, 2)] {
    sample.apartments.insert(name, Apartment { name, place: Place { floor, position } })
  }

  for (user_id, home) in [("ann", "2A"), ("bo", "2B"), ("cy", "1B")] {
    sample.homes.insert(user_id, home)
  }

  sample.homes.insert("di", "2B")
  sample.notes.insert("first", anns_note(sample, "first"))
  sample.homes.remove("di")
  sample.replies.insert(("first", 1), reply_by("bo"))
  sample.notes.insert("settled", anns_note(sample, "settled"))
  sample.settled.insert("settled", Moment.epoch())
  sample
}

fn reply_by(author_id: Str, text: rows.ReplyText = "Have fun", note_id: Str = "first") -> Reply {
  Reply { author_id, sent: Moment.epoch(), text: Private(note_id, text) }
}

fn anns_home() -> Origin {
  Origin { id: "2A", apartment: Apartment { name: "2A", place: Place { floor: 2, position: 1 } } }
}

fn anns_note(db: State, id: Str) -> Note {
  route = Route.neighbors(anns_home(), :adjoining)
  Note {
    sender_id: "ann",
    sent: Moment.epoch(),
    topic: :party,
    route,
    audience: addressing.audience(db, route),
    message: Private(id, Message { title: "A party", body: "" }),
  }
}

// Sue is the superintendent.
fn is_allowed(user_id: Str, make_edit: fn(edit State)) -> Bool {
  before = sample_state()
  role: Role = if user_id == "sue" { :superintendent } else { :resident }
  var after = copy before, tx = saved_state.fake_tx(user_id, Moment.epoch(), role.rank())
  make_edit(edit after)
  saved_state.run_rules(before, after, edit tx)
  tx.broken_rule is none
}

test "only a superintendent sets someone else's name" {
  expect is_allowed(each("ann", "sue"), db => db.names.put("ann", "Ann"))
  expect not is_allowed("bo", db => db.names.put("ann", "Ann"))
}

test "only a superintendent changes the apartments, or who lives in them" {
  expect is_allowed("sue", db => db.apartments.remove("1A"))
  expect is_allowed("sue", db => db.homes.put("ann", "1A"))
  expect not is_allowed("ann", db => db.apartments.remove("1A"))
  expect not is_allowed("ann", db => db.homes.put("ann", "1A"))
  expect not is_allowed("ann", db => db.homes.remove("bo"))
}

test "nobody lives in an apartment that doesn't exist" {
  expect not is_allowed("sue", db => db.homes.put("ann", "9Z"))
  expect not is_allowed("sue", db => db.apartments.remove("2A"))
}

// Whether `user_id` may send Ann's note, once `alter` has changed it.
fn may_send(user_id: Str, alter: fn(edit Note)) -> Bool {
  var note = anns_note(sample_state(), "second")
  alter(edit note)
  is_allowed(user_id, db => db.notes.put("second", note))
}

test "a note is sent in its sender's name, from their home or their office" {
  expect may_send("ann", _ => {})
  expect not may_send(each("bo", "sue"), _ => {})
  expect not may_send("ann", note => { note.sender_id = "bo" })
  expect not may_send("bo", note => { note.sender_id = "bo" })
  expect not may_send("ann", note => {
    if edit note.route is :neighbors(origin, _) { origin.apartment.name = "2B" }
  })

  sender = each("ann", "sue")
  everyone = addressing.audience(sample_state(), :building)
  may_post = may_send(sender, note => {
    note = Note { ..note, sender_id: sender, route: :building, audience: everyone }
  })

  expect may_post == (sender == "sue")
}

test "a note goes to just those who live within its reach" {
  expect not may_send("ann", note => { note.audience.recipients["cy"] = "1B" })
  expect not may_send("ann", note => { note.audience.recipients = Map() })
}

test "a note records every reached apartment, even a vacant one, and no other" {
  expect anns_note(sample_state(), "second").audience.apartments.keys() == ["1A", "2B"]
  diagonal = sample_state().apartments.get("1B") else never
  expect not may_send("ann", note => { note.audience.apartments["1B"] = diagonal })
  expect not may_send("ann", note => { _ = note.audience.apartments.swap_remove("1A") })
}

test "a note to the office is from its sender's home, and reaches no other" {
  nobody = Audience { apartments: Map(), recipients: Map() }
  sender = each("ann", "bo", "sue")
  may_write = may_send(sender, note => {
    note = Note { ..note, sender_id: sender, route: :office(anns_home()), audience: nobody }
  })

  expect may_write == (sender == "ann")
  expect not may_send("ann", note => { note.route = :office(anns_home()) })
  expect strays(note => { note.route = :office(anns_home()) })
}

// Whether `user_id` may send a note about those apartments, to just their homes.
fn may_pick(user_id: Str, picked: Map<Text, Apartment>) -> Bool {
  route = Route.picked(picked, none)
  audience = addressing.audience(sample_state(), route)
  may_send(user_id, note => { note = Note { ..note, sender_id: user_id, route, audience } })
}

test "only a superintendent picks apartments, and only real ones" {
  home = anns_home().apartment
  sender = each("ann", "sue")
  expect may_pick(sender, Map.of([home], it => (Text("2A"), it))) == (sender == "sue")
  expect not may_pick("sue", Map())
  expect not may_pick("sue", Map.of([home], it => (Text("9Z"), it)))
  expect not may_pick("sue", Map.of([home], it => (Text("2A"), Apartment { ..it, name: "Loft" })))
}

// Whether Ann's note strays once `alter` has changed it. This asks the one rule, since the rule
// about reach would refuse all of these too.
fn strays(alter: fn(edit Note)) -> Bool {
  var note = anns_note(sample_state(), "second"), after = sample_state()
  alter(edit note)
  after.notes.put("second", note)
  not notes_never_stray(State {}, after)
}

test "no note goes diagonally or back home, and an adjoining one goes just one step" {
  expect strays(note => { note.audience.recipients["cy"] = "1B" })
  cases: List<(Reach, Int, Int, Bool)> = [
    (:adjoining, 3, 1, false),
    (:adjoining, 4, 1, true),
    (:adjoining, 2, 3, true),
    (:floor, 2, 3, false),
    (:floor, 1, 2, true),
    (:line, 2, 1, true),
  ]

  for (reach, floor, position, is_stray) in cases {
    expect is_stray == strays(note => {
      note.route = :neighbors(anns_home(), reach)
      note.audience.apartments["new"] = Apartment { name: "New", place: Place { floor, position } }
    })
  }
}

test "a note about picked apartments goes no further than its reach from one of them" {
  // Ann's note has reached 1A and 2B, which are diagonal to each other.
  cases: List<(List<Text>, Reach?, Bool)> = [
    (["1A", "2B"], none, false),
    (["1A"], none, true),
    (["2A"], some(:adjoining), false),
    (["1A"], some(:adjoining), true),
    (["1A", "1B"], some(:above), false),
  ]

  for (ids, reach, is_stray) in cases {
    picked = Map.of(ids, id => (id, sample_state().apartments.get(id) else never))
    expect is_stray == strays(note => { note.route = :picked(picked, reach) })
  }
}

test "a note's words and audience never change" {
  var reworded = anns_note(sample_state(), "first")
  reworded.message = Private("first", Message { title: "A quiet dinner", body: "" })
  expect not is_allowed("ann", db => db.notes.put("first", reworded))
  expect not is_allowed(each("ann", "sue"), db => db.notes.remove("first"))
}

test "only an open note's readers reply, each in their own name" {
  reader = each("ann", "bo", "sue")
  expect is_allowed(reader, db => db.replies.put(("first", 2), reply_by(reader)))
  expect not is_allowed("cy", db => db.replies.put(("first", 2), reply_by("cy")))
  expect not is_allowed("sue", db => db.replies.put(("first", 2), reply_by("bo")))
  note_id = each("missing", "settled")
  expect not is_allowed(
    "sue",
    db => db.replies.put((note_id, 1), reply_by("sue", note_id: note_id)),
  )
}

test "a reply is never reworded, and only its author or a superintendent removes it" {
  expect not is_allowed(each("bo", "sue"), db => db.replies.put(("first", 1), reply_by("bo", "No")))
  removed = Reply { ..reply_by("bo"), text: none }
  expect is_allowed(each("bo", "sue"), db => db.replies.put(("first", 1), removed))
  expect not is_allowed("ann", db => db.replies.put(("first", 1), removed))
  expect not is_allowed(each("bo", "sue"), db => db.replies.remove(("first", 1)))
}

test "only an open note's recipients tick, each for their own home" {
  tick = Private("first", rows.Answer.affected)
  expect is_allowed("bo", db => db.answers.put(("first", "bo"), tick))
  late_tick = Private("settled", rows.Answer.affected)
  expect not is_allowed("bo", db => db.answers.put(("settled", "bo"), late_tick))
  other = each("ann", "cy", "di", "sue")
  expect not is_allowed(other, db => db.answers.put(("first", "bo"), tick))
  expect not is_allowed(other, db => db.answers.put(("first", other), tick))
}

test "only its sender or a superintendent settles or reopens a note" {
  expect is_allowed(each("ann", "sue"), db => db.settled.put("first", Moment.epoch()))
  expect not is_allowed("bo", db => db.settled.put("first", Moment.epoch()))
  expect not is_allowed("bo", db => db.settled.remove("settled"))
}

test "nobody changes another's read marks or mail setting" {
  expect not is_allowed("sue", db => db.wants_mail.put("bo", false))
  expect is_allowed("bo", db => db.read_marks.put(("first", "bo"), 1))
  expect not is_allowed("sue", db => db.read_marks.put(("first", "bo"), 1))
}

test "a note's words, replies and ticks can only be opened through that note" {
  owner = each("first", "second", "settled", "bo", "")
  words = Private(owner, Message { title: "A party", body: "" })
  expect may_send("ann", note => { note.message = words }) == (owner == "second")

  reply = reply_by("bo", note_id: owner)
  expect is_allowed("bo", db => db.replies.put(("first", 2), reply)) == (owner == "first")

  tick = Private(owner, rows.Answer.affected)
  expect is_allowed("bo", db => db.answers.put(("first", "bo"), tick)) == (owner == "first")
}
