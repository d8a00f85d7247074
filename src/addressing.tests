// Whom a note goes to, and stays with.
import calls { Edit, Seen }
import server/scenarios { anonymous, checkpoint }
import ../share/reach { Reach }
import ./answers
import ./building
import ./main { play }
import ./people
import ./replies
import ./reset
import ./testing/accounts { email_of, give_role, id_of, mailed_code, signed_in }
import ./testing/block {
  Block, apartment_id, details, four_floors, lay_out, move, newcomer, resident,
}
import ./testing/inbox { first_lines, mailed }
import ./testing/sending { about, aimed_note, audience_of, is_hidden_from, note_to, titles }
import ./threads

// ## From home

test "each reach is read by its sender, its recipients and the superintendent, and nobody else"
    with scenarios {
  play(() => {
    (sam, ed) = (lay_out(), resident("ed"))
    _ = sam.send(Server.building.add(details("2E", 2, 5)))

    // Each neighbor is named after their apartment. 4B and 2E are beyond gaps, 1A and 3C are
    // diagonal, and 2B lives with Ed.
    names = ["4B", "3C", "2A", "2B", "2C", "2E", "1A", "1B"]
    neighbors = names.map(name => newcomer(name, name))
    cases: List<(Reach, List<Str>)> = [
      (:adjoining, ["2A", "2C", "1B"]),
      (:floor, ["2A", "2C", "2E"]),
      (:above, ["4B"]),
      (:below, ["1B"]),
      (:line, ["4B", "1B"]),
    ]

    for (reach, reached) in cases {
      id = ed.send(note_to(reached, reach))
      expect audience_of(ed, id) == reached.map(name => Text("{name} {name}"))
      expect audience_of(sam, id) == audience_of(ed, id)
      for i, name in names {
        if reached.has(name) {
          expect neighbors[i].send(Server.threads.one(id)).letter.message.title == "A drip"
        } else {
          expect is_hidden_from(neighbors[i], id)
        }
      }

      expect anonymous().send(Server.threads.one(id)) fails e and e.kind is :signed_out
    }
  })
}

test "a note stays with those who lived there when it was sent" with scenarios {
  play(() => {
    (sam, ed, hal) = (lay_out(), resident("ed"), resident("hal"))
    id = ed.send(note_to(["hal"], :below))
    move("hal", none)
    move("ed", "4A")
    expect is_hidden_from(newcomer("cy", "1B"), id) and is_hidden_from(newcomer("ivy", "2B"), id)

    move("cy", none)
    sam.send(Server.building.remove(apartment_id(sam, "1B"), Seen.of(details("1B", 1, 2))))
    expect audience_of(hal, id) == ["1B hal"] and audience_of(ed, id) == ["1B hal"]
  })
}

test "someone who has been invited finds their apartment's notes waiting" with scenarios {
  play(() => {
    (sam, ed, since) = (lay_out(), resident("ed"), checkpoint())
    sam.send(Server.people.invite("ivy", email_of("ivy"), apartment_id(sam, "1B")))
    id = ed.send(note_to(["ivy"], :below))
    anonymous().send(Server.reset.set_password(mailed_code("ivy", since), "a-password"))
    expect audience_of(signed_in("ivy"), id) == ["1B ivy"]
  })
}

test "a withdrawn invitation's notes don't pass to whoever next has its address" with scenarios {
  play(() => {
    (sam, ed) = (lay_out(), resident("ed"))
    sam.send(Server.people.invite("ivy", email_of("ivy"), apartment_id(sam, "1B")))
    id = ed.send(note_to(["ivy"], :below))
    sam.send(Server.people.withdraw(id_of(sam, "ivy")))
    expect is_hidden_from(newcomer("ivy", "1B"), id)
    expect audience_of(ed, id) == ["1B A former resident"]
  })
}

test "a note to the office is read by its sender and whoever is a superintendent, and nobody ticks"
    with scenarios {
  play(() => {
    Block { sam, al, ann, bo, di, ed, flo, gus, hal } = four_floors()
    for name in ["ann", "di"] { give_role(name, :superintendent) }
    since = checkpoint()
    id = ann.send(aimed_note([], :office))
    expect mailed(since) == ["di", "sam"]
    for reader in [sam, ann, di] {
      expect audience_of(reader, id).is_empty()
      expect reader.send(Server.answers.tick(id, :affected)) fails e and e.kind is :forbidden
    }

    for name in ["ann", "di"] { give_role(name, :resident) }
    give_role("hal", :superintendent)
    move("ann", none)
    for reader in [ann, hal] { expect titles(reader, :open) == ["A drip"] }
    for outsider in [al, bo, di, ed, flo, gus] {
      expect is_hidden_from(outsider, id) and titles(outsider, :open).is_empty()
    }
  })
}

// ## About picked apartments

test "a note reaches the picked apartments, and what its reach covers from each" with scenarios {
  play(() => {
    sam = four_floors().sam

    // 2A is vacant, and there's no 3B between 2B and Flo.
    cases: List<(Reach?, Str, List<Str>)> = [
      (none, "Just these homes", ["ed", "di"]),
      (some(:adjoining), "Adjoining homes", ["gus", "ed", "bo", "hal", "di"]),
      (some(:floor), "The whole floor", ["ed", "bo", "hal", "di"]),
      (some(:above), "Everything above", ["flo", "al", "ann", "gus", "ed", "bo", "di"]),
      (some(:below), "Everything below", ["ed", "hal", "di"]),
      (some(:line), "Above and below", ["flo", "al", "ann", "gus", "ed", "bo", "hal", "di"]),
    ]

    for (reach, label, people) in cases {
      id = sam.send(aimed_note(people, about(["1C", "2B", "2A", "2B"], reach)))
      note = sam.send(Server.threads.one(id))
      expect note.recipients.map(it => it.name) == people.map(name => Text(name))
      expect note.letter.to == "About 2A, 2B and 1C · {label}"
      expect note.letter.from == "sam in the office"
    }
  })
}

test "a note keeps its picked apartments' names and its readers, whatever changes" with scenarios {
  play(() => {
    Block { sam, bo, gus, .. } = four_floors()
    (aim, since) = (about(["2C", "4C"], :below), checkpoint())
    id = sam.send(aimed_note(["ann", "al", "bo", "di"], aim, title: "Water off"))
    expect audience_of(sam, id) == ["4C al", "4C ann", "2C bo", "1C di"]
    expect mailed(since) == ["al", "ann", "bo", "di"]

    renaming = Edit.of(details("2C", 2, 3), details("Loft", 2, 3))
    _ = sam.send(Server.building.change(apartment_id(sam, "2C"), renaming))
    move("bo", "1A")
    move("gus", "3C")
    expect bo.send(Server.threads.one(id)).letter.to == "About 4C and 2C · Everything below"
    expect titles(sam, :open, "2C") == ["Water off"]
    for search in ["Loft", "1C"] { expect titles(sam, :open, search).is_empty() }
    expect bo.send(Server.answers.tick(id, :affected)) fails e and e.kind is :forbidden
    expect is_hidden_from(gus, id) and titles(gus, :open, "2C").is_empty()
  })
}

test "a note to just one home is from the office, in its mail and beside replies" with scenarios {
  play(() => {
    Block { sam, bo, ed, .. } = four_floors()
    since = checkpoint()
    id = sam.send(aimed_note(["ed"], about(["2B"], none)))
    expect mailed(since) == ["ed"] and is_hidden_from(bo, id)
    expect first_lines(since, "ed") == ["The office has sent you a note."]
    for client in [ed, sam] { client.send(Server.replies.add(id, "Noted")) }
    expect ed.send(Server.threads.one(id)).replies.map(it => it.from) == ["2B", "Office"]
  })
}
