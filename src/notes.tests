import tasks
import server/scenarios { anonymous, checkpoint, kill, start }
import ../share/reach { Reach }
import ./answers
import ./board
import ./building
import ./main { play }
import ./people
import ./reset
import ./residents
import ./testing/accounts { email_of, give_role, id_of, joined, mailed_code, signed_in }
import ./testing/block {
  Block, apartment_id, details, four_floors, lay_out, move, newcomer, resident,
}
import ./testing/inbox { mailed }
import ./testing/sending { aimed_note, audience_of, is_hidden_from, note_to, titles }
import ./threads

test "each reach is read by its sender, its recipients and the superintendent, and nobody else"
    with scenarios {
  play(() => {
    (sam, ed) = (lay_out(), resident("ed"))
    _ = sam.send(Server.building.add(details("2E", 2, 5)))

    // Each neighbor is named after their apartment. 4B and 2E are beyond gaps, 1A and 3C are
    // diagonal, and 2B lives with Ed.
    names = ["4B", "3C", "2A", "2B", "2C", "2E", "1A", "1B"]
    neighbors = names.map(name => newcomer(name, name))
    cases: List<(Reach, List<Str>)> = [
      (:adjoining, ["2A", "2C", "1B"]),
      (:floor, ["2A", "2C", "2E"]),
      (:above, ["4B"]),
      (:below, ["1B"]),
      (:line, ["4B", "1B"]),
    ]

    for (reach, reached) in cases {
      id = ed.send(note_to(reached, reach))
      expect audience_of(ed, id) == reached.map(name => Text("{name} {name}"))
      expect audience_of(sam, id) == audience_of(ed, id)
      for i, name in names {
        if reached.has(name) {
          expect neighbors[i].send(Server.threads.one(id)).letter.message.title == "A drip"
        } else {
          expect is_hidden_from(neighbors[i], id)
        }
      }

      expect anonymous().send(Server.threads.one(id)) fails e and e.kind is :signed_out
    }
  })
}

test "a note stays with those who lived there when it was sent" with scenarios {
  play(() => {
    (sam, ed, hal) = (lay_out(), resident("ed"), resident("hal"))
    id = ed.send(note_to(["hal"], :below))
    move("hal", none)
    move("ed", "4A")
    expect is_hidden_from(newcomer("cy", "1B"), id) and is_hidden_from(newcomer("ivy", "2B"), id)

    move("cy", none)
    sam.send(Server.building.remove(apartment_id(sam, "1B"), Seen.of(details("1B", 1, 2))))
    expect audience_of(hal, id) == ["1B hal"] and audience_of(ed, id) == ["1B hal"]
  })
}

test "someone who has been invited finds their apartment's notes waiting" with scenarios {
  play(() => {
    (sam, ed, since) = (lay_out(), resident("ed"), checkpoint())
    sam.send(Server.people.invite("ivy", email_of("ivy"), apartment_id(sam, "1B")))
    id = ed.send(note_to(["ivy"], :below))
    anonymous().send(Server.reset.set_password(mailed_code("ivy", since), "a-password"))
    expect audience_of(signed_in("ivy"), id) == ["1B ivy"]
  })
}

test "a withdrawn invitation's notes don't pass to whoever next has its address" with scenarios {
  play(() => {
    (sam, ed) = (lay_out(), resident("ed"))
    sam.send(Server.people.invite("ivy", email_of("ivy"), apartment_id(sam, "1B")))
    id = ed.send(note_to(["ivy"], :below))
    sam.send(Server.people.withdraw(id_of(sam, "ivy")))
    expect is_hidden_from(newcomer("ivy", "1B"), id)
    expect audience_of(ed, id) == ["1B A former resident"]
  })
}

test "disabling an account shuts its owner out of their old notes" with scenarios {
  play(() => {
    (sam, ed, hal) = (lay_out(), resident("ed"), resident("hal"))
    id = ed.send(note_to(["hal"], :below))
    sam.send(Server.people.set_disabled(id_of(sam, "hal"), true))
    expect hal.send(Server.threads.one(id)) fails e and e.kind is :signed_out
    expect hal.send(Server.board.list(:open, "", 1)) fails e and e.kind is :signed_out
  })
}

test "a note isn't sent to anyone whom the diagram didn't show, or to nobody" with scenarios {
  play(() => {
    (_, ed, _) = (lay_out(), resident("ed"), resident("hal"))
    expect ed.send(note_to([], :above)) fails e and e.message.starts_with("Nobody lives")
    expect ed.send(note_to(["hal"], :floor)) fails e and e.code == "changed_elsewhere"
    _ = newcomer("cy", "1B")
    expect ed.send(note_to(["hal"], :below)) fails e and e.message.contains("Check the diagram")
  })
}

test "a note that's sent just as someone moves in never reaches them" with scenarios {
  play(() => {
    (sam, ed, _, cy) = (lay_out(), resident("ed"), resident("hal"), joined("cy"))
    sending = note_to(["hal"], :below)
    moving_in = Server.residents.assign(id_of(sam, "cy"), none, apartment_id(sam, "1B"))
    simulate(only: [], () => {
      statuses = tasks.map_index(2, i => {
        if i == 0 { ed.post_call(sending).status() } else { sam.post_call(moving_in).status() }
      })

      sent = ed.send(Server.board.list(:sent, "", 1)).notes
      expect statuses == [if sent.is_empty() { 400 } else { 200 }, 200]
      expect sent.all(
        note => audience_of(ed, note.id) == ["1B hal"] and is_hidden_from(cy, note.id)
      )
    })
  })
}

test "someone with no apartment can't send a note" with scenarios {
  play(() => {
    for client in [joined("mal"), signed_in("sam")] {
      expect client.send(note_to([], :floor)) fails e and e.kind is :forbidden
      expect client.send(aimed_note([], :office)) fails e and e.kind is :forbidden
    }
  })
}

test "a note is sent once, even if it's sent again after the server is killed" with scenarios {
  play(() => {
    (_, ed, hal) = (lay_out(), resident("ed"), resident("hal"))
    (same_call, sending) = (ed.with_header("idempotency-key", "k1"), note_to(["hal"], :below))
    id = same_call.send(sending)
    kill()
    start([])
    expect same_call.send(sending) == id and audience_of(hal, id) == ["1B hal"]
  })
}

// ## To the office

test "a note to the office is read by its sender and whoever is a superintendent, and nobody ticks"
    with scenarios {
  play(() => {
    Block { sam, al, ann, bo, di, ed, flo, gus, hal } = four_floors()
    for name in ["ann", "di"] { give_role(name, :superintendent) }
    since = checkpoint()
    id = ann.send(aimed_note([], :office))
    expect mailed(since) == ["di", "sam"]
    for reader in [sam, ann, di] {
      expect audience_of(reader, id).is_empty()
      expect reader.send(Server.answers.tick(id, :affected)) fails e and e.kind is :forbidden
    }

    for name in ["ann", "di"] { give_role(name, :resident) }
    give_role("hal", :superintendent)
    move("ann", none)
    for reader in [ann, hal] { expect titles(reader, :open) == ["A drip"] }
    for outsider in [al, bo, di, ed, flo, gus] {
      expect is_hidden_from(outsider, id) and titles(outsider, :open).is_empty()
    }
  })
}
