import tasks
import server/scenarios { checkpoint, kill, start, stored_rows }
import ../share/places { Bounds }
import ./board
import ./building
import ./main { play }
import ./residents
import ./testing/accounts { id_of, joined, signed_in }
import ./testing/block { Block, apartment_id, details, four_floors, lay_out, newcomer, resident }
import ./testing/inbox { mailed }
import ./testing/sending { about, aimed_note, audience_of, is_hidden_from, note_to }
import ./threads

test "a note isn't sent to anyone whom the diagram didn't show, or to nobody" with scenarios {
  play(() => {
    (_, ed, _) = (lay_out(), resident("ed"), resident("hal"))
    expect ed.send(note_to([], :above)) fails e and e.message.starts_with("Nobody lives")
    expect ed.send(note_to(["hal"], :floor)) fails e and e.code == "changed_elsewhere"
    _ = newcomer("cy", "1B")
    expect ed.send(note_to(["hal"], :below)) fails e and e.message.contains("Check the diagram")
  })
}

test "a note that's sent just as someone moves in never reaches them" with scenarios {
  play(() => {
    (sam, ed, _, cy) = (lay_out(), resident("ed"), resident("hal"), joined("cy"))
    sending = note_to(["hal"], :below)
    moving_in = Server.residents.assign(id_of(sam, "cy"), none, apartment_id(sam, "1B"))
    simulate(only: [], () => {
      statuses = tasks.map_index(2, i => {
        if i == 0 { ed.post_call(sending).status() } else { sam.post_call(moving_in).status() }
      })

      sent = ed.send(Server.board.list(:sent, "", 1)).notes
      expect statuses == [if sent.is_empty() { 400 } else { 200 }, 200]
      expect sent.all(
        note => audience_of(ed, note.id) == ["1B hal"] and is_hidden_from(cy, note.id)
      )
    })
  })
}

test "a refused note says why, and nothing is saved or mailed" with scenarios {
  play(() => {
    Block { sam, ann, .. } = four_floors()
    (with_removed, since) = (about(["3C", "2C"], none), checkpoint())
    expect sam.send(aimed_note([], about(["3C"], none))) fails e
      and e.message == "Nobody lives within that reach."
    expect sam.send(aimed_note([], about([], :line))) fails e
      and e.message == "Pick 1 to 20 apartments."
    expect sam.send(aimed_note(["ed"], about(["2B"], :floor))) fails e
      and e.message.starts_with("The people who would get this have changed.")

    sam.send(Server.building.remove(apartment_id(sam, "3C"), Seen.of(details("3C", 3, 3))))
    expect sam.send(aimed_note(["bo"], with_removed)) fails e
      and e.message == "An apartment that you picked has been removed."
    for aim in [about(["2B"], none), with_removed] {
      expect ann.send(aimed_note(["ed"], aim)) fails e and e.kind is :forbidden
    }

    expect mailed(since).is_empty() and stored_rows("notes").is_empty()
  })
}

test "a note can be about 20 apartments, but not 21" with scenarios {
  play(() => {
    sam = four_floors().sam
    _ = sam.send(Server.building.add_floors(Bounds { bottom: 5, top: 11, width: 3 }, :letters))
    upstairs = sam.send(Server.building.homes()).filter(home => home.place.floor >= 5)
    ids = [apartment_id(sam, "2B")] + upstairs.map(home => home.id)
    expect sam.send(aimed_note(["ed"], :picked(ids[..21], none))) fails e
      and e.message == "Pick 1 to 20 apartments."
    expect stored_rows("notes").is_empty()

    id = sam.send(aimed_note(["ed"], :picked(ids[..20], none)))
    to = sam.send(Server.threads.one(id)).letter.to
    expect to.starts_with("About 11A, 10A, 10B, 10C, 9A,")
      and to.ends_with("5C and 2B · Just these homes")
  })
}

test "a note that's sent just as its apartment is removed is saved whole, or not at all"
    with scenarios {
  play(() => {
    sam = four_floors().sam
    sending = aimed_note(["ann", "al", "bo"], about(["3C"], :adjoining))
    removing = Server.building.remove(apartment_id(sam, "3C"), Seen.of(details("3C", 3, 3)))
    simulate(only: [], () => {
      results = tasks.map_index(2, i => {
        if i == 0 { sam.post_call(sending) } else { sam.post_call(removing) }
      })

      sent = sam.send(Server.board.list(:sent, "", 1)).notes.map(note => note.letter.to)
      expect results[1].status() == 200
      if results[0].status() == 200 {
        expect sent == ["About 3C · Adjoining homes"]
      } else {
        expect sent.is_empty() and results[0].contains("that you picked has been removed")
      }
    })
  })
}

test "someone with no apartment can't send a note" with scenarios {
  play(() => {
    for client in [joined("mal"), signed_in("sam")] {
      expect client.send(note_to([], :floor)) fails e and e.kind is :forbidden
      expect client.send(aimed_note([], :office)) fails e and e.kind is :forbidden
    }
  })
}

test "a note is sent once, even if it's sent again after the server is killed" with scenarios {
  play(() => {
    (_, ed, hal) = (lay_out(), resident("ed"), resident("hal"))
    (same_call, sending) = (ed.with_header("idempotency-key", "k1"), note_to(["hal"], :below))
    id = same_call.send(sending)
    kill()
    start([])
    expect same_call.send(sending) == id and audience_of(hal, id) == ["1B hal"]
  })
}
