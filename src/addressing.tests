// Notes from the office about picked apartments.
import calls { Edit, Seen }
import tasks
import server/scenarios { checkpoint, stored_rows }
import ../share/places { Bounds }
import ../share/reach { Reach }
import ./answers
import ./board
import ./building
import ./main { play }
import ./replies
import ./testing/block { Block, apartment_id, details, four_floors, move }
import ./testing/inbox { first_lines, mailed }
import ./testing/sending { about, aimed_note, audience_of, is_hidden_from, titles }
import ./threads

test "a note reaches the picked apartments, and what its reach covers from each" with scenarios {
  play(() => {
    sam = four_floors().sam

    // 2A is vacant, and there's no 3B between 2B and Flo.
    cases: List<(Reach?, Str, List<Str>)> = [
      (none, "Just these homes", ["ed", "di"]),
      (some(:adjoining), "Adjoining homes", ["gus", "ed", "bo", "hal", "di"]),
      (some(:floor), "The whole floor", ["ed", "bo", "hal", "di"]),
      (some(:above), "Everything above", ["flo", "al", "ann", "gus", "ed", "bo", "di"]),
      (some(:below), "Everything below", ["ed", "hal", "di"]),
      (some(:line), "Above and below", ["flo", "al", "ann", "gus", "ed", "bo", "hal", "di"]),
    ]

    for (reach, label, people) in cases {
      id = sam.send(aimed_note(people, about(["1C", "2B", "2A", "2B"], reach)))
      note = sam.send(Server.threads.one(id))
      expect note.recipients.map(it => it.name) == people.map(name => Text(name))
      expect note.letter.to == "About 2A, 2B and 1C · {label}"
      expect note.letter.from == "sam in the office"
    }
  })
}

test "a note keeps its picked apartments' names and its readers, whatever changes" with scenarios {
  play(() => {
    Block { sam, bo, gus, .. } = four_floors()
    (aim, since) = (about(["2C", "4C"], :below), checkpoint())
    id = sam.send(aimed_note(["ann", "al", "bo", "di"], aim, title: "Water off"))
    expect audience_of(sam, id) == ["4C al", "4C ann", "2C bo", "1C di"]
    expect mailed(since) == ["al", "ann", "bo", "di"]

    renaming = Edit.of(details("2C", 2, 3), details("Loft", 2, 3))
    _ = sam.send(Server.building.change(apartment_id(sam, "2C"), renaming))
    move("bo", "1A")
    move("gus", "3C")
    expect bo.send(Server.threads.one(id)).letter.to == "About 4C and 2C · Everything below"
    expect titles(sam, :open, "2C") == ["Water off"]
    for search in ["Loft", "1C"] { expect titles(sam, :open, search).is_empty() }
    expect bo.send(Server.answers.tick(id, :affected)) fails e and e.kind is :forbidden
    expect is_hidden_from(gus, id) and titles(gus, :open, "2C").is_empty()
  })
}

test "a note to just one home is from the office, in its mail and beside replies" with scenarios {
  play(() => {
    Block { sam, bo, ed, .. } = four_floors()
    since = checkpoint()
    id = sam.send(aimed_note(["ed"], about(["2B"], none)))
    expect mailed(since) == ["ed"] and is_hidden_from(bo, id)
    expect first_lines(since, "ed") == ["The office has sent you a note."]
    for client in [ed, sam] { client.send(Server.replies.add(id, "Noted")) }
    expect ed.send(Server.threads.one(id)).replies.map(it => it.from) == ["2B", "Office"]
  })
}

test "the office's own replies are marked as they are on a notice to the whole building"
    with scenarios {
  play(() => {
    sam = four_floors().sam
    move("sam", "2A")
    everyone: List<Str> = ["al", "ann", "bo", "di", "ed", "flo", "gus", "hal", "sam"]
    for (sending, mark) in [
      (aimed_note(everyone, :building), "2A"),
      (aimed_note(["ed", "bo", "sam"], about(["2B"], :floor)), "2A"),
      (aimed_note(["ed"], about(["2B"], none)), "Office"),
    ] {
      id = sam.send(sending)
      sam.send(Server.replies.add(id, "It's back on."))
      expect sam.send(Server.threads.one(id)).replies[0].from == mark
    }
  })
}

test "a refused note says why, and nothing is saved or mailed" with scenarios {
  play(() => {
    Block { sam, ann, .. } = four_floors()
    (with_removed, since) = (about(["3C", "2C"], none), checkpoint())
    expect sam.send(aimed_note([], about(["3C"], none))) fails e
      and e.message == "Nobody lives within that reach."
    expect sam.send(aimed_note([], about([], :line))) fails e
      and e.message == "Pick 1 to 20 apartments."
    expect sam.send(aimed_note(["ed"], about(["2B"], :floor))) fails e
      and e.message.starts_with("The people who would get this have changed.")

    sam.send(Server.building.remove(apartment_id(sam, "3C"), Seen.of(details("3C", 3, 3))))
    expect sam.send(aimed_note(["bo"], with_removed)) fails e
      and e.message == "An apartment that you picked has been removed."
    for aim in [about(["2B"], none), with_removed] {
      expect ann.send(aimed_note(["ed"], aim)) fails e and e.kind is :forbidden
    }

    expect mailed(since).is_empty() and stored_rows("notes").is_empty()
  })
}

test "a note can be about 20 apartments, but not 21" with scenarios {
  play(() => {
    sam = four_floors().sam
    _ = sam.send(Server.building.add_floors(Bounds { bottom: 5, top: 11, width: 3 }, :letters))
    upstairs = sam.send(Server.building.homes()).filter(home => home.place.floor >= 5)
    ids = [apartment_id(sam, "2B")] + upstairs.map(home => home.id)
    expect sam.send(aimed_note(["ed"], :picked(ids[..21], none))) fails e
      and e.message == "Pick 1 to 20 apartments."
    expect stored_rows("notes").is_empty()

    id = sam.send(aimed_note(["ed"], :picked(ids[..20], none)))
    to = sam.send(Server.threads.one(id)).letter.to
    expect to.starts_with("About 11A, 10A, 10B, 10C, 9A,")
      and to.ends_with("5C and 2B · Just these homes")
  })
}

test "a note that's sent just as its apartment is removed is saved whole, or not at all"
    with scenarios {
  play(() => {
    sam = four_floors().sam
    sending = aimed_note(["ann", "al", "bo"], about(["3C"], :adjoining))
    removing = Server.building.remove(apartment_id(sam, "3C"), Seen.of(details("3C", 3, 3)))
    simulate(only: [], () => {
      results = tasks.map_index(2, i => {
        if i == 0 { sam.post_call(sending) } else { sam.post_call(removing) }
      })

      sent = sam.send(Server.board.list(:sent, "", 1)).notes.map(note => note.letter.to)
      expect results[1].status() == 200
      if results[0].status() == 200 {
        expect sent == ["About 3C · Adjoining homes"]
      } else {
        expect sent.is_empty() and results[0].contains("that you picked has been removed")
      }
    })
  })
}
