import tasks
import test_tabs { css }
import server/scenarios { anonymous, becomes_true, checkpoint, kill, start, stored_rows, wait }
import ../share/reach { Reach }
import ../share/windows { Shade }
import ./answers
import ./board
import ./building
import ./main { play }
import ./people
import ./reset
import ./residents
import ./testing/accounts { email_of, give_role, id_of, joined, mailed_code, signed_in }
import ./testing/block {
  Block, apartment_id, details, four_floors, lay_out, move, newcomer, resident,
}
import ./testing/inbox { first_lines, mailed, mails }
import ./testing/screen { shaded }
import ./testing/sending { aimed_note, audience_of, is_hidden_from, note_to, titles }
import ./threads

test "each reach is read by its sender, its recipients and the superintendent, and nobody else"
    with scenarios {
  play(() => {
    (sam, ed) = (lay_out(), resident("ed"))
    _ = sam.send(Server.building.add(details("2E", 2, 5)))

    // Each neighbor is named after their apartment. 4B and 2E are beyond gaps, 1A and 3C are
    // diagonal, and 2B lives with Ed.
    names = ["4B", "3C", "2A", "2B", "2C", "2E", "1A", "1B"]
    neighbors = names.map(name => newcomer(name, name))
    cases: List<(Reach, List<Str>)> = [
      (:adjoining, ["2A", "2C", "1B"]),
      (:floor, ["2A", "2C", "2E"]),
      (:above, ["4B"]),
      (:below, ["1B"]),
      (:line, ["4B", "1B"]),
    ]

    for (reach, reached) in cases {
      id = ed.send(note_to(reached, reach))
      expect audience_of(ed, id) == reached.map(name => Text("{name} {name}"))
      expect audience_of(sam, id) == audience_of(ed, id)
      for i, name in names {
        if reached.has(name) {
          expect neighbors[i].send(Server.threads.one(id)).letter.message.title == "A drip"
        } else {
          expect is_hidden_from(neighbors[i], id)
        }
      }

      expect anonymous().send(Server.threads.one(id)) fails e and e.kind is :signed_out
    }
  })
}

test "a note stays with those who lived there when it was sent" with scenarios {
  play(() => {
    (sam, ed, hal) = (lay_out(), resident("ed"), resident("hal"))
    id = ed.send(note_to(["hal"], :below))
    move("hal", none)
    move("ed", "4A")
    expect is_hidden_from(newcomer("cy", "1B"), id) and is_hidden_from(newcomer("ivy", "2B"), id)

    move("cy", none)
    sam.send(Server.building.remove(apartment_id(sam, "1B"), Seen.of(details("1B", 1, 2))))
    expect audience_of(hal, id) == ["1B hal"] and audience_of(ed, id) == ["1B hal"]
  })
}

test "someone who has been invited finds their apartment's notes waiting" with scenarios {
  play(() => {
    (sam, ed, since) = (lay_out(), resident("ed"), checkpoint())
    sam.send(Server.people.invite("ivy", email_of("ivy"), apartment_id(sam, "1B")))
    id = ed.send(note_to(["ivy"], :below))
    anonymous().send(Server.reset.set_password(mailed_code("ivy", since), "a-password"))
    expect audience_of(signed_in("ivy"), id) == ["1B ivy"]
  })
}

test "a withdrawn invitation's notes don't pass to whoever next has its address" with scenarios {
  play(() => {
    (sam, ed) = (lay_out(), resident("ed"))
    sam.send(Server.people.invite("ivy", email_of("ivy"), apartment_id(sam, "1B")))
    id = ed.send(note_to(["ivy"], :below))
    sam.send(Server.people.withdraw(id_of(sam, "ivy")))
    expect is_hidden_from(newcomer("ivy", "1B"), id)
    expect audience_of(ed, id) == ["1B A former resident"]
  })
}

test "disabling an account shuts its owner out of their old notes" with scenarios {
  play(() => {
    (sam, ed, hal) = (lay_out(), resident("ed"), resident("hal"))
    id = ed.send(note_to(["hal"], :below))
    sam.send(Server.people.set_disabled(id_of(sam, "hal"), true))
    expect hal.send(Server.threads.one(id)) fails e and e.kind is :signed_out
    expect hal.send(Server.board.list(:open, "", 1)) fails e and e.kind is :signed_out
  })
}

test "a note isn't sent to anyone whom the diagram didn't show, or to nobody" with scenarios {
  play(() => {
    (_, ed, _) = (lay_out(), resident("ed"), resident("hal"))
    expect ed.send(note_to([], :above)) fails e and e.message.starts_with("Nobody lives")
    expect ed.send(note_to(["hal"], :floor)) fails e and e.code == "changed_elsewhere"
    _ = newcomer("cy", "1B")
    expect ed.send(note_to(["hal"], :below)) fails e and e.message.contains("Check the diagram")
  })
}

test "a note that's sent just as someone moves in never reaches them" with scenarios {
  play(() => {
    (sam, ed, _, cy) = (lay_out(), resident("ed"), resident("hal"), joined("cy"))
    sending = note_to(["hal"], :below)
    moving_in = Server.residents.assign(id_of(sam, "cy"), none, apartment_id(sam, "1B"))
    simulate(only: [], () => {
      statuses = tasks.map_index(2, i => {
        if i == 0 { ed.post_call(sending).status() } else { sam.post_call(moving_in).status() }
      })

      sent = ed.send(Server.board.list(:sent, "", 1)).notes
      expect statuses == [if sent.is_empty() { 400 } else { 200 }, 200]
      expect sent.all(
        note => audience_of(ed, note.id) == ["1B hal"] and is_hidden_from(cy, note.id)
      )
    })
  })
}

test "someone with no apartment can't send a note" with scenarios {
  play(() => {
    for client in [joined("mal"), signed_in("sam")] {
      expect client.send(note_to([], :floor)) fails e and e.kind is :forbidden
      expect client.send(aimed_note([], :office)) fails e and e.kind is :forbidden
    }
  })
}

test "a note is sent once, even if it's sent again after the server is killed" with scenarios {
  play(() => {
    (_, ed, hal) = (lay_out(), resident("ed"), resident("hal"))
    (same_call, sending) = (ed.with_header("idempotency-key", "k1"), note_to(["hal"], :below))
    id = same_call.send(sending)
    kill()
    start([])
    expect same_call.send(sending) == id and audience_of(hal, id) == ["1B hal"]
  })
}

// ## Through the page

test "the diagram shows who will get a note, and they're the ones who do"
    with scenarios, test_tabs {
  play(() => {
    (sam, bo) = (lay_out(), resident("bo"))
    _ = sam.send(Server.building.add(details("2E", 2, 5)))
    _ = (resident("ed"), resident("hal"))
    for (name, home) in [("cy", "2B"), ("ivy", "3C"), ("jo", "2E"), ("kim", "2C")] {
      _ = newcomer(name, home)
    }

    tab = bo.open_tab("/write")
    expect tab.texts(css(".reaches .count"))
      == ["3 people", "3 people", "1 person", "0 people", "1 person"]
    expect shaded(tab, :origin) == ["2C"]
    expect shaded(tab, :reached) == ["3C", "2B"] and shaded(tab, :vacant) == ["1C"]
    expect tab.is_visible("3 people in 2B and 3C")
    expect tab.has_text(css("aside"), "The people you live with won't.")

    tab.click("Leak")
    expect tab.is_checked("Everything below") and tab.is_disabled("Send the note")
    expect tab.is_visible("Nobody lives within that reach.")

    // A topic no longer changes the reach once one has been chosen.
    tab.click("The whole floor")
    tab.click("Drilling")
    expect shaded(tab, :reached) == ["2B", "2E"] and shaded(tab, :vacant) == ["2A"]

    tab.type("Headline", " ")
    tab.click("Send the note")
    expect tab.is_visible("Enter a headline of up to 100 characters.")
    tab.type("Headline", "Shelves")
    tab.type("Details, if any", "Sorry!")
    tab.click("Send the note")
    expect tab.is_visible("Shelves")
      and tab.is_visible("Sorry!")
      and tab.count(css(".topic-drilling")) == 1
    expect tab.texts(css(".recipients p")) == ["cy in 2B", "ed in 2B", "jo in 2E"]
  })
}

test "whichever reach is picked, the sent note's diagram is the one that was previewed"
    with scenarios, test_tabs {
  set_time_limit(2m)
  play(() => {
    // Ed is a superintendent who lives in the building, so he's offered every reach.
    (sam, ed) = (lay_out(), resident("ed"))
    _ = sam.send(Server.building.add(details("2E", 2, 5)))
    give_role("ed", :superintendent)
    for name in ["4B", "3C", "2A", "2E", "1B"] { _ = newcomer(name, name) }
    cases: List<(Text, List<Text>)> = [
      ("Adjoining homes", ["2A", "1B"]),
      ("The whole floor", ["2A", "2E"]),
      ("Everything above", ["4B"]),
      ("Everything below", ["1B"]),
      ("Above and below", ["4B", "1B"]),
      ("The whole building", ["4B", "3C", "2A", "2B", "2E", "1B"]),
    ]

    for (reach, lit) in cases {
      tab = ed.open_tab("/write")
      tab.type("Headline", "Hello")
      if reach == "The whole building" { tab.click("From the office") }
      tab.click(reach)
      expect shaded(tab, :reached) == lit
      previewed = Shade.all.map(shade => shaded(tab, shade))

      tab.click("Send the note")
      expect tab.address().starts_with("/notes/") and tab.count(css(".recipients p")) == lit.size
      expect Shade.all.map(shade => shaded(tab, shade)) == previewed
      tab.close()
    }
  })
}

test "if someone moves in while a note is being written, its sender is told first"
    with scenarios, test_tabs {
  play(() => {
    (_, ed, _) = (lay_out(), resident("ed"), resident("hal"))
    tab = ed.open_tab("/write")
    tab.type("Headline", "A party")
    expect not tab.has_text(css("aside"), "The people you live with")
    _ = newcomer("cy", "2A")
    expect becomes_true(15s, () => shaded(tab, :reached) == ["2A", "1B"])
    tab.click("Send the note")
    expect tab.address() == "/write" and tab.value("Headline") == "A party"
    expect tab.has_text(css(".form-error"), "The people who would get this have changed.")
    tab.click("Send the note")
    expect tab.texts(css(".recipients p")) == ["cy in 2A", "hal in 1B"]
  })
}

test "a note is sent once, whatever the network does" with scenarios, test_tabs {
  play(() => {
    (_, ed, _) = (lay_out(), resident("ed"), resident("hal"))
    tab = ed.open_tab("/write")
    tab.type("Headline", "A party")
    tab.set_network(each(:lost_request(1), :lost_reply(1), :repeat(5s)))
    tab.click("Send the note")
    wait(45s)
    expect stored_rows("notes").size == 1 and tab.address().starts_with("/notes/")
  })
}

test "the superintendent, and nobody else, writes to the whole building" with scenarios, test_tabs {
  play(() => {
    (sam, ann, _) = (lay_out(), resident("ann"), resident("hal"))
    stranger = joined("mal")
    expect not ann.open_tab("/write").is_visible("The whole building")
    expect ann.send(aimed_note(["ann", "hal"], :building)) fails e and e.kind is :forbidden

    tab = sam.open_tab("/write")
    expect tab.texts(css(".reaches .count")) == ["2 people"]
      and shaded(tab, :reached) == ["4C", "1B"]
    tab.type("Headline", "No water on Tuesday")
    tab.click("Send the note")
    expect tab.is_visible("Superintendent in the office") and shaded(tab, :origin).is_empty()

    id = tab.address().replace("/notes/", "")
    expect audience_of(ann, id) == ["4C ann", "1B hal"] and is_hidden_from(stranger, id)
  })
}

test "a note can say when something starts, unless that has passed" with scenarios, test_tabs {
  play(() => {
    (_, ed, hal) = (lay_out(), resident("ed"), resident("hal"))
    tab = ed.open_tab("/write")
    tab.type("Headline", "A party")
    tab.type("When it starts, if it's planned", "2027-03-01T07:59")
    tab.click("Send the note")
    expect tab.texts(css(".field-error")) == ["That time has already passed."]

    tab.type("When it starts, if it's planned", "2027-03-01T08:30")
    tab.click("Send the note")
    for shown in [tab, hal.open_tab("/")] {
      expect shown.has_text(css(".starts"), "Monday, March 1, 2027")
        and shown.has_text(css(".starts"), "8:30")
    }
  })
}

// ## To the office

test "a resident writes to the office alone, and the office replies" with scenarios, test_tabs {
  play(() => {
    Block { sam, al, ann, .. } = four_floors()
    (tab, since) = (ann.open_tab("/write"), checkpoint())
    tab.click("The office only")
    tab.click("Noise")
    expect shaded(tab, :origin) == ["4C"] and shaded(tab, :reached).is_empty()
    expect tab.texts(css("aside > small")) == [
      "Only you and the superintendent will be able to read it. The people you live with won't.",
    ]
    tab.type("Headline", "A hum")
    tab.click("Send the note")
    id = tab.address().replace("/notes/", "")
    expect mailed(since) == ["sam"]
    expect mails(since)[0].header("subject") == "A note about noise"
    expect first_lines(since, "sam") == ["A neighbor in 4C has sent you a note."]
    expect al.open_tab("/notes/{id}").is_visible("That note doesn't exist, or wasn't sent to you.")

    tab.visit("/")
    office = sam.open_tab("/")
    expect office.texts(css(".note-cards small")) == ["ann in 4C · The office only · 3 minutes ago"]
    expect office.texts(css(".unread")) == ["New"]
    office.click("A hum")
    office.type("Your reply", "I'll come up.")
    office.click("Reply")
    expect becomes_true(15s, () => tab.texts(css(".unread")) == ["1 unread"])

    tab.click("A hum")
    tab.type("Your reply", "Thanks!")
    tab.click("Reply")
    expect tab.texts(css(".byline > .badge")) == ["Office", "4C"]
    for shown in [tab, office] {
      expect shown.count(css(".ticks, .tally, .recipients")) == 0
        and shaded(shown, :origin) == ["4C"]
      expect shown.texts(css("#reply-readers"))
        == ["Only the sender and the superintendent can read your reply."]
    }

    tab.click("Mark as settled")
    expect titles(sam, :settled) == ["A hum"]
  })
}

test "a note to the office is read by its sender and whoever is a superintendent, and nobody ticks"
    with scenarios {
  play(() => {
    Block { sam, al, ann, bo, di, ed, flo, gus, hal } = four_floors()
    for name in ["ann", "di"] { give_role(name, :superintendent) }
    since = checkpoint()
    id = ann.send(aimed_note([], :office))
    expect mailed(since) == ["di", "sam"]
    for reader in [sam, ann, di] {
      expect audience_of(reader, id).is_empty()
      expect reader.send(Server.answers.tick(id, :affected)) fails e and e.kind is :forbidden
    }

    for name in ["ann", "di"] { give_role(name, :resident) }
    give_role("hal", :superintendent)
    move("ann", none)
    for reader in [ann, hal] { expect titles(reader, :open) == ["A drip"] }
    for outsider in [al, bo, di, ed, flo, gus] {
      expect is_hidden_from(outsider, id) and titles(outsider, :open).is_empty()
    }
  })
}
