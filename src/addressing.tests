// Notes from the office about picked apartments.
import calls { Edit, Seen }
import tasks
import test_tabs { BrowserTab, css }
import server/scenarios { becomes_true, checkpoint, stored_rows }
import ../share/places { Bounds }
import ../share/reach { Reach }
import ./answers
import ./board
import ./building
import ./main { play }
import ./replies
import ./testing/block { Block, apartment_id, details, four_floors, move }
import ./testing/inbox { first_lines, mailed }
import ./testing/screen { chips, click_window, name_field, pick_by_name, shaded }
import ./testing/sending { about, aimed_note, audience_of, is_hidden_from, titles }
import ./threads

test "a note reaches the picked apartments, and what its reach covers from each" with scenarios {
  play(() => {
    sam = four_floors().sam

    // 2A is vacant, and there's no 3B between 2B and Flo.
    cases: List<(Reach?, Str, List<Str>)> = [
      (none, "Just these homes", ["ed", "di"]),
      (some(:adjoining), "Adjoining homes", ["gus", "ed", "bo", "hal", "di"]),
      (some(:floor), "The whole floor", ["ed", "bo", "hal", "di"]),
      (some(:above), "Everything above", ["flo", "al", "ann", "gus", "ed", "bo", "di"]),
      (some(:below), "Everything below", ["ed", "hal", "di"]),
      (some(:line), "Above and below", ["flo", "al", "ann", "gus", "ed", "bo", "hal", "di"]),
    ]

    for (reach, label, people) in cases {
      id = sam.send(aimed_note(people, about(["1C", "2B", "2A", "2B"], reach)))
      note = sam.send(Server.threads.one(id))
      expect note.recipients.map(it => it.name) == people.map(name => Text(name))
      expect note.letter.to == "About 2A, 2B and 1C · {label}"
      expect note.letter.from == "sam in the office"
    }
  })
}

test "a note keeps its picked apartments' names and its readers, whatever changes" with scenarios {
  play(() => {
    Block { sam, bo, gus, .. } = four_floors()
    (aim, since) = (about(["2C", "4C"], :below), checkpoint())
    id = sam.send(aimed_note(["ann", "al", "bo", "di"], aim, title: "Water off"))
    expect audience_of(sam, id) == ["4C al", "4C ann", "2C bo", "1C di"]
    expect mailed(since) == ["al", "ann", "bo", "di"]

    renaming = Edit.of(details("2C", 2, 3), details("Loft", 2, 3))
    _ = sam.send(Server.building.change(apartment_id(sam, "2C"), renaming))
    move("bo", "1A")
    move("gus", "3C")
    expect bo.send(Server.threads.one(id)).letter.to == "About 4C and 2C · Everything below"
    expect titles(sam, :open, "2C") == ["Water off"]
    for search in ["Loft", "1C"] { expect titles(sam, :open, search).is_empty() }
    expect bo.send(Server.answers.tick(id, :affected)) fails e and e.kind is :forbidden
    expect is_hidden_from(gus, id) and titles(gus, :open, "2C").is_empty()
  })
}

test "a note to just one home is from the office, in its mail and beside replies" with scenarios {
  play(() => {
    Block { sam, bo, ed, .. } = four_floors()
    since = checkpoint()
    id = sam.send(aimed_note(["ed"], about(["2B"], none)))
    expect mailed(since) == ["ed"] and is_hidden_from(bo, id)
    expect first_lines(since, "ed") == ["The office has sent you a note."]
    for client in [ed, sam] { client.send(Server.replies.add(id, "Noted")) }
    expect ed.send(Server.threads.one(id)).replies.map(it => it.from) == ["2B", "Office"]
  })
}

test "the office's own replies are marked as they are on a notice to the whole building"
    with scenarios {
  play(() => {
    sam = four_floors().sam
    move("sam", "2A")
    everyone: List<Str> = ["al", "ann", "bo", "di", "ed", "flo", "gus", "hal", "sam"]
    for (sending, mark) in [
      (aimed_note(everyone, :building), "2A"),
      (aimed_note(["ed", "bo", "sam"], about(["2B"], :floor)), "2A"),
      (aimed_note(["ed"], about(["2B"], none)), "Office"),
    ] {
      id = sam.send(sending)
      sam.send(Server.replies.add(id, "It's back on."))
      expect sam.send(Server.threads.one(id)).replies[0].from == mark
    }
  })
}

test "a refused note says why, and nothing is saved or mailed" with scenarios {
  play(() => {
    Block { sam, ann, .. } = four_floors()
    (with_removed, since) = (about(["3C", "2C"], none), checkpoint())
    expect sam.send(aimed_note([], about(["3C"], none))) fails e
      and e.message == "Nobody lives within that reach."
    expect sam.send(aimed_note([], about([], :line))) fails e
      and e.message == "Pick 1 to 20 apartments."
    expect sam.send(aimed_note(["ed"], about(["2B"], :floor))) fails e
      and e.message.starts_with("The people who would get this have changed.")

    sam.send(Server.building.remove(apartment_id(sam, "3C"), Seen.of(details("3C", 3, 3))))
    expect sam.send(aimed_note(["bo"], with_removed)) fails e
      and e.message == "An apartment that you picked has been removed."
    for aim in [about(["2B"], none), with_removed] {
      expect ann.send(aimed_note(["ed"], aim)) fails e and e.kind is :forbidden
    }

    expect mailed(since).is_empty() and stored_rows("notes").is_empty()
  })
}

test "a note can be about 20 apartments, but not 21" with scenarios {
  play(() => {
    sam = four_floors().sam
    _ = sam.send(Server.building.add_floors(Bounds { bottom: 5, top: 11, width: 3 }, :letters))
    upstairs = sam.send(Server.building.homes()).filter(home => home.place.floor >= 5)
    ids = [apartment_id(sam, "2B")] + upstairs.map(home => home.id)
    expect sam.send(aimed_note(["ed"], :picked(ids[..21], none))) fails e
      and e.message == "Pick 1 to 20 apartments."
    expect stored_rows("notes").is_empty()

    id = sam.send(aimed_note(["ed"], :picked(ids[..20], none)))
    to = sam.send(Server.threads.one(id)).letter.to
    expect to.starts_with("About 11A, 10A, 10B, 10C, 9A,")
      and to.ends_with("5C and 2B · Just these homes")
  })
}

test "a note that's sent just as its apartment is removed is saved whole, or not at all"
    with scenarios {
  play(() => {
    sam = four_floors().sam
    sending = aimed_note(["ann", "al", "bo"], about(["3C"], :adjoining))
    removing = Server.building.remove(apartment_id(sam, "3C"), Seen.of(details("3C", 3, 3)))
    simulate(only: [], () => {
      results = tasks.map_index(2, i => {
        if i == 0 { sam.post_call(sending) } else { sam.post_call(removing) }
      })

      sent = sam.send(Server.board.list(:sent, "", 1)).notes.map(note => note.letter.to)
      expect results[1].status() == 200
      if results[0].status() == 200 {
        expect sent == ["About 3C · Adjoining homes"]
      } else {
        expect sent.is_empty() and results[0].contains("that you picked has been removed")
      }
    })
  })
}

// ## Through the page

fn marked(tab: BrowserTab) -> List<Text> { tab.texts(css(".window.picked > b")) }

test "the office picks a vacant apartment by name, and writes to the homes that adjoin it"
    with scenarios, test_tabs {
  play(() => {
    Block { sam, ed, flo, gus, .. } = four_floors()
    (tab, since) = (sam.open_tab("/write"), checkpoint())
    expect tab.is_checked("The whole building") and not tab.is_visible("From home")
    pick_by_name(tab, "3c")
    expect tab.is_checked("Just these homes") and tab.is_disabled("Send the note")
    expect tab.texts(css(".reaches .count"))
      == ["8 people", "0 people", "3 people", "1 person", "2 people", "2 people", "4 people"]

    tab.click("Adjoining homes")
    expect tab.is_visible("3 people in 2C and 4C") and shaded(tab, :origin).is_empty()
    expect tab.texts(css(".window.shade-reached > small")) == ["al, ann", "bo"]
    expect marked(tab) == ["3C"] and shaded(tab, :vacant) == ["3C"]
    tab.type("Headline", "A leak in 3C")
    tab.click("Send the note")
    expect tab.has_text(css(".letter small"), "About 3C · Adjoining homes · ")
    expect tab.texts(css(".tally dd")) == ["0", "0", "2"]
    expect marked(tab) == ["3C"] and shaded(tab, :vacant) == ["3C"]
    expect mailed(since) == ["al", "ann", "bo"]
    for name in ["al", "ann", "bo"] {
      expect first_lines(since, name) == ["The office has sent you a note."]
    }

    for outsider in [gus, ed, flo] {
      shown = outsider.open_tab(tab.address())
      expect shown.is_visible("That note doesn't exist, or wasn't sent to you.")
    }

    tab.visit("/")
    expect tab.has_text(css(".note-cards small"), "in the office · About 3C · Adjoining homes · ")
  })
}

test "a superintendent who has an apartment writes from the office, and then from home"
    with scenarios, test_tabs {
  play(() => {
    Block { sam, ann, .. } = four_floors()
    move("sam", "2A")
    for control in ["From the office", name_field, "Just these homes"] {
      expect not ann.open_tab("/write").is_visible(control)
    }

    (tab, before_office) = (sam.open_tab("/write"), checkpoint())
    expect tab.is_checked("From home") and tab.is_visible("The office only")
    tab.click("From the office")
    expect not tab.is_visible("The office only")
    pick_by_name(tab, "2B")
    tab.click("The whole floor")
    tab.type("Headline", "Painting")
    tab.click("Send the note")
    expect tab.texts(css(".recipients p")) == ["sam in 2A", "ed in 2B", "bo in 2C"]
    expect mailed(before_office) == ["bo", "ed"] and shaded(tab, :origin).is_empty()
    for name in ["bo", "ed"] {
      expect first_lines(before_office, name) == ["The office has sent you a note."]
    }

    // What was picked for the office has no part in a note from home.
    before_home = checkpoint()
    tab.visit("/write")
    tab.click("From the office")
    pick_by_name(tab, "4C")
    tab.click("From home")
    tab.click("The whole floor")
    tab.type("Headline", "A ladder")
    tab.click("Send the note")
    expect tab.texts(css(".recipients p")) == ["ed in 2B", "bo in 2C"]
    expect mailed(before_home) == ["bo", "ed"] and shaded(tab, :origin) == ["2A"]
    for name in ["bo", "ed"] {
      expect first_lines(before_home, name) == ["A neighbor in 2A has sent you a note."]
    }
  })
}

test "no slip of the keyboard picks the wrong home, or sends to the whole building"
    with scenarios, test_tabs {
  play(() => {
    sam = four_floors().sam
    _ = sam.send(Server.building.add(details("B2B", -2, 2)))
    tab = sam.open_tab("/write")
    tab.type("Headline", "Water off")
    for typed in ["", "9Z", "2B", "2B"] { pick_by_name(tab, typed) }
    expect chips(tab) == ["2B"] and stored_rows("notes").is_empty()

    tab.type(name_field, "")
    tab.press_in(name_field, "backspace")
    expect chips(tab).is_empty() and tab.is_checked("Just these homes")
    expect tab.is_visible("Pick the apartments that it's about.")
      and tab.is_disabled("Send the note")

    pick_by_name(tab, "2B")
    tab.click("The whole building")
    expect chips(tab).is_empty() and shaded(tab, :reached).size == 7
  })
}

test "if a picked apartment is removed while a note is being written, its sender is told which"
    with scenarios, test_tabs {
  play(() => {
    sam = four_floors().sam
    tab = sam.open_tab("/write")
    tab.type("Headline", "Water off")
    for name in ["3C", "2C"] { pick_by_name(tab, name) }
    sam.send(Server.building.remove(apartment_id(sam, "3C"), Seen.of(details("3C", 3, 3))))
    expect becomes_true(
      15s,
      () => tab.is_visible("3C has been removed. Unpick it to send the note."),
    )
    expect chips(tab) == ["3C", "2C"] and tab.is_disabled("Send the note")

    tab.click("Remove: 3C")
    tab.click("Send the note")
    expect tab.has_text(css(".letter small"), "About 2C · Just these homes")
  })
}

test "if someone moves into a picked apartment meanwhile, its sender is told first"
    with scenarios, test_tabs {
  play(() => {
    tab = four_floors().sam.open_tab("/write")
    tab.type("Headline", "Water off")
    for name in ["3C", "2C"] { pick_by_name(tab, name) }
    move("gus", "3C")
    expect becomes_true(15s, () => shaded(tab, :reached) == ["3C", "2C"])
    tab.click("Send the note")
    expect tab.address() == "/write"
      and tab.has_text(css(".form-error"), "The people who would get this have changed.")
    tab.click("Send the note")
    expect tab.texts(css(".recipients p")) == ["gus in 3C", "bo in 2C"]
  })
}

test "the office picks on the diagram, and a picked home is shaded and counted like any other"
    with scenarios, test_tabs {
  play(() => {
    Block { sam, bo, .. } = four_floors()
    (tab, key) = (sam.open_tab("/write"), "Picked: what the note is about")
    tab.type("Headline", "Water off")
    expect not tab.is_visible(key)
    for name in ["2C", "3A", "2B", "3A"] { click_window(tab, name) }
    tab.click("Above and below")
    expect chips(tab) == ["2C", "2B"] and marked(tab) == ["2B", "2C"] and tab.is_visible(key)
    expect tab.texts(css(".window[aria-pressed=true] > b")) == ["2B", "2C"]
    tab.click("Send the note")
    expect tab.texts(css(".recipients p"))
      == ["flo in 4B", "al in 4C", "ann in 4C", "ed in 2B", "bo in 2C", "hal in 1B", "di in 1C"]

    shown = bo.open_tab(tab.address())
    shown.click("I'm affected")
    expect shown.has_text(css(".letter small"), "About 2B and 2C · Above and below · ")
    expect shaded(shown, :affected) == ["2C"] and shaded(shown, :origin).is_empty()
    expect marked(shown) == ["2B", "2C"] and shown.is_visible(key)
    expect shown.attribute(css(".shade-affected.window"), "aria-label") == "2C: Affected, picked"
    expect shown.texts(css(".tally dd")) == ["1", "0", "5"]
    for address in [tab.address(), "/write"] {
      expect bo.open_tab(address).count(css("button.window")) == 0
    }
  })
}

test "the page lets the office pick 20 apartments but not 21, even in a long hall on a phone"
    with scenarios, test_tabs {
  play(() => {
    sam = four_floors().sam
    _ = sam.send(Server.building.add_floors(Bounds { bottom: 5, top: 6, width: 10 }, :letters))
    upstairs = sam.send(Server.building.homes()).filter(home => home.place.floor >= 5)
    tab = sam.open_tab("/write")
    tab.resize(390, 844)
    click_window(tab, "2B")
    for home in upstairs { click_window(tab, home.name) }
    pick_by_name(tab, "2C")
    expect marked(tab).size == 20 and not marked(tab).has("6J") and not marked(tab).has("2C")
    expect tab.has_text(css(".toasts"), "One note can be about 20 apartments at most.")
    expect not tab.overflows_horizontally(css("html"))

    tab.type("Headline", "Water off")
    expect tab.is_disabled("Send the note")
    tab.type(name_field, "")
    tab.click("Send the note")
    expect marked(tab).size == 20 and tab.texts(css(".recipients p")) == ["ed in 2B"]
  })
}
