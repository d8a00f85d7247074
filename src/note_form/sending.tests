// When the form sends a note, and when it refuses to.
import calls { Edit, Seen }
import test_tabs { BrowserTab, css }
import server/scenarios { becomes_true, checkpoint, stored_rows, wait }
import ../building
import ../main { play }
import ../people
import ../testing/accounts { give_role, id_of }
import ../testing/block { Block, apartment_id, details, four_floors, lay_out, move, resident }
import ../testing/inbox { first_lines, mailed, mails }
import ../testing/screen { pick_by_name, send_note, shaded, start_field, use_chromium }
import ../testing/sending { titles }

// ## What sends the note

test "Enter in a field or on a choice doesn't send the note" with scenarios, test_tabs {
  play(() => {
    (tab, since) = (four_floors().ann.open_tab("/write"), checkpoint())
    tab.resize(390, 800)
    if each(false, true) { use_chromium(tab) }
    tab.click("Noise")
    tab.type("Headline", "Flo is too loud")
    for target in ["Headline", start_field, "Noise", "Adjoining homes"] {
      tab.press_in(target, "enter")
      expect mailed(since).is_empty() and stored_rows("notes").is_empty()
    }

    tab.type("Details, if any", "Every night.")
    tab.press("enter")
    expect tab.value("Details, if any") == "Every night.\n"
    expect tab.value("Headline") == "Flo is too loud"

    tab.click("The office only")
    tab.press_in("Send the note", "enter")
    expect mailed(since) == ["sam"] and stored_rows("notes").size == 1
  })
}

// Tab finds each control, so this covers one that's added later too.
test "no key sends the note until its button has the focus" with scenarios, test_tabs {
  set_time_limit(2m)
  play(() => {
    ed = four_floors().ed
    give_role("ed", :superintendent)
    tab = ed.open_tab("/write")
    use_chromium(tab)
    tab.type("Headline", "Hello")

    // Enter opens this field's calendar, which would otherwise fill in a time that has passed.
    tab.type(start_field, "2027-03-02T18:00")
    tab.click(each("From home", "From the office"))
    for _ in 0..30 {
      if tab.is_focused("Send the note") { break }
      for key in ["enter", "shift+enter", "ctrl+enter", "alt+enter", "meta+enter"] {
        tab.press(key)
        expect stored_rows("notes").is_empty()
      }

      tab.press("tab")
    }

    expect tab.is_focused("Send the note")
    match each("enter", "space", "touch") {
      "touch" => tab.tap("Send the note")
      key => tab.press(key)
    }

    expect stored_rows("notes").size == 1
  })
}

test "a note is sent once, whatever the network does" with scenarios, test_tabs {
  play(() => {
    (_, ed, _) = (lay_out(), resident("ed"), resident("hal"))
    tab = ed.open_tab("/write")
    tab.type("Headline", "A party")
    tab.set_network(each(:lost_request(1), :lost_reply(1), :repeat(5s)))
    tab.click("Send the note")
    wait(45s)
    expect stored_rows("notes").size == 1 and tab.address().starts_with("/notes/")
  })
}

test "a note can say when something starts, unless that has passed" with scenarios, test_tabs {
  play(() => {
    (_, ed, hal) = (lay_out(), resident("ed"), resident("hal"))
    tab = ed.open_tab("/write")
    tab.type("Headline", "A party")
    tab.type("When it starts, if it's planned", "2027-03-01T07:59")
    tab.click("Send the note")
    expect tab.texts(css(".field-error")) == ["That time has already passed."]

    tab.type("When it starts, if it's planned", "2027-03-01T08:30")
    tab.click("Send the note")
    for shown in [tab, hal.open_tab("/")] {
      expect shown.has_text(css(".starts"), "Monday, March 1, 2027")
        and shown.has_text(css(".starts"), "8:30")
    }
  })
}

test "a resident writes to the office alone, and the office replies" with scenarios, test_tabs {
  play(() => {
    Block { sam, al, ann, .. } = four_floors()
    (tab, since) = (ann.open_tab("/write"), checkpoint())
    tab.click("The office only")
    tab.click("Noise")
    expect shaded(tab, :origin) == ["4C"] and shaded(tab, :reached).is_empty()
    expect tab.texts(css("aside > small")) == [
      "Only you and the superintendent will be able to read it. The people you live with won't.",
    ]
    tab.type("Headline", "A hum")
    tab.click("Send the note")
    id = tab.address().replace("/notes/", "")
    expect mailed(since) == ["sam"]
    expect mails(since)[0].header("subject") == "A note about noise"
    expect first_lines(since, "sam") == ["A neighbor in 4C has sent you a note."]
    expect al.open_tab("/notes/{id}").is_visible("That note doesn't exist, or wasn't sent to you.")

    tab.visit("/")
    office = sam.open_tab("/")
    expect office.texts(css(".note-cards small")) == ["ann in 4C · The office only · 3 minutes ago"]
    expect office.texts(css(".unread")) == ["New"]
    office.click("A hum")
    office.type("Your reply", "I'll come up.")
    office.click("Reply")
    expect becomes_true(15s, () => tab.texts(css(".unread")) == ["1 unread"])

    tab.click("A hum")
    tab.type("Your reply", "Thanks!")
    tab.click("Reply")
    expect tab.texts(css(".byline > .badge")) == ["Office", "4C"]
    for shown in [tab, office] {
      expect shown.count(css(".ticks, .tally, .recipients")) == 0
        and shaded(shown, :origin) == ["4C"]
      expect shown.texts(css("#reply-readers"))
        == ["Only the sender and the superintendent can read your reply."]
    }

    tab.click("Mark as settled")
    expect titles(sam, :settled) == ["A hum"]
  })
}

// ## When the people change

const people_changed =
  "The people who would get this have changed. Check the diagram, and send it again."

fn told(tab: BrowserTab) -> Text {
  tab.texts(css(".form-error, .field-error, #notices")).join("")
}

// When the building changes. The page may have heard of it by the click, or only the server may.
type Timing = after_the_click | just_unheard | earlier(Duration)

fn expect_refusal(tab: BrowserTab, timing: Timing, change: fn()) {
  tab.type("Headline", "A hum")
  tab.type("Details, if any", "All night.")
  match timing {
    :after_the_click => {
      tab.set_network(:late_request(1s))
      tab.click("Send the note")
      change()
      wait(2s)
    }
    :just_unheard => {
      tab.set_network(:offline)
      change()
      tab.set_network(:ok)
      tab.click("Send the note")
    }
    :earlier(delay) => {
      change()
      wait(delay)
      tab.click("Send the note")
    }
  }

  expect told(tab) == people_changed
  expect tab.value("Headline") == "A hum" and tab.value("Details, if any") == "All night."
  expect stored_rows("notes").is_empty()
}

test "however long ago someone moved in, the refusal says that the people have changed"
    with scenarios, test_tabs {
  play(() => {
    // Ann's adjoining homes are the same two that Sam picks.
    Block { ann, sam, .. } = four_floors()
    is_from_office = each(false, true)
    tab = (if is_from_office { sam } else { ann }).open_tab("/write")
    if is_from_office {
      for name in ["3C", "4B"] { pick_by_name(tab, name) }
    }

    timing: Timing = each(:after_the_click, :just_unheard, :earlier(0s), :earlier(3s), :earlier(2m))
    expect_refusal(tab, timing, () => {
      move("gus", "3C")

      // Given time, the diagram shows him without any press.
      if timing == :earlier(2m) {
        expect becomes_true(15s, () => shaded(tab, :reached) == ["4B", "3C"])
      }
    })

    expect tab.address() == "/write" and tab.has_text(css(".form-error"), people_changed)
    tab.click("Send the note")
    expect tab.texts(css(".recipients p")) == ["flo in 4B", "gus in 3C"]
  })
}

test "a superintendent who is moved out while writing to the office is told the same"
    with scenarios, test_tabs {
  play(() => {
    hal = four_floors().hal
    give_role("hal", :superintendent)
    tab = hal.open_tab("/write")
    tab.click("The office only")
    expect_refusal(
      tab,
      each(Timing.earlier(5s), :after_the_click, :just_unheard),
      () => move("hal", none),
    )
    expect tab.is_checked("The whole building") and shaded(tab, :reached).size == 6
  })
}

type Change =
  | moved_in
  | moved_out
  | swapped
  | disabled
  | rearranged
  | sender_moved
  | sender_moved_out
  | sender_demoted

test "whatever changes the people, and whenever, the sender is sent to the diagram"
    with scenarios, test_tabs {
  set_time_limit(2m)
  play(() => {
    Block { sam, ann, .. } = four_floors()
    give_role("ann", :superintendent)
    (tab, change) = (ann.open_tab("/write"), each(Change.all))
    tab.click(if change is :sender_demoted { "From the office" } else { "Everything below" })
    timing = each(Timing.after_the_click, :just_unheard, :earlier(3s), :earlier(2h))
    expect_refusal(tab, timing, () => match change {
      :moved_in => move("gus", "3C")
      :moved_out => move("bo", none)
      :swapped => for (name, home) in [("bo", "3A"), ("gus", "2C")] { move(name, home) }
      :disabled => sam.send(Server.people.set_disabled(id_of(sam, "bo"), true))
      :rearranged => {
        edited = Edit.of(details("2C", 2, 3), details("2C", 3, 2))
        _ = sam.send(Server.building.change(apartment_id(sam, "2C"), edited))
      }
      :sender_moved => move("ann", "4B")
      :sender_moved_out => move("ann", none)
      :sender_demoted => give_role("ann", :resident)
    })

    // The server refused the origin, and never compared the people, so the page stops once more.
    if timing is :after_the_click and change is :sender_moved_out | :sender_demoted {
      tab.click("Send the note")
      expect told(tab) == people_changed and stored_rows("notes").is_empty()
    }

    lit = shaded(tab, :reached)
    _ = send_note(tab)
    expect shaded(tab, :reached) == lit
  })
}

test "a change of people that comes with another refusal is still told" with scenarios, test_tabs {
  play(() => {
    tab = four_floors().ann.open_tab("/write")
    tab.type("Headline", "A hum")
    tab.type(start_field, "2027-03-01T07:00")
    tab.set_network(:late_request(1s))
    tab.click("Send the note")
    move("gus", "3C")
    wait(2s)
    expect told(tab) == "That time has already passed."

    tab.type(start_field, "2027-03-02T07:00")
    tab.click("Send the note")
    expect told(tab) == people_changed and send_note(tab) == ["flo", "gus"]
  })
}

test "a removed apartment keeps its own message, though the people change with it"
    with scenarios, test_tabs {
  play(() => {
    sam = four_floors().sam
    tab = sam.open_tab("/write")
    tab.type("Headline", "Water off")
    for name in ["3C", "1A"] { pick_by_name(tab, name) }
    tab.click("Adjoining homes")
    tab.set_network(:late_request(1s))
    tab.click("Send the note")
    sam.send(Server.building.remove(apartment_id(sam, "3C"), Seen.of(details("3C", 3, 3))))
    wait(2s)
    expect told(tab) == "An apartment that you picked has been removed."
  })
}
