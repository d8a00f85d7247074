// When the form sends a note, and when it refuses to.
import calls { Edit, Seen }
import test_tabs { BrowserTab, css }
import server/scenarios { checkpoint, stored_rows, wait }
import ../building
import ../main { play }
import ../people
import ../testing/accounts { give_role, id_of }
import ../testing/block { Block, apartment_id, details, four_floors, move }
import ../testing/inbox { mailed }
import ../testing/screen { pick_by_name, send_note, shaded, start_field, use_chromium }

// ## What sends the note

test "Enter in a field or on a choice doesn't send the note" with scenarios, test_tabs {
  play(() => {
    (tab, since) = (four_floors().ann.open_tab("/write"), checkpoint())
    tab.resize(390, 800)
    if each(false, true) { use_chromium(tab) }
    tab.click("Noise")
    tab.type("Headline", "Flo is too loud")
    for target in ["Headline", start_field, "Noise", "Adjoining homes"] {
      tab.press_in(target, "enter")
      expect mailed(since).is_empty() and stored_rows("notes").is_empty()
    }

    tab.type("Details, if any", "Every night.")
    tab.press("enter")
    expect tab.value("Details, if any") == "Every night.\n"
    expect tab.value("Headline") == "Flo is too loud"

    tab.click("The office only")
    tab.press_in("Send the note", "enter")
    expect mailed(since) == ["sam"] and stored_rows("notes").size == 1
  })
}

// Tab finds each control, so this covers one that's added later too.
test "no key sends the note until its button has the focus" with scenarios, test_tabs {
  set_time_limit(2m)
  play(() => {
    ed = four_floors().ed
    give_role("ed", :superintendent)
    tab = ed.open_tab("/write")
    use_chromium(tab)
    tab.type("Headline", "Hello")

    // Enter opens this field's calendar, which would otherwise fill in a time that has passed.
    tab.type(start_field, "2027-03-02T18:00")
    tab.click(each("From home", "From the office"))
    for _ in 0..30 {
      if tab.is_focused("Send the note") { break }
      for key in ["enter", "shift+enter", "ctrl+enter", "alt+enter", "meta+enter"] {
        tab.press(key)
        expect stored_rows("notes").is_empty()
      }

      tab.press("tab")
    }

    expect tab.is_focused("Send the note")
    match each("enter", "space", "touch") {
      "touch" => tab.tap("Send the note")
      key => tab.press(key)
    }

    expect stored_rows("notes").size == 1
  })
}

// ## When the people change

const people_changed =
  "The people who would get this have changed. Check the diagram, and send it again."

fn told(tab: BrowserTab) -> Text {
  tab.texts(css(".form-error, .field-error, #notices")).join("")
}

// When the building changes. The page may have heard of it by the click, or only the server may.
type Timing = after_the_click | just_unheard | earlier(Duration)

fn expect_refusal(tab: BrowserTab, timing: Timing, change: fn()) {
  tab.type("Headline", "A hum")
  tab.type("Details, if any", "All night.")
  match timing {
    :after_the_click => {
      tab.set_network(:late_request(1s))
      tab.click("Send the note")
      change()
      wait(2s)
    }
    :just_unheard => {
      tab.set_network(:offline)
      change()
      tab.set_network(:ok)
      tab.click("Send the note")
    }
    :earlier(delay) => {
      change()
      wait(delay)
      tab.click("Send the note")
    }
  }

  expect told(tab) == people_changed
  expect tab.value("Headline") == "A hum" and tab.value("Details, if any") == "All night."
  expect stored_rows("notes").is_empty()
}

test "however long ago someone moved in, the refusal says that the people have changed"
    with scenarios, test_tabs {
  play(() => {
    tab = four_floors().ann.open_tab("/write")
    timing: Timing = each(:after_the_click, :just_unheard, :earlier(0s), :earlier(3s), :earlier(2m))
    expect_refusal(tab, timing, () => move("gus", "3C"))
    expect send_note(tab) == ["flo", "gus"]
  })
}

test "a superintendent who is moved out while writing to the office is told the same"
    with scenarios, test_tabs {
  play(() => {
    hal = four_floors().hal
    give_role("hal", :superintendent)
    tab = hal.open_tab("/write")
    tab.click("The office only")
    expect_refusal(
      tab,
      each(Timing.earlier(5s), :after_the_click, :just_unheard),
      () => move("hal", none),
    )
    expect tab.is_checked("The whole building") and shaded(tab, :reached).size == 6
  })
}

type Change =
  | moved_in
  | moved_out
  | swapped
  | disabled
  | rearranged
  | sender_moved
  | sender_moved_out
  | sender_demoted

test "whatever changes the people, and whenever, the sender is sent to the diagram"
    with scenarios, test_tabs {
  set_time_limit(2m)
  play(() => {
    Block { sam, ann, .. } = four_floors()
    give_role("ann", :superintendent)
    (tab, change) = (ann.open_tab("/write"), each(Change.all))
    tab.click(if change is :sender_demoted { "From the office" } else { "Everything below" })
    timing = each(Timing.after_the_click, :just_unheard, :earlier(3s), :earlier(2h))
    expect_refusal(tab, timing, () => match change {
      :moved_in => move("gus", "3C")
      :moved_out => move("bo", none)
      :swapped => for (name, home) in [("bo", "3A"), ("gus", "2C")] { move(name, home) }
      :disabled => sam.send(Server.people.set_disabled(id_of(sam, "bo"), true))
      :rearranged => {
        edited = Edit.of(details("2C", 2, 3), details("2C", 3, 2))
        _ = sam.send(Server.building.change(apartment_id(sam, "2C"), edited))
      }
      :sender_moved => move("ann", "4B")
      :sender_moved_out => move("ann", none)
      :sender_demoted => give_role("ann", :resident)
    })

    // The server refused the origin, and never compared the people, so the page stops once more.
    if timing is :after_the_click and change is :sender_moved_out | :sender_demoted {
      tab.click("Send the note")
      expect told(tab) == people_changed and stored_rows("notes").is_empty()
    }

    lit = shaded(tab, :reached)
    _ = send_note(tab)
    expect shaded(tab, :reached) == lit
  })
}

test "a change of people that comes with another refusal is still told" with scenarios, test_tabs {
  play(() => {
    tab = four_floors().ann.open_tab("/write")
    tab.type("Headline", "A hum")
    tab.type(start_field, "2027-03-01T07:00")
    tab.set_network(:late_request(1s))
    tab.click("Send the note")
    move("gus", "3C")
    wait(2s)
    expect told(tab) == "That time has already passed."

    tab.type(start_field, "2027-03-02T07:00")
    tab.click("Send the note")
    expect told(tab) == people_changed and send_note(tab) == ["flo", "gus"]
  })
}

test "a removed apartment keeps its own message, though the people change with it"
    with scenarios, test_tabs {
  play(() => {
    sam = four_floors().sam
    tab = sam.open_tab("/write")
    tab.type("Headline", "Water off")
    for name in ["3C", "1A"] { pick_by_name(tab, name) }
    tab.click("Adjoining homes")
    tab.set_network(:late_request(1s))
    tab.click("Send the note")
    sam.send(Server.building.remove(apartment_id(sam, "3C"), Seen.of(details("3C", 3, 3))))
    wait(2s)
    expect told(tab) == "An apartment that you picked has been removed."
  })
}
