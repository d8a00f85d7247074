// Picking the apartments that a note from the office is about.
import calls { Seen }
import random
import test_tabs { BrowserTab, css, role }
import server/scenarios { becomes_true, checkpoint, stored_rows, wait }
import ../../share/places { Bounds }
import ../building
import ../main { play }
import ../roles { Role }
import ../testing/accounts { give_role }
import ../testing/block { Block, apartment_id, details, four_floors }
import ../testing/inbox { first_lines, mailed }
import ../testing/screen { chips, click_window, name_field, pick_by_name, send_note, shaded }

fn marked(tab: BrowserTab) -> List<Text> { tab.texts(css(".window.picked > b")) }

// ## By name and on the diagram

test "the office picks a vacant apartment by name, and writes to the homes that adjoin it"
    with scenarios, test_tabs {
  play(() => {
    Block { sam, ed, flo, gus, .. } = four_floors()
    (tab, since) = (sam.open_tab("/write"), checkpoint())
    expect tab.is_checked("The whole building") and not tab.is_visible("From home")
    pick_by_name(tab, "3c")
    expect tab.is_checked("Just these homes") and tab.is_disabled("Send the note")
    expect tab.texts(css(".reaches .count"))
      == ["8 people", "0 people", "3 people", "1 person", "2 people", "2 people", "4 people"]

    tab.click("Adjoining homes")
    expect tab.is_visible("3 people in 2C and 4C") and shaded(tab, :origin).is_empty()
    expect tab.texts(css(".window.shade-reached > small")) == ["al, ann", "bo"]
    expect marked(tab) == ["3C"] and shaded(tab, :vacant) == ["3C"]
    tab.type("Headline", "A leak in 3C")
    tab.click("Send the note")
    expect tab.has_text(css(".letter small"), "About 3C · Adjoining homes · ")
    expect tab.texts(css(".tally dd")) == ["0", "0", "2"]
    expect marked(tab) == ["3C"] and shaded(tab, :vacant) == ["3C"]
    expect mailed(since) == ["al", "ann", "bo"]
    for name in ["al", "ann", "bo"] {
      expect first_lines(since, name) == ["The office has sent you a note."]
    }

    for outsider in [gus, ed, flo] {
      shown = outsider.open_tab(tab.address())
      expect shown.is_visible("That note doesn't exist, or wasn't sent to you.")
    }

    tab.visit("/")
    expect tab.has_text(css(".note-cards small"), "in the office · About 3C · Adjoining homes · ")
  })
}

test "the office picks on the diagram, and a picked home is shaded and counted like any other"
    with scenarios, test_tabs {
  play(() => {
    Block { sam, bo, .. } = four_floors()
    (tab, key) = (sam.open_tab("/write"), "Picked: what the note is about")
    tab.type("Headline", "Water off")
    expect not tab.is_visible(key)
    for name in ["2C", "3A", "2B", "3A"] { click_window(tab, name) }
    tab.click("Above and below")
    expect chips(tab) == ["2C", "2B"] and marked(tab) == ["2B", "2C"] and tab.is_visible(key)
    expect tab.texts(css(".window[aria-pressed=true] > b")) == ["2B", "2C"]
    tab.click("Send the note")
    expect tab.texts(css(".recipients p"))
      == ["flo in 4B", "al in 4C", "ann in 4C", "ed in 2B", "bo in 2C", "hal in 1B", "di in 1C"]

    shown = bo.open_tab(tab.address())
    shown.click("I'm affected")
    expect shown.has_text(css(".letter small"), "About 2B and 2C · Above and below · ")
    expect shaded(shown, :affected) == ["2C"] and shaded(shown, :origin).is_empty()
    expect marked(shown) == ["2B", "2C"] and shown.is_visible(key)
    expect shown.attribute(css(".shade-affected.window"), "aria-label") == "2C: Affected, picked"
    expect shown.texts(css(".tally dd")) == ["1", "0", "5"]
    for address in [tab.address(), "/write"] {
      expect bo.open_tab(address).count(css("button.window")) == 0
    }
  })
}

test "no slip of the keyboard picks the wrong home, or sends to the whole building"
    with scenarios, test_tabs {
  play(() => {
    sam = four_floors().sam
    _ = sam.send(Server.building.add(details("B2B", -2, 2)))
    tab = sam.open_tab("/write")
    tab.type("Headline", "Water off")
    for typed in ["", "9Z", "2B", "2B"] { pick_by_name(tab, typed) }
    expect chips(tab) == ["2B"] and stored_rows("notes").is_empty()

    tab.type(name_field, "")
    tab.press_in(name_field, "backspace")
    expect chips(tab).is_empty() and tab.is_checked("Just these homes")
    expect tab.is_visible("Pick the apartments that it's about.")
      and tab.is_disabled("Send the note")

    pick_by_name(tab, "2B")
    tab.click("The whole building")
    expect chips(tab).is_empty() and shaded(tab, :reached).size == 7
  })
}

test "the page lets the office pick 20 apartments but not 21, even in a long hall on a phone"
    with scenarios, test_tabs {
  play(() => {
    sam = four_floors().sam
    _ = sam.send(Server.building.add_floors(Bounds { bottom: 5, top: 6, width: 10 }, :letters))
    upstairs = sam.send(Server.building.homes()).filter(home => home.place.floor >= 5)
    tab = sam.open_tab("/write")
    tab.resize(390, 844)
    click_window(tab, "2B")
    for home in upstairs { click_window(tab, home.name) }
    pick_by_name(tab, "2C")
    expect marked(tab).size == 20 and not marked(tab).has("6J") and not marked(tab).has("2C")
    expect tab.has_text(css(".toasts"), "One note can be about 20 apartments at most.")
    expect not tab.overflows_horizontally(css("html"))

    tab.type("Headline", "Water off")
    expect tab.is_disabled("Send the note")
    tab.type(name_field, "")
    tab.click("Send the note")
    expect marked(tab).size == 20 and tab.texts(css(".recipients p")) == ["ed in 2B"]
  })
}

// ## An apartment that's removed

test "if a picked apartment is removed while a note is being written, its sender is told which"
    with scenarios, test_tabs {
  play(() => {
    sam = four_floors().sam
    tab = sam.open_tab("/write")
    tab.type("Headline", "Water off")
    for name in ["3C", "2C"] { pick_by_name(tab, name) }
    sam.send(Server.building.remove(apartment_id(sam, "3C"), Seen.of(details("3C", 3, 3))))
    expect becomes_true(
      15s,
      () => tab.is_visible("3C has been removed. Unpick it to send the note."),
    )
    expect chips(tab) == ["3C", "2C"] and tab.is_disabled("Send the note")

    tab.click("Remove: 3C")
    tab.click("Send the note")
    expect tab.has_text(css(".letter small"), "About 2C · Just these homes")
  })
}

// ## An apartment that's typed but not picked

const pick_or_clear = "Pick the apartment that you typed, or clear it, to send the note."

fn expect_held_back(tab: BrowserTab, typed: Str) {
  tab.click("Details, if any")
  expect tab.is_disabled("Send the note") and tab.has_text(css("aside"), pick_or_clear)
  expect tab.value(name_field) == typed and stored_rows("notes").is_empty()
}

test "a note isn't sent while an apartment is typed but not picked" with scenarios, test_tabs {
  play(() => {
    tab = four_floors().sam.open_tab("/write")
    tab.type("Headline", "Your rent is late")
    tab.type(name_field, "2C")
    expect_held_back(tab, "2C")

    pick_by_name(tab, "2B, 2C")
    expect_held_back(tab, "2B, 2C")

    pick_by_name(tab, "2B")
    tab.type(name_field, "2C")
    expect_held_back(tab, "2C")

    click_window(tab, "1C")
    expect_held_back(tab, "2C")

    click_window(tab, "1C")
    if each(false, true) {
      click_window(tab, "2C")
    } else {
      tab.click(name_field)
      tab.click(role(:option, "2C"))
    }

    expect tab.value(name_field) == "" and tab.count(css("#notices *")) == 0
    expect not tab.is_visible(pick_or_clear) and send_note(tab) == ["bo", "ed"]
  })
}

// This goes by what's in the field itself, and so also fails if the form loses track of that.
test "whatever is done to the apartments' field, a note is held back just while it has text"
    with scenarios, test_tabs {
  set_time_limit(5m)
  play(() => {
    ed = four_floors().ed
    give_role("ed", :superintendent)
    tab = ed.open_tab("/write")
    tab.click("From the office")
    var rng = random.new(each(0..4))
    for _ in 0..100 {
      if tab.is_visible(name_field) { fiddle(tab, edit rng) } else { tab.click("From the office") }
      has_text = tab.is_visible(name_field) and not tab.value(name_field).is_blank()
      is_for_someone = not shaded(tab, :reached).is_empty()
      expect tab.is_visible(pick_or_clear) == has_text
      expect tab.is_disabled("Send the note") == (has_text or not is_for_someone)
    }
  })
}

fn fiddle(tab: BrowserTab, edit rng: random.Rng) {
  texts: List<Str> = ["", "  ", "\u{3000}", "2", "2C", " 4c ", "2B, 2C", "9Z"]
  keys: List<Str> = ["enter", "enter", "escape", "backspace", "down", "tab"]
  match rng.below(14) {
    0..=2 => tab.type(name_field, rng.choice(texts) else never)
    3 => tab.paste(name_field, rng.choice(texts) else never)
    4..=7 => tab.press_in(name_field, rng.choice(keys) else never)
    8 => click_window(tab, "2C")
    9 => tab.press_in("The whole building", "space")
    10 => tab.press_in("From home", "space")
    11 => tab.reload()
    12 => {
      tab.click("Notes")
      tab.back()
    }
    else => for role_now in [Role.resident, Role.superintendent] {
      give_role("ed", role_now)
      wait(3s)
    }
  }
}
