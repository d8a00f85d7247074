// Picking the apartments that a note from the office is about.
import random
import test_tabs { BrowserTab, css, role }
import server/scenarios { stored_rows, wait }
import ../main { play }
import ../roles { Role }
import ../testing/accounts { give_role }
import ../testing/block { four_floors }
import ../testing/screen { click_window, name_field, pick_by_name, send_note, shaded }

// ## An apartment that's typed but not picked

const pick_or_clear = "Pick the apartment that you typed, or clear it, to send the note."

fn expect_held_back(tab: BrowserTab, typed: Str) {
  tab.click("Details, if any")
  expect tab.is_disabled("Send the note") and tab.has_text(css("aside"), pick_or_clear)
  expect tab.value(name_field) == typed and stored_rows("notes").is_empty()
}

test "a note isn't sent while an apartment is typed but not picked" with scenarios, test_tabs {
  play(() => {
    tab = four_floors().sam.open_tab("/write")
    tab.type("Headline", "Your rent is late")
    tab.type(name_field, "2C")
    expect_held_back(tab, "2C")

    pick_by_name(tab, "2B, 2C")
    expect_held_back(tab, "2B, 2C")

    pick_by_name(tab, "2B")
    tab.type(name_field, "2C")
    expect_held_back(tab, "2C")

    click_window(tab, "1C")
    expect_held_back(tab, "2C")

    click_window(tab, "1C")
    if each(false, true) {
      click_window(tab, "2C")
    } else {
      tab.click(name_field)
      tab.click(role(:option, "2C"))
    }

    expect tab.value(name_field) == "" and tab.count(css("#notices *")) == 0
    expect not tab.is_visible(pick_or_clear) and send_note(tab) == ["bo", "ed"]
  })
}

// This goes by what's in the field itself, and so also fails if the form loses track of that.
test "whatever is done to the apartments' field, a note is held back just while it has text"
    with scenarios, test_tabs {
  set_time_limit(5m)
  play(() => {
    ed = four_floors().ed
    give_role("ed", :superintendent)
    tab = ed.open_tab("/write")
    tab.click("From the office")
    var rng = random.new(each(0..4))
    for _ in 0..100 {
      if tab.is_visible(name_field) { fiddle(tab, edit rng) } else { tab.click("From the office") }
      has_text = tab.is_visible(name_field) and not tab.value(name_field).is_blank()
      is_for_someone = not shaded(tab, :reached).is_empty()
      expect tab.is_visible(pick_or_clear) == has_text
      expect tab.is_disabled("Send the note") == (has_text or not is_for_someone)
    }
  })
}

fn fiddle(tab: BrowserTab, edit rng: random.Rng) {
  texts: List<Str> = ["", "  ", "\u{3000}", "2", "2C", " 4c ", "2B, 2C", "9Z"]
  keys: List<Str> = ["enter", "enter", "escape", "backspace", "down", "tab"]
  match rng.below(14) {
    0..=2 => tab.type(name_field, rng.choice(texts) else never)
    3 => tab.paste(name_field, rng.choice(texts) else never)
    4..=7 => tab.press_in(name_field, rng.choice(keys) else never)
    8 => click_window(tab, "2C")
    9 => tab.press_in("The whole building", "space")
    10 => tab.press_in("From home", "space")
    11 => tab.reload()
    12 => {
      tab.click("Notes")
      tab.back()
    }
    else => for role_now in [Role.resident, Role.superintendent] {
      give_role("ed", role_now)
      wait(3s)
    }
  }
}
