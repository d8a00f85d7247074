// A note can't be taken back, so its form has to tell the truth about what it will send.
import calls { Edit, Seen }
import random
import test_tabs { BrowserTab, css, role }
import server/scenarios { TestClient, becomes_true, checkpoint, stored_rows, wait }
import ../share/places { Bounds }
import ../share/topics { Topic }
import ./building
import ./main { play }
import ./people
import ./roles { Role }
import ./testing/accounts { give_role, id_of, signed_in }
import ./testing/block { Block, apartment_id, details, four_floors, move, newcomer }
import ./testing/inbox { mailed }
import ./testing/screen { chips, click_window, name_field, pick_by_name, shaded }
import ./testing/sending { aimed_note, is_hidden_from }
import ./threads

const start_field = "When it starts, if it's planned"

// A test that measures an element runs in Chromium, whose forms have habits of their own.
fn use_chromium(tab: BrowserTab) { _ = tab.bounding_box(css("form")) }

fn summary(tab: BrowserTab) -> Text { tab.texts(css("aside hgroup p")).join("") }

// Sends the note, and returns who got it.
fn send(tab: BrowserTab) -> List<Text> {
  tab.click("Send the note")
  expect tab.address().starts_with("/notes/")
  tab.texts(css(".recipients p")).map(line => Text(line.cut(' ').0)).sorted()
}

// ## What's shown as chosen

test "clicking a suggested reach chooses it, so a change of topic leaves it"
    with scenarios, test_tabs {
  play(() => {
    tab = four_floors().ann.open_tab("/write")
    tab.type("Headline", "A hum")
    tab.click("Leak")
    tab.click("Everything below")
    tab.click("Noise")
    expect tab.is_checked("Everything below") and summary(tab) == "2 people in 1C and 2C"
    expect send(tab) == ["bo", "di"]

    tab.visit("/write")
    tab.type("Headline", "A hum")
    tab.click("Leak")
    tab.click("Noise")
    expect tab.is_checked("Adjoining homes") and send(tab) == ["flo"]
  })
}

test "picking an apartment leaves the whole building, even if that was clicked"
    with scenarios, test_tabs {
  play(() => {
    tab = four_floors().sam.open_tab("/write")
    tab.type("Headline", "Water off")
    tab.click("The whole building")
    click_window(tab, "2C")
    expect tab.is_checked("Just these homes") and summary(tab) == "1 person in 2C"

    tab.click("The whole building")
    expect tab.is_checked("The whole building") and chips(tab).is_empty()
    expect send(tab) == ["al", "ann", "bo", "di", "ed", "flo", "gus", "hal"]
  })
}

test "a reach that was clicked for the office isn't shown on a note from home"
    with scenarios, test_tabs {
  play(() => {
    Block { sam, al, ann, bo, di, ed, flo, gus, hal } = four_floors()
    give_role("hal", :superintendent)
    tab = hal.open_tab("/write")
    use_chromium(tab)
    tab.type("Headline", "A hum")
    for label in ["From the office", "Everything below", "Everything below", "From home"] {
      tab.click(label)
    }

    expect tab.is_checked("Adjoining homes") and tab.count(css(".reaches :checked")) == 1
    expect summary(tab) == "2 people in 1C and 2B"

    tab.click("The office only")
    expect send(tab).is_empty()
    id = tab.address().replace("/notes/", "")
    for reader in [hal, sam] { expect not is_hidden_from(reader, id) }
    for outsider in [al, ann, bo, di, ed, flo, gus] { expect is_hidden_from(outsider, id) }
  })
}

// The choices as NOTES.md describes them, for Ed, who is a superintendent and lives in 2B.
data Choices {
  is_from_office: Bool = false,
  topic: Topic = :party,
  home_reach: Text? = none,
  office_reach: Text = "The whole building",
  picked: List<Text> = [],
}

fn Choices.origin(self) -> Str {
  if @is_from_office { "From the office" } else { "From home" }
}

fn Choices.reach(self) -> Text {
  if @is_from_office { return @office_reach }
  @home_reach else match @topic {
    :leak => "Everything below"
    :other => "The whole floor"
    :party | :drilling | :noise => "Adjoining homes"
  }
}

fn Choices.offered(self) -> List<Text> {
  reaches: List<Text> = [
    "Adjoining homes", "The whole floor", "Everything above", "Everything below", "Above and below",
  ]

  if @is_from_office {
    ["The whole building", "Just these homes"] + reaches
  } else {
    reaches + ["The office only"]
  }
}

fn Choices.choose(edit self, reach: Str) {
  if not @is_from_office {
    @home_reach = reach
    return
  }

  @office_reach = reach
  if reach == "The whole building" { @picked.clear() }
}

fn Choices.toggle(edit self, home: Str) {
  if @office_reach == "The whole building" { @office_reach = "Just these homes" }
  if @picked.has(home) { @picked.retain(it => it != home) } else { @picked.push(home) }
}

type Press =
  | other_origin
  | topic(Topic)
  | reach(u8)
  | next_reach_by_key
  | window(is_upstairs: Bool)
  | same_origin
  | same_reach

type Presses = List<Press> where it.size <= 16

fn press(tab: BrowserTab, edit choices: Choices, pressed: Press) {
  offered = choices.offered()
  match pressed {
    :other_origin | :same_origin => {
      if pressed is :other_origin { choices.is_from_office = not choices.is_from_office }
      tab.click(choices.origin())
    }
    :topic(topic) => {
      choices.topic = topic
      tab.click(topic.label)
    }
    :reach(number) => {
      choices.choose(offered[Int(number) % offered.size])
      tab.click(choices.reach())
    }
    :same_reach => {
      choices.choose(choices.reach())
      tab.click(choices.reach())
    }
    :next_reach_by_key => {
      tab.press_in(choices.reach(), "down")
      at = offered.find(choices.reach()) else never
      choices.choose(offered[(at + 1) % offered.size])
    }
    :window(is_upstairs) => if choices.is_from_office {
      home = if is_upstairs { "4C" } else { "2C" }
      choices.toggle(home)
      click_window(tab, home)
    }
  }
}

test "after any presses, the form shows what was chosen, and sends just that" (presses: Presses)
    with scenarios, test_tabs {
  set_time_limit(5m)
  play(() => {
    ed = four_floors().ed
    give_role("ed", :superintendent)
    tab = ed.open_tab("/write")
    tab.type("Headline", "Hello")
    var choices = Choices {}
    for pressed in presses {
      press(tab, edit choices, pressed)
      for label in [choices.origin(), choices.topic.label, choices.reach()] {
        expect tab.is_checked(label)
      }

      expect tab.count(css("form :checked")) == 3
      expect chips(tab) == if choices.is_from_office { choices.picked } else { [] }
    }

    if choices.is_from_office and choices.reach() != "The whole building" and choices.picked == [] {
      expect tab.is_disabled("Send the note")
      press(tab, edit choices, :window(true))
    }

    lit = shaded(tab, :reached)
    _ = send(tab)
    letter = ed.send(Server.threads.one(tab.address().replace("/notes/", ""))).letter
    expect letter.from == if choices.is_from_office { "ed in the office" } else { "ed in 2B" }
    expect letter.topic == choices.topic and letter.to.ends_with(choices.reach())
    expect shaded(tab, :reached) == lit
  })
}

// ## What sends the note

test "Enter in a field or on a choice doesn't send the note" with scenarios, test_tabs {
  play(() => {
    (tab, since) = (four_floors().ann.open_tab("/write"), checkpoint())
    tab.resize(390, 800)
    if each(false, true) { use_chromium(tab) }
    tab.click("Noise")
    tab.type("Headline", "Flo is too loud")
    for target in ["Headline", start_field, "Noise", "Adjoining homes"] {
      tab.press_in(target, "enter")
      expect mailed(since).is_empty() and stored_rows("notes").is_empty()
    }

    tab.type("Details, if any", "Every night.")
    tab.press("enter")
    expect tab.value("Details, if any") == "Every night.\n"
    expect tab.value("Headline") == "Flo is too loud"

    tab.click("The office only")
    tab.press_in("Send the note", "enter")
    expect mailed(since) == ["sam"] and stored_rows("notes").size == 1
  })
}

// Tab finds each control, so this covers one that's added later too.
test "no key sends the note until its button has the focus" with scenarios, test_tabs {
  set_time_limit(2m)
  play(() => {
    ed = four_floors().ed
    give_role("ed", :superintendent)
    tab = ed.open_tab("/write")
    use_chromium(tab)
    tab.type("Headline", "Hello")

    // Enter opens this field's calendar, which would otherwise fill in a time that has passed.
    tab.type(start_field, "2027-03-02T18:00")
    tab.click(each("From home", "From the office"))
    for _ in 0..30 {
      if tab.is_focused("Send the note") { break }
      for key in ["enter", "shift+enter", "ctrl+enter", "alt+enter", "meta+enter"] {
        tab.press(key)
        expect stored_rows("notes").is_empty()
      }

      tab.press("tab")
    }

    expect tab.is_focused("Send the note")
    match each("enter", "space", "touch") {
      "touch" => tab.tap("Send the note")
      key => tab.press(key)
    }

    expect stored_rows("notes").size == 1
  })
}

// ## An apartment that's typed but not picked

const pick_or_clear = "Pick the apartment that you typed, or clear it, to send the note."

fn expect_held_back(tab: BrowserTab, typed: Str) {
  tab.click("Details, if any")
  expect tab.is_disabled("Send the note") and tab.has_text(css("aside"), pick_or_clear)
  expect tab.value(name_field) == typed and stored_rows("notes").is_empty()
}

test "a note isn't sent while an apartment is typed but not picked" with scenarios, test_tabs {
  play(() => {
    tab = four_floors().sam.open_tab("/write")
    tab.type("Headline", "Your rent is late")
    tab.type(name_field, "2C")
    expect_held_back(tab, "2C")

    pick_by_name(tab, "2B, 2C")
    expect_held_back(tab, "2B, 2C")

    pick_by_name(tab, "2B")
    tab.type(name_field, "2C")
    expect_held_back(tab, "2C")

    click_window(tab, "1C")
    expect_held_back(tab, "2C")

    click_window(tab, "1C")
    if each(false, true) {
      click_window(tab, "2C")
    } else {
      tab.click(name_field)
      tab.click(role(:option, "2C"))
    }

    expect tab.value(name_field) == "" and tab.count(css("#notices *")) == 0
    expect not tab.is_visible(pick_or_clear) and send(tab) == ["bo", "ed"]
  })
}

// This goes by what's in the field itself, and so also fails if the form loses track of that.
test "whatever is done to the apartments' field, a note is held back just while it has text"
    with scenarios, test_tabs {
  set_time_limit(5m)
  play(() => {
    ed = four_floors().ed
    give_role("ed", :superintendent)
    tab = ed.open_tab("/write")
    tab.click("From the office")
    var rng = random.new(each(0..4))
    for _ in 0..100 {
      if tab.is_visible(name_field) { fiddle(tab, edit rng) } else { tab.click("From the office") }
      has_text = tab.is_visible(name_field) and not tab.value(name_field).is_blank()
      is_for_someone = not shaded(tab, :reached).is_empty()
      expect tab.is_visible(pick_or_clear) == has_text
      expect tab.is_disabled("Send the note") == (has_text or not is_for_someone)
    }
  })
}

fn fiddle(tab: BrowserTab, edit rng: random.Rng) {
  texts: List<Str> = ["", "  ", "\u{3000}", "2", "2C", " 4c ", "2B, 2C", "9Z"]
  keys: List<Str> = ["enter", "enter", "escape", "backspace", "down", "tab"]
  match rng.below(14) {
    0..=2 => tab.type(name_field, rng.choice(texts) else never)
    3 => tab.paste(name_field, rng.choice(texts) else never)
    4..=7 => tab.press_in(name_field, rng.choice(keys) else never)
    8 => click_window(tab, "2C")
    9 => tab.press_in("The whole building", "space")
    10 => tab.press_in("From home", "space")
    11 => tab.reload()
    12 => {
      tab.click("Notes")
      tab.back()
    }
    else => for role_now in [Role.resident, Role.superintendent] {
      give_role("ed", role_now)
      wait(3s)
    }
  }
}

// ## What it says about housemates

const shut_out = "The people you live with won't."
const let_in = "Someone you live with is a superintendent, and will be able to read it."

fn said_of_housemates(tab: BrowserTab) -> List<Text> {
  sentences: List<Text> = [shut_out, let_in]
  sentences.filter(sentence => tab.has_text(css("aside"), sentence))
}

test "an open form says when a housemate has become a superintendent" with scenarios, test_tabs {
  play(() => {
    Block { ann, al, bo, .. } = four_floors()
    tab = ann.open_tab("/write")
    tab.click("The office only")
    expect said_of_housemates(tab) == [shut_out]

    give_role("al", :superintendent)
    expect becomes_true(3s, () => said_of_housemates(tab) == [let_in])
    tab.click("Adjoining homes")
    expect said_of_housemates(tab) == [let_in]
    expect said_of_housemates(al.open_tab("/write")) == [shut_out]

    give_role("al", :resident)
    expect becomes_true(3s, () => said_of_housemates(tab) == [shut_out])
    expect said_of_housemates(bo.open_tab("/write")).is_empty()
  })
}

// Each bit of `world` is a fact about Ann, Al or Gus, so this tries every way that they can be.
test "what the form says of housemates agrees with who can open the note"
    with scenarios, test_tabs {
  set_time_limit(2m)
  play(() => {
    Block { ann, al, gus, .. } = four_floors()
    tab = ann.open_tab("/write")
    tab.click("The office only")
    for world in 0..32 {
      for bit, name in ["ann", "al", "gus"] {
        give_role(name, if (world >> bit) % 2 == 1 { :superintendent } else { :resident })
      }

      var housemates = List<TestClient>()
      for (bit, name, client) in [(3, "al", al), (4, "gus", gus)] {
        is_at_home = (world >> bit) % 2 == 1
        move(name, if is_at_home { "4C" } else { "3A" })
        if is_at_home { housemates.push(client) }
      }

      id = ann.send(aimed_note([], :office))
      readers = housemates.count(client => not is_hidden_from(client, id))
      wait(3s)
      expect said_of_housemates(tab) == match (housemates.size, readers) {
        (0, _) => []
        (_, 0) => [shut_out]
        else => [let_in]
      }
    }

    // A note from the office has no home to speak of.
    tab.click("From the office")
    expect said_of_housemates(tab).is_empty()
  })
}

// ## When the people change

const people_changed =
  "The people who would get this have changed. Check the diagram, and send it again."

fn told(tab: BrowserTab) -> Text {
  tab.texts(css(".form-error, .field-error, #notices")).join("")
}

// When the building changes. The page may have heard of it by the click, or only the server may.
type Timing = after_the_click | just_unheard | earlier(Duration)

fn expect_refusal(tab: BrowserTab, timing: Timing, change: fn()) {
  tab.type("Headline", "A hum")
  tab.type("Details, if any", "All night.")
  match timing {
    :after_the_click => {
      tab.set_network(:late_request(1s))
      tab.click("Send the note")
      change()
      wait(2s)
    }
    :just_unheard => {
      tab.set_network(:offline)
      change()
      tab.set_network(:ok)
      tab.click("Send the note")
    }
    :earlier(delay) => {
      change()
      wait(delay)
      tab.click("Send the note")
    }
  }

  expect told(tab) == people_changed
  expect tab.value("Headline") == "A hum" and tab.value("Details, if any") == "All night."
  expect stored_rows("notes").is_empty()
}

test "however long ago someone moved in, the refusal says that the people have changed"
    with scenarios, test_tabs {
  play(() => {
    tab = four_floors().ann.open_tab("/write")
    timing: Timing = each(:after_the_click, :just_unheard, :earlier(0s), :earlier(3s), :earlier(2m))
    expect_refusal(tab, timing, () => move("gus", "3C"))
    expect send(tab) == ["flo", "gus"]
  })
}

test "a superintendent who is moved out while writing to the office is told the same"
    with scenarios, test_tabs {
  play(() => {
    hal = four_floors().hal
    give_role("hal", :superintendent)
    tab = hal.open_tab("/write")
    tab.click("The office only")
    expect_refusal(
      tab,
      each(Timing.earlier(5s), :after_the_click, :just_unheard),
      () => move("hal", none),
    )
    expect tab.is_checked("The whole building") and shaded(tab, :reached).size == 6
  })
}

type Change =
  | moved_in
  | moved_out
  | swapped
  | disabled
  | rearranged
  | sender_moved
  | sender_moved_out
  | sender_demoted

test "whatever changes the people, and whenever, the sender is sent to the diagram"
    with scenarios, test_tabs {
  set_time_limit(2m)
  play(() => {
    Block { sam, ann, .. } = four_floors()
    give_role("ann", :superintendent)
    (tab, change) = (ann.open_tab("/write"), each(Change.all))
    tab.click(if change is :sender_demoted { "From the office" } else { "Everything below" })
    timing = each(Timing.after_the_click, :just_unheard, :earlier(3s), :earlier(2h))
    expect_refusal(tab, timing, () => match change {
      :moved_in => move("gus", "3C")
      :moved_out => move("bo", none)
      :swapped => for (name, home) in [("bo", "3A"), ("gus", "2C")] { move(name, home) }
      :disabled => sam.send(Server.people.set_disabled(id_of(sam, "bo"), true))
      :rearranged => {
        edited = Edit.of(details("2C", 2, 3), details("2C", 3, 2))
        _ = sam.send(Server.building.change(apartment_id(sam, "2C"), edited))
      }
      :sender_moved => move("ann", "4B")
      :sender_moved_out => move("ann", none)
      :sender_demoted => give_role("ann", :resident)
    })

    // The server refused the origin, and never compared the people, so the page stops once more.
    if timing is :after_the_click and change is :sender_moved_out | :sender_demoted {
      tab.click("Send the note")
      expect told(tab) == people_changed and stored_rows("notes").is_empty()
    }

    lit = shaded(tab, :reached)
    _ = send(tab)
    expect shaded(tab, :reached) == lit
  })
}

test "a change of people that comes with another refusal is still told" with scenarios, test_tabs {
  play(() => {
    tab = four_floors().ann.open_tab("/write")
    tab.type("Headline", "A hum")
    tab.type(start_field, "2027-03-01T07:00")
    tab.set_network(:late_request(1s))
    tab.click("Send the note")
    move("gus", "3C")
    wait(2s)
    expect told(tab) == "That time has already passed."

    tab.type(start_field, "2027-03-02T07:00")
    tab.click("Send the note")
    expect told(tab) == people_changed and send(tab) == ["flo", "gus"]
  })
}

test "a removed apartment keeps its own message, though the people change with it"
    with scenarios, test_tabs {
  play(() => {
    sam = four_floors().sam
    tab = sam.open_tab("/write")
    tab.type("Headline", "Water off")
    for name in ["3C", "1A"] { pick_by_name(tab, name) }
    tab.click("Adjoining homes")
    tab.set_network(:late_request(1s))
    tab.click("Send the note")
    sam.send(Server.building.remove(apartment_id(sam, "3C"), Seen.of(details("3C", 3, 3))))
    wait(2s)
    expect told(tab) == "An apartment that you picked has been removed."
  })
}

// ## What it says of who will get the note

test "the form names up to twelve homes, and counts any more" with scenarios, test_tabs {
  play(() => {
    sam = four_floors().sam
    _ = sam.send(Server.building.add_floors(Bounds { bottom: 5, top: 5, width: 6 }, :letters))
    for home in ["5A", "5B", "5C", "5D", "5E"] { _ = newcomer(home, home) }
    tab = signed_in("sam").open_tab("/write")
    expect summary(tab) == "13 people in 1B, 1C, 2B, 2C, 3A, 4B, 4C, 5A, 5B, 5C, 5D, and 5E"
    _ = newcomer("5F", "5F")
    expect becomes_true(15s, () => summary(tab) == "14 people in 13 homes")
  })
}

test "floors from below ground include a floor 0, which a reach counts like any other"
    with scenarios, test_tabs {
  play(() => {
    Block { sam, hal, .. } = four_floors()
    _ = sam.send(Server.building.add_floors(Bounds { bottom: -1, top: 1, width: 3 }, :letters))
    added = sam.send(Server.building.homes()).filter(home => home.place.floor < 1)
    expect added.map(home => Text(home.name)) == ["B1A", "B1B", "B1C", "0A", "0B", "0C"]

    move("gus", "B1B")
    tab = hal.open_tab("/write")
    tab.click("Adjoining homes")
    expect summary(tab) == "2 people in 1C and 2B" and shaded(tab, :vacant) == ["1A", "0B"]
    tab.click("Everything below")
    expect summary(tab) == "1 person in B1B"
  })
}

// ## A reload

test "a reload keeps the headline, the topic and the reach" with scenarios, test_tabs {
  play(() => {
    (tab, since) = (four_floors().ann.open_tab("/write"), checkpoint())
    for label in ["Noise", "The office only"] { tab.click(label) }
    tab.type("Headline", "Flo is too loud")
    tab.reload()
    expect tab.value("Headline") == "Flo is too loud"
    expect tab.is_checked("Noise") and tab.is_checked("The office only")
    expect send(tab).is_empty() and mailed(since) == ["sam"]
  })
}

test "a reload after a pick starts the form over, and quotes what was typed"
    with scenarios, test_tabs {
  play(() => {
    tab = four_floors().sam.open_tab("/write")
    tab.type("Headline", "Water off")
    if each(false, true) { click_window(tab, "2C") } else { pick_by_name(tab, "2C") }
    tab.reload()
    expect tab.value("Headline") == "" and chips(tab).is_empty()
    expect tab.is_checked("The whole building")
    expect tab.has_text(
      css("#notices"),
      "This page has changed, and your text may not have been saved. You had typed: “Water off”",
    )
  })
}
