// The form's origin, topic and reach. A note can't be taken back, so the form has to show just what
// it will send.
import test_tabs { BrowserTab, css }
import server/scenarios { checkpoint }
import ../../share/topics { Topic }
import ../main { play }
import ../testing/accounts { give_role, joined }
import ../testing/block { Block, four_floors, lay_out, move, resident }
import ../testing/inbox { first_lines, mailed }
import ../testing/screen {
  chips, click_window, name_field, pick_by_name, send_note, shaded, summary, use_chromium,
}
import ../testing/sending { aimed_note, audience_of, is_hidden_from }
import ../threads

// ## What's shown as chosen

test "clicking a suggested reach chooses it, so a change of topic leaves it"
    with scenarios, test_tabs {
  play(() => {
    tab = four_floors().ann.open_tab("/write")
    tab.type("Headline", "A hum")
    tab.click("Leak")
    tab.click("Everything below")
    tab.click("Noise")
    expect tab.is_checked("Everything below") and summary(tab) == "2 people in 1C and 2C"
    expect send_note(tab) == ["bo", "di"]

    tab.visit("/write")
    tab.type("Headline", "A hum")
    tab.click("Leak")
    tab.click("Noise")
    expect tab.is_checked("Adjoining homes") and send_note(tab) == ["flo"]
  })
}

test "picking an apartment leaves the whole building, even if that was clicked"
    with scenarios, test_tabs {
  play(() => {
    tab = four_floors().sam.open_tab("/write")
    tab.type("Headline", "Water off")
    tab.click("The whole building")
    click_window(tab, "2C")
    expect tab.is_checked("Just these homes") and summary(tab) == "1 person in 2C"

    tab.click("The whole building")
    expect tab.is_checked("The whole building") and chips(tab).is_empty()
    expect send_note(tab) == ["al", "ann", "bo", "di", "ed", "flo", "gus", "hal"]
  })
}

test "a reach that was clicked for the office isn't shown on a note from home"
    with scenarios, test_tabs {
  play(() => {
    Block { sam, al, ann, bo, di, ed, flo, gus, hal } = four_floors()
    give_role("hal", :superintendent)
    tab = hal.open_tab("/write")
    use_chromium(tab)
    tab.type("Headline", "A hum")
    for label in ["From the office", "Everything below", "Everything below", "From home"] {
      tab.click(label)
    }

    expect tab.is_checked("Adjoining homes") and tab.count(css(".reaches :checked")) == 1
    expect summary(tab) == "2 people in 1C and 2B"

    tab.click("The office only")
    expect send_note(tab).is_empty()
    id = tab.address().replace("/notes/", "")
    for reader in [hal, sam] { expect not is_hidden_from(reader, id) }
    for outsider in [al, ann, bo, di, ed, flo, gus] { expect is_hidden_from(outsider, id) }
  })
}

// The choices as NOTES.md describes them, for Ed, who is a superintendent and lives in 2B.
data Choices {
  is_from_office: Bool = false,
  topic: Topic = :party,
  home_reach: Text? = none,
  office_reach: Text = "The whole building",
  picked: List<Text> = [],
}

fn Choices.origin(self) -> Str {
  if @is_from_office { "From the office" } else { "From home" }
}

fn Choices.reach(self) -> Text {
  if @is_from_office { return @office_reach }
  @home_reach else match @topic {
    :leak => "Everything below"
    :other => "The whole floor"
    :party | :drilling | :noise => "Adjoining homes"
  }
}

fn Choices.offered(self) -> List<Text> {
  reaches: List<Text> = [
    "Adjoining homes", "The whole floor", "Everything above", "Everything below", "Above and below",
  ]

  if @is_from_office {
    ["The whole building", "Just these homes"] + reaches
  } else {
    reaches + ["The office only"]
  }
}

fn Choices.choose(edit self, reach: Str) {
  if not @is_from_office {
    @home_reach = reach
    return
  }

  @office_reach = reach
  if reach == "The whole building" { @picked.clear() }
}

fn Choices.toggle(edit self, home: Str) {
  if @office_reach == "The whole building" { @office_reach = "Just these homes" }
  if @picked.has(home) { @picked.retain(it => it != home) } else { @picked.push(home) }
}

type Press =
  | other_origin
  | topic(Topic)
  | reach(u8)
  | next_reach_by_key
  | window(is_upstairs: Bool)
  | same_origin
  | same_reach

type Presses = List<Press> where it.size <= 16

fn press(tab: BrowserTab, edit choices: Choices, pressed: Press) {
  offered = choices.offered()
  match pressed {
    :other_origin | :same_origin => {
      if pressed is :other_origin { choices.is_from_office = not choices.is_from_office }
      tab.click(choices.origin())
    }
    :topic(topic) => {
      choices.topic = topic
      tab.click(topic.label)
    }
    :reach(number) => {
      choices.choose(offered[Int(number) % offered.size])
      tab.click(choices.reach())
    }
    :same_reach => {
      choices.choose(choices.reach())
      tab.click(choices.reach())
    }
    :next_reach_by_key => {
      tab.press_in(choices.reach(), "down")
      at = offered.find(choices.reach()) else never
      choices.choose(offered[(at + 1) % offered.size])
    }
    :window(is_upstairs) => if choices.is_from_office {
      home = if is_upstairs { "4C" } else { "2C" }
      choices.toggle(home)
      click_window(tab, home)
    }
  }
}

test "after any presses, the form shows what was chosen, and sends just that" (presses: Presses)
    with scenarios, test_tabs {
  set_time_limit(5m)
  play(() => {
    ed = four_floors().ed
    give_role("ed", :superintendent)
    tab = ed.open_tab("/write")
    tab.type("Headline", "Hello")
    var choices = Choices {}
    for pressed in presses {
      press(tab, edit choices, pressed)
      for label in [choices.origin(), choices.topic.label, choices.reach()] {
        expect tab.is_checked(label)
      }

      expect tab.count(css("form :checked")) == 3
      expect chips(tab) == if choices.is_from_office { choices.picked } else { [] }
    }

    if choices.is_from_office and choices.reach() != "The whole building" and choices.picked == [] {
      expect tab.is_disabled("Send the note")
      press(tab, edit choices, :window(true))
    }

    lit = shaded(tab, :reached)
    _ = send_note(tab)
    letter = ed.send(Server.threads.one(tab.address().replace("/notes/", ""))).letter
    expect letter.from == if choices.is_from_office { "ed in the office" } else { "ed in 2B" }
    expect letter.topic == choices.topic and letter.to.ends_with(choices.reach())
    expect shaded(tab, :reached) == lit
  })
}

// ## From home or from the office

test "the superintendent, and nobody else, writes to the whole building" with scenarios, test_tabs {
  play(() => {
    (sam, ann, _) = (lay_out(), resident("ann"), resident("hal"))
    stranger = joined("mal")
    expect not ann.open_tab("/write").is_visible("The whole building")
    expect ann.send(aimed_note(["ann", "hal"], :building)) fails e and e.kind is :forbidden

    tab = sam.open_tab("/write")
    expect tab.texts(css(".reaches .count")) == ["2 people"]
      and shaded(tab, :reached) == ["4C", "1B"]
    tab.type("Headline", "No water on Tuesday")
    tab.click("Send the note")
    expect tab.is_visible("Superintendent in the office") and shaded(tab, :origin).is_empty()

    id = tab.address().replace("/notes/", "")
    expect audience_of(ann, id) == ["4C ann", "1B hal"] and is_hidden_from(stranger, id)
  })
}

test "a superintendent who has an apartment writes from the office, and then from home"
    with scenarios, test_tabs {
  play(() => {
    Block { sam, ann, .. } = four_floors()
    move("sam", "2A")
    for control in ["From the office", name_field, "Just these homes"] {
      expect not ann.open_tab("/write").is_visible(control)
    }

    (tab, before_office) = (sam.open_tab("/write"), checkpoint())
    expect tab.is_checked("From home") and tab.is_visible("The office only")
    tab.click("From the office")
    expect not tab.is_visible("The office only")
    pick_by_name(tab, "2B")
    tab.click("The whole floor")
    tab.type("Headline", "Painting")
    tab.click("Send the note")
    expect tab.texts(css(".recipients p")) == ["sam in 2A", "ed in 2B", "bo in 2C"]
    expect mailed(before_office) == ["bo", "ed"] and shaded(tab, :origin).is_empty()
    for name in ["bo", "ed"] {
      expect first_lines(before_office, name) == ["The office has sent you a note."]
    }

    // What was picked for the office has no part in a note from home.
    before_home = checkpoint()
    tab.visit("/write")
    tab.click("From the office")
    pick_by_name(tab, "4C")
    tab.click("From home")
    tab.click("The whole floor")
    tab.type("Headline", "A ladder")
    tab.click("Send the note")
    expect tab.texts(css(".recipients p")) == ["ed in 2B", "bo in 2C"]
    expect mailed(before_home) == ["bo", "ed"] and shaded(tab, :origin) == ["2A"]
    for name in ["bo", "ed"] {
      expect first_lines(before_home, name) == ["A neighbor in 2A has sent you a note."]
    }
  })
}

// ## A reload

test "a reload keeps the headline, the topic and the reach" with scenarios, test_tabs {
  play(() => {
    (tab, since) = (four_floors().ann.open_tab("/write"), checkpoint())
    for label in ["Noise", "The office only"] { tab.click(label) }
    tab.type("Headline", "Flo is too loud")
    tab.reload()
    expect tab.value("Headline") == "Flo is too loud"
    expect tab.is_checked("Noise") and tab.is_checked("The office only")
    expect send_note(tab).is_empty() and mailed(since) == ["sam"]
  })
}

test "a reload after a pick starts the form over, and quotes what was typed"
    with scenarios, test_tabs {
  play(() => {
    tab = four_floors().sam.open_tab("/write")
    tab.type("Headline", "Water off")
    if each(false, true) { click_window(tab, "2C") } else { pick_by_name(tab, "2C") }
    tab.reload()
    expect tab.value("Headline") == "" and chips(tab).is_empty()
    expect tab.is_checked("The whole building")
    expect tab.has_text(
      css("#notices"),
      "This page has changed, and your text may not have been saved. You had typed: “Water off”",
    )
  })
}
