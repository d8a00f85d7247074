// What the form says about who will get a note, and who can read it.
import test_tabs { BrowserTab, css }
import server/scenarios { TestClient, becomes_true, wait }
import ../../share/places { Bounds }
import ../../share/topics { Topic }
import ../../share/windows { Shade }
import ../building
import ../main { play }
import ../testing/accounts { give_role, signed_in }
import ../testing/block { Block, details, four_floors, lay_out, move, newcomer, resident }
import ../testing/screen { read_by_keyboard, shaded, summary }
import ../testing/sending { aimed_note, is_hidden_from }

// ## Who will get it

test "the diagram shows who will get a note, and they're the ones who do"
    with scenarios, test_tabs {
  play(() => {
    (sam, bo) = (lay_out(), resident("bo"))
    _ = sam.send(Server.building.add(details("2E", 2, 5)))
    _ = (resident("ed"), resident("hal"))
    for (name, home) in [("cy", "2B"), ("ivy", "3C"), ("jo", "2E"), ("kim", "2C")] {
      _ = newcomer(name, home)
    }

    tab = bo.open_tab("/write")
    expect tab.texts(css(".reaches .count"))
      == ["3 people", "3 people", "1 person", "0 people", "1 person"]
    expect shaded(tab, :origin) == ["2C"]
    expect shaded(tab, :reached) == ["3C", "2B"] and shaded(tab, :vacant) == ["1C"]
    expect tab.is_visible("3 people in 2B and 3C")
    expect tab.has_text(css("aside"), "The people you live with won't.")

    tab.click("Leak")
    expect tab.is_checked("Everything below") and tab.is_disabled("Send the note")
    expect tab.is_visible("Nobody lives within that reach.")

    // A topic no longer changes the reach once one has been chosen.
    tab.click("The whole floor")
    tab.click("Drilling")
    expect shaded(tab, :reached) == ["2B", "2E"] and shaded(tab, :vacant) == ["2A"]

    tab.type("Headline", " ")
    tab.click("Send the note")
    expect tab.is_visible("Enter a headline of up to 100 characters.")
    tab.type("Headline", "Shelves")
    tab.type("Details, if any", "Sorry!")
    tab.click("Send the note")
    expect tab.is_visible("Shelves")
      and tab.is_visible("Sorry!")
      and tab.count(css(".topic-drilling")) == 1
    expect tab.texts(css(".recipients p")) == ["cy in 2B", "ed in 2B", "jo in 2E"]
  })
}

test "whichever reach is picked, the sent note's diagram is the one that was previewed"
    with scenarios, test_tabs {
  set_time_limit(2m)
  play(() => {
    // Ed is a superintendent who lives in the building, so he's offered every reach.
    (sam, ed) = (lay_out(), resident("ed"))
    _ = sam.send(Server.building.add(details("2E", 2, 5)))
    give_role("ed", :superintendent)
    for name in ["4B", "3C", "2A", "2E", "1B"] { _ = newcomer(name, name) }
    cases: List<(Text, List<Text>)> = [
      ("Adjoining homes", ["2A", "1B"]),
      ("The whole floor", ["2A", "2E"]),
      ("Everything above", ["4B"]),
      ("Everything below", ["1B"]),
      ("Above and below", ["4B", "1B"]),
      ("The whole building", ["4B", "3C", "2A", "2B", "2E", "1B"]),
    ]

    for (reach, lit) in cases {
      tab = ed.open_tab("/write")
      tab.type("Headline", "Hello")
      if reach == "The whole building" { tab.click("From the office") }
      tab.click(reach)
      expect shaded(tab, :reached) == lit
      previewed = Shade.all.map(shade => shaded(tab, shade))

      tab.click("Send the note")
      expect tab.address().starts_with("/notes/") and tab.count(css(".recipients p")) == lit.size
      expect Shade.all.map(shade => shaded(tab, shade)) == previewed
      tab.close()
    }
  })
}

test "the form names up to twelve homes, and counts any more" with scenarios, test_tabs {
  play(() => {
    sam = four_floors().sam
    _ = sam.send(Server.building.add_floors(Bounds { bottom: 5, top: 5, width: 6 }, :letters))
    for home in ["5A", "5B", "5C", "5D", "5E"] { _ = newcomer(home, home) }
    tab = signed_in("sam").open_tab("/write")
    expect summary(tab) == "13 people in 1B, 1C, 2B, 2C, 3A, 4B, 4C, 5A, 5B, 5C, 5D, and 5E"
    _ = newcomer("5F", "5F")
    expect becomes_true(15s, () => summary(tab) == "14 people in 13 homes")
  })
}

test "floors from below ground include a floor 0, which a reach counts like any other"
    with scenarios, test_tabs {
  play(() => {
    Block { sam, hal, .. } = four_floors()
    _ = sam.send(Server.building.add_floors(Bounds { bottom: -1, top: 1, width: 3 }, :letters))
    added = sam.send(Server.building.homes()).filter(home => home.place.floor < 1)
    expect added.map(home => Text(home.name)) == ["B1A", "B1B", "B1C", "0A", "0B", "0C"]

    move("gus", "B1B")
    tab = hal.open_tab("/write")
    tab.click("Adjoining homes")
    expect summary(tab) == "2 people in 1C and 2B" and shaded(tab, :vacant) == ["1A", "0B"]
    tab.click("Everything below")
    expect summary(tab) == "1 person in B1B"
  })
}

test "the page says that the office is told, but only of a leak from an apartment"
    with scenarios, test_tabs {
  play(() => {
    Block { ann, sam, .. } = four_floors()
    (home, office) = (ann.open_tab("/write"), sam.open_tab("/write"))
    for topic in Topic.all {
      for tab in [home, office] { tab.click(topic.label) }
      expect home.is_visible("The office is told about every leak.") == (topic is :leak)
      expect not office.is_visible("The office is told about every leak.")
    }
  })
}

test "a long hall fits on a phone" with scenarios, test_tabs {
  play(() => {
    _ = lay_out()
      .send(Server.building.add_floors(Bounds { bottom: 5, top: 5, width: 14 }, :letters))
    (cy, _) = (newcomer("cy", "5M"), newcomer("ivy", "5N"))
    tab = cy.open_tab("/write")
    tab.resize(390, 800)
    expect shaded(tab, :reached) == ["5N"]
    lit = tab.bounding_box(css(".window.shade-reached"))
    expect lit.width > 10.0 and lit.x + lit.width < 390.0
  })
}

test "in a tall building, a sender with no mouse can see who will get their note"
    with scenarios, test_tabs {
  play(() => {
    _ = lay_out()
      .send(Server.building.add_floors(Bounds { bottom: 5, top: 10, width: 2 }, :letters))
    (ed, _, _) = (resident("ed"), newcomer("Jo Diaz", "1B"), newcomer("Cy Roy", "1A"))
    shown = read_by_keyboard(ed.open_tab("/write"))
    expect shown.contains("Jo Diaz") and not shown.contains("Cy Roy")
  })
}

// ## Housemates

const shut_out = "The people you live with won't."
const let_in = "Someone you live with is a superintendent, and will be able to read it."

fn said_of_housemates(tab: BrowserTab) -> List<Text> {
  sentences: List<Text> = [shut_out, let_in]
  sentences.filter(sentence => tab.has_text(css("aside"), sentence))
}

test "an open form says when a housemate has become a superintendent" with scenarios, test_tabs {
  play(() => {
    Block { ann, al, bo, .. } = four_floors()
    tab = ann.open_tab("/write")
    tab.click("The office only")
    expect said_of_housemates(tab) == [shut_out]

    give_role("al", :superintendent)
    expect becomes_true(3s, () => said_of_housemates(tab) == [let_in])
    tab.click("Adjoining homes")
    expect said_of_housemates(tab) == [let_in]
    expect said_of_housemates(al.open_tab("/write")) == [shut_out]

    give_role("al", :resident)
    expect becomes_true(3s, () => said_of_housemates(tab) == [shut_out])
    expect said_of_housemates(bo.open_tab("/write")).is_empty()
  })
}

// Each bit of `world` is a fact about Ann, Al or Gus, so this tries every way that they can be.
test "what the form says of housemates agrees with who can open the note"
    with scenarios, test_tabs {
  set_time_limit(2m)
  play(() => {
    Block { ann, al, gus, .. } = four_floors()
    tab = ann.open_tab("/write")
    tab.click("The office only")
    for world in 0..32 {
      for bit, name in ["ann", "al", "gus"] {
        give_role(name, if (world >> bit) % 2 == 1 { :superintendent } else { :resident })
      }

      var housemates = List<TestClient>()
      for (bit, name, client) in [(3, "al", al), (4, "gus", gus)] {
        is_at_home = (world >> bit) % 2 == 1
        move(name, if is_at_home { "4C" } else { "3A" })
        if is_at_home { housemates.push(client) }
      }

      id = ann.send(aimed_note([], :office))
      readers = housemates.count(client => not is_hidden_from(client, id))
      wait(3s)
      expect said_of_housemates(tab) == match (housemates.size, readers) {
        (0, _) => []
        (_, 0) => [shut_out]
        else => [let_in]
      }
    }

    // A note from the office has no home to speak of.
    tab.click("From the office")
    expect said_of_housemates(tab).is_empty()
  })
}
