// What the form says about who will get a note, and who can read it.
import test_tabs { BrowserTab, css }
import server/scenarios { TestClient, becomes_true, wait }
import ../../share/places { Bounds }
import ../building
import ../main { play }
import ../testing/accounts { give_role, signed_in }
import ../testing/block { Block, four_floors, move, newcomer }
import ../testing/screen { shaded, summary }
import ../testing/sending { aimed_note, is_hidden_from }

// ## Who will get it

test "the form names up to twelve homes, and counts any more" with scenarios, test_tabs {
  play(() => {
    sam = four_floors().sam
    _ = sam.send(Server.building.add_floors(Bounds { bottom: 5, top: 5, width: 6 }, :letters))
    for home in ["5A", "5B", "5C", "5D", "5E"] { _ = newcomer(home, home) }
    tab = signed_in("sam").open_tab("/write")
    expect summary(tab) == "13 people in 1B, 1C, 2B, 2C, 3A, 4B, 4C, 5A, 5B, 5C, 5D, and 5E"
    _ = newcomer("5F", "5F")
    expect becomes_true(15s, () => summary(tab) == "14 people in 13 homes")
  })
}

test "floors from below ground include a floor 0, which a reach counts like any other"
    with scenarios, test_tabs {
  play(() => {
    Block { sam, hal, .. } = four_floors()
    _ = sam.send(Server.building.add_floors(Bounds { bottom: -1, top: 1, width: 3 }, :letters))
    added = sam.send(Server.building.homes()).filter(home => home.place.floor < 1)
    expect added.map(home => Text(home.name)) == ["B1A", "B1B", "B1C", "0A", "0B", "0C"]

    move("gus", "B1B")
    tab = hal.open_tab("/write")
    tab.click("Adjoining homes")
    expect summary(tab) == "2 people in 1C and 2B" and shaded(tab, :vacant) == ["1A", "0B"]
    tab.click("Everything below")
    expect summary(tab) == "1 person in B1B"
  })
}

// ## Housemates

const shut_out = "The people you live with won't."
const let_in = "Someone you live with is a superintendent, and will be able to read it."

fn said_of_housemates(tab: BrowserTab) -> List<Text> {
  sentences: List<Text> = [shut_out, let_in]
  sentences.filter(sentence => tab.has_text(css("aside"), sentence))
}

test "an open form says when a housemate has become a superintendent" with scenarios, test_tabs {
  play(() => {
    Block { ann, al, bo, .. } = four_floors()
    tab = ann.open_tab("/write")
    tab.click("The office only")
    expect said_of_housemates(tab) == [shut_out]

    give_role("al", :superintendent)
    expect becomes_true(3s, () => said_of_housemates(tab) == [let_in])
    tab.click("Adjoining homes")
    expect said_of_housemates(tab) == [let_in]
    expect said_of_housemates(al.open_tab("/write")) == [shut_out]

    give_role("al", :resident)
    expect becomes_true(3s, () => said_of_housemates(tab) == [shut_out])
    expect said_of_housemates(bo.open_tab("/write")).is_empty()
  })
}

// Each bit of `world` is a fact about Ann, Al or Gus, so this tries every way that they can be.
test "what the form says of housemates agrees with who can open the note"
    with scenarios, test_tabs {
  set_time_limit(2m)
  play(() => {
    Block { ann, al, gus, .. } = four_floors()
    tab = ann.open_tab("/write")
    tab.click("The office only")
    for world in 0..32 {
      for bit, name in ["ann", "al", "gus"] {
        give_role(name, if (world >> bit) % 2 == 1 { :superintendent } else { :resident })
      }

      var housemates = List<TestClient>()
      for (bit, name, client) in [(3, "al", al), (4, "gus", gus)] {
        is_at_home = (world >> bit) % 2 == 1
        move(name, if is_at_home { "4C" } else { "3A" })
        if is_at_home { housemates.push(client) }
      }

      id = ann.send(aimed_note([], :office))
      readers = housemates.count(client => not is_hidden_from(client, id))
      wait(3s)
      expect said_of_housemates(tab) == match (housemates.size, readers) {
        (0, _) => []
        (_, 0) => [shut_out]
        else => [let_in]
      }
    }

    // A note from the office has no home to speak of.
    tab.click("From the office")
    expect said_of_housemates(tab).is_empty()
  })
}
