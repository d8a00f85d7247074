import calls { Edit }
import test_tabs { BrowserTab, css }
import server/scenarios
import ../share/places { Bounds }
import ./building
import ./main { play }
import ./testing/block { apartment_id, details, lay_out, resident }
import ./testing/screen { drawn_floor, shaded }
import ./testing/sending { note_to }

test "a note's diagram shows who got it, even after the building has changed"
    with scenarios, test_tabs {
  play(() => {
    (sam, ann, bo) = (lay_out(), resident("ann", "2B"), resident("bo", "1B"))
    _ = (resident("cy", "2C"), resident("di", "1A"))
    id = ann.send(note_to(["bo", "cy"], :adjoining))

    _ = resident("newcomer", "2A")
    moving = Edit.of(details("2C", 2, 3), details("2D", 2, 4))
    _ = sam.send(Server.building.change(apartment_id(sam, "2C"), moving))
    _ = sam.send(Server.building.add(details("New", 2, 3)))

    tab = bo.open_tab("/notes/{id}")
    expect tab.is_visible("A drip") and tab.is_visible("ann in 2B")
    expect drawn_floor(tab, 3) == ["3A", "", "3C", "3D", "3E"]
    expect drawn_floor(tab, 2) == ["2A", "2B", "2C", "", "2E"]
    expect shaded(tab, :origin) == ["2B"]
    expect shaded(tab, :reached) == ["2C", "1B"] and shaded(tab, :vacant) == ["2A"]
    expect tab.texts(css(".window > small")) == ["Vacant", "ann", "cy", "bo"]
    expect tab.texts(css(".recipients p")) == ["cy in 2C", "bo in 1B"]
    expect tab.texts(css(".tally dd")) == ["0", "0", "2"]
  })
}

test "someone who follows a link to another's note is told that it isn't theirs"
    with scenarios, test_tabs {
  play(() => {
    (_, ann, _) = (lay_out(), resident("ann", "2B"), resident("bo", "1B"))
    id = ann.send(note_to(["bo"], :below))
    tab = resident("cy", "1A").open_tab("/notes/{id}")
    expect tab.is_visible("That note doesn't exist, or wasn't sent to you.")
    expect not tab.received_text().contains("A drip")
  })
}

test "a long hall fits on a phone" with scenarios, test_tabs {
  play(() => {
    _ = lay_out()
      .send(Server.building.add_floors(Bounds { bottom: 5, top: 5, width: 14 }, :letters))
    (ann, _) = (resident("ann", "5M"), resident("bo", "5N"))
    tab = ann.open_tab("/write")
    tab.resize(390, 800)
    expect shaded(tab, :reached) == ["5N"]
    lit = tab.bounding_box(css(".window.shade-reached"))
    expect lit.width > 10.0 and lit.x + lit.width < 390.0
  })
}

// Returns all that the screen shows once whatever folds out has been opened with Enter.
fn read_by_keyboard(tab: BrowserTab) -> Text {
  if tab.count(css("summary")) > 0 { tab.press_in(css("summary"), "enter") }
  tab.screen()
}

test "in a tall building, a sender with no mouse can see who will get their note"
    with scenarios, test_tabs {
  play(() => {
    _ = lay_out()
      .send(Server.building.add_floors(Bounds { bottom: 5, top: 10, width: 2 }, :letters))
    (ann, _, _) = (resident("ann", "2B"), resident("Bo Diaz", "1B"), resident("Cy Roy", "1A"))
    shown = read_by_keyboard(ann.open_tab("/write"))
    expect shown.contains("Bo Diaz") and not shown.contains("Cy Roy")
  })
}

test "on each screen, the keyboard finds every name that pointing at a lit window does"
    with scenarios, test_tabs {
  play(() => {
    (top, width) = each((5, 2), (10, 2), (5, 14))
    _ = lay_out().send(Server.building.add_floors(Bounds { bottom: 5, top, width }, :letters))
    ann = resident("ann", "2B")
    for (name, home) in [("Bo Diaz", "1B"), ("Bo Kim", "1B"), ("Cy Roy", "2C")] {
      _ = resident(name, home)
    }

    id = ann.send(note_to(["Bo Diaz", "Bo Kim", "Cy Roy"], :adjoining))
    for address in ["/", "/write", "/notes/{id}"] {
      tab = ann.open_tab(address)
      expect tab.attribute(css(".window", showing: "1B"), "data-tip") == "Bo Diaz and Bo Kim"
      shown = read_by_keyboard(tab)
      for name in ["Bo Diaz", "Bo Kim", "Cy Roy"] { expect shown.contains(name) }
      tab.close()
    }
  })
}
