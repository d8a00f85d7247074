import calls { Edit }
import test_tabs { css }
import server/scenarios
import ../share/places { Bounds }
import ./building
import ./main { play }
import ./testing/block { apartment_id, details, lay_out, newcomer, resident }
import ./testing/screen { drawn_floor, read_by_keyboard, shaded }
import ./testing/sending { note_to }

test "a note's diagram shows who got it, even after the building has changed"
    with scenarios, test_tabs {
  play(() => {
    (sam, ed, hal) = (lay_out(), resident("ed"), resident("hal"))
    _ = (resident("bo"), resident("di"))
    id = ed.send(note_to(["hal", "bo"], :adjoining))

    _ = newcomer("ivy", "2A")
    moving = Edit.of(details("2C", 2, 3), details("2D", 2, 4))
    _ = sam.send(Server.building.change(apartment_id(sam, "2C"), moving))
    _ = sam.send(Server.building.add(details("New", 2, 3)))

    tab = hal.open_tab("/notes/{id}")
    expect tab.is_visible("A drip") and tab.is_visible("ed in 2B")
    expect drawn_floor(tab, 3) == ["3A", "", "3C"]
    expect drawn_floor(tab, 2) == ["2A", "2B", "2C"]
    expect shaded(tab, :origin) == ["2B"]
    expect shaded(tab, :reached) == ["2C", "1B"] and shaded(tab, :vacant) == ["2A"]
    expect tab.texts(css(".window > small")) == ["Vacant", "ed", "bo", "hal"]
    expect tab.texts(css(".recipients p")) == ["bo in 2C", "hal in 1B"]
    expect tab.texts(css(".tally dd")) == ["0", "0", "2"]
  })
}

test "someone who follows a link to another's note is told that it isn't theirs"
    with scenarios, test_tabs {
  play(() => {
    (_, ed, _) = (lay_out(), resident("ed"), resident("hal"))
    id = ed.send(note_to(["hal"], :below))
    tab = resident("di").open_tab("/notes/{id}")
    expect tab.is_visible("That note doesn't exist, or wasn't sent to you.")
    expect not tab.received_text().contains("A drip")
  })
}

test "on each screen, the keyboard finds every name that pointing at a lit window does"
    with scenarios, test_tabs {
  play(() => {
    (top, width) = each((5, 2), (10, 2), (5, 14))
    _ = lay_out().send(Server.building.add_floors(Bounds { bottom: 5, top, width }, :letters))
    ed = resident("ed")
    for (name, home) in [("Jo Diaz", "1B"), ("Jo Kim", "1B"), ("Cy Roy", "2C")] {
      _ = newcomer(name, home)
    }

    id = ed.send(note_to(["Jo Diaz", "Jo Kim", "Cy Roy"], :adjoining))
    for address in ["/", "/write", "/notes/{id}"] {
      tab = ed.open_tab(address)
      expect tab.attribute(css(".window", showing: "1B"), "data-tip") == "Jo Diaz and Jo Kim"
      shown = read_by_keyboard(tab)
      for name in ["Jo Diaz", "Jo Kim", "Cy Roy"] { expect shown.contains(name) }
      tab.close()
    }
  })
}
