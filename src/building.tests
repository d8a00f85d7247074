import test_tabs { css, open_tab }
import server/scenarios
import ./main { play }
import ./testing/accounts { joined, signed_in }
import ./testing/block { Block, apartment_id, details, four_floors, lay_out, newcomer, resident }
import ./testing/screen { drawn_floor }

test "two apartments can't have the same place or the same name" with scenarios {
  play(() => {
    sam = signed_in("sam")
    _ = sam.send(Server.building.add(details("2A", 2, 1)))
    expect sam.send(Server.building.add(details("2B", 2, 1))) fails e
      and e.message == "2A is already at position 1 on that floor."
    expect sam.send(Server.building.add(details(" 2a", 2, 2))) fails e
      and e.message == "There's already an apartment called 2A."

    _ = sam.send(Server.building.add(details("1B", 1, 2)))
    expect sam.send(Server.building.homes()).map(home => Text(home.name)) == ["1B", "2A"]
  })
}

test "only the superintendent adds, changes or removes an apartment" with scenarios {
  play(() => {
    (_, ann) = (lay_out(), resident("ann"))
    (id, saved) = (apartment_id(ann, "1A"), details("1A", 1, 1))
    expect ann.send(Server.building.add(details("2D", 2, 4))) fails e and e.kind is :forbidden
    expect ann.send(
      Server.building.add_floors(Bounds { bottom: 5, top: 5, width: 1 }, :letters)
    ) fails e and e.kind is :forbidden
    expect ann.send(Server.building.change(id, Edit.of(saved, details("2D", 2, 4)))) fails e
      and e.kind is :forbidden
    expect ann.send(Server.building.remove(id, Seen.of(saved))) fails e and e.kind is :forbidden
  })
}

test "an apartment isn't removed if it has changed, or someone has moved in" with scenarios {
  play(() => {
    sam = lay_out()
    (id, saved, renamed) = (apartment_id(sam, "1A"), details("1A", 1, 1), details("Shop", 1, 1))
    _ = sam.send(Server.building.change(id, Edit.of(saved, renamed)))
    expect sam.send(Server.building.remove(id, Seen.of(saved))) fails e
      and e.code == "changed_elsewhere"

    _ = newcomer("cy", "Shop")
    expect sam.send(Server.building.remove(id, Seen.of(renamed))) fails e
      and e.message == "Move everyone out of Shop before you remove it."
  })
}

test "whole floors are added completely or not at all" with scenarios {
  play(() => {
    sam = signed_in("sam")
    _ = sam.send(Server.building.add(details("1B", 5, 1)))
    adding = Server.building.add_floors(Bounds { bottom: 1, top: 2, width: 2 }, :letters)
    expect sam.send(adding) fails e and e.message == "There's already an apartment called 1B."
    expect sam.send(Server.building.homes()).size == 1
  })
}

// ## Through the page

test "only the superintendent gets the editor" with scenarios, test_tabs {
  play(() => {
    Block { ann, sam, .. } = four_floors()
    for client in [copy ann, joined("mal")] {
      tab = client.open_tab("/building")
      expect tab.is_visible("You don't have permission to do that.")
      expect not tab.is_visible("Add floors") and tab.count(css("button.gap")) == 0
    }

    expect ann.open_tab("/").is_visible("Who lives where")
    editor = sam.open_tab("/building")
    expect editor.is_visible("Add floors") and editor.count(css("button.gap")) == 9
    visitor = open_tab("/building")
    expect visitor.is_visible("Sign in") and not visitor.is_visible("Add floors")
  })
}

test "the superintendent adds apartments where they click, or where they type"
    with scenarios, test_tabs {
  play(() => {
    tab = signed_in("sam").open_tab("/building")
    tab.click("Add an apartment on floor 1 at position 2")
    tab.type("Name", "1B")
    tab.click("Add")

    tab.click("Add an apartment on floor 2 at position 1")
    tab.type("Name", "3C")
    tab.type("Floor", "300")
    tab.type("Position", "3")
    tab.click("Add")
    expect tab.is_visible("Enter a floor from -9 to 150.")
    tab.type("Floor", "3")
    tab.click("Add")

    expect tab.texts(css(".window > b")) == ["3C", "1B"]
    expect drawn_floor(tab, 3) == ["", "", "3C", ""]
    expect drawn_floor(tab, 2) == ["", "", "", ""]
    expect drawn_floor(tab, 1) == ["", "1B", "", ""]
  })
}

test "whole floors are added around the apartments that are there" with scenarios, test_tabs {
  play(() => {
    sam = signed_in("sam")
    _ = sam.send(Server.building.add(details("Office", 1, 2)))
    tab = sam.open_tab("/building")
    tab.click("Add floors")
    tab.type("To floor", "0")
    tab.type("Apartments on each", "3")
    tab.type("Named like", "numbers")
    tab.click("Add")
    expect tab.is_visible("The last floor can't be below the first.")

    tab.type("To floor", "2")
    tab.click("Add")
    expect tab.is_visible("Added 5 apartments.")
    expect drawn_floor(tab, 2) == ["201", "202", "203", ""]
    expect drawn_floor(tab, 1) == ["101", "Office", "103", ""]
  })
}

test "the superintendent moves one apartment and removes another" with scenarios, test_tabs {
  play(() => {
    tab = lay_out().open_tab("/building")
    tab.click("Edit 2A")
    tab.type("Position", "3")
    tab.click("Save")
    expect tab.is_visible("2C is already at position 3 on that floor.")
    tab.type("Position", "4")
    tab.click("Save")

    tab.click("Edit 2B")
    tab.click("Remove apartment")
    expect drawn_floor(tab, 2) == ["", "", "2C", "2A", ""]
  })
}
