import test_tabs { css, role }
import server/scenarios { TestClient }
import ./building
import ./main { play }
import ./people
import ./testing/accounts { id_of, joined }
import ./testing/block { apartment_id, lay_out, move, resident }

// Each line is an apartment and one of its residents.
fn directory(client: TestClient) -> List<Text> {
  homes = client.send(Server.building.homes())
  homes.flat_map(home => home.residents.map(person => Text("{home.name} {person.name}")))
}

test "someone who moves is only in their new apartment" with scenarios {
  play(() => {
    _ = lay_out()
    (ann, _) = (resident("ann", "2B"), resident("bo", "2B"))
    expect directory(ann) == ["2B ann", "2B bo"]
    move("bo", "1A")
    expect directory(ann) == ["1A bo", "2B ann"]
    move("bo", none)
    expect directory(ann) == ["2B ann"]
  })
}

test "a stranger sees nothing of the building, and can't move in by themselves" with scenarios {
  play(() => {
    (sam, _, stranger) = (lay_out(), resident("ann", "2B"), joined("mal"))
    expect stranger.send(Server.building.homes()).is_empty()
    moving_in = Server.residents.assign(id_of(sam, "mal"), none, apartment_id(sam, "2A"))
    expect stranger.send(moving_in) fails e and e.kind is :forbidden
  })
}

test "a screen that's out of date doesn't move someone out of their new home" with scenarios {
  play(() => {
    (sam, _) = (lay_out(), resident("ann", "2B"))
    moving_out = Server.residents.assign(id_of(sam, "ann"), apartment_id(sam, "2B"), none)
    move("ann", "3A")
    expect sam.send(moving_out) fails e and e.message.starts_with("ann has been moved")
    expect directory(sam) == ["3A ann"]
  })
}

test "disabling an account moves its owner out" with scenarios {
  play(() => {
    (sam, _) = (lay_out(), resident("ann", "2B"))
    ann_id = id_of(sam, "ann")
    sam.send(Server.people.set_disabled(ann_id, true))
    expect directory(sam).is_empty()
    expect sam.send(Server.residents.assign(ann_id, none, apartment_id(sam, "2B"))) fails e
      and e.message == "Enable ann's account first."
  })
}

// ## Through the page

test "an invitation can come with an apartment, until it's withdrawn" with scenarios, test_tabs {
  play(() => {
    sam = lay_out()
    tab = sam.open_tab("/people")
    tab.click("Invite someone")
    tab.type("Their name", "ann")
    tab.type("Their email", "ann@example.com")
    tab.type("Their apartment", "1A")
    tab.click("Invite")
    expect directory(sam) == ["1A ann"]

    tab.click("Account of ann@example.com")
    tab.click("Withdraw invitation")
    expect directory(sam).is_empty()
  })
}

test "the superintendent moves people in and out from an apartment's window"
    with scenarios, test_tabs {
  play(() => {
    (sam, _, _) = (lay_out(), joined("zed"), resident("bo", "1A"))
    tab = sam.open_tab("/building")
    tab.click("Edit 2B")
    for name in ["zed", "bo"] {
      tab.type("Move someone in", name)
      tab.click(css("[role=option]"))
    }

    expect directory(sam) == ["2B bo", "2B zed"]
    expect not tab.is_visible("Remove apartment")
    tab.click("Move bo out")
    tab.click("Close")
    expect tab.texts(css(".window:not(.vacant) > *")) == ["2B", "zed"]
  })
}

test "the superintendent gives a newcomer an apartment from the list of people"
    with scenarios, test_tabs {
  play(() => {
    (sam, _) = (lay_out(), joined("ann"))
    tab = sam.open_tab("/people")
    tab.click("Apartment of ann@example.com")
    tab.click(role(:option, "3C"))
    expect directory(sam) == ["3C ann"]
    expect tab.has_text("Apartment of ann@example.com", "3C")
  })
}
