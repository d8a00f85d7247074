import test_tabs { css, role }
import server/scenarios { TestClient }
import ./building
import ./main { play }
import ./people
import ./testing/accounts { id_of, joined }
import ./testing/block { apartment_id, lay_out, move, newcomer, resident }

// Each line is an apartment and one of its residents.
fn directory(client: TestClient) -> List<Text> {
  homes = client.send(Server.building.homes())
  homes.flat_map(home => home.residents.map(person => Text("{home.name} {person.name}")))
}

test "someone who moves is only in their new apartment" with scenarios {
  play(() => {
    _ = lay_out()
    (ed, _) = (resident("ed"), newcomer("cy", "2B"))
    expect directory(ed) == ["2B cy", "2B ed"]
    move("cy", "1A")
    expect directory(ed) == ["1A cy", "2B ed"]
    move("cy", none)
    expect directory(ed) == ["2B ed"]
  })
}

test "a stranger sees nothing of the building, and can't move in by themselves" with scenarios {
  play(() => {
    (sam, _, stranger) = (lay_out(), resident("ed"), joined("mal"))
    expect stranger.send(Server.building.homes()).is_empty()
    moving_in = Server.residents.assign(id_of(sam, "mal"), none, apartment_id(sam, "2A"))
    expect stranger.send(moving_in) fails e and e.kind is :forbidden
  })
}

test "a screen that's out of date doesn't move someone out of their new home" with scenarios {
  play(() => {
    (sam, _) = (lay_out(), resident("ed"))
    moving_out = Server.residents.assign(id_of(sam, "ed"), apartment_id(sam, "2B"), none)
    move("ed", "3A")
    expect sam.send(moving_out) fails e and e.message.starts_with("ed has been moved")
    expect directory(sam) == ["3A ed"]
  })
}

test "disabling an account moves its owner out" with scenarios {
  play(() => {
    (sam, _) = (lay_out(), resident("ed"))
    ann_id = id_of(sam, "ed")
    sam.send(Server.people.set_disabled(ann_id, true))
    expect directory(sam).is_empty()
    expect sam.send(Server.residents.assign(ann_id, none, apartment_id(sam, "2B"))) fails e
      and e.message == "Enable ed's account first."
  })
}

// ## Through the page

test "an invitation can come with an apartment, until it's withdrawn" with scenarios, test_tabs {
  play(() => {
    sam = lay_out()
    tab = sam.open_tab("/people")
    tab.click("Invite someone")
    tab.type("Their name", "ivy")
    tab.type("Their email", "ivy@example.com")
    tab.type("Their apartment", "1A")
    tab.click("Invite")
    expect directory(sam) == ["1A ivy"]

    tab.click("Account of ivy@example.com")
    tab.click("Withdraw invitation")
    expect directory(sam).is_empty()
  })
}

test "the superintendent moves people in and out from an apartment's window"
    with scenarios, test_tabs {
  play(() => {
    (sam, _, _) = (lay_out(), joined("zed"), resident("bo"))
    tab = sam.open_tab("/building")
    tab.click("Edit 2B")
    for name in ["zed", "bo"] {
      tab.type("Move someone in", name)
      tab.click(css("[role=option]"))
    }

    expect directory(sam) == ["2B bo", "2B zed"]
    expect not tab.is_visible("Remove apartment")
    tab.click("Move bo out")
    tab.click("Close")
    expect tab.texts(css(".window:not(.vacant) > *")) == ["2B", "zed"]
  })
}

test "the superintendent gives a newcomer an apartment from the list of people"
    with scenarios, test_tabs {
  play(() => {
    (sam, _) = (lay_out(), joined("cy"))
    tab = sam.open_tab("/people")
    tab.click("Apartment of cy@example.com")
    tab.click(role(:option, "3C"))
    expect directory(sam) == ["3C cy"]
    expect tab.has_text("Apartment of cy@example.com", "3C")
  })
}
