import test_tabs { BrowserTab, css }
import server/scenarios { TestClient, anonymous, becomes_true, checkpoint, wait }
import ./answers
import ./board
import ./main { play }
import ./replies
import ./reset
import ./testing/accounts { email_of, id_of, invited, joined, mailed_code, signed_in }
import ./testing/block { Block, apartment_id, four_floors, lay_out, move, resident }
import ./testing/inbox { mailed }
import ./testing/sending { note_below, note_to, titles }
import ./threads
import ./unread

test "a superintendent invites someone, promotes them, demotes them and disables them"
    with scenarios, test_tabs {
  play(() => {
    (office, since) = (signed_in("sam").open_tab("/people"), checkpoint())
    office.click("Invite someone")
    office.type("Their name", "ann")
    office.type("Their email", "ann@example.com")
    office.click("Invite")
    anonymous().send(Server.reset.set_password(mailed_code("ann", since), "a-password"))

    office.click("Account of ann@example.com")
    office.click("Make superintendent…")
    office.click("Make superintendent")
    ann = signed_in("ann")
    expect ann.send(Server.people.list()).size == 2

    office.click("Account of ann@example.com")
    office.click("Make resident")
    expect ann.send(Server.people.list()) fails e and e.kind is :forbidden

    office.click("Account of ann@example.com")
    office.click("Disable account")
    expect ann.send(Server.people.list()) fails e and e.kind is :signed_out
  })
}

test "inviting an address again replaces the name, and moves them only if an apartment is picked"
    with scenarios {
  play(() => {
    (sam, since) = (four_floors().sam, checkpoint())
    sam.send(Server.people.invite("Ivy", "ivy@example.com", apartment_id(sam, "3C")))
    wait(1m)
    sam.send(Server.people.invite("Ivy Lee", "ivy@example.com", none))
    expect listed_as(sam, "ivy") == ["Ivy Lee in 3C"]

    wait(15m)
    sam.send(Server.people.invite("Ivy Lee", "ivy@example.com", apartment_id(sam, "2A")))
    expect listed_as(sam, "ivy") == ["Ivy Lee in 2A"] and mailed(since) == ["ivy", "ivy", "ivy"]
  })
}

// A line for each person in the list who has that address.
fn listed_as(staff: TestClient, name: Str) -> List<Text> {
  found = staff.send(Server.people.list()).filter(person => person.email == email_of(name))
  found.map(person => Text("{person.name} in {person.apartment}"))
}

test "disabling an account shuts its owner out of their old notes" with scenarios {
  play(() => {
    (sam, ed, hal) = (lay_out(), resident("ed"), resident("hal"))
    id = ed.send(note_to(["hal"], :below))
    sam.send(Server.people.set_disabled(id_of(sam, "hal"), true))
    expect hal.send(Server.threads.one(id)) fails e and e.kind is :signed_out
    expect hal.send(Server.board.list(:open, "", 1)) fails e and e.kind is :signed_out
  })
}

test "someone who is enabled again has no apartment, and so may reply but not tick"
    with scenarios, test_tabs {
  play(() => {
    Block { sam, ann, .. } = four_floors()
    id = ann.send(note_below())
    for is_disabled in [true, false] {
      sam.send(Server.people.set_disabled(id_of(sam, "bo"), is_disabled))
    }

    office = sam.open_tab("/people")
    expect office.texts(css(".person .badge")) == ["Needs an apartment"]
    expect office.has_text(css("tr", showing: "bo@example.com"), "Needs an apartment")

    tab = signed_in("bo").open_tab("/notes/{id}")
    tab.type("Your reply", "I'm back.")
    tab.click("Reply")
    expect tab.texts(css(".replies .written")) == ["I'm back."]
    expect not tab.is_visible("I'm affected")
  })
}

test "other people's threads close to a demoted superintendent, and leave their board"
    with scenarios, test_tabs {
  play(() => {
    Block { ann, bo, sam, .. } = four_floors()
    id = ann.send(note_below())
    (sue, sue_id) = invited("sue", :superintendent)
    move("sue", "4A")
    settled_id = bo.send(note_to(["di"], :below, "Piano"))
    own_id = ann.send(note_to(["sue", "flo"], :floor, "Footsteps"))
    ann.send(Server.replies.add(own_id, "Mostly at night."))
    sue.send(Server.threads.set_settled(settled_id, true))
    sue.send(Server.replies.add(id, "On my way."))
    (board_tab, note_tab) = (sue.open_tab("/"), sue.open_tab("/notes/{id}"))
    expect board_tab.texts(css(".note-cards h2")) == ["A drip", "Footsteps"]
    expect titles(sue, :settled) == ["Piano"] and note_tab.is_visible("On my way.")

    // She stays signed in, with both tabs open.
    sam.send(Server.people.set_role(sue_id, :resident))
    expect becomes_true(15s, () => board_tab.texts(css(".note-cards h2")) == ["Footsteps"])
    expect becomes_true(15s, () => not note_tab.is_visible("On my way."))
    expect note_tab.is_visible("That note doesn't exist, or wasn't sent to you.")
    bo.send(Server.replies.add(id, "The key is under the mat."))
    wait(15s)
    expect not note_tab.received_text().contains("under the mat")
    expect titles(sue, :settled).is_empty() and titles(sue, :open, "drip").is_empty()

    // Having read the thread and replied in it gives her no way back in.
    expect sue.send(Server.threads.one(id)) fails e and e.kind is :not_found
    for call in [
      Server.replies.add(id, "Hello?"),
      Server.replies.remove(id, 1),
      Server.replies.remove(id, 2),
      Server.answers.tick(id, :affected),
      Server.threads.set_settled(id, true),
      Server.threads.set_settled(settled_id, false),
      Server.unread.mark_read(id, 2),
    ] {
      expect sue.send(call) fails e and e.kind is :not_found
    }

    // In the note that she got as a neighbor, she's now like any other recipient.
    expect sue.send(Server.threads.one(own_id)).allowed == [:reply, :tick]
    expect sue.send(Server.replies.remove(own_id, 1)) fails e and e.kind is :forbidden
  })
}

// The addresses in the bar at the top of the page.
fn linked_screens(tab: BrowserTab) -> List<Text> {
  tab.texts(css("nav a")).map(label => tab.attribute(css("nav a", text: label), "href") else never)
}

// This finds the screens by itself, so it covers any that's added to the superintendent's bar.
test "a screen that only a superintendent is offered refuses everyone else"
    with scenarios, test_tabs {
  play(() => {
    Block { ann, bo, di, sam, .. } = four_floors()
    stranger = joined("mal")
    for_residents = linked_screens(ann.open_tab("/"))
    addresses = linked_screens(sam.open_tab("/")).filter(it => not for_residents.has(it))
    expect addresses.has("/building") and addresses.has("/people")

    move("di", none)
    refusal = "You don't have permission to do that. Go to your notes"
    for address in addresses {
      for client in [ann, di, stranger] {
        expect client.open_tab(address).texts(css(".shell > main")) == [refusal]
      }

      // Bo is demoted while he has the screen open.
      sam.send(Server.people.set_role(id_of(sam, "bo"), :superintendent))
      tab = bo.open_tab(address)
      expect tab.count(css("main button")) > 0
      sam.send(Server.people.set_role(id_of(sam, "bo"), :resident))
      expect becomes_true(15s, () => tab.texts(css(".shell > main")) == [refusal])
      tab.close()
    }
  })
}

test "a resident can't invite, promote or disable anyone" with scenarios {
  play(() => {
    ((ann, ann_id), (_, bo_id)) = (invited("ann"), invited("bo"))
    for call in [
      Server.people.invite("cy", "cy@example.com", none),
      Server.people.set_role(ann_id, :superintendent),
      Server.people.set_disabled(bo_id, true),
      Server.people.withdraw(bo_id),
    ] {
      expect ann.send(call) fails e and e.kind is :forbidden
    }
  })
}

test "a superintendent can disable another, even the first, but not themselves" with scenarios {
  play(() => {
    ((ann, ann_id), first) = (invited("ann", :superintendent), signed_in("sam"))
    ann.send(Server.people.set_disabled(id_of(ann, "sam"), true))
    expect first.send(Server.people.list()) fails e and e.kind is :signed_out
    expect ann.send(Server.people.set_disabled(ann_id, true)) fails e and e.kind is :forbidden
    expect ann.send(Server.people.set_role(ann_id, :resident)) fails e and e.kind is :forbidden
  })
}
