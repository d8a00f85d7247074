import test_tabs { css }
import server/scenarios
import ./answers
import ./main { play }
import ./replies
import ./testing/accounts { joined, signed_in }
import ./testing/block { Block, four_floors, newcomer }
import ./testing/sending { note_below, note_to, titles }

test "each person's board has just their notes, and a reply brings one to the top" with scenarios {
  play(() => {
    Block { ann, bo, di, flo, sam, .. } = four_floors()
    id = ann.send(note_below())
    _ = bo.send(note_to(["di"], :below, "Piano"))
    expect titles(ann, :open) == ["A drip"] and titles(flo, :open).is_empty()
    expect titles(di, :open) == ["Piano", "A drip"] and titles(sam, :open) == ["Piano", "A drip"]
    expect titles(bo, :sent) == ["Piano"] and titles(di, :sent).is_empty()

    di.send(Server.replies.add(id, "It's dry."))
    expect titles(bo, :open) == ["A drip", "Piano"]

    ann.send(Server.threads.set_settled(id, true))
    expect titles(bo, :open) == ["Piano"] and titles(bo, :settled) == ["A drip"]
  })
}

test "a search finds a note by its words or its sender, but never someone else's" with scenarios {
  play(() => {
    Block { ann, bo, di, .. } = four_floors()
    _ = ann.send(note_below())
    _ = bo.send(note_to(["di"], :below, "Piano"))
    expect titles(di, :open, "PIANO") == ["Piano"] and titles(ann, :open, "piano").is_empty()
    expect titles(di, :open, "ceiling 4c") == ["A drip"]
  })
}

test "a search looks at a note's details, and not at its replies" with scenarios, test_tabs {
  play(() => {
    Block { ann, bo, .. } = four_floors()
    id = ann.send(note_below())
    for _ in 0..3 { bo.send(Server.replies.add(id, "Plaster is falling")) }
    tab = ann.open_tab("/")
    tab.type("Search", "ceiling")
    expect tab.texts(css(".note-cards h2")) == ["A drip"]
    tab.type("Search", "plaster")
    expect tab.is_visible("No note in this folder matches.")
  })
}

test "the second page starts where the first one ends" with scenarios, test_tabs {
  play(() => {
    ann = four_floors().ann
    _ = ann.send(note_below())
    for number in 1..=21 { _ = ann.send(note_to(["flo"], :floor, "{number}")) }
    first = titles(ann, :open, page: -1)
    expect first.size == 20 and first[0] == "21" and first[19] == "2"
    expect titles(ann, :open, page: 2) == ["1", "A drip"]
    expect titles(ann, :open, page: 1_000_000) == ["1", "A drip"]

    tab = ann.open_tab("/")
    tab.click("Next page")
    expect tab.texts(css(".note-cards h2")) == ["1", "A drip"]
  })
}

test "a card counts a note's replies, and its affected homes and not people"
    with scenarios, test_tabs {
  play(() => {
    Block { ann, bo, di, .. } = four_floors()
    cy = newcomer("cy", "2C")
    id = ann.send(note_to(["bo", "cy", "di"], :below))
    for client in [bo, cy, di] { client.send(Server.replies.add(id, "Noted")) }
    for client in [bo, cy] { client.send(Server.answers.tick(id, :affected)) }
    di.send(Server.answers.tick(id, :unaffected))
    _ = bo.send(note_to(["di"], :below, "Piano"))

    tab = bo.open_tab("/")
    expect tab.is_visible("You're in 2C.") and tab.texts(css(".shade-reached > b")) == ["2C"]
    expect tab.texts(css(".note-cards small"))
      == ["bo in 2C · Everything below · now", "ann in 4C · Everything below · now"]
    expect tab.texts(css(".window:not(.vacant) > small"))
      == ["flo", "al, ann", "gus", "ed", "bo, cy", "hal", "di"]
    expect tab.texts(css(".note-cards h2")) == ["Piano", "A drip"]
    expect tab.texts(css(".badges > :not(.unread)")) == ["1 home affected", "3 replies"]

    tab.type("Search", "drip")
    expect tab.texts(css(".note-cards h2")) == ["A drip"]
    tab.click("Sent by you")
    expect tab.is_visible("No note in this folder matches.")
    tab.click("Open")
    tab.click("A drip")
    expect tab.address() == "/notes/{id}"
  })
}

test "on a new server, each person is told what comes next" with scenarios, test_tabs {
  play(() => {
    expect signed_in("sam").open_tab("/").is_visible("Enter the apartments")
    tab = joined("ann").open_tab("/")
    expect tab.has_text(css(".alert"), "once the superintendent has given you an apartment")
    expect not tab.is_visible("Write a note")

    office = signed_in("sam").open_tab("/")
    expect office.has_text(css(".alert"), "1 person has no apartment")
    office.click("Assign apartments")
    expect office.texts(css(".person .badge")) == ["Needs an apartment"]
  })
}

test "a search with thousands of words is refused" with scenarios {
  play(() => {
    bo = four_floors().bo
    arguments: Text =
      "\{\"folder\": \"open\", \"search\": \"{"dry ".repeat(10_000)}\", \"page\": 1}"
    expect bo.post("/_calls/board/list", arguments).status() == 400
  })
}

test "the longest headline can be searched for, and a longer paste is cut short"
    with scenarios, test_tabs {
  play(() => {
    ann = four_floors().ann
    _ = ann.send(note_below())
    headline = "é".repeat(100)
    _ = ann.send(note_to(["flo"], :floor, headline))
    tab = ann.open_tab("/")
    tab.paste("Search", "{headline} and more")
    expect tab.value("Search") == headline and tab.texts(css(".note-cards h2")) == [headline]
    tab.visit("/?search={"x".repeat(101)}")
    expect tab.value("Search") == "" and tab.count(css(".note-cards h2")) == 2
  })
}
