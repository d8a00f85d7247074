import test_tabs { css }
import server/scenarios { becomes_true, wait }
import ./main { play }
import ./testing/block { Block, four_floors, move, newcomer }
import ./testing/screen { shaded }
import ./testing/sending { note_below, note_to }

test "a tick shades the apartment on everyone's diagram" with scenarios, test_tabs {
  play(() => {
    Block { ann, bo, di, .. } = four_floors()
    cy = newcomer("cy", "2C")
    id = ann.send(note_to(["bo", "cy", "di"], :below))
    (sender, tab) = (ann.open_tab("/notes/{id}"), bo.open_tab("/notes/{id}"))
    expect sender.texts(css(".tally dd")) == ["0", "0", "2"]

    // Bo and Cy share 2C, and disagree.
    tab.click("I'm affected")
    cy.send(Server.answers.tick(id, :unaffected))
    di.send(Server.answers.tick(id, :unaffected))
    expect becomes_true(15s, () => shaded(sender, :unaffected) == ["1C"])
    expect shaded(sender, :affected) == ["2C"]
    expect sender.texts(css(".tally dd")) == ["1", "1", "0"]
    expect sender.texts(css(".recipients .badge")) == ["Affected", "Not affected", "Not affected"]

    tab.click("I'm not affected")
    expect not tab.is_checked("I'm affected") and shaded(tab, :unaffected) == ["2C", "1C"]

    cy.send(Server.answers.tick(id, none))
    tab.click("I'm not affected")
    expect shaded(tab, :reached) == ["2C"] and tab.texts(css(".tally dd")) == ["0", "1", "1"]
  })
}

test "two people who are affected in one home count once" with scenarios, test_tabs {
  play(() => {
    Block { ann, bo, .. } = four_floors()
    cy = newcomer("cy", "2C")
    id = ann.send(note_to(["bo", "cy", "di"], :below))
    for client in [bo, cy] { client.send(Server.answers.tick(id, :affected)) }

    tab = ann.open_tab("/notes/{id}")
    expect tab.texts(css(".tally dt")) == ["Homes affected", "Not affected", "Yet to say"]
    expect tab.texts(css(".tally dd")) == ["1", "0", "1"]
    tab.visit("/")
    expect tab.texts(css(".note-cards .badge.danger")) == ["1 home affected"]
  })
}

test "however people tick, each home that got the note is in just one total"
    with scenarios, test_tabs {
  play(() => {
    // The note also reaches 3C, which is vacant.
    Block { ann, bo, di, .. } = four_floors()
    cy = newcomer("cy", "2C")
    id = ann.send(note_to(["bo", "cy", "di"], :line))
    tab = ann.open_tab("/notes/{id}")
    choices: List<Answer?> = [none, :affected, :unaffected]
    for number in 0..27 {
      ticks = [number % 3, number / 3 % 3, number / 9].map(digit => choices[digit])
      for i, client in [bo, cy, di] { client.send(Server.answers.tick(id, ticks[i])) }

      homes = [ticks[..2], ticks[2..]]
      affected = homes.count(home => home.has(some(:affected)))
      silent = homes.count(home => home.all(tick => tick is none))
      tab.reload()
      expect tab.texts(css(".tally dd")) == ["{affected}", "{2 - affected - silent}", "{silent}"]
    }
  })
}

test "a tick shades only its own note, and stays where it was made when its owner moves"
    with scenarios, test_tabs {
  play(() => {
    Block { ann, bo, di, .. } = four_floors()
    id = ann.send(note_below())
    other_id = ann.send(note_below(title: "Another drip"))
    bo.send(Server.answers.tick(id, :affected))
    di.send(Server.answers.tick(id, :unaffected))
    move("bo", "1C")
    move("di", none)

    tab = ann.open_tab("/notes/{id}")
    expect shaded(tab, :affected) == ["2C"] and shaded(tab, :unaffected) == ["1C"]
    tab.visit("/notes/{other_id}")
    expect shaded(tab, :reached) == ["2C", "1C"]
  })
}

test "only a recipient who still lives there can tick" with scenarios, test_tabs {
  play(() => {
    Block { ann, di, flo, sam, .. } = four_floors()
    id = ann.send(note_below())
    move("di", "2C")
    for client in [sam, ann, di] {
      tab = client.open_tab("/notes/{id}")
      expect tab.is_visible("A drip") and not tab.is_visible("I'm affected")
      expect client.send(Server.answers.tick(id, :affected)) fails e and e.kind is :forbidden
    }

    expect flo.send(Server.answers.tick(id, :affected)) fails e and e.kind is :not_found
  })
}

test "a tick shows at once, and goes back if it can't be saved" with scenarios, test_tabs {
  play(() => {
    Block { ann, bo, .. } = four_floors()
    id = ann.send(note_below())
    tab = bo.open_tab("/notes/{id}")
    tab.set_network(:offline)
    tab.click("I'm affected")
    expect tab.is_checked("I'm affected")
    wait(1m)
    expect not tab.is_checked("I'm affected")
    expect tab.has_text(css("body"), "The server can't be reached")
  })
}
