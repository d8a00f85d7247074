import test_tabs { css }
import server/scenarios { becomes_true, wait }
import ./main { play }
import ./testing/block { Block, four_floors }
import ./testing/sending { note_below }

test "a settled note takes no replies or ticks until it's reopened" with scenarios, test_tabs {
  play(() => {
    Block { ann, bo, sam, .. } = four_floors()
    id = ann.send(note_below())
    ann.open_tab("/notes/{id}").click("Mark as settled")
    tab = bo.open_tab("/notes/{id}")
    expect tab.is_visible("This was settled on Mar 1, 2027, so its thread is closed.")
    for control in ["Reply", "I'm affected", "Reopen"] { expect not tab.is_visible(control) }
    for call in [
      Server.replies.add(id, "Wait"),
      Server.answers.tick(id, :affected),
      Server.threads.set_settled(id, false),
    ] {
      expect bo.send(call) fails e and e.kind is :forbidden
    }

    sam.open_tab("/notes/{id}").click("Reopen")
    expect becomes_true(15s, () => tab.is_visible("Reply") and tab.is_visible("I'm affected"))
  })
}

test "someone whose reply arrives just after the note is settled is told so"
    with scenarios, test_tabs {
  play(() => {
    Block { ann, bo, .. } = four_floors()
    id = ann.send(note_below())
    tab = bo.open_tab("/notes/{id}")
    tab.type("Your reply", "It's still dripping.")
    tab.set_network(:late_request(2s))
    tab.click("Reply")
    ann.send(Server.threads.set_settled(id, true))
    wait(10s)
    expect tab.has_text(css("body"), "This note has been settled, so its thread is closed.")
    expect ann.send(Server.threads.one(id)).replies.is_empty()
  })
}

test "a note's replies come before its diagram on a phone, and are beside it at a desk"
    with scenarios, test_tabs {
  play(() => {
    Block { ann, bo, di, .. } = four_floors()
    id = ann.send(note_below())
    di.send(Server.replies.add(id, "It's dry."))
    tab = bo.open_tab("/notes/{id}")
    tab.resize(390, 844)
    parts = [css(".ticks"), css(".replies"), "Your reply", css("aside")]
    tops = parts.map(part => tab.bounding_box(part).y)
    expect tops[0] < tops[1] < tops[2] < tops[3]
    box = tab.bounding_box("Your reply")
    expect box.y + box.height < tab.bounding_box(css("nav")).y

    tab.resize(1280, 800)
    (letter, panel) = (tab.bounding_box(css(".letter")), tab.bounding_box(css("aside")))
    expect panel.y == letter.y and panel.x > letter.x + letter.width
    expect tab.bounding_box("Your reply").x == letter.x
  })
}
