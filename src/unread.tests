import test_tabs { css }
import server/scenarios { becomes_true }
import ./main { play }
import ./replies
import ./testing/block { Block, four_floors, newcomer }
import ./testing/sending { note_below, note_to }
import ./threads

test "a note is new until it's opened, and then only later replies are" with scenarios, test_tabs {
  play(() => {
    Block { ann, bo, .. } = four_floors()
    cy = newcomer("cy", "2C")
    id = ann.send(note_to(["bo", "cy", "di"], :below))
    ann.send(Server.replies.add(id, "It's off now."))
    expect ann.open_tab("/").texts(css(".unread")).is_empty()

    tab = bo.open_tab("/")
    expect tab.texts(css(".unread")) == ["New"]
    tab.click("A drip")
    tab.click("Notes")
    expect tab.texts(css(".unread")).is_empty()

    for client in [ann, bo, copy cy] { client.send(Server.replies.add(id, "Noted")) }
    expect becomes_true(15s, () => tab.texts(css(".unread")) == ["2 unread"])
    expect cy.open_tab("/").texts(css(".unread")) == ["New"]
  })
}

test "a mark doesn't move back, or run ahead of the replies" with scenarios {
  play(() => {
    Block { ann, bo, flo, .. } = four_floors()
    id = ann.send(note_below())
    ann.send(Server.replies.add(id, "First"))
    bo.send(Server.unread.mark_read(id, 99))
    bo.send(Server.unread.mark_read(id, 0))
    ann.send(Server.replies.add(id, "Second"))
    expect bo.send(Server.threads.one(id)).unread == Unread { is_new: false, replies: 1 }
    expect flo.send(Server.unread.mark_read(id, 0)) fails e and e.kind is :not_found
  })
}
