// What both kinds of email share.
import test_tabs
import server/scenarios { set_peer, wait }
import ./main { play }
import ./people
import ./replies
import ./testing/block { Block, apartment_id, four_floors }
import ./testing/inbox { after_earlier_mail, mailed, message_ids }
import ./testing/sending { aimed_note, note_below, note_to }

test "no mail goes to someone who has turned it off, or has yet to accept"
    with scenarios, test_tabs {
  play(() => {
    Block { ann, flo, sam, .. } = four_floors()
    sam.send(Server.people.invite("ivy", "ivy@example.com", apartment_id(sam, "4A")))
    tab = flo.open_tab("/account")
    tab.click("Email me when I get a note or a reply")
    tab.reload()
    expect not tab.is_checked("Email me when I get a note or a reply")

    since = after_earlier_mail()
    _ = ann.send(note_to(["flo", "ivy"], :floor))
    expect mailed(since) == ["sam"]
  })
}

test "either kind of mail is given up after failing for three days" with scenarios {
  play(() => {
    Block { ann, bo, .. } = four_floors()
    id = ann.send(note_below())
    (since, outage) = (after_earlier_mail(), each(71h, 73h))
    set_peer("smtp", :down)
    bo.send(Server.replies.add(id, "It's wet."))
    _ = ann.send(aimed_note([], :office))
    wait(outage)

    set_peer("smtp", :ok)
    wait(1h)
    expect mailed(since) == if outage < 72h { ["ann", "sam"] } else { [] }
  })
}

test "if the relay's answer is lost, a reply's copies share a Message-ID, and a note's don't"
    with scenarios {
  play(() => {
    Block { ann, bo, .. } = four_floors()
    id = ann.send(note_below())
    (since, is_reply) = (after_earlier_mail(), each(true, false))
    set_peer("smtp", :drop)
    if is_reply {
      bo.send(Server.replies.add(id, "It's wet."))
    } else {
      _ = ann.send(aimed_note([], :office))
    }

    wait(1m)
    set_peer("smtp", :ok)
    wait(1h)
    copies = mailed(since).size
    expect copies > 1 and message_ids(since).size == if is_reply { 1 } else { copies }
  })
}
