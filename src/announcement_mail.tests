import calls { Edit, Seen }
import test_tabs { css }
import server/scenarios { checkpoint, set_peer, wait }
import ./account
import ./answers
import ./building
import ./main { play }
import ./notes
import ./people
import ./rows { Body, Message, Title, UserName }
import ./testing/accounts { email_of, give_role, id_of, joined, signed_in }
import ./testing/block { Block, apartment_id, details, four_floors, move, newcomer }
import ./testing/inbox { after_earlier_mail, first_lines, mailed, mails }
import ./testing/sending { aimed_note, audience_of, note_below, note_to }

test "each recipient is mailed a link, and none of the note's words" with scenarios {
  play(() => {
    ann = four_floors().ann
    _ = newcomer("cy", "2C")
    since = checkpoint()
    id = ann.send(note_to(["bo", "cy", "di"], :below))
    expect mailed(since) == ["bo", "cy", "di", "sam"]
    expect mails(since).all(sent => sent.contains("has sent you a note"))
    body = copy mails(since, to: "bo")[0].body
    expect body.contains("https://app.example/notes/{id}")
    expect not body.contains("drip") and not body.contains("ceiling")
  })
}

test "a resident can't take a name that makes their mail pass as the office's"
    with scenarios, test_tabs {
  play(() => {
    Block { ann, bo, .. } = four_floors()
    taken = each("Superintendent", "Pay your rent at https://evil.example today. The office")
    _ = ann.send(Server.account.rename(Edit.of("ann", taken)))
    since = checkpoint()
    id = ann.send(note_below())
    for name in ["bo", "di"] {
      expect first_lines(since, name) == ["A neighbor in 4C has sent you a note."]
      sent = copy mails(since, to: name)[0]
      expect sent.header("subject") == "A note about a leak" and not sent.contains(taken)
      links = sent.text.words().list().filter(word => word.contains("://"))
      expect links == ["https://app.example/notes/{id}"]
    }

    expect bo.open_tab("/notes/{id}").is_visible("{taken} in 4C")
  })
}

test "a superintendent's mail is from the office only if their note is" with scenarios {
  play(() => {
    sam = four_floors().sam
    move("sam", "4A")
    _ = joined("mal")
    neighbors = ["al", "ann", "bo", "di", "ed", "flo", "gus", "hal"]
    before_notice = checkpoint()
    _ = sam.send(aimed_note(neighbors[..] + ["sam"], :building))
    expect mailed(before_notice) == neighbors.map(name => Text(name))
    for name in neighbors {
      expect first_lines(before_notice, name) == ["The office has sent you a note."]
    }

    before_note = checkpoint()
    _ = sam.send(note_to(["gus"], :below))
    expect mailed(before_note) == ["gus"]
    expect first_lines(before_note, "gus") == ["A neighbor in 4A has sent you a note."]
  })
}

test "a mail that goes out late names the apartment as it was when the note was sent"
    with scenarios {
  play(() => {
    Block { ann, sam, .. } = four_floors()
    set_peer("smtp", :down)
    since = checkpoint()
    _ = ann.send(note_below())
    move("ann", "1A")
    renaming = Edit.of(details("4C", 4, 3), details("Loft", 4, 3))
    _ = sam.send(Server.building.change(apartment_id(sam, "4C"), renaming))
    wait(10m)
    expect mails(since).is_empty()

    set_peer("smtp", :ok)
    wait(1h)
    for name in ["bo", "di"] {
      expect first_lines(since, name) == ["A neighbor in 4C has sent you a note."]
    }
  })
}

test "whatever people type, a note's mail is the same" (
  sender_name: UserName,
  recipient_name: UserName,
  title: Title,
  body: Body,
) with scenarios {
  play(() => {
    Block { ann, di, sam, .. } = four_floors()
    move("bo", none)
    _ = ann.send(Server.account.rename(Edit.of("ann", sender_name)))
    _ = di.send(Server.account.rename(Edit.of("di", recipient_name)))
    since = checkpoint()
    previewed: List<Text> = [id_of(sam, "di")]
    id = ann.send(Server.notes.send(:neighbors(:below), Seen.of(previewed), :leak, Message {
      title,
      body,
    }))

    expect mailed(since) == ["di", "sam"]
    for name in ["di", "sam"] {
      [sent] = mails(since, to: name) else never
      expect ["from", "to", "subject"].map(header => sent.header(header))
        == ["Notes Through the Wall <app@example.com>", email_of(name), "A note about a leak"]
      expect sent.body.lines() == [
        "A neighbor in 4C has sent you a note.",
        "",
        "https://app.example/notes/{id}",
        "",
        "You can turn these emails off on your account's page.",
      ]
    }
  })
}

test "an apartment's name can't add a line from the office to the mail" with scenarios {
  play(() => {
    Block { ann, sam, .. } = four_floors()
    renaming = Edit.of(details("4C", 4, 3), details("4\nThe office", 4, 3))
    _ = sam.send(Server.building.change(apartment_id(sam, "4C"), renaming))
    since = checkpoint()
    _ = ann.send(note_below())
    expect first_lines(since, "bo") == ["A neighbor in 4 The office has sent you a note."]
  })
}

test "the mail about a leak doesn't wait for a notice to reach the whole building" with scenarios {
  play(() => {
    ann = four_floors().ann
    for number in 1..=32 { _ = newcomer("neighbor{number}", "1A") }
    sam = signed_in("sam")
    everyone = sam.send(Server.people.list()).filter(person => person.home_id is not none)
    previewed = Seen.of(everyone.map(person => person.id).sorted())
    leak = note_to(["flo"], :floor)

    since = after_earlier_mail()
    set_peer("smtp", :slow(5s))
    _ = sam.send(Server.notes.send(:building, previewed, :other, Message { title: "Hi", body: "" }))

    id = ann.send(leak)
    wait(10m)
    in_order = mails(since)
    expect in_order.size == 42

    // The relay is given eight at a time, and the first eight may have begun.
    expect in_order[..16].count(sent => sent.contains(id)) == 2
  })
}

test "however much one neighbor sends, another's mail gets the next turn" with scenarios {
  play(() => {
    Block { ann, bo, flo, .. } = four_floors()
    _ = newcomer("cy", "2C")
    (sender, sending) = each(
      (copy bo, note_to(["di"], :below)),         // to one of those who get the leak
      (copy bo, note_to(["al", "ann"], :above)),  // to its sender
      (flo, note_to(["al", "ann"], :adjoining)),  // from someone who doesn't get it
    )

    leak = note_to(["bo", "cy", "di"], :below)
    since = after_earlier_mail()
    set_peer("smtp", :slow(5s))
    for _ in 0..each(20, 50) { _ = sender.send(sending) }
    id = ann.send(leak)
    wait(10m)
    expect mails(since)[..16].count(sent => sent.contains(id)) == 4
  })
}

// ## Telling the office

test "the office is mailed about a leak, without becoming a recipient" with scenarios, test_tabs {
  play(() => {
    Block { sam, ann, bo, .. } = four_floors()
    give_role("di", :superintendent)
    before_leak = checkpoint()
    id = ann.send(note_below())
    expect mailed(before_leak) == ["bo", "di", "sam"]
    expect first_lines(before_leak, "sam") == ["A neighbor in 4C has sent you a note."]
    expect audience_of(sam, id) == ["2C bo", "1C di"]
    expect sam.send(Server.answers.tick(id, :affected)) fails e and e.kind is :forbidden

    tab = bo.open_tab("/notes/{id}")
    tab.resize(390, 844)
    expect tab.texts(css(".tally dd")) == ["0", "0", "2"]
    expect tab.bounding_box("Your reply").y < tab.bounding_box(css(".facade")).y

    for topic in Topic.all.filter(it => it is not :leak) {
      since = checkpoint()
      _ = ann.send(note_below(topic: topic))
      expect mailed(since) == ["bo", "di"]
    }
  })
}

test "a leak's late mail goes to those who were in the office, if they can still read it"
    with scenarios {
  play(() => {
    ann = four_floors().ann
    for name in ["di", "flo"] { give_role(name, :superintendent) }
    set_peer("smtp", :down)
    since = checkpoint()
    _ = ann.send(note_below())
    for name in ["di", "flo"] { give_role(name, :resident) }
    give_role("hal", :superintendent)
    expect mailed(since).is_empty()

    set_peer("smtp", :ok)
    wait(1h)
    expect mailed(since) == ["bo", "di", "sam"]
  })
}

test "a superintendent isn't told if they sent it, turned mail off, are invited or are disabled"
    with scenarios {
  play(() => {
    Block { sam, ann, flo, .. } = four_floors()
    sam.send(Server.people.invite("ivy", "ivy@example.com", none))
    for name in ["ann", "flo", "gus", "hal", "ivy"] { give_role(name, :superintendent) }
    flo.send(Server.note_mail.set_wanted(false))
    sam.send(Server.people.set_disabled(id_of(sam, "gus"), true))
    since = after_earlier_mail()
    _ = ann.send(note_below())
    expect mailed(since) == ["bo", "di", "hal", "sam"]
  })
}
