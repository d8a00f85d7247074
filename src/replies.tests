import calls { Edit }
import tasks
import test_tabs { css }
import server/scenarios { becomes_true }
import ./building
import ./main { play }
import ./testing/accounts { give_role }
import ./testing/block {
  Block, apartment_id, details, four_floors, lay_out, move, newcomer, resident,
}
import ./testing/sending { about, aimed_note, note_below, note_to }
import ./threads

test "replies appear in order, each with where its author lived" with scenarios, test_tabs {
  play(() => {
    Block { ann, bo, di, sam, .. } = four_floors()
    id = ann.send(note_below())
    tab = bo.open_tab("/notes/{id}")
    expect tab.is_visible("No replies yet")
    tab.type("Your reply", " ")
    tab.click("Reply")
    expect tab.is_visible("Enter a reply of up to 2,000 characters.")
    tab.type("Your reply", "It's wet.")
    tab.click("Reply")
    expect tab.value("Your reply") == ""

    move("di", "1A")
    di.send(Server.replies.add(id, "It was dry."))
    ann.send(Server.replies.add(ann.send(note_to(["flo"], :floor)), "This is another thread."))
    ann.send(Server.replies.add(id, "Sorry!"))
    sam.send(Server.replies.add(id, "On my way."))
    expect becomes_true(15s, () => tab.is_visible("4 replies"))
    expect tab.texts(css(".replies .written"))
      == ["It's wet.", "It was dry.", "Sorry!", "On my way."]
    expect tab.texts(css(".byline > b")) == ["bo", "di", "ann", "sam"]
    expect tab.texts(css(".byline > .badge")) == ["2C", "1C", "4C", "Office"]
  })
}

test "a reply is marked with where its author lived when the note was sent, whatever happens next"
    with scenarios, test_tabs {
  play(() => {
    Block { ann, bo, di, sam, .. } = four_floors()
    id = ann.send(note_below())
    (name, author, home) = each(("ann", ann, details("4C", 4, 3)), ("di", di, details("1C", 1, 3)))
    move(name, "1A")
    author.send(Server.replies.add(id, "I've moved."))
    tab = bo.open_tab("/notes/{id}")
    expect tab.texts(css(".byline > .badge")) == [home.name]

    move(name, none)
    author.send(Server.replies.add(id, "I've left."))
    tab.reload()
    expect tab.texts(css(".byline > .badge")) == [home.name, home.name]

    renaming = Edit.of(home, details("Loft", 5, 1))
    _ = sam.send(Server.building.change(apartment_id(sam, home.name), renaming))
    tab.reload()
    expect tab.texts(css(".byline > .badge")) == [home.name, home.name]
  })
}

test "the office's own replies are marked as they are on a notice to the whole building"
    with scenarios {
  play(() => {
    sam = four_floors().sam
    move("sam", "2A")
    everyone: List<Str> = ["al", "ann", "bo", "di", "ed", "flo", "gus", "hal", "sam"]
    for (sending, mark) in [
      (aimed_note(everyone, :building), "2A"),
      (aimed_note(["ed", "bo", "sam"], about(["2B"], :floor)), "2A"),
      (aimed_note(["ed"], about(["2B"], none)), "Office"),
    ] {
      id = sam.send(sending)
      sam.send(Server.replies.add(id, "It's back on."))
      expect sam.send(Server.threads.one(id)).replies[0].from == mark
    }
  })
}

test "a note from the office and its sender's replies stay the office's after a demotion"
    with scenarios, test_tabs {
  play(() => {
    Block { sam, ed, hal, .. } = four_floors()
    give_role("hal", :superintendent)
    id = hal.send(aimed_note(["ed"], :picked([apartment_id(sam, "2B")], none)))
    give_role("hal", :resident)
    hal.send(Server.replies.add(id, "It's back on."))
    tab = ed.open_tab("/notes/{id}")
    expect tab.is_visible("hal in the office") and tab.texts(css(".byline > .badge")) == ["Office"]
  })
}

const readers = "The sender, the superintendent and everyone who got this note can read your reply, even if they move out."

test "the reply box says who will read a reply, at a desk and on a phone"
    with scenarios, test_tabs {
  play(() => {
    Block { ann, bo, .. } = four_floors()
    id = ann.send(note_below())
    tab = bo.open_tab("/notes/{id}")
    for width in [1280, 390] {
      tab.resize(width, 800)
      (box, words) = (tab.bounding_box("Your reply"), tab.bounding_box(css("small", text: readers)))
      expect tab.is_visible(readers) and 0.0 <= words.y - (box.y + box.height) < 20.0
      expect words.x == box.x and words.x + words.width <= F64(width)
    }

    ann.send(Server.threads.set_settled(id, true))
    expect becomes_true(15s, () => not tab.is_visible("Your reply"))
    expect not tab.is_visible(readers)
  })
}

test "everyone whom the reply box names is told so, and does read the reply"
    with scenarios, test_tabs {
  play(() => {
    Block { ann, bo, di, sam, .. } = four_floors()
    cy = newcomer("cy", "2C")
    id = ann.send(note_to(["bo", "cy", "di"], :below))
    move("di", none)
    bo.send(Server.replies.add(id, "It's wet."))
    for client in [ann, sam, cy, di] {
      tab = client.open_tab("/notes/{id}")
      expect tab.texts(css(".replies .written")) == ["It's wet."] and tab.is_visible(readers)
    }
  })
}

test "someone who can't read a note can't reply to it" with scenarios {
  play(() => {
    Block { ann, flo, .. } = four_floors()
    id = ann.send(note_below())
    expect flo.send(Server.replies.add(id, "Hello")) fails e and e.kind is :not_found
  })
}

test "only its author or the superintendent removes a reply" with scenarios, test_tabs {
  play(() => {
    Block { ann, bo, flo, sam, .. } = four_floors()
    cy = newcomer("cy", "2C")
    id = ann.send(note_to(["bo", "cy", "di"], :below))
    for client in [copy ann, bo, cy] { client.send(Server.replies.add(id, "Rude")) }
    tab = ann.open_tab("/notes/{id}")
    expect not tab.is_visible("Remove reply 2")
    expect ann.send(Server.replies.remove(id, 2)) fails e and e.kind is :forbidden
    expect flo.send(Server.replies.remove(id, 2)) fails e and e.kind is :not_found

    sam.send(Server.replies.remove(id, 3))
    tab.click("Remove reply 1")
    tab.click("Remove")
    removed = "This reply was removed."
    expect tab.texts(css(".replies .written")) == [removed, "Rude", removed]
  })
}

test "replies that are sent at the same moment are all kept" with scenarios {
  play(() => {
    (_, ann, bo, di) = (lay_out(), resident("ann"), resident("bo"), resident("di"))
    cy = newcomer("cy", "2C")
    id = ann.send(note_to(["bo", "cy", "di"], :below))
    authors = [bo, cy, di]
    simulate(only: [], () => {
      _ = tasks.map_index(3, i => authors[i].post_call(Server.replies.add(id, "Me too")))
      expect ann.send(Server.threads.one(id)).replies.map(it => it.author).sorted()
        == ["bo", "cy", "di"]
    })
  })
}

test "a reply is saved once, even if the server crashes or its disk fails" with scenarios {
  play(() => {
    (_, ann, bo, _) = (lay_out(), resident("ann"), resident("bo"), resident("di"))
    id = ann.send(note_below())
    same_call = bo.with_header("idempotency-key", "first-reply")
    _ = simulate(() => same_call.post_call(Server.replies.add(id, "It's wet.")))
    same_call.send(Server.replies.add(id, "It's wet."))
    expect ann.send(Server.threads.one(id)).replies.size == 1
  })
}
