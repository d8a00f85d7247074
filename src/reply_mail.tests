import calls { Edit }
import tasks
import test_tabs
import server/private_rows { Private }
import server/scenarios { Checkpoint, TestClient, checkpoint, kill, set_peer, start, wait }
import ./account
import ./answers
import ./board
import ./main { play }
import ./people
import ./replies
import ./rows { Reply, ReplyText, Title, UserName }
import ./testing/accounts { give_role, id_of }
import ./testing/block { Block, four_floors, lay_out, move, newcomer, resident }
import ./testing/inbox { after_earlier_mail, mailed, mails, message_ids }
import ./testing/sending { aimed_note, note_below, note_to }
import ./threads

fn subjects(since: Checkpoint) -> List<Text> { mails(since).map(sent => sent.header("subject")) }

// They open the note, reply and leave. Returns who is mailed about that.
fn reply(author: TestClient, id: Str) -> List<Text> {
  (since, tab) = (after_earlier_mail(), author.open_tab("/notes/{id}"))
  tab.type("Your reply", "Can I come in at three?")
  tab.click("Reply")
  expect tab.value("Your reply") == ""
  tab.close()
  mailed(since)
}

test "whatever people type, a reply's mail is the same" (
  sender_name: UserName,
  author_name: UserName,
  title: Title,
  text: ReplyText,
) with scenarios {
  play(() => {
    Block { ann, bo, .. } = four_floors()
    sending = note_below(title: title)
    _ = ann.send(Server.account.rename(Edit.of("ann", sender_name)))
    _ = bo.send(Server.account.rename(Edit.of("bo", author_name)))
    id = ann.send(sending)
    since = after_earlier_mail()
    bo.send(Server.replies.add(id, text))
    expect mailed(since) == ["ann"]

    [sent] = mails(since) else never
    expect ["from", "to", "subject"].map(name => sent.header(name))
      == ["Notes Through the Wall <app@example.com>", "ann@example.com", "Re: A note about a leak"]
    expect sent.body.lines() == [
      "There's a new reply to a note that you sent or replied to.",
      "",
      "https://app.example/notes/{id}",
      "",
      "You can turn these emails off on your account's page.",
    ]
  })
}

test "whoever already has an unread reply is left out, until they open the note"
    with scenarios, test_tabs {
  play(() => {
    Block { sam, ann, bo, di, .. } = four_floors()
    id = ann.send(note_below())
    expect reply(bo, id) == ["ann"]
    expect reply(di, id) == ["bo"]
    ann.open_tab("/notes/{id}").close()
    expect reply(sam, id) == ["ann", "di"]
  })
}

test "someone who has the note on their screen is mailed about every reply"
    with scenarios, test_tabs {
  play(() => {
    Block { ann, bo, .. } = four_floors()
    id = ann.send(note_below())
    (_, since) = (ann.open_tab("/notes/{id}"), after_earlier_mail())
    for _ in 0..3 {
      bo.send(Server.replies.add(id, "Plaster is falling"))
      wait(1m)
    }

    expect mailed(since) == ["ann", "ann", "ann"]
  })
}

test "a resident and the office are mailed about each other's replies" with scenarios, test_tabs {
  play(() => {
    Block { sam, ann, .. } = four_floors()
    id = ann.send(aimed_note([], :office, topic: :noise))
    since = after_earlier_mail()
    expect reply(sam, id) == ["ann"]
    expect reply(ann, id) == ["sam"]
    expect reply(sam, id) == ["ann"]
    expect reply(sam, id).is_empty()
    expect subjects(since) == List.filled(3, "Re: A note about noise")
  })
}

test "replies to a notice are mailed to those who wrote, and not to the whole building"
    with scenarios, test_tabs {
  play(() => {
    Block { sam, ed, flo, gus, .. } = four_floors()
    everyone = ["al", "ann", "bo", "di", "ed", "flo", "gus", "hal"]
    id = sam.send(aimed_note(everyone, :building, topic: :other))
    since = after_earlier_mail()
    for author in [gus, ed, flo] { _ = reply(author, id) }
    expect mailed(since) == ["ed", "gus", "sam"]
    expect subjects(since) == List.filled(3, "Re: A note for you")
  })
}

test "a removed reply doesn't hide an unread one before it, and other threads don't count"
    with scenarios, test_tabs {
  play(() => {
    Block { sam, ann, bo, di, .. } = four_floors()
    (id, other_id) = (ann.send(note_below()), ann.send(note_below(topic: :party)))
    expect reply(bo, id) == ["ann"]
    expect reply(di, id) == ["bo"]
    di.send(Server.replies.remove(id, 2))
    expect reply(sam, id) == ["bo", "di"]
    expect reply(sam, other_id) == ["ann"]
  })
}

test "an earlier reply counts, though it's been removed and its author has moved out"
    with scenarios, test_tabs {
  play(() => {
    Block { ann, bo, di, .. } = four_floors()
    id = ann.send(note_below(topic: :party))
    expect reply(bo, id) == ["ann"]
    bo.send(Server.replies.remove(id, 1))
    move("bo", none)
    expect reply(di, id) == ["ann", "bo"]
  })
}

test "the switch covers replies, and ticks, settling and reopening mail nobody"
    with scenarios, test_tabs {
  play(() => {
    Block { ann, bo, di, .. } = four_floors()
    tab = ann.open_tab("/account")
    tab.click("Email me when I get a note or a reply")
    id = ann.send(note_below(topic: :drilling))
    since = after_earlier_mail()
    expect reply(bo, id).is_empty()

    tab.click("Email me when I get a note or a reply")
    tab.visit("/notes/{id}")
    tab.click("Mark as settled")
    expect di.send(Server.replies.add(id, "Wait")) fails e and e.kind is :forbidden
    tab.click("Reopen")
    tab.close()
    di.send(Server.answers.tick(id, :affected))
    expect mailed(since).is_empty()
    expect reply(di, id) == ["ann", "bo"]
  })
}

test "a reply's mail waits for the relay, whatever happens to the reply or the server"
    with scenarios, test_tabs {
  play(() => {
    Block { ann, bo, .. } = four_floors()
    id = ann.send(note_below())
    since = after_earlier_mail()
    set_peer("smtp", :down)
    expect reply(bo, id).is_empty()
    if each(false, true) { bo.send(Server.replies.remove(id, 1)) }
    tab = ann.open_tab("/notes/{id}")
    tab.click("Mark as settled")
    tab.close()
    kill()
    start([])

    set_peer("smtp", :ok)
    wait(1h)
    expect mailed(since) == ["ann"]
  })
}

test "someone who has replied isn't mailed once they can't read the note"
    with scenarios, test_tabs {
  play(() => {
    Block { sam, ann, bo, di, flo, gus, .. } = four_floors()
    for name in ["ann", "di", "flo", "gus"] { give_role(name, :superintendent) }
    id = ann.send(note_below())
    for author in [di, flo, gus] { _ = reply(author, id) }
    for reader in [ann, di, flo] { reader.open_tab("/notes/{id}").close() }

    // Gus is demoted before the reply, and the rest while its mails wait.
    give_role("gus", :resident)
    set_peer("smtp", :down)
    since = checkpoint()
    expect reply(bo, id).is_empty()
    for name in ["ann", "di", "flo"] { give_role(name, :resident) }
    set_peer("smtp", :ok)
    wait(1h)
    expect mailed(since) == ["ann", "di"]
  })
}

test "a disabled account isn't mailed about a reply" with scenarios, test_tabs {
  play(() => {
    Block { sam, ann, bo, di, .. } = four_floors()
    id = ann.send(note_below())
    expect reply(bo, id) == ["ann"]
    sam.send(Server.people.set_disabled(id_of(sam, "ann"), true))
    expect reply(di, id) == ["bo"]
  })
}

// Every other person has an unread reply, beyond a long run of removed ones. Going over the thread
// for each of them would take over 100 million steps.
test "a thread in which the largest building has replied" {
  var db = State {}
  homes = 160 * 99
  for number in 1..=homes {
    text: Private<ReplyText>? = if number == homes - 1 { Private("id", "Noted") } else { none }
    db.replies.insert(("id", number), Reply { author_id: "{number}", sent: Moment.epoch(), text })
    db.read_marks.put(("id", "{number}"), if number % 2 == 0 { homes } else { 0 })
  }

  found = people_to_tell(db, "id", "2")
  for number in 1..=homes {
    expect found.has("{number}") == (number != 2 and (number % 2 == 0 or number == homes - 1))
  }
}

// ## Against a plain model

type Person = ann | bo | di | sam
type Step = write(Person) | open(Person) | remove(u8) | flip_switch(Person)
type Steps = List<Step> where it.size <= 16
data ModelReply { author: Person, is_removed: Bool = false, seen_by: List<Person> }

// Here people may reply without opening the note, as they do from a tab that's behind.
test "who is mailed agrees with a plain model, and with the board" (steps: Steps) with scenarios {
  set_time_limit(5m)
  play(() => {
    Block { ann, bo, di, sam, .. } = four_floors()
    id = ann.send(note_below())
    wait(1m)
    clients = [ann, bo, di, sam]
    var model = List<ModelReply>(), is_off = [false; 4]
    for step in steps + Person.all.map(person => Step.write(person)) {
      since = checkpoint()
      var expected = List<Text>()
      match step {
        :write(author) => {
          for person in Person.all {
            has_unread = model.any(it => not it.is_removed and not it.seen_by.has(person))
            [card] = clients[Int(person)].send(Server.board.list(:open, "", 1)).notes else never
            expect has_unread == (card.unread.replies > 0)
            is_in = person is :ann or model.any(it => it.author == person)
            if is_in and person != author and not has_unread and not is_off[Int(person)] {
              expected.push(person.name)
            }
          }

          clients[Int(author)].send(Server.replies.add(id, "Noted"))
          model.push(ModelReply { author, seen_by: [author] })
        }
        :open(person) => {
          clients[Int(person)].send(Server.unread.mark_read(id, model.size))
          for edit it in model { it.seen_by.push(person) }
        }
        :remove(which) => if not model.is_empty() {
          at = Int(which) % model.size
          sam.send(Server.replies.remove(id, at + 1))
          model[at].is_removed = true
        }
        :flip_switch(person) => {
          clients[Int(person)].send(Server.note_mail.set_wanted(is_off[Int(person)]))
          is_off[Int(person)] = not is_off[Int(person)]
        }
      }

      expect mailed(since) == expected
    }
  })
}

// ## Races, failures and backlogs

test "replies that are sent at the same moment mail each person once" with scenarios {
  play(() => {
    (_, ann, bo, di) = (lay_out(), resident("ann"), resident("bo"), resident("di"))
    cy = newcomer("cy", "2C")
    id = ann.send(note_to(["bo", "cy", "di"], :below))
    wait(1m)
    authors = [bo, cy, di]
    simulate(only: [], () => {
      since = checkpoint()
      _ = tasks.map_index(3, i => authors[i].post_call(Server.replies.add(id, "Me too")))

      // Whoever came second hadn't read the first.
      first = copy ann.send(Server.threads.one(id)).replies[0].author
      expect mailed(since) == ["ann", first]
    })
  })
}

// A relay can't be asked whether it took a mail, so a crash just then sends a second copy. That has
// the first one's id, by which a mailbox drops it.
test "a reply has one mail, even if the server crashes or the call is repeated" with scenarios {
  set_time_limit(5m)
  play(() => {
    (_, ann, bo, _) = (lay_out(), resident("ann"), resident("bo"), resident("di"))
    id = ann.send(note_below())
    (since, same_call) = (after_earlier_mail(), bo.with_header("idempotency-key", "first-reply"))
    simulate(() => {
      _ = same_call.post_call(Server.replies.add(id, "It's wet."))
      wait(5s)
    })

    same_call.send(Server.replies.add(id, "It's wet."))
    wait(15m)
    expect Set.of(mailed(since)) == Set.of([Text("ann")]) and message_ids(since).size == 1

    ann.send(Server.unread.mark_read(id, 1))
    bo.send(Server.replies.add(id, "It's wetter."))
    expect message_ids(since).size == 2
  })
}

test "one neighbor's replies hold up neither their own note's mail nor another's reply"
    with scenarios {
  play(() => {
    Block { ann, bo, di, .. } = four_floors()
    (busy_id, quiet_id, leak) =
      (ann.send(note_below()), ann.send(note_below()), note_to(["di"], :below))
    since = after_earlier_mail()
    set_peer("smtp", :slow(5s))
    for number in 1..=40 {
      bo.send(Server.replies.add(busy_id, "And another thing"))
      ann.send(Server.unread.mark_read(busy_id, number))
    }

    leak_id = bo.send(leak)
    di.send(Server.replies.add(quiet_id, "It's wet."))
    wait(10m)
    in_order = mails(since)
    expect in_order.size == 43

    // Each queue gives the relay eight at a time, and the first eight may have begun.
    expect in_order[..18].count(sent => sent.contains(leak_id)) == 2
    expect in_order[..18].count(sent => sent.contains(quiet_id)) == 1
  })
}
