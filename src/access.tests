import server/access_test { Customer }
import server/request_search
import server/scenarios { TestClient, anonymous }
import server/two_worlds
import ./account
import ./answers
import ./board
import ./building
import ./main { play }
import ./people
import ./replies
import ./testing/accounts { give_role, id_of, joined, signed_in }
import ./testing/block { details, lay_out, move, newcomer, resident }
import ./testing/sending { aimed_note, note_to }
import ./threads
import ./unread

// This fails if a user can see or change what's another's, or use what's only for a superintendent.
// It finds each export by itself.
test "each route keeps users apart" with scenarios {
  set_time_limit(5m)
  access_test.run(play_in_building, set_up_users, [
    :shared("/_calls/account/join"),
    :shared("/_calls/reset/*"),
    :shared_reply("/_calls/building/homes"),            // Residents see who lives where.
    :shared_input("/_calls/replies/remove", "number"),  // Every thread numbers its replies from 1.
  ])
}

// This sends thousands of generated requests, and fails if one panics or breaks a rule.
test "no request breaks a rule" (seed: request_search.Seed) with scenarios {
  set_time_limit(30m)
  request_search.run(play_in_building, seed, set_up_users)
}

// The next tests play a scene twice, changing only a secret, and fail if any route then sends an
// outsider something different. Ed writes the notes, since he has a neighbor of every kind.
test "nothing tells a diagonal neighbor, a housemate or a newcomer about a thread" with scenarios {
  set_time_limit(15m)
  two_worlds.run(play_in_building, worlds => {
    (ed, hal) = (resident("ed"), resident("hal"))
    (diagonal, housemate, latecomer) = (resident("di"), newcomer("cy", "2B"), resident("gus"))
    sending = note_to(["hal"], :adjoining)
    hidden = worlds.secretly(
      owner: ed,
      outsiders: [diagonal, housemate, latecomer, anonymous()],
      () => write_two_threads(ed, hal, sending),
    )

    move("gus", "1B")
    _ = diagonal.send(note_to(["hal", "gus"], :floor, "A ladder"))
    _ = housemate.send(note_to(["hal", "gus"], :below, "A piano"))
    _ = latecomer.send(note_to(["ed", "cy"], :above, "Hello"))
    for (name, client) in [("di", diagonal), ("cy", housemate), ("gus", latecomer)] {
      pry(client, name, hidden)
    }
  })
}

test "nothing tells someone with no apartment, across a gap or just moved out about a thread"
    with scenarios {
  set_time_limit(15m)
  two_worlds.run(play_in_building, worlds => {
    (ed, hal) = (resident("ed"), resident("hal"))

    // There's no 3B. The leaver got an earlier note from Ed, and so keeps that one.
    (stranger, across_gap, leaver) = (joined("cy"), resident("flo"), newcomer("ivy", "1B"))
    earlier_id = ed.send(note_to(["hal", "ivy"], :adjoining, "A party"))
    sending = note_to(["hal"], :adjoining)
    move("ivy", none)
    hidden = worlds.secretly(
      owner: ed,
      outsiders: [stranger, across_gap, leaver],
      () => write_two_threads(ed, hal, sending),
    )

    _ = across_gap.send(note_to(["ed", "hal"], :below, "A piano"))
    leaver.send(Server.replies.add(earlier_id, "Goodbye!"))
    for (name, client) in [("cy", stranger), ("flo", across_gap), ("ivy", leaver)] {
      pry(client, name, hidden)
    }
  })
}

test "nothing tells a housemate, a neighbor or a former superintendent about a note to the office"
    with scenarios {
  set_time_limit(15m)
  two_worlds.run(play_in_building, worlds => {
    (sam, ed) = (signed_in("sam"), resident("ed"))
    (housemate, neighbor, demoted) = (newcomer("cy", "2B"), resident("hal"), resident("bo"))
    give_role("bo", :superintendent)
    give_role("bo", :resident)
    sending = aimed_note([], :office)
    hidden = worlds.secretly(owner: ed, outsiders: [housemate, neighbor, demoted], () => {
      for is_settled in [true, false] {
        id = ed.send(sending)
        sam.send(Server.replies.add(id, "I'll come up."))
        ed.send(Server.unread.mark_read(id, 1))
        ed.send(Server.threads.set_settled(id, is_settled))
      }

      ed.post_call(Server.board.list(:sent, "", 1))
    })

    for (name, client) in [("cy", housemate), ("hal", neighbor), ("bo", demoted)] {
      _ = client.send(aimed_note([], :office, title: "A ladder"))
      pry(client, name, hidden)
    }
  })
}

// Each thread has a tick, a read mark, a reply and a removed reply. One is settled, and the other
// has been reopened. Returns the sender's board, which has their ids.
fn write_two_threads(
  sender: TestClient,
  recipient: TestClient,
  sending: calls.ExportCall<Text>,
) -> scenarios.Reply {
  for stays_settled in [true, false] {
    id = sender.send(sending)
    recipient.send(Server.answers.tick(id, :affected))
    recipient.send(Server.replies.add(id, "It's wet."))
    recipient.send(Server.replies.add(id, "It's your fault."))
    recipient.send(Server.replies.remove(id, 2))
    recipient.send(Server.unread.mark_read(id, 2))
    sender.send(Server.threads.set_settled(id, true))
    sender.send(Server.threads.set_settled(id, stays_settled))
  }

  sender.post_call(Server.board.list(:sent, "", 1))
}

// two_worlds changes one input at a time, so it might never pair a hidden note with the right
// reply or folder. This expects nothing itself, since two_worlds compares what comes back.
fn pry(outsider: TestClient, name: Str, hidden: scenarios.Reply) {
  for folder in board.Folder.all {
    for search in ["", "drip"] { _ = outsider.send(Server.board.list(folder, search, 1)) }
  }

  for id in [hidden.text_at("notes.0.id"), hidden.text_at("notes.1.id")] {
    _ = outsider.post_call(Server.threads.one(id))
    for call in [
      Server.replies.add(id, "Hello"),
      Server.replies.remove(id, 1),
      Server.replies.remove(id, 2),
      Server.answers.tick(id, :affected),
      Server.answers.tick(id, none),
      Server.threads.set_settled(id, true),
      Server.threads.set_settled(id, false),
      Server.unread.mark_read(id, 1),
    ] {
      _ = outsider.post_call(call)
    }
  }

  _ = outsider.send(Server.account.rename(calls.Edit.of(name, "hal")))  // the recipient's name
}

test "only a superintendent can tell what a resident's email address is" with scenarios {
  set_time_limit(5m)
  two_worlds.run(play_in_building, worlds => {
    (di, _, sam) = (resident("di"), resident("hal"), signed_in("sam"))
    _ = worlds.secretly_either(
      owner: sam,
      outsiders: [di, anonymous()],
      () => sam.post_call(Server.people.invite("Ann", "ann@example.com", none)),
      () => sam.post_call(Server.people.invite("Ann", "amy@example.com", none)),
    )

    _ = di.send(note_to(["hal"], :floor))
  })
}

test "someone with no apartment can't tell what's built or who moves in" with scenarios {
  set_time_limit(10m)
  two_worlds.run(play_in_building, worlds => {
    (sam, ed, leaver) = (signed_in("sam"), resident("ed"), resident("hal"))
    stranger = joined("cy")

    // The leaver keeps this note, whose diagram shows a resident the rest of the building too.
    id = ed.send(note_to(["hal"], :below))
    move("hal", none)
    _ = worlds.secretly(owner: ed, outsiders: [leaver, stranger], () => {
      move("ed", "1B")
      sam.post_call(Server.building.add(details("3B", 3, 2)))
    })

    _ = leaver.send(Server.threads.one(id))
    for (name, client) in [("hal", leaver), ("cy", stranger)] {
      _ = client.send(Server.account.rename(calls.Edit.of(name, "ed")))
    }
  })
}

// The layout is the same for everyone, so it's entered before either user comes.
fn play_in_building(scene: fn()) {
  play(() => {
    _ = lay_out()
    scene()
  })
}

// This is called for each of two users, on one server. Each has a floor of their own, and has
// swapped notes with the leaver, who lives next door.
fn set_up_users(name: Str) -> Customer {
  (signed_out, sam) = (joined("old-{name}"), signed_in("sam"))
  expect signed_out.post("/_calls/sign_out", "").status() == 204

  // The test copies these requests. The apartment goes again, since everyone would see it.
  cellar = details("Cellar", -1, 1)
  sam.send(Server.building.remove(sam.send(Server.building.add(cellar)), calls.Seen.of(cellar)))

  (home, next_door) = if name == access_test.names[0] { ("1A", "1B") } else { ("4A", "4B") }
  (user, leaver) = (newcomer(name, home), newcomer("left-{name}", next_door))
  id = user.send(note_to(["left-{name}"], :floor, "A note from {name}"))
  user.send(Server.replies.add(id, "A reply from {name}"))
  user.send(Server.replies.add(id, "A hasty reply from {name}"))
  user.send(Server.replies.remove(id, 2))
  _ = user.send(aimed_note([], :office, title: "A complaint from {name}"))
  user.send(
    Server.answers.tick(leaver.send(note_to([name], :floor, "A note for {name}")), :affected)
  )

  Customer {
    people: [user],
    staff: [copy sam],  // They may see every user's data.
    staff_only: [
      "/_calls/people/*",
      "/_calls/residents/*",
      "/_calls/building/* except /_calls/building/homes",
    ],
    refused: [(signed_out, "/_calls/account/me")],
    leavers: [(leaver, sam.new_call(Server.people.set_disabled(id_of(sam, "left-{name}"), true)))],
  }
}
