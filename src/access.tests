import server/access_test { Customer }
import server/request_search
import server/scenarios { anonymous }
import server/two_worlds
import ./account { joined, signed_in }
import ./building { details, lay_out }
import ./main { play }
import ./notes { note_to }
import ./people { id_of }
import ./residents { move, resident }
import ./replies
import ./answers
import ./board

// This fails if a user can see or change what's another's, or use what's only for a superintendent.
// It finds each export by itself.
test "each route keeps users apart" with scenarios {
  set_time_limit(5m)
  access_test.run(play_in_building, set_up_users, [
    :shared("/_calls/account/join"),
    :shared("/_calls/reset/*"),
    :shared_reply("/_calls/building/homes"),            // Residents see who lives where.
    :shared_input("/_calls/replies/remove", "number"),  // Every thread numbers its replies from 1.
  ])
}

// This sends thousands of generated requests, and fails if one panics or breaks a rule.
test "no request breaks a rule" (seed: request_search.Seed) with scenarios {
  set_time_limit(30m)
  request_search.run(play_in_building, seed, set_up_users)
}

// The next two play a scene twice, changing only a secret, and fail if any route then sends an
// outsider something different.
test "nothing tells anyone else about a note, its replies or its ticks" with scenarios {
  set_time_limit(5m)
  two_worlds.run(play_in_building, worlds => {
    (ann, bo) = (resident("ann", "2B"), resident("bo", "1B"))
    (diagonal, housemate, newcomer) =
      (resident("cy", "1A"), resident("di", "2B"), resident("ed", "4E"))
    sending = note_to(["bo"], :adjoining)
    _ = worlds.secretly(owner: ann, outsiders: [diagonal, housemate, newcomer, anonymous()], () => {
      id = ann.send(sending)
      bo.send(Server.answers.tick(id, :affected))
      bo.post_call(Server.replies.add(id, "It's wet."))
    })

    move("ed", "1B")
    _ = diagonal.send(note_to(["bo", "ed"], :floor, "A ladder"))
    _ = housemate.send(note_to(["bo", "ed"], :below, "A piano"))
    _ = newcomer.send(note_to(["ann", "di"], :above, "Hello"))
    for (name, client) in [("cy", diagonal), ("di", housemate), ("ed", newcomer)] {
      for folder in board.Folder.all { _ = client.send(Server.board.list(folder, "drip", 1)) }
      _ = client.send(Server.account.rename(calls.Edit.of(name, "bo")))
    }
  })
}

test "only a superintendent can tell what a resident's email address is" with scenarios {
  set_time_limit(5m)
  two_worlds.run(play_in_building, worlds => {
    (bo, _, admin) = (resident("bo", "1A"), resident("cy", "1B"), signed_in("admin"))
    _ = worlds.secretly_either(
      owner: admin,
      outsiders: [bo, anonymous()],
      () => admin.post_call(Server.people.invite("Ann", "ann@example.com", none)),
      () => admin.post_call(Server.people.invite("Ann", "amy@example.com", none)),
    )

    _ = bo.send(note_to(["cy"], :floor))
  })
}

// The layout is the same for everyone, so it's entered before either user comes.
fn play_in_building(scene: fn()) {
  play(() => {
    _ = lay_out()
    scene()
  })
}

// This is called for each of two users, on one server. Each has a floor of their own, and has
// swapped notes with the leaver, who lives next door.
fn set_up_users(name: Str) -> Customer {
  (signed_out, admin) = (joined("old-{name}"), signed_in("admin"))
  expect signed_out.post("/_calls/sign_out", "").status() == 204

  // The test copies these requests. The apartment goes again, since everyone would see it.
  cellar = details("Cellar", -1, 1)
  admin.send(Server.building.remove(admin.send(Server.building.add(cellar)), calls.Seen.of(cellar)))

  (home, next_door) = if name == access_test.names[0] { ("1A", "1B") } else { ("4D", "4E") }
  (user, leaver) = (resident(name, home), resident("left-{name}", next_door))
  id = user.send(note_to(["left-{name}"], :floor, "A note from {name}"))
  user.send(Server.replies.add(id, "A reply from {name}"))
  user.send(
    Server.answers.tick(leaver.send(note_to([name], :floor, "A note for {name}")), :affected)
  )

  Customer {
    people: [user],
    staff: [copy admin],  // They may see every user's data.
    staff_only: [
      "/_calls/people/*",
      "/_calls/residents/*",
      "/_calls/building/* except /_calls/building/homes",
    ],
    refused: [(signed_out, "/_calls/account/me")],
    leavers: [
      (leaver, admin.new_call(Server.people.set_disabled(id_of(admin, "left-{name}"), true))),
    ],
  }
}
