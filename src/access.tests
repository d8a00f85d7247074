import server/access_test { Customer }
import server/scenarios { anonymous }
import server/two_worlds
import ./account { joined, signed_in }
import ./building { lay_out }
import ./main { play }
import ./notes { note_to }
import ./people { id_of, invited }
import ./residents { resident }
import ./replies
import ./answers

// This fails if a user can see or change what's another's, or use what's only for staff. It finds
// each export by itself, so keep it when you replace the example. If the app is meant to share
// something, list that here.
test "each route keeps users apart" with scenarios {
  set_time_limit(5m)
  access_test.run(play_in_building, set_up_users, [
    :shared("/_calls/account/join"),
    :shared("/_calls/reset/*"),
    :shared_reply("/_calls/building/homes"),            // Residents see who lives where.
    :shared_input("/_calls/replies/remove", "number"),  // Every thread numbers its replies from 1.
  ])
}

// The test above lets a `:shared` route send anything. This one plays a scene twice, changing only
// a secret, and fails if any route then sends an outsider something different. Copy it for each
// thing that your app hides, such as a private title or a bid.
test "only a superintendent can tell what a resident's email address is" with scenarios {
  set_time_limit(5m)
  two_worlds.run(play, worlds => {
    (admin, (bo, _)) = (signed_in("admin"), invited("bo"))
    _ = worlds.secretly_either(
      owner: admin,
      outsiders: [bo, anonymous()],
      () => admin.post_call(Server.people.invite("Ann", "ann@example.com", none)),
      () => admin.post_call(Server.people.invite("Ann", "amy@example.com", none)),
    )
  })
}

// The layout is the same for everyone, so it's entered before either user comes.
fn play_in_building(scene: fn()) {
  play(() => {
    _ = lay_out()
    scene()
  })
}

// This is called for each of two users, on one server. Each has a floor of their own, and has
// swapped notes with the leaver, who lives next door.
fn set_up_users(name: Str) -> Customer {
  (signed_out, admin) = (joined("old-{name}"), signed_in("admin"))
  expect signed_out.post("/_calls/sign_out", "").status() == 204

  (home, next_door) = if name == access_test.names[0] { ("1A", "1B") } else { ("4D", "4E") }
  (user, leaver) = (resident(name, home), resident("left-{name}", next_door))
  id = user.send(note_to(["left-{name}"], :floor, "A note from {name}"))
  user.send(Server.replies.add(id, "A reply from {name}"))
  user.send(
    Server.answers.tick(leaver.send(note_to([name], :floor, "A note for {name}")), :affected)
  )

  Customer {
    people: [user],
    staff: [copy admin],  // They may see every user's data.
    staff_only: [
      "/_calls/people/*",
      "/_calls/residents/*",
      "/_calls/building/* except /_calls/building/homes",
    ],
    refused: [(signed_out, "/_calls/account/me")],
    leavers: [
      (leaver, admin.new_call(Server.people.set_disabled(id_of(admin, "left-{name}"), true))),
    ],
  }
}
