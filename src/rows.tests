test "a note that an earlier release saved keeps its route, its audience and its words" (
  route: RouteV1?,
  topic: Topic,
  audience: Audience,
  words: Message,
) {
  (sent, message) = (Moment.epoch() + 5s, Private("id", words))
  note = Note.upgrade(NoteV1 { sender_id: "ann", sent, topic, route, audience, message })
  expect note == Note { sender_id: "ann", sent, topic, route: note.route, audience, message }
  if route is some(RouteV1 { origin_id, origin, reach }) {
    expect note.route == :neighbors(Origin { id: origin_id, apartment: origin }, reach)
  } else {
    expect note.route is :building
  }
}
