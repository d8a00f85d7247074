import server/scenarios { TestClient }
import ./main { play }
import ./notes { note_to }
import ./threads { Leak, start_leak }
import ./replies

fn titles(client: TestClient, folder: Folder, search: Str = "", page: Int = 1) -> List<Text> {
  client.send(Server.board.list(folder, search, page)).notes
    .map(it => Text(it.letter.message.title))
}

test "each person's board has just their notes, and a reply brings one to the top" with scenarios {
  play(() => {
    Leak { id, admin, ann, bo, di, outsider, .. } = start_leak()
    _ = bo.send(note_to(["di"], :below, "Piano"))
    expect titles(ann, :open) == ["A drip"] and titles(outsider, :open).is_empty()
    expect titles(di, :open) == ["Piano", "A drip"] and titles(admin, :open) == ["Piano", "A drip"]
    expect titles(bo, :sent) == ["Piano"] and titles(di, :sent).is_empty()

    di.send(Server.replies.add(id, "It's dry."))
    expect titles(bo, :open) == ["A drip", "Piano"]

    ann.send(Server.threads.set_settled(id, true))
    expect titles(bo, :open) == ["Piano"] and titles(bo, :settled) == ["A drip"]
  })
}

test "a search finds a note by its words or its sender, but never someone else's" with scenarios {
  play(() => {
    Leak { ann, bo, di, .. } = start_leak()
    _ = bo.send(note_to(["di"], :below, "Piano"))
    expect titles(di, :open, "PIANO") == ["Piano"] and titles(ann, :open, "piano").is_empty()
    expect titles(di, :open, "ceiling 3c") == ["A drip"]
  })
}

test "the second page starts where the first one ends" with scenarios {
  play(() => {
    Leak { ann, .. } = start_leak()
    for number in 1..=21 { _ = ann.send(note_to(["out"], :floor, "{number}")) }
    first = titles(ann, :open, page: -1)
    expect first.size == 20 and first[0] == "21" and first[19] == "2"
    expect titles(ann, :open, page: 2) == ["1", "A drip"]
    expect titles(ann, :open, page: 1_000_000) == ["1", "A drip"]
  })
}
