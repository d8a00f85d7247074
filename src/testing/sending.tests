// Sends notes in a scene, and asks who has them.
import calls { Seen }
import server/scenarios { TestClient }
import ../../share/aim { Aim }
import ../../share/reach { Reach }
import ../../share/topics { Topic }
import ../board { Folder }
import ../notes
import ../rows { Message }
import ../threads
import ./accounts { id_of, signed_in }
import ./block { apartment_id }

// The call that sends a note, from someone whose diagram showed the people named in `to`.
pub fn aimed_note(
  to: [Str],
  aim: Aim,
  title: Str = "A drip",
  topic: Topic = :leak,
) -> calls.ExportCall<Text> {
  sam = signed_in("sam")
  previewed = Seen.of(to.map(name => id_of(sam, name)).sorted())
  Server.notes.send(aim, previewed, topic, Message { title, body: "Is your ceiling dry?" })
}

pub fn note_to(to: [Str], reach: Reach, title: Str = "A drip") -> calls.ExportCall<Text> {
  aimed_note(to, :neighbors(reach), title: title)
}

// Ann's note to everything below her, in `four_floors`.
pub fn note_below(title: Str = "A drip", topic: Topic = :leak) -> calls.ExportCall<Text> {
  aimed_note(["bo", "di"], :neighbors(:below), title: title, topic: topic)
}

pub fn about(names: [Str], reach: Reach?) -> Aim {
  sam = signed_in("sam")
  :picked(names.map(name => apartment_id(sam, name)), reach)
}

// Each line is a recipient's apartment and name.
pub fn audience_of(reader: TestClient, id: Str) -> List<Text> {
  reader.send(Server.threads.one(id)).recipients.map(it => Text("{it.apartment} {it.name}"))
}

pub fn is_hidden_from(client: TestClient, id: Str) -> Bool {
  client.send(Server.threads.one(id)) fails e and e.kind is :not_found
}

pub fn titles(client: TestClient, folder: Folder, search: Str = "", page: Int = 1) -> List<Text> {
  client.send(Server.board.list(folder, search, page)).notes
    .map(it => Text(it.letter.message.title))
}
