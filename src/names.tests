import calls { Edit }
import server/scenarios { checkpoint, last_as_reply }
import ./account
import ./board
import ./building
import ./main { play }
import ./people
import ./replies
import ./state { State }
import ./testing/block { Block, four_floors }
import ./testing/inbox { mails }
import ./testing/sending { note_below, note_to }
import ./threads

// Every character that Unicode says is a control, ends a line or sets the direction of text.
fn layout_characters() -> Text {
  var found = ""
  for property in ["Control", "Line_Separator", "Paragraph_Separator", "Bidi_Control"] {
    for range in (unicode.property_ranges(property) else never).chunks(2) {
      for code in range[0]..=range[1] { found.push_char(Char(code)) }
    }
  }

  found
}

test "nothing in a name can rearrange the text around it, wherever it's shown" with scenarios {
  play(() => {
    Block { ann, flo, sam, .. } = four_floors()
    _ = ann.send(note_below())
    _ = ann.send(Server.account.rename(Edit.of("ann", "Ann{layout_characters()}Lee")))
    since = checkpoint()
    id = ann.send(note_to(["flo"], :floor))
    ann.send(Server.replies.add(id, "Sorry!"))
    answer_id = flo.send(note_to(["al", "ann"], :floor))

    mail = last_as_reply(mails(since, to: "flo")).body
    expect mail.starts_with(
      "A neighbor in 4C has sent you a note.\n\nhttps://app.example/notes/{id}\n"
    )
    note = flo.send(Server.threads.one(id))
    expect note.letter.from == "Ann Lee in 4C" and note.replies[0].author == "Ann Lee"
    expect note.windows.any(window => window.residents == ["Ann Lee"])
    expect flo.send(Server.threads.one(answer_id)).recipients.map(it => it.name)
      == ["Ann Lee", "al"]
    expect flo.send(Server.board.list(:open, "", 1)).notes[1].letter.from == "Ann Lee in 4C"
    homes = flo.send(Server.building.homes())
    expect homes.any(home => home.residents.any(resident => resident.name == "Ann Lee"))
    expect sam.send(Server.people.list()).any(person => person.name == "Ann Lee")
  })
}

test "a sender's name can't turn their apartment's name around" with scenarios {
  play(() => {
    Block { ann, bo, .. } = four_floors()
    id = ann.send(note_below())
    _ = ann.send(Server.account.rename(Edit.of("ann", "The office\u{2003}\u{2003}\u{202e}")))
    expect bo.send(Server.threads.one(id)).letter.from == "The office in 4C"
  })
}

fn shown_as(name: UserName) -> Text {
  var db = State {}
  db.names.put("id", name)
  db.name_of("id")
}

test "whatever name is saved, it's shown without those characters" (start: Text, end: Text) {
  unwanted = layout_characters()
  for character in unwanted.chars {
    name = UserName.of("{start.first_bytes(40)}{character}{end.first_bytes(40)}") else continue
    for shown in shown_as(name).chars { expect not unwanted.contains("{shown}") }
  }
}

// Persian needs the invisible non-joiner, and many emoji need the joiner.
test "a real name is shown as it was typed" {
  name = each("Zoë O'Neil-Díaz", "דנה לוי", "علی\u{200c}رضا", "山田 太郎", "Kim 👩\u{200d}🚒")
  expect shown_as(name) == name
}
