// Reads the emails that a scene has sent.
import server/scenarios { Checkpoint, wait }

// Who has been mailed since then, with a name for each mail.
pub fn mailed(since: Checkpoint) -> List<Text> {
  wait(1m)
  since.outgoing_calls("MAIL").map(sent => Text(sent.header("to").cut('@').0)).sorted()
}

// The first line of each mail that they've been sent.
pub fn first_lines(since: Checkpoint, name: Str) -> List<Text> {
  since.outgoing_calls("MAIL {name}@").map(sent => Text(sent.body.lines()[0]))
}
