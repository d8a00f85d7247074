// Reads the emails that a scene has sent. Each helper first waits for any that are on their way.
import server/scenarios { Checkpoint, OutgoingCall, checkpoint, wait }
import ./accounts { email_of }

// A checkpoint that leaves out the emails about what has happened so far.
pub fn after_earlier_mail() -> Checkpoint {
  wait(1m)
  checkpoint()
}

// The emails since then, in order, to everyone or to one person.
pub fn mails(since: Checkpoint, to: Str? = none) -> List<OutgoingCall> {
  wait(1m)
  if to is some(name) { return since.outgoing_calls("MAIL {email_of(name)}") }

  since.outgoing_calls("MAIL")
}

// Who has been mailed since then, with a name for each mail.
pub fn mailed(since: Checkpoint) -> List<Text> {
  mails(since).map(sent => Text(sent.header("to").cut('@').0)).sorted()
}

// The first line of each mail that they've been sent.
pub fn first_lines(since: Checkpoint, name: Str) -> List<Text> {
  mails(since, to: name).map(sent => Text(sent.body.lines()[0]))
}

pub fn message_ids(since: Checkpoint) -> Set<Text> {
  Set.of(mails(since).map(sent => sent.header("message-id")))
}
