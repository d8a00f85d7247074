// Proves that a refusal gives nothing away. Nothing calls this code.
import calls { CallError }
import server/backend { Tx, User }
import ./access
import ./answers
import ./replies
import ./rows { Answer, ReplyText }
import ./state { State }
import ./threads
import ./unread

// Every export that takes a note's id, with its other arguments. Add a case for each new one.
pub type NoteCall =
  | open
  | reply(ReplyText)
  | remove_reply(number: Int)
  | tick(Answer?)
  | set_settled(Bool)
  | mark_read(shown: Int)

// Anyone who may not read a note gets one fixed refusal, as does everyone if there's no such note.
// So they can't tell from it that the note exists, or what has happened in its thread.
pub fn make_call(edit db: State, edit tx: Tx, user: User, id: Text, call: NoteCall) {
  claim if not access.is_reader(old db, user, id) {
    fails CallError(refusal)
      and identical(refusal, calls.not_found("That note doesn't exist, or wasn't sent to you."))
  }

  match call {
    :open => { _ = threads.one(user, db, id) }
    :reply(text) => replies.add(user, edit db, edit tx, id, text)
    :remove_reply(number) => replies.remove(user, edit db, id, number)
    :tick(answer) => answers.tick(user, edit db, id, answer)
    :set_settled(is_settled) => threads.set_settled(user, edit db, edit tx, id, is_settled)
    :mark_read(shown) => unread.mark_read(user, edit db, id, shown)
  }
}
