// What the server saves, and the rules that it follows. Rows are held in memory, and each change is
// synced to a log on disk before the reply is sent.
import unicode
import server/members
import server/private_rows { Private }
import server/saved_state
import server/store
import ./names { on_one_line }
import ./roles { Role }
import ./rows { Answer, Apartment, Note, Reply, UserName }
import ./rules

pub data ApartmentIndexes { place: store.Index<(Int, Int)>, name: store.Index<Text> }

pub ApartmentIndexes is store.Indexes<Text, Apartment> {
  fn add_keys(edit self, _id: Text, apartment: Apartment) {
    @place.add_unique((apartment.place.floor, apartment.place.position))
    @name.add_unique(unicode.name_key(apartment.name))
  }
}

pub data HomeIndexes { apartment: store.Index<Text> }

pub HomeIndexes is store.Indexes<Text, Text> {
  fn add_keys(edit self, _user_id: Text, apartment_id: Text) { @apartment.add(apartment_id) }
}

pub data NoteIndexes { reader: store.Index<Text> }

pub NoteIndexes is store.Indexes<Text, Note> {
  fn add_keys(edit self, _id: Text, note: Note) {
    claim every reader_id: Text {
      @reader.has(reader_id)
        == ((old @reader).has(reader_id)
          or reader_id == note.sender_id
          or note.audience.recipients.has(reader_id))
    }

    @reader.add(note.sender_id)
    for user_id, _ in note.audience.recipients { @reader.add(user_id) }
  }
}

pub type State {
  // By user id, as they were typed. Show these to others by `name_of`, and not email addresses.
  pub names: store.Table<Text, UserName> = store.Table(),

  // By user id. Someone who isn't here is mailed about notes and replies.
  pub wants_mail: store.Table<Text, Bool> = store.Table(),

  pub apartments: store.Table<Text, Apartment, store.InMemory, ApartmentIndexes> = store.Table(),

  // The id of each resident's apartment, by user id, so that nobody can live in two.
  pub homes: store.Table<Text, Text, store.InMemory, HomeIndexes> = store.Table(),
  pub notes: store.Table<Text, Note, store.InMemory, NoteIndexes> = store.Table(),

  // By note id, and then by a number that counts from 1 in each thread.
  pub replies: store.Table<(Text, Int), Reply> = store.Table(),

  // By note id and user id.
  pub answers: store.Table<(Text, Text), Private<Answer>> = store.Table(),

  // When each settled note was settled, by note id.
  pub settled: store.Table<Text, Moment> = store.Table(),

  // How many replies someone has read, by note id and user id, once they've opened the note.
  pub read_marks: store.Table<(Text, Text), Int> = store.Table(),
}

pub State is store.Tables

// A name is only missing once an invitation has been withdrawn.
pub fn State.name_of(self, user_id: Str) -> UserName {
  on_one_line(@names.get(user_id) else "A former resident")
}

pub fn State.home_of(self, user_id: Str) -> Apartment? { @apartments.get(try @homes.get(user_id)) }

pub const database = saved_state.Database<State>.new()

// Users sign in with an email address that they've shown is theirs. Their session is in a cookie.
pub const store_options: saved_state.Options = saved_state.Options {
  members: members.Options {
    token_transport: :cookie,
    names: :confirmed_emails,
    // This lets one superintendent remove another who has left.
    top_role: Role.superintendent.rank(),
  },
}

pub State is saved_state.Stored {
  keeps_members = true
  keeps_jobs = true
  staff_role = Role.superintendent.rank()  // The lowest rank for an export that takes `Staff`.

  // These run after every change, whichever mutation, job or sign-up made it. If a rule is broken,
  // nothing is saved.
  fn rules(before: State, after: State, edit tx: saved_state.Tx) {
    // A new table won't compile until it's listed here. Give it a rule too.
    State {
      names: _,
      wants_mail: _,
      apartments: _,
      homes: _,
      notes: _,
      replies: _,
      answers: _,
      settled: _,
      read_marks: _,
    } = after

    kept_names = tx.keeps_rule(
      "only a superintendent sets someone else's name",
      rules.names_are_own(before, after, tx),
    )
    proved require kept_names

    kept_building = tx.keeps_rule(
      "only a superintendent changes the apartments, or who lives in them",
      rules.superintendent_runs_building(before, after, tx),
    )
    proved require kept_building

    kept_senders = tx.keeps_rule(
      "a note is sent in its sender's name, from their home or their office",
      rules.notes_are_own(before, after, tx),
    )
    proved require kept_senders

    kept_picks = tx.keeps_rule(
      "a note about picked apartments records 1 to 20 of the building's, as they are",
      rules.picked_apartments_exist(before, after),
    )
    proved require kept_picks

    kept_reach = tx.keeps_rule(
      "a note goes to just those who live within its reach",
      rules.notes_follow_reach(before, after),
    )
    proved require kept_reach

    kept_notes = tx.keeps_rule(
      "a note's words and audience never change",
      rules.notes_never_change(before, after),
    )
    proved require kept_notes

    kept_replies = tx.keeps_rule(
      "only an open note's readers reply, each in their own name",
      rules.replies_are_from_readers(before, after, tx),
    )
    proved require kept_replies

    kept_wording = tx.keeps_rule(
      "a reply is never reworded, and only its author or a superintendent removes it",
      rules.replies_keep_their_words(before, after, tx),
    )
    proved require kept_wording

    kept_answers = tx.keeps_rule(
      "only an open note's recipients tick, each for their own home",
      rules.answers_are_from_recipients(before, after, tx),
    )
    proved require kept_answers

    kept_settling = tx.keeps_rule(
      "only its sender or a superintendent settles or reopens a note",
      rules.senders_settle(before, after, tx),
    )
    proved require kept_settling

    kept_marks = tx.keeps_rule(
      "nobody changes another's read marks or mail setting",
      rules.marks_are_own(before, after, tx),
    )
    proved require kept_marks
  }

  fn invariants(before: State, after: State, edit checks: saved_state.Checks) {
    kept_homes = checks.keeps_rule(
      "nobody lives in an apartment that doesn't exist",
      rules.homes_exist(before, after),
    )
    proved require kept_homes

    kept_near = checks.keeps_rule(
      "no note goes diagonally, back home or past the office, and an adjoining one goes one step",
      rules.notes_never_stray(before, after),
    )
    proved require kept_near

    kept_owners = checks.keeps_rule(
      "a note's words, replies and ticks can only be opened through that note",
      rules.private_parts_belong_to_their_note(before, after),
    )
    proved require kept_owners
  }
}
