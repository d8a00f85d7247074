// The first screen, which lists someone's notes beside a drawing of the building.
import icons { Icon }
import extra/data_table/pagination { Pagination }
import widgets/tabs
import ../../src/account { Me }
import ../../src/board { Folder, Search }
import ../../src/building
import ../../src/people
import ./directory { Directory }
import ./layout { NoApartment, Shell }
import ./note_card { NoteCard }

view BoardScreen(
  edit folder: Folder = :open,
  edit search: Search = "",
  edit page: Int = 1,
) at "/" in Shell {
  live me = await Server.account.me()
  live homes = await Server.building.homes()
  live found = await Server.board.list(@folder, @search, @page)

  <Heading me={@me}/>
  <div class="beside-diagram">
    <div class="stack">
      <div class="board-tools">
        <tabs.Tabs
          id="folders"
          aria-label="Folders"
          items={Folder.all}
          selected={@folder}
          on.select={(@folder, @page) = (value, 1)}
        >
          view label(tab) { {folder_name(tab)} }
        </tabs.Tabs>
        <input
          type="search"
          aria-label="Search"
          placeholder="Search"
          maxlength="100"
          value={edit @search}
          on.input={@page = 1}
        />
      </div>
      <tabs.Panel id="folders">
        <ul class="note-cards">
          for note in @found.notes { <NoteCard note={note}/> }
        </ul>
        if @found.notes.is_empty() {
          <p class="empty">{empty_message(@folder, not @search.is_blank())}</p>
        }
      </tabs.Panel>
      if @found.page_count > 1 {
        <Pagination page={@found.page} page_count={@found.page_count} on.change={@page = value}/>
      }
    </div>
    <Directory homes={@homes} me={@me}/>
  </div>
}

view Heading(me: Me) {
  <header>
    <h1>
      if me.is_superintendent { "The building's notes" } else { "Your notes" }
    </h1>
    if me.may_write {
      <a class="button primary" href="/write"><Icon name={icons.pen_line}/>"Write a note"</a>
    }
  </header>
  if not me.may_write { <NoApartment/> }
  if me.is_superintendent { <Newcomers/> }
}

view Newcomers() {
  live everyone = Server.people.list()
  live waiting = (@everyone else []).count(person => person.is_waiting)

  if @waiting > 0 {
    <p class="alert warning">
      <span>
        "{@waiting.with_noun("person has", "people have")} no apartment, and won't get any notes. "
        <a href="/people">"Assign apartments"</a>
      </span>
    </p>
  }
}

table folder_name(folder: Folder) -> Str {
  :open    => "Open"
  :sent    => "Sent by you"
  :settled => "Settled"
}

table empty_message(folder: Folder, is_searching: Bool) -> Str {
  _        | true  => "No note in this folder matches."
  :open    | false => "All is quiet. New notes will show up here."
  :sent    | false => "You haven't sent a note yet."
  :settled | false => "A note moves here once it's marked as settled."
}
