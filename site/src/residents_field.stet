// The list of who lives in an apartment, where the superintendent moves people in and out.
import avatar { Avatar }
import text_search
import widgets/combobox
import ../../src/building { Home }
import ../../src/people
import ../../src/residents

pub view ResidentsField(home: Home) {
  live everyone = Server.people.list()
  var typed = ""

  // Those who have no apartment are the likeliest to be wanted, so they come first.
  live candidates = (@everyone else [])
    .filter(person => not person.is_disabled and person.home_id != home.id)
    .filter(person => text_search.contains("{person.name} {person.email}", @typed))
    .sorted_by(person => (person.home_id is not none, person.name[..]))

  <h3>"Who lives here"</h3>
  if home.residents.is_empty() { <p class="muted">"Nobody does."</p> }
  <ul class="list">
    for resident in home.residents {
      <li>
        <Avatar name={resident.name}/>
        <div>{resident.name}</div>
        <button
          class="small"
          aria-label="Move {resident.name} out"
          on.click={await Server.residents.assign(resident.id, home.id, none)}
        >
          "Move out"
        </button>
      </li>
    }
  </ul>
  <combobox.Combobox
    aria-label="Move someone in"
    placeholder="Move someone in, by name or email"
    no_options="Nobody matches. You can invite them under People."
    text={@typed}
    options={@candidates}
    on.input={@typed = value}
    on.pick={
      @typed = ""
      Server.residents.assign(value.id, value.home_id, home.id)
    }
  >
    view row(person) {
      <span>{person.name}</span>
      <small>
        " {person.email}"
        if person.home_id is not none { ", now in {person.apartment}" }
      </small>
    }
  </combobox.Combobox>
}
