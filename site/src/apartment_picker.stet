// Picking the apartments that a note from the office is about, by name or on the diagram.
import text_search
import widgets/combobox { MultiSelect, Option }
import widgets/toasts
import ../../share/aim { Aim, max_picked }
import ../../src/building { Home }

// The list draws every option, so a longer one is narrowed by typing.
const max_options = 100

const limit_reached = "One note can be about {max_picked} apartments at most."

// What the office has picked, the reach from there, and what's typed in the apartments' field.
// While the note is from home, the picks are kept, and count for nothing.
//
// The field keeps its own text, which `typed` follows. It's emptied in three ways:
// - An apartment is picked in it, and it empties itself.
// - The typed apartment is picked on the diagram, and `toggle` replaces the field.
// - The note is no longer from the office, which removes the field.
pub helper apartment_picks(homes: List<Home>, is_from_office: Bool) {
  pub var aim = Aim.building
  pub var typed = ""
  pub var field_key = 0

  // An apartment that's removed stays picked, by the name that it had, until the sender unpicks it.
  var names_when_picked = Map<Text, Text>()
  live names = Map.of(homes, home => (home.id, Text(home.name)))
  live ids = if is_from_office { @aim.picked_ids() } else { [] }

  pub live picked =
    @ids.map(id => Option { value: id, label: @names.get(id) else @names_when_picked[id] })

  pub live removed = @picked.filter(option => not @names.has(option.value))

  pub live has_unpicked = not @typed.is_blank()
  pub live holds_note_back = @has_unpicked or not @removed.is_empty()

  task follow_removed_field {
    run while not is_from_office

    @typed = ""
  }

  pub fn follow_field(text: Text) { @typed = text }

  pub fn choose_reach(chosen: Aim) { @aim = chosen }

  pub fn pick_only(wanted: [Text]) {
    if wanted.size > max_picked {
      toasts.show(limit_reached)
      return
    }

    for id in wanted {
      if @names.get(id) is some(name) { @names_when_picked[id] = name }
    }

    @aim = @aim.with_picked(wanted)
  }

  // For a click on the diagram.
  pub fn toggle(id: Text) {
    pick_only(if @ids.has(id) { @ids.filter(other => other != id) } else { @ids + [id] })
    option = @picked.first_where(it => it.value == id) else return
    if text_search.equals_no_case(option.label, @typed.trim()) {
      @typed = ""
      @field_key += 1
    }
  }
}

pub view ApartmentPicker(homes: List<Home>, picks: apartment_picks) {
  live is_full = picks.picked.size >= max_picked

  <div class="apartment-picker" key={picks.field_key}>
    <label for="apartments">"Which apartments is it about?"</label>
    <MultiSelect
      id="apartments"
      aria-describedby="apartments-hint"
      placeholder="Type a name"
      no_options={if @is_full { limit_reached } else { "No other apartment has that name." }}
      chosen={picks.picked}
      options={if @is_full { [] } else { matching(homes, picks.picked, picks.typed.trim()) }}
      on.search={picks.follow_field(value)}
      on.change={picks.pick_only(value.map(option => option.value))}
    />
    <small id="apartments-hint" class="muted">
      if @is_full { {limit_reached} } else { "Pick up to {max_picked}, here or on the diagram." }
    </small>
  </div>
}

// Says why the picks hold the note back, if they do.
pub view PickWarnings(picks: apartment_picks) {
  for option in picks.removed key option.value {
    <p class="alert warning" role="alert">
      "{option.label} has been removed. Unpick it to send the note."
    </p>
  }
  if picks.has_unpicked {
    <p class="alert warning" role="status">
      "Pick the apartment that you typed, or clear it, to send the note."
    </p>
  }
}

// Enter picks the first of these. So typing "2B" never puts 12B there, even once 2B is picked.
fn matching(homes: [Home], picked: [Option], typed: Str) -> List<Option> {
  if picked.any(option => text_search.equals_no_case(option.label, typed)) { return [] }

  var found = homes.filter(home => text_search.contains(home.name, typed))
  found.sort_by(home => not text_search.equals_no_case(home.name, typed))
  found.truncate(max_options)
  found.map(home => Option { value: home.id, label: home.name })
}
