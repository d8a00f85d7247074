// The field in which the office picks apartments by name.
import text_search
import widgets/combobox { MultiSelect, Option }
import ../../share/aim { max_picked }
import ../../src/building { Home }

// The list draws every option, so a longer one is narrowed by typing.
const max_options = 100

pub const limit_reached = "One note can be about {max_picked} apartments at most."

// `typed` follows the text in the field.
pub view ApartmentPicker(
  homes: List<Home>,
  picked: List<Option>,
  edit typed: Text,
  on.change: List<Text>,
) {
  live is_full = picked.size >= max_picked

  <div class="apartment-picker">
    <label for="apartments">"Which apartments is it about?"</label>
    <MultiSelect
      id="apartments"
      aria-describedby="apartments-hint"
      placeholder="Type a name"
      no_options={if @is_full { limit_reached } else { "No other apartment has that name." }}
      chosen={picked}
      options={if @is_full { [] } else { matching(homes, picked, @typed.trim()) }}
      on.search={@typed = value}
      on.change={on.change(value.map(option => option.value))}
    />
    <small id="apartments-hint" class="muted">
      if @is_full { {limit_reached} } else { "Pick up to {max_picked}, here or on the diagram." }
    </small>
  </div>
}

// Enter picks the first of these. So typing "2B" never puts 12B there, even once 2B is picked.
fn matching(homes: [Home], picked: [Option], typed: Str) -> List<Option> {
  if picked.any(option => text_search.equals_no_case(option.label, typed)) { return [] }

  var found = homes.filter(home => text_search.contains(home.name, typed))
  found.sort_by(home => not text_search.equals_no_case(home.name, typed))
  found.truncate(max_options)
  found.map(home => Option { value: home.id, label: home.name })
}
