// Whether a note is from its sender's home or from the office.
import ../../src/account { Me }
import ../../src/building { Home }
import ./layout { Radio }

// Only a superintendent who has an apartment can choose. If they lose their home or their role
// while writing, the note goes over to the origin that's left.
pub helper note_origin(homes: List<Home>, me: Me) {
  var prefers_office = me.home_id is none
  pub live home = homes.first_where(it => it.id == me.home_id)
  pub live has_choice = me.is_superintendent and @home is not none
  pub live is_office = @home is none or (me.is_superintendent and @prefers_office)

  pub fn choose(wants_office: Bool) { @prefers_office = wants_office }
}

// This draws nothing for someone who has no choice.
pub view OriginPicker(origin: note_origin) {
  if origin.has_choice and origin.home is some(home) {
    <fieldset>
      <legend>"Where is it from?"</legend>
      <div class="choices senders">
        for is_office in [false, true] {
          label = if is_office { "From the office" } else { "From home" }
          <label>
            <Radio
              name="from"
              value={label}
              aria-label={label}
              is_chosen={is_office == origin.is_office}
              on.choose={origin.choose(is_office)}
            />
            <span>
              {label} <small>
                if is_office { "As the superintendent" } else { "As a neighbor in {home.name}" }
              </small>
            </span>
          </label>
        }
      </div>
    </fieldset>
  }
}
