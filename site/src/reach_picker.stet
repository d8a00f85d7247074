// The choice of how far a note goes, with the number of people that each would reach.
import ../../share/reach { Reach }
import ../../src/building { Home }
import ./preview { homes_within, recipient_ids }
import ./symbols { ReachIcon }

// `own` is the sender's home. A reach of none is the whole building.
pub view ReachPicker(
  homes: List<Home>,
  own: Home?,
  is_superintendent: Bool,
  chosen: Reach?,
  on.pick: Reach?,
) {
  <fieldset>
    <legend>"How far should it reach?"</legend>
    <div class="choices reaches">
      for i, reach in offered(own is not none, is_superintendent) key i {
        label = reach?.label else "The whole building"
        count = recipient_ids(homes_within(homes, own, reach)).size
        <label>
          <input
            type="radio"
            name="reach"
            value={label}
            aria-label={label}
            checked={reach == chosen}
            on.change={on.pick(reach)}
          />
          <ReachIcon reach={reach}/>
          <span>{label} <small>{reach?.hint else "A notice from the office"}</small></span>
          <span class="count">{count.with_noun("person", "people")}</span>
        </label>
      }
    </div>
  </fieldset>
}

fn offered(has_home: Bool, is_superintendent: Bool) -> List<Reach?> {
  var reaches = List<Reach?>()
  if has_home { reaches = Reach.all.map(reach => some(reach)) }
  if is_superintendent { reaches.push(none) }
  reaches
}
