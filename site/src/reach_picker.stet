// The choice of how far a note goes, with the number of people that each would reach.
import ../../share/aim { Aim }
import ../../share/reach { Reach }
import ../../src/building { Home }
import ./audience { homes_within, recipient_ids }
import ./layout { Radio }
import ./symbols { ReachIcon }

// `own` is the sender's home.
pub view ReachPicker(homes: List<Home>, own: Home?, chosen: Aim, on.pick: Aim) {
  <fieldset>
    <legend>"How far should it reach?"</legend>
    <div class="choices reaches">
      for i, aim in offered(chosen) key i {
        label = aim.label()
        count = recipient_ids(homes_within(homes, own, aim)).size
        <label>
          <Radio
            name="reach"
            value={label}
            aria-label={label}
            is_chosen={aim == chosen}
            on.choose={on.pick(aim)}
          />
          <ReachIcon aim={aim}/>
          <span>{label} <small>{hint(aim)}</small></span>
          if aim is not (:office | :picked([], _)) {
            <span class="count">{count.with_noun("person", "people")}</span>
          }
        </label>
      }
    </div>
  </fieldset>
}

// The choices that are from the same place as `chosen`, whether that's home or the office.
fn offered(chosen: Aim) -> List<Aim> {
  if chosen is :neighbors(_) | :office {
    return Reach.all.map(reach => Aim.neighbors(reach)) + [Aim.office]
  }

  ids = chosen.picked_ids()
  [Aim.building, :picked(ids, none)] + Reach.all.map(reach => Aim.picked(ids, reach))
}

fn hint(aim: Aim) -> Str {
  match aim {
    :neighbors(reach) | :picked(_, some(reach)) => reach.hint
    :office => "Just you and the superintendent"
    :building => "A notice from the office"
    :picked(_, none) => "The picked apartments, and no others"
  }
}
