// The panel that shows who will get a note that's being written.
import locale
import ../../share/aim { Aim }
import ../../share/topics { Topic }
import ../../share/windows { Shade }
import ../../src/building { Home }
import ../../src/notes { Housemates }
import ./diagram { Diagram }
import ./name_list { NameList }

// `origin` is none for a notice from the office.
fn windows_for(
  homes: [Home],
  origin: Home?,
  reached: [Home],
  picked_ids: [Text],
) -> List<windows.Window> {
  claim result.size == homes.size
  claim every i in 0..homes.size { is_drawn_right(result[i], homes[i], origin, reached) }
  claim every i in 0..homes.size { result[i].is_picked == picked_ids.has(homes[i].id) }

  lit = Set.of(reached)
  homes.map(home => windows.Window {
    name: home.name,
    place: home.place,
    shade: shade(home.id == origin?.id, lit.has(home), home.residents.is_empty()),
    residents: if home.id == origin?.id { ["You"] } else { home.residents.map(it => it.name) },
    is_picked: picked_ids.has(home.id),
  })
}

// Another's window is lit just when it's reached and someone lives there, and names them all.
spec fn is_drawn_right(window: windows.Window, home: Home, origin: Home?, reached: [Home]) -> Bool {
  if window.name != home.name or window.place != home.place { return false }
  if origin is some(own) and own.id == home.id { return window.shade is :origin }
  if not reached.has(home) { return window.shade is :plain }
  if home.residents.is_empty() { return window.shade is :vacant }
  window.shade is :reached and window.residents == home.residents.map(resident => resident.name)
}

// `children` is the button that sends the note, with any warnings that hold it back, so that those
// are always under the diagram.
// `on.toggle` gets the id of an apartment that's clicked, which only the office can do.
pub view Preview(
  homes: List<Home>,
  origin: Home?,
  housemates: Housemates,
  reached: List<Home>,
  aim: Aim,
  topic: Topic,
  children: view(),
  on.toggle: Text,
) {
  live shown = windows_for(homes, origin, reached, aim.picked_ids())

  <aside class="panel">
    <hgroup>
      <h2>"Who will get it"</h2>
      <p role="status">
        match aim {
          :office => "The office, and no neighbors"
          :picked([], _) => "Pick the apartments that it's about."
          else => "{summary(reached)}"
        }
      </p>
    </hgroup>
    <Diagram
      shown={@shown}
      label="The apartments that will get this note"
      for_picking={origin is none}
      on.toggle={if homes.first_where(it => it.place == value) is some(home) { on.toggle(home.id) }}
    />
    <NameList homes={reached}/>
    if origin is not none and topic is :leak { <p>"The office is told about every leak."</p> }
    children()
    <small class="muted">
      if aim is :office {
        "Only you and the superintendent will be able to read it."
      } else {
        "Only they, you and the superintendent will be able to read it."
      }
      if origin is not none {
        match housemates {
          :nobody => {}
          :shut_out => " The people you live with won't."
          :some_may_read => " Someone you live with is a superintendent, and will be able to read it."
        }
      }
    </small>
  </aside>
}

table shade(is_origin: Bool, is_reached: Bool, is_vacant: Bool) -> Shade {
  true  | _     | _     => :origin
  false | true  | false => :reached
  false | true  | true  => :vacant
  false | false | _     => :plain
}

// The apartments are named here too, since a long hall may not all fit on the screen.
fn summary(reached: [Home]) -> Text {
  names = reached.filter(home => not home.residents.is_empty()).map(home => Text(home.name))
  people = reached.sum(home => home.residents.size).with_noun("person", "people")
  match names.size {
    0 => "Nobody lives within that reach."
    1..=12 => "{people} in {locale.list(names)}"
    else => "{people} in {names.size} homes"
  }
}
