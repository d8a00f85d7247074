// The diagram of who gets a note.
import locale
import ../../share/places { Bounds, Place }
import ../../share/windows { Shade }
import ./facade { FittedFacade, Gap, first_names }

// If it's `for_picking`, each window is a button that picks or unpicks its apartment.
pub view Diagram(
  shown: List<windows.Window>,
  label: Str,
  for_picking: Bool = false,
  on.toggle: Place,
) {
  live by_place = Map.of(shown, window => (window.place, window))

  <FittedFacade bounds={Bounds.around(shown.map(window => window.place))} label={label}>
    view opening(place) {
      match @by_place.get(place) {
        some(window) if for_picking => <WindowButton window={window} on.toggle={on.toggle(place)}/>
        some(window) => <ShadedWindow window={window}/>
        none => <Gap/>
      }
    }
  </FittedFacade>
  <ul class="legend" aria-label="Key">
    for shade in Shade.all if shown.any(window => window.shade == shade) {
      <li><span class="swatch shade-{shade.name}"></span>{shade.label}</li>
    }
    if shown.any(window => window.is_picked) {
      <li><span class="swatch picked"></span>"Picked: what the note is about"</li>
    }
  </ul>
}

view ShadedWindow(window: windows.Window) {
  live mark = if window.is_picked { ", picked" } else { "" }

  <div
    class="window shade-{window.shade.name}"
    class.picked={window.is_picked}
    role="img"
    aria-label="{window.name}: {window.shade.label}{@mark}"
    data-tip={full_names(window)}
  >
    <Lettering window={window}/>
  </div>
}

// Tab skips these, since there may be thousands, and the keyboard has a field for picking by name.
view WindowButton(window: windows.Window, on.toggle) {
  <button
    type="button"
    tabindex="-1"
    class="plain window shade-{window.shade.name}"
    class.picked={window.is_picked}
    aria-label="{window.name}: {window.shade.label}"
    aria-pressed={window.is_picked}
    data-tip={full_names(window)}
    on.click={on.toggle()}
  >
    <Lettering window={window}/>
  </button>
}

view Lettering(window: windows.Window) {
  <b>{window.name}</b>
  if window.shade is not :plain { <small>{first_names(window.residents)}</small> }
}

fn full_names(window: windows.Window) -> Text? {
  if window.residents.is_empty() { none } else { locale.list(window.residents) }
}
