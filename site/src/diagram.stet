// The diagram of who gets a note.
import locale
import ../../share/places { Bounds }
import ../../share/windows { Shade }
import ./facade { FittedFacade, Gap, first_names }

pub view Diagram(shown: List<windows.Window>, label: Str) {
  live by_place = Map.of(shown, window => (window.place, window))

  <FittedFacade bounds={Bounds.around(shown.map(window => window.place))} label={label}>
    view opening(place) {
      if @by_place.get(place) is some(window) { <ShadedWindow window={window}/> } else { <Gap/> }
    }
  </FittedFacade>
  <ul class="legend" aria-label="Key">
    for shade in Shade.all if shown.any(window => window.shade == shade) {
      <li><span class="swatch shade-{shade.name}"></span>{shade.label}</li>
    }
  </ul>
}

view ShadedWindow(window: windows.Window) {
  live names = locale.list(window.residents)

  <div
    class="window shade-{window.shade.name}"
    role="img"
    aria-label="{window.name}: {window.shade.label}"
    data-tip={if not @names.is_empty() { @names }}
  >
    <b>{window.name}</b>
    if window.shade is not :plain { <small>{first_names(window.residents)}</small> }
  </div>
}
