// The building as it's seen from the street, with a window for each apartment.
import extra/zoomable { Zoomable }
import ../../share/places { Bounds, Place }

// `opening` draws exactly one element for each place. A long hall scrolls sideways.
pub view Facade(bounds: Bounds, label: Str, opening: view(Place)) {
  <div class="street" role="group" aria-label={label}>
    <Wall bounds={bounds} opening={opening}/>
  </div>
}

// The same, except that a long hall shrinks to fit, so that no lit window is out of sight.
pub view FittedFacade(bounds: Bounds, label: Str, opening: view(Place)) {
  // The drawing is measured in ems, and needs about this many across.
  live ems = 2.75 * F64(bounds.width) + 4.0

  if bounds.width <= 6 {
    <Facade bounds={bounds} label={label} opening={opening}/>
  } else {
    <Zoomable label={label} class="fitted">
      <div class="street" style.font-size="{100.0 / @ems}cqw">
        <Wall bounds={bounds} opening={opening}/>
      </div>
    </Zoomable>
  }
}

view Wall(bounds: Bounds, opening: view(Place)) {
  live floors = bounds.floors()

  <div class="facade" class.tall={@floors.size > 9}>
    for floor in @floors {
      <div class="floor" role="group" aria-label="Floor {floor}">
        <span class="floor-number" aria-hidden="true">"{floor}"</span>
        for position in bounds.positions() { opening(Place { floor, position }) }
      </div>
    }
  </div>
}

// The bare wall at a position that has no apartment.
pub view Gap() { <span class="gap"></span> }

// A window only has room for first names.
pub fn first_names(names: [Text]) -> Text {
  if names.is_empty() { return "Vacant" }
  names.map(name => Text(name.trim().cut(' ').0)).join(", ")
}
