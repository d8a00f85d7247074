// The building as it's seen from the street, with a window for each apartment.
import ../../share/places { Bounds, Place }

// Draws the wall, with the top floor first. `opening` draws exactly one element for each place.
pub view Facade(bounds: Bounds, label: Str, opening: view(Place)) {
  live floors = bounds.floors()

  <div class="street" role="group" aria-label={label} tabindex="0">
    <div class="facade" class.tall={@floors.size > 9} class.long={bounds.width > 7}>
      for floor in @floors {
        <div class="floor" role="group" aria-label="Floor {floor}">
          <span class="floor-number" aria-hidden="true">"{floor}"</span>
          for position in bounds.positions() { opening(Place { floor, position }) }
        </div>
      }
    </div>
  </div>
}

// The bare wall at a position that has no apartment.
pub view Gap() { <span class="gap"></span> }

// A window only has room for first names.
pub fn first_names(names: [Text]) -> Text {
  if names.is_empty() { return "Vacant" }
  names.map(name => Text(name.trim().cut(' ').0)).join(", ")
}
