// Where an apartment is. The building is a grid, as if it were seen from the street.

// The limits are wider than any apartment building, and keep a typo from making a huge diagram.
pub type Floor = Int where -9 <= it <= 150, "Enter a floor from -9 to 150."
pub type Position = Int where 1 <= it <= 99, "Enter a number from 1 to 99."

// Positions are counted along the hall, from the same end on every floor.
pub data Place { floor: Floor, position: Position }

// The part of the grid that a diagram shows. It always begins at the first position.
pub data Bounds { bottom: Floor, top: Floor, width: Position }

pub fn Bounds.around(places: [Place]) -> Bounds {
  claim every place in places {
    result.bottom <= place.floor <= result.top and place.position <= result.width
  }

  first = places.first() else Place { floor: 1, position: 1 }
  var bounds = Bounds { bottom: first.floor, top: first.floor, width: first.position }
  for place in places {
    if place.floor < bounds.bottom { bounds.bottom = place.floor }
    if place.floor > bounds.top { bounds.top = place.floor }
    if place.position > bounds.width { bounds.width = place.position }
  }

  bounds
}

// Adds a floor on top and a position at the end of the hall, to put new apartments in.
pub fn Bounds.with_room_to_grow(self) -> Bounds {
  Bounds { ..self, top: Floor.of(@top + 1) else @top, width: Position.of(@width + 1) else @width }
}

// The top floor comes first.
pub fn Bounds.floors(self) -> List<Floor> {
  var floors = List<Floor>()
  for floor in reverse @bottom..=@top { floors.push(floor) }
  floors
}

pub fn Bounds.positions(self) -> List<Position> {
  var positions = List<Position>()
  for position in 1..=@width { positions.push(position) }
  positions
}

pub fn Bounds.places(self) -> List<Place> {
  @floors().flat_map(floor => @positions().map(position => Place { floor, position }))
}
