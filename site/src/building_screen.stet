// The superintendent's drawing of the building, where a click adds an apartment or opens one.
import icons { Icon }
import ../../share/places { Bounds, Place }
import ../../src/building { Home }
import ./apartment_dialogs { ApartmentDialog, NewApartmentDialog }
import ./facade { Facade, first_names }
import ./floors_dialog { FloorsDialog }
import ./layout { Shell }

view BuildingScreen() at "/building" in Shell {
  live homes = await Server.building.editable_homes()

  <title>"The building"</title>
  <BuildingEditor homes={@homes}/>
}

view BuildingEditor(homes: List<Home>) {
  live bounds = Bounds.around(homes.map(home => home.place)).with_room_to_grow()
  live by_place = Map.of(homes, home => (home.place, home))
  var adding_at: Place? = none
  var open_id: Text? = none
  var is_adding_floors = false

  <header>
    <hgroup>
      <h1>"The building"</h1>
      <p>"Leave a position empty for a stairwell or an elevator. Homes across it don't adjoin."</p>
    </hgroup>
    <button class="primary" on.click={@is_adding_floors = true}>
      <Icon name={icons.layers}/>
      "Add floors"
    </button>
  </header>
  <div class="panel">
    if homes.is_empty() {
      <p class="empty">
        "There are no apartments yet. Add whole floors, or one at a time with a +."
      </p>
    }
    <Facade bounds={@bounds} label="The apartments">
      view opening(place) {
        if @by_place.get(place) is some(home) {
          <button
            class="plain window"
            class.vacant={home.residents.is_empty()}
            aria-label="Edit {home.name}"
            on.click={@open_id = home.id}
          >
            <b>{home.name}</b>
            <small>{first_names(home.residents.map(resident => resident.name))}</small>
          </button>
        } else {
          <button
            class="plain gap"
            aria-label="Add an apartment on floor {place.floor} at position {place.position}"
            on.click={@adding_at = place}
          >
            <Icon name={icons.plus}/>
          </button>
        }
      }
    </Facade>
  </div>
  if @is_adding_floors { <FloorsDialog on.close={@is_adding_floors = false}/> }
  if homes.first_where(home => home.id == @open_id) is some(home) {
    <ApartmentDialog key={home.id} home={home} on.close={@open_id = none}/>
  }
  if @adding_at is some(place) {
    <NewApartmentDialog place={place} on.close={@adding_at = none}/>
  }
}
