// Who lives where, like the names beside the buzzers in the lobby.
import locale
import ../../share/places { Bounds }
import ../../src/account { Me }
import ../../src/building { Home }
import ./facade { FittedFacade, Gap, first_names }
import ./name_list { NameList }

pub view Directory(homes: List<Home>, me: Me) {
  live by_place = Map.of(homes, home => (home.place, home))

  if not homes.is_empty() {
    <aside class="panel">
      <hgroup>
        <h2>"Who lives where"</h2>
        if homes.first_where(home => home.id == me.home_id) is some(own) {
          <p>"You're in {own.name}."</p>
        }
      </hgroup>
      <FittedFacade bounds={Bounds.around(homes.map(home => home.place))} label="Who lives where">
        view opening(place) {
          if @by_place.get(place) is some(home) {
            <Buzzer home={home} is_own={home.id == me.home_id}/>
          } else {
            <Gap/>
          }
        }
      </FittedFacade>
      <NameList homes={homes}/>
    </aside>
  } else if me.is_superintendent {
    <aside class="panel">
      <h2>"Start with the building"</h2>
      <p>"Enter its apartments, and then move the residents in. They can write from then on."</p>
      <a class="button primary" href="/building">"Enter the apartments"</a>
    </aside>
  }
}

view Buzzer(home: Home, is_own: Bool) {
  live names = home.residents.map(resident => resident.name)

  <div
    class="window"
    class.vacant={@names.is_empty()}
    class.shade-reached={is_own}
    data-tip={if not @names.is_empty() { locale.list(@names) }}
  >
    <b>{home.name}</b>
    <small>{first_names(@names)}</small>
  </div>
}
