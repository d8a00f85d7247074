// The superintendent's forms for one apartment.
import calls
import editing { Draft }
import icons { Icon }
import widgets/dialog
import ../../share/places { Place }
import ../../src/building { Apartment, Home }
import ./layout { Field }
import ./residents_field { ResidentsField }

pub view NewApartmentDialog(place: Place, on.close) {
  var draft = Draft<Apartment>.blank().preset((edit new) => new.place.set(place))

  <dialog.Dialog aria-label="New apartment" on.close={on.close()}>
    <form
      edits={edit @draft}
      key="{place.floor} {place.position}"
      on.submit={
        _ = await Server.building.add(form)
        on.close()
      }
    >
      <h2>"Add an apartment"</h2>
      <ApartmentFields details={edit @draft}/>
      <footer>
        <button type="button" on.click={on.close()}>"Cancel"</button>
        <button class="primary">"Add"</button>
      </footer>
    </form>
  </dialog.Dialog>
}

pub view ApartmentDialog(home: Home, on.close) {
  live details = Apartment { name: home.name, place: home.place }
  live decision = calls.deciding_on(@details)
  var draft = Draft.of(@details)

  <dialog.Dialog aria-label="Apartment {home.name}" on.close={on.close()}>
    <div class="stack">
      <div class="row">
        <h2>"Apartment {home.name}"</h2>
        <button class="ghost icon end" aria-label="Close" on.click={on.close()}>
          <Icon name={icons.x}/>
        </button>
      </div>
      <ResidentsField home={home}/>
      <h3>"Where it is"</h3>
      <form
        edits={edit @draft}
        key={home.id}
        on.submit={
          await Server.building.change(home.id, form)
          on.close()
        }
      >
        <ApartmentFields details={edit @draft}/>
        <footer>
          if home.residents.is_empty() {
            <button
              type="button"
              class="ghost danger"
              on.click={await Server.building.remove(home.id, @decision.seen)}
            >
              "Remove apartment"
            </button>
          }
          <button class="primary">"Save"</button>
        </footer>
      </form>
    </div>
  </dialog.Dialog>
}

view ApartmentFields(edit details: Draft<Apartment>) {
  <div class="side-by-side">
    <Field label="Name" value={edit @details.name} required autocomplete="off"/>
    <Field label="Floor" type="number" value={edit @details.place.floor} required/>
    <Field label="Position" type="number" value={edit @details.place.position} required/>
  </div>
}
