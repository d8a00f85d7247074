// The superintendent's forms for one apartment.
import editing { Draft }
import widgets/dialog
import ../../share/places { Place }
import ../../src/building { Details }
import ./layout { Field }

pub view NewApartmentDialog(place: Place, on.close) {
  var draft = Draft<Details>.blank().preset((edit new) => new.place.set(place))

  <dialog.Dialog aria-label="New apartment" on.close={on.close()}>
    <form
      edits={edit @draft}
      key="{place.floor} {place.position}"
      on.submit={
        _ = await Server.building.add(form)
        on.close()
      }
    >
      <h2>"Add an apartment"</h2>
      <ApartmentFields details={edit @draft}/>
      <footer>
        <button type="button" on.click={on.close()}>"Cancel"</button>
        <button class="primary">"Add"</button>
      </footer>
    </form>
  </dialog.Dialog>
}

view ApartmentFields(edit details: Draft<Details>) {
  <div class="side-by-side">
    <Field label="Name" value={edit @details.name} required autocomplete="off"/>
    <Field label="Floor" type="number" value={edit @details.place.floor} required/>
    <Field label="Position" type="number" value={edit @details.place.position} required/>
  </div>
}
