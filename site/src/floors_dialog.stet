// The form that lays out several floors at once.
import widgets/dialog
import widgets/toasts
import ../../share/numbering { Numbering }
import ../../src/building
import ./layout { Field }

pub view FloorsDialog(on.close) {
  <dialog.Dialog aria-label="New floors" on.close={on.close()}>
    <form
      on.submit={
        added = await Server.building.add_floors(form)
        toasts.show("Added {added.with_noun("apartment", "apartments")}.", kind: :success)
        on.close()
      }
    >
      <hgroup>
        <h2>"Add whole floors"</h2>
        <p>"This fills each empty position. You can rename or remove any apartment afterward."</p>
      </hgroup>
      <div class="side-by-side">
        <Field label="From floor" name="bottom" type="number" value="1" required/>
        <Field label="To floor" name="top" type="number" required/>
      </div>
      <div class="side-by-side">
        <Field label="Apartments on each" name="width" type="number" required/>
        <div>
          <label>
            "Named like"
            <select name="numbering">
              for numbering in Numbering.all {
                <option value={numbering.name}>{numbering.example}</option>
              }
            </select>
          </label>
        </div>
      </div>
      <footer>
        <button type="button" on.click={on.close()}>"Cancel"</button>
        <button class="primary">"Add"</button>
      </footer>
    </form>
  </dialog.Dialog>
}
