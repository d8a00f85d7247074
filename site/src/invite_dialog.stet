// The form with which the superintendent invites someone.
import widgets/dialog
import widgets/toasts
import ../../src/building { Home }
import ../../src/people
import ./layout { Field }

pub view InviteDialog(homes: List<Home>, on.close) {
  <dialog.Dialog aria-label="Invitation" on.close={on.close()}>
    <form
      on.submit={
        await Server.people.invite(form)
        toasts.show("The invitation is on its way.", kind: :success)
        on.close()
      }
    >
      <hgroup>
        <h2>"Invite a resident"</h2>
        <p>"They'll get a link by email, and choose their own password."</p>
      </hgroup>
      <Field label="Their name" name="name" required autocomplete="off"/>
      <Field label="Their email" name="email" type="email" required autocomplete="off"/>
      <label>
        "Their apartment"
        <select name="home_id">
          <option value="">"None yet"</option>
          for home in homes { <option value={home.id}>{home.name}</option> }
        </select>
      </label>
      <footer>
        <button type="button" on.click={on.close()}>"Cancel"</button>
        <button class="primary">"Invite"</button>
      </footer>
    </form>
  </dialog.Dialog>
}
