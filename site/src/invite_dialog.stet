// Invites someone by email. They can be put on a job at once, before they've accepted.
import widgets/dialog
import widgets/toasts
import ../../src/people
import ../../src/roles { Role }
import ./layout { Field }

pub view InviteDialog(roles: List<Role>, on.close) {
  <dialog.Dialog aria-label="Invitation" on.close={on.close()}>
    <form
      on.submit={
        await Server.people.invite(form)
        toasts.show("The invitation is on its way.", kind: :success)
        await on.close()
      }
    >
      <h2>"Invite someone"</h2>
      <Field label="Their name" name="name" required autocomplete="off"/>
      <Field label="Their email" name="email" type="email" required autocomplete="off"/>
      <Field label="Their phone" name="phone" type="tel" autocomplete="off"/>
      <label>
        "Their role"
        <select name="role">
          for role in roles key role { <option value={role}>{role.name}</option> }
        </select>
      </label>
      if roles.has(:boss) {
        <p class="muted">"A boss can demote or disable any other boss, including you."</p>
      }
      <footer>
        <button type="button" on.click={on.close()}>"Cancel"</button>
        <button class="primary">"Invite"</button>
      </footer>
    </form>
  </dialog.Dialog>
}
