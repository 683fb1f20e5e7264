// Where a supervisor invites someone, and says which stage they'll report for.
import widgets/dialog { Dialog }
import widgets/toasts
import ../../share/line { Stage }
import ../../src/people
import ../../src/roles { Role }
import ./layout { Field }

pub view InviteDialog(all_stages: List<Stage>, is_admin: Bool, on.close) {
  <Dialog aria-label="Invite someone" on.close={on.close()}>
    <form
      on.submit={
        await Server.people.invite(form)
        toasts.show("The invitation is on its way.", kind: :success)
        on.close()
      }
    >
      <h2>"Invite someone"</h2>
      <Field label="Their name" name="name" required autocomplete="off" autofocus/>
      <Field label="Their email" name="email" type="email" required autocomplete="off"/>
      <label>
        "Their stage"
        <select name="stage_id">
          <option value="">"No stage"</option>
          for stage in all_stages { <option value={stage.id}>{stage.name}</option> }
        </select>
      </label>
      <label>
        "Their role"
        <select name="role">
          for role in Role.all.filter(it => is_admin or it is :clerk) key role {
            <option value={role}>{role.name}</option>
          }
        </select>
      </label>
      if is_admin {
        <p class="muted">"An admin can demote or disable any other admin, including you."</p>
      }
      <footer>
        <button type="button" on.click={on.close()}>"Cancel"</button>
        <button class="primary">"Invite"</button>
      </footer>
    </form>
  </Dialog>
}
