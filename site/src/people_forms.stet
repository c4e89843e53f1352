// Inviting someone, and correcting their name.
import editing { Draft }
import messages { translate }
import widgets/dialog
import widgets/toasts
import ../../src/people { Person }
import ../../src/roles { Role }
import ./layout { Field }
import ./words { role_name }

pub view InviteDialog(on.close) {
  <dialog.Dialog aria-label={translate("Invite someone")} on.close={on.close()}>
    <h2>{translate("Invite someone")}</h2>
    <form
      on.submit={
        await Server.people.invite(form)
        toasts.show(translate("The invitation is on its way."), kind: :success)
        on.close()
      }
    >
      <Field label={translate("Their name")} name="name" required autofocus autocomplete="off"/>
      <Field
        label={translate("Their email")}
        name="email"
        type="email"
        required
        autocomplete="off"
      />
      <label>
        {translate("Their role")}
        <select name="role">
          for role in Role.all key role { <option value={role}>{role_name(role)}</option> }
        </select>
      </label>
      <p class="muted">
        {translate("An admin can demote or disable any other admin, including you.")}
      </p>
      <footer>
        <button type="button" on.click={on.close()}>{translate("Cancel")}</button>
        <button class="primary">{translate("Invite")}</button>
      </footer>
    </form>
  </dialog.Dialog>
}

pub view RenameDialog(person: Person, on.close) {
  var draft = Draft.of(person.name)

  <dialog.Dialog aria-label={translate("Correct their name")} on.close={on.close()}>
    <h2>{translate("Correct their name")}</h2>
    <form
      edits={edit @draft}
      key={person.id}
      on.submit={
        await Server.people.rename(person.id, form)
        on.close()
      }
    >
      <Field label={translate("Their name")} value={edit @draft} required autofocus/>
      <footer>
        <button type="button" on.click={on.close()}>{translate("Cancel")}</button>
        <button class="primary">{translate("Save")}</button>
      </footer>
    </form>
  </dialog.Dialog>
}
