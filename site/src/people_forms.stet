// The dialogs that invite someone, and change their role or branch.
import editing { Draft }
import widgets/toasts
import ../../src/branches { ListedBranch }
import ../../src/people { Person }
import ../../src/roles { Role }
import ./form_parts { FormButtons, FormDialog }
import ./layout { Field }

pub view Invitation(choices: [ListedBranch], on.close) {
  var role = Role.manager

  <FormDialog title="Invite someone" on.close={on.close()}>
    <form
      on.submit={
        await Server.people.invite(form)
        toasts.show("They've been emailed a link to choose a password.", kind: :success)
        await on.close()
      }
    >
      <Field label="Their name" name="name" required autofocus autocomplete="off"/>
      <Field label="Their email" name="email" type="email" required autocomplete="off"/>
      <label>
        "Their role"
        <select name="role" on.change={@role = Role.from_name(value) else @role}>
          <RoleOptions/>
        </select>
      </label>
      if @role is :manager {
        <label>
          "Their branch" <select name="branch_id"><BranchOptions choices={choices}/></select>
        </label>
      }
      if @role is :head_office { <HeadOfficeWarning/> }
      <FormButtons submit="Invite" on.cancel={on.close()}/>
    </form>
  </FormDialog>
}

pub view JobEditor(person: Person, choices: [ListedBranch], on.close) {
  var draft = Draft.of(person.job)

  <FormDialog title={person.name} on.close={on.close()}>
    <form
      edits={edit @draft}
      key={person.id}
      on.submit={
        await Server.people.set_job(person.id, form)
        await on.close()
      }
    >
      <label>"Their role" <select value={edit @draft.role}><RoleOptions/></select></label>
      if @draft.role.value() is some(:manager) {
        <label>
          "Their branch"
          <select value={edit @draft.branch_id}><BranchOptions choices={choices}/></select>
        </label>
      }
      if @draft.role.value() is some(:head_office) { <HeadOfficeWarning/> }
      <FormButtons submit="Save" on.cancel={on.close()}/>
    </form>
  </FormDialog>
}

view RoleOptions() {
  for role in Role.all key role { <option value={role}>{role.label}</option> }
}

view BranchOptions(choices: [ListedBranch]) {
  <option value="">"None yet"</option>
  for branch in choices { <option value={branch.id}>{branch.details.name}</option> }
}

view HeadOfficeWarning() {
  <p class="muted">
    "Anyone at head office can demote or disable anyone else there, including you."
  </p>
}
