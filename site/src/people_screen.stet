// The officers' list of accounts. For anyone else the query is refused, and they get the error
// page.
import widgets/dialog
import ../../src/account
import ../../src/people { Person }
import ../../src/roles { Role }
import ./layout { Field, Shell }

view PeopleScreen() at "/people" in Shell {
  live everyone = await Server.people.list()
  live me = await Server.account.me()
  live is_admin = @me.role is :admin

  <title>"People"</title>
  <h1>"People"</h1>
  <div class="with-side">
    <ul class="list">
      for person in @everyone { <PersonRow person={person} is_admin={@is_admin}/> }
    </ul>
    <InviteForm is_admin={@is_admin}/>
  </div>
}

view InviteForm(is_admin: Bool) {
  <form
    class="card"
    on.submit={
      await Server.people.invite(form)
      form.reset()
    }
  >
    <h2>"Invite someone"</h2>
    <Field label="Their name" name="name" required autocomplete="off"/>
    <Field label="Their email" name="email" type="email" required autocomplete="off"/>
    <label>
      "Their role"
      <select name="role">
        for role in Role.all.filter(it => is_admin or it is :dispatcher) key role {
          <option value={role}>{role.name}</option>
        }
      </select>
    </label>
    if is_admin {
      <p class="muted">"An admin can demote or disable any other admin, including you."</p>
    }
    <button class="primary">"Invite"</button>
  </form>
}

// A price that has been seen can't be unseen, so this asks first.
fn give_role(person: Person, role: Role) {
  if person.role is :dispatcher {
    is_sure = await dialog.confirm(
      "Make {person.name} an {role.name}?",
      detail: "They'll see every dispatcher's prices, and their own open offers are set aside.",
      accept: "Give them the role",
    )

    if not is_sure { return }
  }

  await Server.people.set_role(person.id, role)
}

view PersonRow(person: Person, is_admin: Bool) {
  <li tabindex="-1">
    <div>
      "{person.name} ({person.email})"
      <small>
        {person.role.name}
        if person.is_invited { ", invited" }
        if person.is_disabled { ", disabled" }
      </small>
    </div>
    if person.may_change {
      for role in Role.all.filter(it => is_admin and it != person.role) key role {
        <button
          class="small"
          aria-label="Make {person.email} {role.name}"
          on.click={await give_role(person, role)}
        >
          "Make {role.name}"
        </button>
      }
      verb = if person.is_disabled { "Enable" } else { "Disable" }
      <button
        class="small"
        aria-label="{verb} {person.email}"
        on.click={await Server.people.set_disabled(person.id, not person.is_disabled)}
      >
        {verb}
      </button>
      if person.is_invited {
        <button
          class="small"
          aria-label="Delete {person.email}"
          on.click={await Server.people.withdraw(person.id)}
        >
          "Delete"
        </button>
      }
    }
  </li>
}
