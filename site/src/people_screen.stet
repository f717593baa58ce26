// The architect's list of accounts. For anyone else the query is refused.
import extra/data_table
import widgets/dialog
import widgets/toasts
import ../../src/people { Person }
import ../../src/roles { Role }
import ./layout { Field, Shell }

view PeopleScreen() at "/people" in Shell {
  live everyone = await Server.people.list()
  live columns = [
    data_table.column("name", "Name"),
    data_table.column("email", "Email"),
    data_table.column("role", "Role"),
    data_table.actions_column("Actions", width: 320),
  ]
  live table = data_table.table(@everyone, person => person.id, @columns, default_sort: "name")

  <title>"People"</title>
  <hgroup>
    <h1>"People"</h1>
    <p>"Everyone here can read the whole log. Only architects rule on assumptions."</p>
  </hgroup>
  <data_table.DataTable table={@table} label="People">
    view cell(person, field) {
      match field {
        "name" => "{person.name}"
        "email" => "{person.email}"
        "role" => {
          "{person.role.name}"
          if person.is_invited { ", invited" }
          if person.is_disabled { ", disabled" }
        }
        else => if person.may_change { <AccountButtons person={person}/> }
      }
    }
  </data_table.DataTable>
  <section><h2>"Invite someone"</h2><InvitationForm/></section>
}

view AccountButtons(person: Person) {
  live other_role: Role = if person.role is :architect { :engineer } else { :architect }
  live verb = if person.is_disabled { "Enable" } else { "Disable" }

  <div class="row">
    <button
      class="small"
      aria-label="Make {person.email} {@other_role.name}"
      on.click={@proposed = (person, @other_role)}
    >
      "Make {@other_role.name}"
    </button>
    <button
      class="small"
      aria-label="{@verb} {person.email}"
      on.click={await Server.people.set_disabled(person.id, not person.is_disabled)}
    >
      {@verb}
    </button>
    if person.is_invited {
      <button
        class="small"
        aria-label="Delete {person.email}"
        on.click={await Server.people.withdraw(person.id)}
      >
        "Delete"
      </button>
    }
  </div>
}

var proposed: (Person, Role)? = none

// The screen doesn't ask, since its question would go with it if whoever is there were demoted.
task ask_to_change_role {
  run while @proposed is not none

  (person, role) = copy (@proposed else return)
  question = "Make {person.name} an {role.name}?"
  is_accepted = await dialog.confirm(question, detail: architects_powers, accept: "Change role")
  if is_accepted { change_role(person.id, role) }
  @proposed = none
}

action change_role(id: Text, role: Role) {
  queue if running

  await Server.people.set_role(id, role)
}

view InvitationForm() {
  <form
    class="short-form"
    on.submit={
      await Server.people.invite(form)
      form.reset()
      toasts.show("The invitation is on its way.", kind: :success)
    }
  >
    <Field label="Their name" name="name" required autocomplete="off"/>
    <Field label="Their email" name="email" type="email" required autocomplete="off"/>
    <label>
      "Their role"
      <select name="role">
        for role in Role.all { <option value={role}>{role.name}</option> }
      </select>
    </label>
    <p class="muted">{architects_powers}</p>
    <footer><button class="primary">"Invite"</button></footer>
  </form>
}

const architects_powers =
  "An architect rules on assumptions, and can demote or disable any other architect, including you."
