// The steward's list of accounts. For anyone else the query is refused.
import extra/data_table { column }
import widgets/dialog
import ../../src/people { Account }
import ./layout { Field, Pages, Paper }

view PeopleScreen() at "/people" in Paper {
  live everyone = await Server.people.list()
  live columns = [
    column("name", "Name"),
    column("email", "Email"),
    column("role", "Role", also_shows: ["standing"]),
    data_table.actions_column("Changes", width: 300),
  ]
  live table = data_table.table(@everyone, person => person.id, @columns, default_sort: "role")

  <title>"People"</title>
  <hgroup>
    <h1>"People"</h1>
    <p>"Let in only those you know, and each only once. Every account is a ticket in the hat."</p>
  </hgroup>
  <div class="spread">
    <div class="stack">
      <data_table.Search table={@table}/>
      <data_table.Table table={@table} label="People" class="chart">
        view cell(person, field) {
          match field {
            "role" => "{person.standing}"
            "actions" => if person.may_change { <Changes person={person}/> }
            else => <span class="person">"{@table.cell_text(person, field)}"</span>
          }
        }
      </data_table.Table>
      <Pages table={@table}/>
    </div>
    <aside><InviteForm/></aside>
  </div>
}

const stewards_powers =
  "A steward sees every hidden detail and claim, and can demote any other, including you."

view Changes(person: Account) {
  live verb = if person.is_disabled { "Enable" } else { "Disable" }

  fn toggle() {
    await Server.people.set_disabled(person.id, not person.is_disabled) catch e {
      if e.code != "restores_steward" { fail e }
      question: Text = "Enable {person.name} as a steward?"
      if await dialog.confirm(question, detail: stewards_powers, accept: "Enable as a steward") {
        await Server.people.set_disabled(person.id, false, may_restore_steward: true)
      }
    }
  }

  <div class="buttons">
    if not person.is_disabled or person.role is :steward { <RoleButton person={person}/> }
    <button class="small ghost" aria-label="{@verb} {person.email}" on.click={await toggle()}>
      {@verb}
    </button>
    if person.is_invited {
      <button
        class="small ghost"
        aria-label="Delete {person.email}"
        on.click={await Server.people.withdraw(person.id)}
      >
        "Delete"
      </button>
    }
  </div>
}

view RoleButton(person: Account) {
  fn promote() {
    question: Text = "Make {person.name} a steward?"
    if await dialog.confirm(question, detail: stewards_powers, accept: "Make them a steward") {
      await Server.people.set_role(person.id, :steward)
    }
  }

  match person.role {
    :waiting => <button
      class="small primary"
      aria-label="Let in {person.email}"
      on.click={await Server.people.set_role(person.id, :member)}
    >
      "Let in"
    </button>
    :member => <button
      class="small ghost"
      aria-label="Make {person.email} steward"
      on.click={await promote()}
    >
      "Make steward"
    </button>
    :steward => <button
      class="small ghost"
      aria-label="Make {person.email} member"
      on.click={await Server.people.set_role(person.id, :member)}
    >
      "Make member"
    </button>
  }
}

view InviteForm() {
  <form
    on.submit={
      await Server.people.invite(form)
      form.reset()
    }
  >
    <h2>"Invite a member"</h2>
    <Field label="Their name" name="name" required autocomplete="off"/>
    <Field label="Their email" name="email" type="email" required autocomplete="off"/>
    <button class="primary">"Invite"</button>
  </form>
}
