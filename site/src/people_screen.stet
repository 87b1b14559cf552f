// The coordinators' list of accounts, where they approve and invite volunteers.
import calls
import icons { Icon }
import extra/data_table { DataTable }
import widgets/menus
import widgets/toasts
import ../../src/people { Person }
import ../../src/roles { Role }
import ../../src/time_zone
import ./layout { DialogButtons, Field, FormDialog, Shell }
import ./time_zone_notice { TimeZoneNotice }

view PeopleScreen() at "/people" in Shell {
  live everyone = await Server.people.list()
  live zone = await Server.time_zone.get()
  var is_inviting = false

  <title>"Accounts"</title>
  <main class="flow">
    <header>
      <hgroup>
        <h1>"Accounts"</h1>
        <p>"Volunteers see where every resident lives, so approve only people you know."</p>
      </hgroup>
      <button class="primary" on.click={@is_inviting = true}>"Invite someone"</button>
    </header>
    for person in @everyone if person.has_offered { <Offer person={person}/> }
    <PeopleTable everyone={@everyone}/>
    <TimeZoneNotice chosen={@zone}/>
    if @is_inviting { <InviteDialog on.close={@is_inviting = false}/> }
  </main>
}

view Offer(person: Person) {
  live decision = calls.deciding_on(person)

  <article class="card row">
    <p><b>{person.name}</b>" ({person.email}) has offered to volunteer."</p>
    <div class="row end">
      <button
        class="ghost"
        on.click={await Server.people.answer_offer(@decision.seen, is_approved: false)}
      >
        "Decline"
      </button>
      <button on.click={await Server.people.answer_offer(@decision.seen, is_approved: true)}>
        "Approve"
      </button>
    </div>
  </article>
}

view PeopleTable(everyone: List<Person>) {
  live columns = [
    data_table.column("name", "Name"),
    data_table.column("email", "Email"),
    data_table.column("phone", "Phone", sortable: false),
    data_table.column("role", "Role", filter: true),
    data_table.actions_column("Changes"),
  ]
  live table = data_table.table(everyone, person => person.id, @columns, default_sort: "name")

  <DataTable table={@table} label="Accounts">
    view cell(person, field) {
      match field {
        "role" => {
          "{person.role.title} "
          if person.is_invited { <span class="badge">"Invited"</span> }
          if person.is_disabled { <span class="badge danger">"Disabled"</span> }
        }
        "actions" => if person.may_change { <PersonMenu person={person}/> }
        else => "{@table.cell_text(person, field)}"
      }
    }
  </DataTable>
}

view PersonMenu(person: Person) {
  <menus.Menu class="ghost icon small" aria-label="Change {person.email}">
    view label() { <Icon name={icons.ellipsis}/> }
    for role in Role.all.filter(it => it != person.role) key role {
      <menus.MenuItem on.click={await Server.people.set_role(person.id, role)}>
        "Make a {role.name}"
      </menus.MenuItem>
    }
    <menus.MenuItem on.click={await Server.people.set_disabled(person.id, not person.is_disabled)}>
      if person.is_disabled { "Enable" } else { "Disable" }
    </menus.MenuItem>
    if person.is_invited {
      <menus.MenuItem on.click={await Server.people.withdraw(person.id)}>
        "Withdraw invitation"
      </menus.MenuItem>
    }
  </menus.Menu>
}

view InviteDialog(on.close) {
  <FormDialog title="Invite someone" on.close={on.close()}>
    <form
      on.submit={
        await Server.people.invite(form)
        toasts.show("The invitation is on its way.", kind: :success)
        on.close()
      }
    >
      <Field label="Their name" name="name" required autocomplete="off"/>
      <Field label="Their email" name="email" type="email" required autocomplete="off"/>
      <label>
        "Their role"
        <select name="role" value="volunteer">
          for role in Role.all { <option value={role}>{role.title}</option> }
        </select>
      </label>
      <p class="muted">"A coordinator can demote or disable any other, including you."</p>
      <DialogButtons submit="Invite" on.close={on.close()}/>
    </form>
  </FormDialog>
}
