// The list of residents, for volunteers and coordinators.
import editing { Draft }
import fields
import router
import extra/data_table { DataTable }
import ../../share/details { Details }
import ../../src/account
import ../../src/doors { Door, DoorList }
import ../../src/residents
import ./details_views { DetailsFields }
import ./door_badges { DoorBadges }
import ./layout { DialogButtons, FormDialog, Shell }
import ./words

view ResidentsScreen() at "/residents" in Shell {
  live me = await Server.account.me()
  live list = await Server.doors.list()
  var is_adding = false

  <title>"Residents"</title>
  <main class="flow">
    <header>
      <hgroup><h1>"Residents"</h1><p>"Everyone who has asked for company."</p></hgroup>
      if @me.role is :coordinator {
        <button class="primary" on.click={@is_adding = true}>"Add a resident"</button>
      }
    </header>
    <ResidentsTable list={@list}/>
    if @is_adding { <AddDialog on.close={@is_adding = false}/> }
  </main>
}

data Row { door: Door, regulars: Text }

Row is fields.Fields

view ResidentsTable(list: DoorList) {
  live rows =
    list.doors.map(door => Row { door, regulars: door.regulars.map(it => copy it.name).join(", ") })
  live columns = [
    data_table.column("door.details.name", "Name"),
    data_table.column("door.details.address", "Address", cell_class: "wrap"),
    data_table.column("regulars", "Regulars", cell_class: "wrap"),
    data_table.column("door.details.interval", "Interval"),
    data_table.column("door.last_seen", "Last seen", searchable: false),
    data_table.column("status", "Status", has_data: false),
  ]
  live table =
    data_table.table(@rows, row => row.door.id, @columns, default_sort: "door.details.name")

  <DataTable table={@table} label="Residents" empty="Nobody has asked for visits yet.">
    view cell(row, field) {
      door = row.door
      match field {
        "door.details.name" => <a class="row-link" href="/residents/{door.id}">
          {door.details.name}
        </a>
        "door.details.interval" => "{words.day_count(door.details.interval)}"
        "door.last_seen" => if door.last_seen is some(day) {
          "{words.from_today(day, list.today)}"
        } else {
          "not yet"
        }
        "status" => <DoorBadges door={door}/>
        else => "{@table.cell_text(row, field)}"
      }
    }
  </DataTable>
}

view AddDialog(on.close) {
  var draft = Draft<Details>.blank()

  <FormDialog title="Add a resident" on.close={on.close()}>
    <form
      edits={edit @draft}
      key={1}
      on.submit={
        id = await Server.residents.add(form)
        router.push("/residents/{id}")
      }
    >
      <p class="muted">
        "This is for someone who'd like company but won't use an account. Coordinators change and pause their visits for them."
      </p>
      <DetailsFields draft={edit @draft}/>
      <DialogButtons submit="Add" on.close={on.close()}/>
    </form>
  </FormDialog>
}
