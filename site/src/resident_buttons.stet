// What residents can do about their visits. A coordinator has the same buttons for a resident who
// has no account, and the pause for one whose account is disabled.
import editing { Draft }
import icons { Icon }
import widgets/dialog
import ../../share/details { Details }
import ../../src/residents
import ./details_views { DetailsFields }
import ./layout { DialogButtons, FormDialog }

pub view PauseButton(id: Text, is_paused: Bool) {
  if is_paused {
    <button class="primary" on.click={await Server.residents.resume(id)}>
      <Icon name={icons.play}/>"Resume visits"
    </button>
  } else {
    <button on.click={await Server.residents.pause(id)}>
      <Icon name={icons.pause}/>"Pause visits"
    </button>
  }
}

pub view ChangeDetailsButton(id: Text, details: Details) {
  var is_open = false

  <button on.click={@is_open = true}><Icon name={icons.pencil}/>"Change details"</button>
  if @is_open {
    <DetailsDialog id={id} details={details} on.close={@is_open = false}/>
  }
}

view DetailsDialog(id: Text, details: Details, on.close) {
  var draft = Draft.of(details)

  <FormDialog title="Change details" on.close={on.close()}>
    <form
      edits={edit @draft}
      key={id}
      on.submit={
        await Server.residents.change_details(id, form)
        on.close()
      }
    >
      <DetailsFields draft={edit @draft}/>
      <DialogButtons submit="Save" on.close={on.close()}/>
    </form>
  </FormDialog>
}

pub view RemoveButton(id: Text, label: Text, on.removed) {
  <button
    class="link"
    on.click={
      detail = "This deletes the details and the record of visits for good. For a break, pause the visits instead."
      if await dialog.confirm("{label}?", detail: detail, accept: "Delete", is_destructive: true) {
        await Server.residents.remove(id)
        await on.removed()
      }
    }
  >
    {label}
  </button>
}
