// Logging a call, and the list of those that have been logged.
import widgets/dialog
import widgets/toasts
import ../../share/days { Day, date_of }
import ../../src/door_calls { LoggedCall }
import ./layout { DialogButtons, Field, FormDialog }
import ./words

// A screen keeps this as it was when the button was pressed. So the form's day doesn't change at
// midnight, and the form outlasts a card or a row that goes.
pub data Logging { resident_id: Text, name: Text, day: Day }

// `day` is the one that the form starts with.
pub view LogCallButton(resident_id: Text, name: Text, day: Day, on.log: Logging, ...button) {
  <button
    aria-label="Log a call on {name}"
    on.click={on.log(Logging { resident_id, name, day })}
    ...
  >
    "Log a call"
  </button>
}

pub view LogCallDialog(logging: Logging, on.close) {
  <FormDialog title="Your call on {logging.name}" on.close={on.close()}>
    <form
      on.submit={
        // allow(unchecked-edit): this adds a call, and only suggests its day.
        await Server.door_calls.log(logging.resident_id, form)
        toasts.show("Your call is logged. Thank you.", kind: :success)
        on.close()
      }
    >
      <fieldset class="choices" name="outcome">
        <legend>"What happened?"</legend>
        <label><input type="radio" name="outcome" value="visited" checked/>"I saw them"</label>
        <label><input type="radio" name="outcome" value="no_answer"/>"There was no answer"</label>
      </fieldset>
      <Field label="Day" name="date" type="date" value={date_of(logging.day)} required/>
      <div>
        <label>"Note for the coordinators (optional)" <textarea name="note"></textarea></label>
      </div>
      <DialogButtons submit="Log it" on.close={on.close()}/>
    </form>
  </FormDialog>
}

pub view CallLog(logged: List<LoggedCall>, children: view()) {
  <section>
    <h2>"Latest calls"</h2>
    if logged.is_empty() { <p class="empty">"Nobody has logged a call yet."</p> }
    <ul class="list calls">
      for call in logged { <CallRow call={call}/> }
    </ul>
    children()
  </section>
}

// For coordinators, so that they can remove a call that's too old to be among the latest.
pub view EarlierCalls(resident_id: Text, latest: List<LoggedCall>) {
  live by_former = Server.door_calls.by_former_volunteers(resident_id)
  live earlier = (@by_former else []).filter(call => not latest.any(it => it.id == call.id))

  if @earlier.is_empty() { return }
  <details>
    <summary>"Earlier calls by former volunteers"</summary>
    <ul class="list earlier-calls">
      for call in @earlier { <CallRow call={call}/> }
    </ul>
  </details>
}

view CallRow(call: LoggedCall) {
  <li>
    <div>
      if call.outcome is :visited {
        "{call.by} visited"
      } else {
        <span class="danger">"{call.by} got no answer"</span>
      }
      <small>
        {words.date(call.day)}
        if not call.note.is_blank() { " · “{call.note}”" }
      </small>
    </div>
    if call.may_remove {
      <button
        class="ghost small"
        on.click={
          whose = if call.is_mine { "your" } else { "{call.by}'s" }
          if await dialog.confirm(
            "Remove {whose} call of {words.date(call.day)}?",
            accept: "Remove it",
            is_destructive: true,
          ) {
            await Server.door_calls.remove(call.id)
          }
        }
      >
        "Remove"
      </button>
    }
  </li>
}
