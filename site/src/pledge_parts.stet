// What the screens that show pledges share.
import widgets/toasts
import ../../share/days { date_of }
import ../../src/listed_pledges { ListedPledge, Standing }
import ../../src/pledges
import ./layout { DialogButtons, Field, FormDialog }
import ./words

table look_of(standing: Standing) -> (Literal, Literal) {
  :asked      => ("Asked", "warning")
  :pledged    => ("Pledged", "pledged")
  :kept       => ("Visited", "success")
  :missed     => ("No visit logged", "danger")
  :unanswered => ("Never answered", "")
  :declined   => ("Can't make it", "")
  :called_off => ("Called off", "")
}

pub view StandingBadge(standing: Standing) {
  (label, tone) = look_of(standing)

  <span class="badge {tone}">{label}</span>
}

pub view PledgeButton(resident_id: Text, name: Text) {
  var is_open = false

  <button on.click={@is_open = true}>"Pledge a visit"</button>
  if @is_open {
    <FormDialog title="Pledge a visit to {name}" on.close={@is_open = false}>
      <form
        on.submit={
          await Server.pledges.make(resident_id, form)
          toasts.show("Thank you. It's in your rounds.", kind: :success)
          @is_open = false
        }
      >
        <p class="muted">"A pledge is only a promise, so log your call once you've been."</p>
        <Field label="Day" name="date" type="date" required/>
        <DialogButtons submit="Pledge" on.close={@is_open = false}/>
      </form>
    </FormDialog>
  }
}

// A screen keeps `pledge` as it was shown, so that this outlasts its row and can give a refusal.
pub view MoveDialog(pledge: ListedPledge, name: Text, is_own: Bool, on.close) {
  live whose = if is_own { "your" } else { "{pledge.volunteer}'s" }

  <FormDialog title="Move {@whose} visit with {name}" on.close={on.close()}>
    <form
      key={pledge.id}
      on.submit={
        // allow(unchecked-edit): the server refuses this id once the visit has been moved.
        await Server.pledges.move(pledge.id, form)
        toasts.show("The visit has been moved.", kind: :success)
        on.close()
      }
    >
      <p class="muted">
        "From {words.date(pledge.day)}."
        if not is_own {
          " {pledge.volunteer} will get a mail, and the new day is a request until they say yes."
        }
      </p>
      <Field label="New day" name="date" type="date" value={date_of(pledge.day)} required/>
      <DialogButtons submit="Move it" on.close={on.close()}/>
    </form>
  </FormDialog>
}
