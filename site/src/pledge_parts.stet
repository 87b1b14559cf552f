// What the screens that show pledges share.
import widgets/toasts
import ../../src/plans { Standing }
import ../../src/pledges
import ./layout { DialogButtons, Field, FormDialog }

table look_of(standing: Standing) -> (Literal, Literal) {
  :asked      => ("Asked", "warning")
  :pledged    => ("Pledged", "pledged")
  :kept       => ("Visited", "success")
  :missed     => ("No visit logged", "danger")
  :unanswered => ("Never answered", "")
  :declined   => ("Can't make it", "")
  :called_off => ("Called off", "")
}

pub view StandingBadge(standing: Standing) {
  (label, tone) = look_of(standing)

  <span class="badge {tone}">{label}</span>
}

pub view PledgeButton(resident_id: Text, name: Text) {
  var is_open = false

  <button on.click={@is_open = true}>"Pledge a visit"</button>
  if @is_open {
    <FormDialog title="Pledge a visit to {name}" on.close={@is_open = false}>
      <form
        on.submit={
          await Server.pledges.make(resident_id, form)
          toasts.show("Thank you. It's in your rounds.", kind: :success)
          @is_open = false
        }
      >
        <p class="muted">"A pledge is only a promise, so log your call once you've been."</p>
        <Field label="Day" name="date" type="date" required/>
        <DialogButtons submit="Pledge" on.close={@is_open = false}/>
      </form>
    </FormDialog>
  }
}
