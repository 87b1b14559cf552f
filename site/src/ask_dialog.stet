// Where a coordinator picks a day in a gap, and a volunteer to ask.
import widgets/toasts
import ../../share/cover { Need }
import ../../share/days { Day, Span, date_of }
import ../../share/details { Interval }
import ../../src/board { Forecast, Volunteer }
import ../../src/plans { Plan }
import ../../src/pledges { Request }
import ./layout { DialogButtons, Field, FormDialog }
import ./pledge_parts { StandingBadge }
import ./words

pub view AskDialog(forecast: Forecast, gap: Span, today: Day, on.close) {
  live details = forecast.door.details
  live volunteers = Server.board.volunteers()
  var date = date_of(Need { stretch: gap, interval: forecast.door.details.interval, today }.suggestion([]).days.first() else today)
  live day = @date.day_number()

  // Those who are free come first, and of them the least busy.
  live in_order =
    (@volunteers else []).sorted_by(it => (is_away(it, @day), it.pledge_count, it.contact.name[..]))

  <FormDialog title="Who could visit {@details.name}?" on.close={on.close()}>
    <form
      on.submit={
        // allow(unchecked-edit): this adds a request, and only suggests its day.
        await send(forecast.door.id, form)
        toasts.show("Asked. The gap stays flagged until they pledge.", kind: :success)
        on.close()
      }
    >
      <p class="muted">
        "{words.stretch(gap, today)}. Happy to go {words.day_count(@details.interval)}."
      </p>
      <div>
        <Field label="Day" name="date" type="date" value={edit @date} required/>
        <small role="status">{effect(gap, @details.interval, today, @day)}</small>
      </div>
      <fieldset class="choices" name="volunteer_id">
        <legend>"Volunteer"</legend>
        for volunteer in @in_order if volunteer.id != forecast.door.id {
          earlier = forecast.plans.last_where(
            plan => plan.volunteer_id == volunteer.id and plan.day == @day
          )
          <Choice volunteer={volunteer} day={@day} earlier={earlier}/>
        }
      </fieldset>
      <DialogButtons submit="Ask" on.close={on.close()}/>
    </form>
  </FormDialog>
}

fn send(resident_id: Text, request: Request) { await Server.pledges.ask(resident_id, [request]) }

view Choice(volunteer: Volunteer, day: Day, earlier: Plan?) {
  <label>
    <input
      type="radio"
      name="volunteer_id"
      value={volunteer.id}
      disabled={is_away(volunteer, day)}
      required
    />
    <span>"{volunteer.contact.name} "<small class="muted">{volunteer.contact.phone}</small></span>
    <small class="end muted">
      if is_away(volunteer, day) {
        "Away that day"
      } else if earlier is some(plan) {
        <StandingBadge standing={plan.standing}/>
      } else {
        {volunteer.pledge_count.with_noun("pledge", "pledges")}
      }
    </small>
  </label>
}

fn is_away(volunteer: Volunteer, day: Day) -> Bool { volunteer.away.any(span => span.has(day)) }

fn effect(gap: Span, interval: Interval, today: Day, day: Day) -> Text {
  if day < today { return "That day has passed." }
  if not gap.has(day) { return "That day is outside the gap." }
  if Need { stretch: gap, interval, today }.is_met_by([day]) {
    return "A pledge on {words.date(day)} would close the gap."
  }

  if gap.is_endless(today) {
    return "Once they've visited, they'll be a regular, and the gap will close."
  }

  "A pledge on {words.date(day)} would still leave a gap."
}
