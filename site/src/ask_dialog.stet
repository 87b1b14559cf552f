// Where a coordinator plans the visits for a stretch, and chooses who to ask for each.
import editing { Draft }
import widgets/toasts
import ../../share/cover { Need, days_planned }
import ../../share/days { Day }
import ../../src/board { Forecast }
import ../../src/doors { Door }
import ../../src/listed_pledges { ListedPledge }
import ../../src/pledges { Request }
import ./ask_fields { DayRows, Row, VolunteerChoices, chosen_days, in_order_to_ask, rows_for }
import ./asking { Aim, Asking, Brief }
import ./layout { DialogButtons, FormDialog }
import ./pledge_parts { StandingBadge }
import ./words

pub view AskTodayButton(door: Door, on.ask: Asking) {
  if door.is_paused { return }
  <button
    class="small"
    aria-label="Ask a volunteer to visit {door.details.name}"
    on.click={on.ask(Asking { resident_id: door.id, aim: :today_alone })}
  >
    "Ask a volunteer"
  </button>
}

pub view AskDialog(forecast: Forecast, aim: Aim, today: Day, on.close) {
  live volunteers = Server.board.volunteers()
  live brief = Brief(aim, forecast, today)
  var draft =
    Draft<List<Row>>.blank().preset((edit rows) => rows.set(rows_for(@brief.first_days, "")))
  live chosen = chosen_days(@draft)
  live needs = @brief.needs_for(@chosen)
  live candidates = in_order_to_ask(@volunteers else [], forecast.door.id, @chosen)

  fn send(rows: List<Row>) {
    requests = rows.map(row => Request { volunteer_id: row.volunteer_id, date: row.date })
    await Server.pledges.ask(forecast.door.id, requests)
  }

  <FormDialog title="Who could visit {forecast.door.details.name}?" on.close={on.close()}>
    <form
      edits={edit @draft}
      key={forecast.door.id}
      on.submit={
        await send(form)
        toasts.show("Asked. Any warning stays until they pledge.", kind: :success)
        on.close()
      }
    >
      <p class="muted">
        for need in @needs key need.stretch.first { "{words.stretch(need.stretch, today)}. " }
        "Happy to go {words.day_count(forecast.door.details.interval)}."
      </p>
      <AlreadyAsked asked={@brief.asked}/>
      <DayRows
        rows={edit @draft}
        suggested={@brief.suggested}
        volunteers={@candidates}
        pledges={forecast.plans}
        today={today}
      />
      <Verdict needs={@needs} asked={@brief.asked.map(pledge => pledge.day)} chosen={@chosen}/>
      if @brief.is_cut_short {
        <p class="muted cut-short">
          "This plan is cut short. It only suggests among the first {days_planned} days that haven't passed, and within a year."
        </p>
      }
      <VolunteerChoices rows={edit @draft} volunteers={@candidates} pledges={forecast.plans}/>
      <DialogButtons submit="Ask" on.close={on.close()}/>
    </form>
  </FormDialog>
}

view AlreadyAsked(asked: List<ListedPledge>) {
  if asked.is_empty() { return }
  <p class="already-asked">
    <StandingBadge standing={:asked}/>" "
    {asked.map(pledge => "{pledge.volunteer}, {words.short_date(pledge.day)}").join(" · ")}
  </p>
}

view Verdict(needs: List<Need>, asked: List<Day>, chosen: List<Day>) {
  live is_enough = needs.all(need => need.is_met_by(asked + chosen))
  live subject = if asked.is_empty() { "These days" } else { "These days and those already asked" }

  <p
    role="status"
    class="alert"
    class.success={@is_enough and not needs.is_empty()}
    class.warning={not @is_enough}
  >
    if needs.is_empty() {
      "There's no gap or thin cover on these days."
    } else if not @is_enough {
      "{@subject} wouldn't be enough."
    } else if chosen.is_empty() {
      "The days already asked would be enough, once they're pledged."
    } else {
      "{@subject} would be enough, once they're pledged."
    }
  </p>
}
