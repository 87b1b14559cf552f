// Where a coordinator pledges the visits for a stretch, and chooses who to ask for each.
import editing { Draft }
import icons { Icon }
import time
import widgets/toasts
import ../../share/cover { Need, days_planned, max_requests }
import ../../share/days { Day, Span, date_of }
import ../../src/board { Forecast, Volunteer }
import ../../src/doors { Door }
import ../../src/listed_pledges { ListedPledge }
import ../../src/pledges { Request }
import ./layout { DialogButtons, FormDialog }
import ./pledge_parts { StandingBadge }
import ./words

// A screen keeps this, and not a card, so that the choices outlast a card that changes or goes.
// With no stretch to plan, the dialog starts with today alone.
pub data Asking { resident_id: Text, stretch: Span? = none }

pub view AskTodayButton(door: Door, on.ask: Asking) {
  if door.is_paused { return }
  <button
    class="small"
    aria-label="Ask a volunteer to visit {door.details.name}"
    on.click={on.ask(Asking { resident_id: door.id })}
  >
    "Ask a volunteer"
  </button>
}

data Row { key id: Int, date: time.Date, volunteer_id: Text = "" }

pub view AskDialog(forecast: Forecast, stretch: Span?, today: Day, on.close) {
  live details = forecast.door.details
  live volunteers = Server.board.volunteers()

  live asked = forecast.plans.filter(pledge => pledge.standing is :asked)
  live asked_days = @asked.map(pledge => pledge.day)

  // Since this was opened, a pledge may have split the stretch, or a trip made it longer.
  live planned = needs(forecast, today).filter(need => stretch?.overlap(need.stretch) is not none)
  live plans = @planned.map(need => need.plan(@asked_days))
  live suggested = @plans.flat_map(it => copy it.days)
  live first_days: List<Day> = if stretch is none { [today] } else { @suggested }

  var draft = Draft<List<Row>>.blank().preset((edit rows) => rows.set(rows_for(@first_days, "")))
  live chosen = @draft.filter_map(row => row.date.value()?.day_number())
  live judged = if stretch is none {
    needs(forecast, today).filter(need => @chosen.any(day => need.stretch.has(day)))
  } else {
    @planned
  }

  live asked_here =
    @asked.filter(pledge => stretch is none or @planned.any(need => need.stretch.has(pledge.day)))
  live chosen_ids = @draft.map(row => Text(row.volunteer_id.text()))
  live for_all = if @chosen_ids.all(id => id == @chosen_ids[0]) {
    @chosen_ids.first() else ""
  } else {
    ""
  }

  // Those who are free come first, and of them the least busy.
  live in_order = (@volunteers else [])
    .filter(it => it.id != forecast.door.id)
    .sorted_by(it => (days_away(it, @chosen).size, it.pledge_count, it.contact.name[..]))

  fn send(rows: List<Row>) {
    requests = rows.map(row => Request { volunteer_id: row.volunteer_id, date: row.date })
    await Server.pledges.ask(forecast.door.id, requests)
  }

  <FormDialog title="Who could visit {@details.name}?" on.close={on.close()}>
    <form
      edits={edit @draft}
      key={forecast.door.id}
      on.submit={
        await send(form)
        toasts.show("Asked. Any warning stays until they pledge.", kind: :success)
        on.close()
      }
    >
      <p class="muted">
        for need in @judged key need.stretch.first { "{words.stretch(need.stretch, today)}. " }
        "Happy to go {words.day_count(@details.interval)}."
      </p>
      <AlreadyAsked asked={@asked_here}/>
      <fieldset class="planned">
        <legend>"Days to ask for"</legend>
        for i, row in @draft {
          <RowFields
            row={edit @draft[i]}
            number={i + 1}
            volunteers={@in_order}
            pledges={forecast.plans}
            today={today}
            on.drop={_ = @draft.remove(i)}
          />
        }
        <div class="row">
          <button
            type="button"
            class="small"
            disabled={@draft.size >= max_requests}
            on.click={
              volunteer_id = @for_all
              edit row = @draft.add()
              row.id.set(Random.below(1 << 50))
              row.volunteer_id.set(volunteer_id)
            }
          >
            <Icon name={icons.plus}/>"Add a day"
          </button>
          if @chosen != @suggested and not @suggested.is_empty() {
            <button
              type="button"
              class="link"
              on.click={@draft.set(rows_for(@suggested, @for_all))}
            >
              "Use the suggested days: {words.short_dates(@suggested)}"
            </button>
          }
        </div>
      </fieldset>
      <Verdict judged={@judged} asked={@asked_here.map(pledge => pledge.day)} chosen={@chosen}/>
      if @plans.any(it => it.is_cut_short) {
        <p class="muted cut-short">
          "This plan is cut short. It only suggests among the first {days_planned} days that haven't passed, and within a year."
        </p>
      }
      if not @draft.is_empty() {
        <fieldset class="choices">
          <legend>
            if @draft.size == 1 { "Volunteer" } else { "One volunteer for all the days" }
          </legend>
          for volunteer in @in_order {
            <Choice
              volunteer={volunteer}
              chosen={@chosen}
              pledges={forecast.plans}
              is_for_all={volunteer.id == @for_all}
              on.choose={for edit row in @draft { row.volunteer_id.set(volunteer.id) }}
            />
          }
        </fieldset>
      }
      <DialogButtons submit="Ask" on.close={on.close()}/>
    </form>
  </FormDialog>
}

fn needs(forecast: Forecast, today: Day) -> List<Need> {
  forecast.stretches.map(stretch => Need {
    stretch,
    interval: forecast.door.details.interval,
    today,
  })
}

fn rows_for(chosen: [Day], volunteer_id: Str) -> List<Row> {
  chosen.map(day => Row { id: day, date: date_of(day), volunteer_id })
}

view AlreadyAsked(asked: List<ListedPledge>) {
  if asked.is_empty() { return }
  <p class="already-asked">
    <StandingBadge standing={:asked}/>" "
    {asked.map(pledge => "{pledge.volunteer}, {words.short_date(pledge.day)}").join(" · ")}
  </p>
}

view RowFields(
  edit row: Draft<Row>,
  number: Int,
  volunteers: List<Volunteer>,
  pledges: List<ListedPledge>,
  today: Day,
  on.drop,
) {
  live day = @row.date.value()?.day_number()
  live volunteer_id = @row.volunteer_id.text()

  <div class="planned-day">
    <span class="muted">
      if @day is some(day) { {words.weekday(day)} }
    </span>
    <div><input type="date" aria-label="Day {number}" value={edit @row.date} required/></div>
    <div class="visitor">
      <select aria-label="Volunteer for day {number}" value={edit @row.volunteer_id} required>
        <option value="">"Choose…"</option>
        if @volunteer_id != "" and not volunteers.any(it => it.id == @volunteer_id) {
          <option value={@volunteer_id}>"No longer a volunteer"</option>
        }
        for volunteer in volunteers {
          is_away = @day is some(day) and is_away_on(volunteer, day)
          <option value={volunteer.id} disabled={is_away and volunteer.id != @volunteer_id}>
            {volunteer.contact.name}
            if is_away { " (away)" }
          </option>
        }
      </select>
      if @day is some(day) {
        if day < today {
          <span class="badge danger">"That day has passed"</span>
        } else if volunteers.any(it => it.id == @volunteer_id and is_away_on(it, day)) {
          <span class="badge danger">"Away that day"</span>
        } else if latest(pledges, @volunteer_id, day) is some(pledge) {
          <StandingBadge standing={pledge.standing}/>
        }
      }
    </div>
    <button type="button" class="ghost icon" aria-label="Drop day {number}" on.click={on.drop()}>
      <Icon name={icons.x}/>
    </button>
  </div>
}

view Verdict(judged: List<Need>, asked: List<Day>, chosen: List<Day>) {
  live is_enough = judged.all(need => need.is_met_by(asked + chosen))
  live subject = if asked.is_empty() { "These days" } else { "These days and those already asked" }

  <p
    role="status"
    class="alert"
    class.success={@is_enough and not judged.is_empty()}
    class.warning={not @is_enough}
  >
    if judged.is_empty() {
      "There's no gap or thin cover on these days."
    } else if not @is_enough {
      "{@subject} wouldn't be enough."
    } else if chosen.is_empty() {
      "The days already asked would be enough, once they're pledged."
    } else {
      "{@subject} would be enough, once they're pledged."
    }
  </p>
}

// Its radio button only fills in the rows, so it's kept out of what the form sends.
view Choice(
  volunteer: Volunteer,
  chosen: List<Day>,
  pledges: List<ListedPledge>,
  is_for_all: Bool,
  on.choose,
) {
  live away = days_away(volunteer, chosen)
  live is_never_free = not chosen.is_empty() and @away == chosen

  <label>
    <input
      type="radio"
      name="for_all"
      form=""
      checked={is_for_all}
      disabled={@is_never_free}
      on.change={on.choose()}
    />
    <span>"{volunteer.contact.name} "<small class="muted">{volunteer.contact.phone}</small></span>
    <small class="end muted">
      if @is_never_free {
        if chosen.size == 1 { "Away that day" } else { "Away on all of them" }
      } else if not @away.is_empty() {
        "Away {words.short_dates(@away)}"
      } else if chosen is [day] and latest(pledges, volunteer.id, day) is some(pledge) {
        <StandingBadge standing={pledge.standing}/>
      } else {
        {volunteer.pledge_count.with_noun("pledge", "pledges")}
      }
    </small>
  </label>
}

fn is_away_on(volunteer: Volunteer, day: Day) -> Bool { volunteer.away.any(span => span.has(day)) }

fn days_away(volunteer: Volunteer, chosen: [Day]) -> List<Day> {
  chosen.filter(day => is_away_on(volunteer, day))
}

fn latest(pledges: [ListedPledge], volunteer_id: Str, day: Day) -> ListedPledge? {
  pledges.last_where(pledge => pledge.volunteer_id == volunteer_id and pledge.day == day)
}
