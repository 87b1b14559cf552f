// The fields of "Ask a volunteer": a row for each day, and a volunteer for all of them.
import editing { Draft }
import icons { Icon }
import time
import ../../share/cover { max_requests }
import ../../share/days { Day, date_of }
import ../../src/board { Volunteer }
import ../../src/listed_pledges { ListedPledge }
import ./pledge_parts { StandingBadge }
import ./words

// The form tells rows apart by `id`, which stays the same when a row's date is changed.
pub data Row { key id: Int, date: time.Date, volunteer_id: Text = "" }

// These rows are made again whenever the plan changes. With its day as its id, a row that's still
// suggested stays the same row.
pub fn rows_for(suggested: [Day], volunteer_id: Str) -> List<Row> {
  suggested.map(day => Row { id: day, date: date_of(day), volunteer_id })
}

// A row that's added has no day yet, and mustn't get an id that any other row has had.
fn new_row_id() -> Int { Random.below(1 << 50) }

pub fn chosen_days(rows: Draft<List<Row>>) -> List<Day> {
  rows.filter_map(row => row.date.value()?.day_number())
}

// The id of the volunteer that every row has, or "" if there's none.
fn volunteer_for_all(rows: Draft<List<Row>>) -> Text {
  ids = rows.map(row => Text(row.volunteer_id.text()))
  if ids.all(id => id == ids[0]) { ids.first() else "" } else { "" }
}

// Those who are free come first, and of them the least busy.
pub fn in_order_to_ask(
  volunteers: [Volunteer],
  resident_id: Str,
  chosen: [Day],
) -> List<Volunteer> {
  volunteers
    .filter(it => it.id != resident_id)
    .sorted_by(it => (days_away(it, chosen).size, it.pledge_count, it.contact.name[..]))
}

pub view DayRows(
  edit rows: Draft<List<Row>>,
  suggested: List<Day>,
  volunteers: List<Volunteer>,
  pledges: List<ListedPledge>,
  today: Day,
) {
  fn add_day() {
    volunteer_id = volunteer_for_all(@rows)
    edit row = @rows.add()
    row.id.set(new_row_id())
    row.volunteer_id.set(volunteer_id)
  }

  <fieldset class="planned">
    <legend>"Days to ask for"</legend>
    for i, row in @rows {
      <RowFields
        row={edit @rows[i]}
        number={i + 1}
        volunteers={volunteers}
        pledges={pledges}
        today={today}
        on.drop={_ = @rows.remove(i)}
      />
    }
    <div class="row">
      <button
        type="button"
        class="small"
        disabled={@rows.size >= max_requests}
        on.click={add_day()}
      >
        <Icon name={icons.plus}/>"Add a day"
      </button>
      if chosen_days(@rows) != suggested and not suggested.is_empty() {
        <button
          type="button"
          class="link"
          on.click={@rows.set(rows_for(suggested, volunteer_for_all(@rows)))}
        >
          "Use the suggested days: {words.short_dates(suggested)}"
        </button>
      }
    </div>
  </fieldset>
}

view RowFields(
  edit row: Draft<Row>,
  number: Int,
  volunteers: List<Volunteer>,
  pledges: List<ListedPledge>,
  today: Day,
  on.drop,
) {
  live day = @row.date.value()?.day_number()
  live volunteer_id = @row.volunteer_id.text()

  <div class="planned-day">
    <span class="muted">
      if @day is some(day) { {words.weekday(day)} }
    </span>
    <div><input type="date" aria-label="Day {number}" value={edit @row.date} required/></div>
    <div class="visitor">
      <select aria-label="Volunteer for day {number}" value={edit @row.volunteer_id} required>
        <option value="">"Choose…"</option>
        if @volunteer_id != "" and not volunteers.any(it => it.id == @volunteer_id) {
          <option value={@volunteer_id}>"No longer a volunteer"</option>
        }
        for volunteer in volunteers {
          is_away = @day is some(day) and is_away_on(volunteer, day)
          <option value={volunteer.id} disabled={is_away and volunteer.id != @volunteer_id}>
            {volunteer.contact.name}
            if is_away { " (away)" }
          </option>
        }
      </select>
      if @day is some(day) {
        if day < today {
          <span class="badge danger">"That day has passed"</span>
        } else if volunteers.any(it => it.id == @volunteer_id and is_away_on(it, day)) {
          <span class="badge danger">"Away that day"</span>
        } else if latest(pledges, @volunteer_id, day) is some(pledge) {
          <StandingBadge standing={pledge.standing}/>
        }
      }
    </div>
    <button type="button" class="ghost icon" aria-label="Drop day {number}" on.click={on.drop()}>
      <Icon name={icons.x}/>
    </button>
  </div>
}

pub view VolunteerChoices(
  edit rows: Draft<List<Row>>,
  volunteers: List<Volunteer>,
  pledges: List<ListedPledge>,
) {
  live chosen = chosen_days(@rows)
  live checked_id = volunteer_for_all(@rows)

  if @rows.is_empty() { return }
  <fieldset class="choices">
    <legend>
      if @rows.size == 1 { "Volunteer" } else { "One volunteer for all the days" }
    </legend>
    for volunteer in volunteers {
      <Choice
        volunteer={volunteer}
        chosen={@chosen}
        pledges={pledges}
        is_for_all={volunteer.id == @checked_id}
        on.choose={for edit row in @rows { row.volunteer_id.set(volunteer.id) }}
      />
    }
  </fieldset>
}

// Its radio button only fills in the rows, so it's kept out of what the form sends.
view Choice(
  volunteer: Volunteer,
  chosen: List<Day>,
  pledges: List<ListedPledge>,
  is_for_all: Bool,
  on.choose,
) {
  live away = days_away(volunteer, chosen)
  live is_never_free = not chosen.is_empty() and @away == chosen

  <label>
    <input
      type="radio"
      name="for_all"
      form=""
      checked={is_for_all}
      disabled={@is_never_free}
      on.change={on.choose()}
    />
    <span>"{volunteer.contact.name} "<small class="muted">{volunteer.contact.phone}</small></span>
    <small class="end muted">
      if @is_never_free {
        if chosen.size == 1 { "Away that day" } else { "Away on all of them" }
      } else if not @away.is_empty() {
        "Away {words.short_dates(@away)}"
      } else if chosen is [day] and latest(pledges, volunteer.id, day) is some(pledge) {
        <StandingBadge standing={pledge.standing}/>
      } else {
        {volunteer.pledge_count.with_noun("pledge", "pledges")}
      }
    </small>
  </label>
}

fn is_away_on(volunteer: Volunteer, day: Day) -> Bool { volunteer.away.any(span => span.has(day)) }

fn days_away(volunteer: Volunteer, chosen: [Day]) -> List<Day> {
  chosen.filter(day => is_away_on(volunteer, day))
}

fn latest(pledges: [ListedPledge], volunteer_id: Str, day: Day) -> ListedPledge? {
  pledges.last_where(pledge => pledge.volunteer_id == volunteer_id and pledge.day == day)
}
