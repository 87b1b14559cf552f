// The calls that volunteers log at a resident's door.
import calls
import time
import server/backend { Staff, Tx, User }
import server/private_rows { Private }
import server/store
import ../share/days { Day }
import ../share/details { Note }
import ./access
import ./outlook { regular_days }
import ./roles
import ./state { Call, State, inside }

pub type Outcome = state.Outcome

pub data LoggedCall {
  key id: Text,
  day: Day,
  by: Text,
  outcome: Outcome,
  note: Text,
  is_mine: Bool,
  may_remove: Bool,
}

const most_listed = 30

export query at_door(user: User, db: State, resident_id: Text) -> List<LoggedCall> {
  _ = access.resident(db, user, resident_id)
  latest(db, user, resident_id)
}

// The latest calls at one door, newest first.
fn latest(db: State, user: User, resident_id: Str) -> List<LoggedCall> {
  claim every call in result { db.calls.row(call.id)?.owner == resident_id }

  newest_first = db.calls.all_by(it => it.resident_and_day).under(resident_id).reversed()
  ids = newest_first.limit(most_listed).keys()
  prove every id in ids { db.calls.row(id)?.owner == resident_id }
  ids.filter_map(id => logged_call(db, user, id))
}

// Every call at one door whose writer is no longer a volunteer, newest first. A false one may lie
// behind the latest calls, and still be when the resident was last seen.
export query by_former_volunteers(staff: Staff, db: State, resident_id: Text) -> List<LoggedCall> {
  user = User.of_staff(staff)
  ids = db.calls.all_by(it => it.resident_and_day).under(resident_id).reversed().keys()
  ids
    .filter_map(id => logged_call(db, user, id))
    .filter(call => call.may_remove and not call.is_mine)
}

// The latest visits to the user's own door, newest first.
pub fn latest_visits(db: State, user: User) -> List<LoggedCall> {
  claim every call in result { db.visit(user.id, call.id)?.day == call.day }
  claim result.size == most_listed or every id: Text {
    if db.visit(user.id, id) is not none {
      any call in result { call.id == id }
    }
  }

  ids = db.calls.all_by(it => it.resident_and_day).under(user.id).reversed().keys()
  var visits = List<LoggedCall>()
  for done, id in ids {
    invariant every call in visits { db.visit(user.id, call.id)?.day == call.day }
    invariant every earlier in ids[..done] {
      if db.visit(user.id, earlier) is not none {
        any call in visits { call.id == earlier }
      }
    }

    if visits.size == most_listed { break }
    if logged_call(db, user, id) is some(call) and call.outcome is :visited { visits.push(call) }
  }

  visits
}

fn logged_call(db: State, user: User, id: Str) -> LoggedCall? {
  claim if result is some(call) { call.id == id }

  saved = try access.read_call(user, try db.calls.get(id))
  may_remove = access.may_remove_call(db, user, saved)
  Call { day, volunteer_id, outcome, note } = saved
  by = db.name_of(volunteer_id)
  LoggedCall { id, day, by, outcome, note, is_mine: volunteer_id == user.id, may_remove }
}

// The calls at one door from a day onward, newest first.
pub fn since(db: State, user: User, resident_id: Text, first: Day) -> List<Call> {
  claim every call in result {
    if call.outcome is :visited { db.was_visited(resident_id, call.volunteer_id, call.day) }
  }

  claim every id: Text {
    if roles.is_volunteer(user.role)
        and db.visit(resident_id, id) is some(saved)
        and saved.day >= first {
      any call in result { call == Call { ..saved, note: call.note } }
    }
  }

  claim every call in result {
    if call.outcome is :no_answer {
      any id: Text { db.knock(resident_id, id)?.day == call.day }
    }
  }

  claim every id: Text {
    if roles.is_volunteer(user.role)
        and db.knock(resident_id, id) is some(saved)
        and saved.day >= first {
      any call in result { call == Call { ..saved, note: call.note } }
    }
  }

  start: DoorAndDay = (resident_id, first)
  prove every day: Day {
    if day >= first { not start.follows((resident_id, day)) }
  }

  rows_from(db, resident_id, start).filter_map(row => access.read_call(user, row))
}

type DoorAndDay = store.Prefix<(Text, Day)>

fn rows_from(db: State, resident_id: Text, start: DoorAndDay) -> List<Private<Call>> {
  claim every row in result {
    row.owner == resident_id and any id: Text { identical(db.calls.row(id), some(row)) }
  }

  claim every id: Text {
    if db.calls.row(id) is some(saved)
        and inside(saved) is some(call)
        and saved.owner == resident_id
        and not start.follows((saved.owner, call.day)) {
      any row in result { identical(row, saved) }
    }
  }

  db.calls.all_by(it => it.resident_and_day).under(resident_id).from(start).reversed().values()
}

// What came of one volunteer's calls at a door on one day.
pub fn outcomes_of(
  db: State,
  user: User,
  resident_id: Str,
  volunteer_id: Str,
  day: Day,
) -> List<Outcome> {
  claim if resident_id == user.id or roles.is_volunteer(user.role) {
    result.has(:visited) == db.was_visited(resident_id, volunteer_id, day)
  }

  that_day = db.calls_on(resident_id, day).filter_map(row => access.read_call(user, row))
  that_day.filter(call => call.volunteer_id == volunteer_id).map(call => call.outcome)
}

export mutation log(
  user: User,
  edit db: State,
  edit tx: Tx,
  resident_id: Text,
  date: time.Date,
  outcome: Outcome,
  note: Note,
) {
  // A visit is accepted if it's recent, wanted and new, and is then saved for the day that's given.
  spec on_day = date.day_number()
  spec days_ago = (old db).today(old tx.now) - on_day
  spec is_wanted =
    (old db).resident(resident_id) is some(saved) and on_day <= (saved.paused_on else on_day)
  spec is_visitor = roles.is_volunteer(user.role) and user.id != resident_id
  spec is_valid = is_visitor and 0 <= days_ago <= 30 and is_wanted
  claim if succeeds { is_valid }
  claim if outcome is :visited {
    succeeds == (is_valid and not (old db).was_visited(resident_id, user.id, on_day))
  }

  claim if succeeds and outcome is :visited { db.was_visited(resident_id, user.id, on_day) }

  // Nothing else is saved, so an unanswered knock never becomes a visit.
  claim every id: Text {
    identical(db.calls.row(id), (old db).calls.row(id))
      or (db.calls.row(id) is some(row)
        and row.owner == resident_id
        and inside(row) == Call { day: on_day, volunteer_id: user.id, outcome, note })
  }

  access.check_is_volunteer(user)
  access.check_may_visit(user.id, resident_id)
  resident = access.resident(db, user, resident_id)
  (day, today) = (date.day_number(), db.today(tx.now))
  if day > today {
    fail calls.invalid("That day hasn't come yet. Pledge a visit instead.", field: "date")
  }

  if day < today - regular_days {
    fail calls.invalid("Choose a day in the past 30 days.", field: "date")
  }

  if resident.paused_on is some(paused_on) and day > paused_on {
    fail calls.invalid("This resident had paused their visits by then.", field: "date")
  }

  if outcomes_of(db, user, resident_id, user.id, day).has(outcome) {
    fail calls.invalid("You've already logged that call.")
  }

  db.calls.insert(
    tx.new_id(),
    Private(resident_id, Call { day, volunteer_id: user.id, outcome, note }),
  )
}

// For a call that was logged by mistake, or never made.
export mutation remove(user: User, edit db: State, id: Text) {
  // Someone can always remove a call: its writer while they're a volunteer, and then a coordinator.
  claim succeeds
    == ((old db).calls.row(id) is some(row)
      and inside(row)?.volunteer_id is some(writer)
      and ((roles.is_volunteer(user.role) and writer == user.id)
        or (roles.is_coordinator(user.role) and not (old db).is_volunteering(writer))))
  claim if succeeds { db.calls.row(id) is none }
  claim every other: Text {
    other == id or identical(db.calls.row(other), (old db).calls.row(other))
  }

  access.check_may_remove_call(db, user, id)
  db.calls.remove(id)
}
