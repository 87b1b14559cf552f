// Who may see and do what. Queries and mutations get their rows from these functions, and don't
// test the user themselves. Only the `read_` functions show them what's inside a private row.
import calls
import server/backend { User }
import server/members { Members }
import server/private_rows { Private }
import ../share/days { Span }
import ./roles { is_coordinator, is_volunteer }
import ./state { Absence, Call, Pledge, Profile, Resident, State, Status, inside, is_disabled }

// ## Accounts

pub fn own_profile(db: State, user: User) -> Profile {
  db.profiles.get(user.id) else panic("every account is made with a profile")
}

pub fn check_is_volunteer(user: User) {
  if not is_volunteer(user.role) { fail calls.forbidden("That's only for volunteers.") }
}

// ## Residents

pub fn read_resident(user: User, row: Private<Resident>) -> Resident? {
  claim (result is not none) == (row.owner == user.id or is_volunteer(user.role))
  claim result is none or result == inside(row)

  row.read(private_rows.read_as(if is_volunteer(user.role) { row.owner } else { user.id }))
}

pub fn find_resident(db: State, user: User, id: Str) -> Resident? {
  read_resident(user, try db.residents.get(id))
}

// A resident gets the same answer for a neighbor as for someone who doesn't exist.
pub fn resident(db: State, user: User, id: Str) -> Resident {
  find_resident(db, user, id) else fail calls.not_found("That resident isn't on the board.")
}

pub fn resident_ids(db: State, user: User) -> List<Text> {
  check_is_volunteer(user)
  db.residents.all().keys()
}

pub fn speaks_for(user: User, id: Str, saved: Resident) -> Bool {
  id == user.id or (is_coordinator(user.role) and not saved.has_account)
}

pub fn resident_to_change(db: State, user: User, id: Str) -> Resident {
  saved = resident(db, user, id)
  if not speaks_for(user, id, saved) { fail calls.forbidden(for_the_resident) }
  saved
}

// Each refusal is the same, so that none tells a volunteer whether an account is disabled.
const for_the_resident = "That's for the resident to decide."

pub fn resident_to_pause(db: State, accounts: Members, user: User, id: Str) -> Resident {
  if is_coordinator(user.role) and is_disabled(accounts, id) { return resident(db, user, id) }
  resident_to_change(db, user, id)
}

pub fn resident_to_resume(db: State, accounts: Members, user: User, id: Str) -> Resident {
  saved = resident_to_pause(db, accounts, user, id)
  if saved.has_own_pause() and id != user.id { fail calls.forbidden(for_the_resident) }
  saved
}

pub fn check_may_remove_resident(db: State, user: User, id: Str) {
  _ = resident(db, user, id)
  if id != user.id and not is_coordinator(user.role) {
    fail calls.forbidden("Only a coordinator can take someone else off the board.")
  }
}

pub fn may_visit(volunteer_id: Str, resident_id: Str) -> Bool { volunteer_id != resident_id }

pub fn check_may_visit(volunteer_id: Str, resident_id: Str) {
  if not may_visit(volunteer_id, resident_id) {
    fail calls.invalid("Nobody can be their own visitor.")
  }
}

// ## Calls

pub fn read_call(user: User, row: Private<Call>) -> Call? {
  spec is_own_visit = row.owner == user.id and inside(row)?.outcome == :visited
  claim (result is not none) == (is_own_visit or is_volunteer(user.role))
  claim if result is some(shown) and not shown.note.is_empty() {
    shown.volunteer_id == user.id or is_coordinator(user.role)
  }

  claim if result is some(shown) {
    inside(row) is some(saved) and shown == Call { ..saved, note: shown.note }
  }

  reader = private_rows.read_as(if is_volunteer(user.role) { row.owner } else { user.id })
  call = try row.read(reader)
  if call.outcome is not :visited and not is_volunteer(user.role) { return none }
  if call.volunteer_id == user.id or is_coordinator(user.role) {
    call
  } else {
    Call { ..call, note: "" }
  }
}

pub fn may_remove_call(db: State, user: User, call: Call) -> Bool {
  (is_volunteer(user.role) and call.volunteer_id == user.id)
    or (is_coordinator(user.role) and not db.is_volunteering(call.volunteer_id))
}

pub fn check_may_remove_call(db: State, user: User, id: Str) {
  check_is_volunteer(user)
  row = db.calls.get(id) else fail calls.not_found("That call has already been removed.")
  if read_call(user, row) is some(call) and may_remove_call(db, user, call) { return }
  fail calls.forbidden(
    "Only the volunteer who logged a call can remove it, or a coordinator once they've left."
  )
}

// ## Time away

pub fn read_time_away(user: User, row: Private<Absence>) -> Span? {
  claim (result is not none) == (row.owner == user.id or is_coordinator(user.role))
  claim result is none or result == inside(row)?.span

  row.read(private_rows.read_as(if is_coordinator(user.role) { row.owner } else { user.id }))?.span
}

// One volunteer's time away, by id. It's empty if the user may not see it.
pub fn time_away_of(db: State, user: User, volunteer_id: Str) -> Map<Text, Span> {
  spec may_see = volunteer_id == user.id or is_coordinator(user.role)
  claim every id: Text {
    result.get(id) == if may_see { db.trip(volunteer_id, id) } else { none }
  }

  var spans = Map<Text, Span>()
  for row in db.time_away.all_with_key(it => it.volunteer, volunteer_id) {
    invariant every id: Text {
      spans.get(id)
        == if may_see and _rest.rows_left().get(id) is none {
          db.trip(volunteer_id, id)
        } else {
          none
        }
    }

    if read_time_away(user, row.value()) is some(span) { spans[row.key()] = span }
  }

  spans
}

pub fn own_time_away(db: State, user: User, id: Str) -> Span {
  check_is_volunteer(user)
  if db.time_away.get(id) is some(row)
      and row.owner == user.id
      and read_time_away(user, row) is some(span) {
    return span
  }

  fail calls.not_found("Those dates have been removed.")
}

// ## Pledges

// Someone who has been made a resident no longer sees what they pledged to their neighbors.
pub fn find_pledge(db: State, user: User, id: Str) -> Pledge? {
  claim result is none or result == db.pledges.row(id)
  claim if db.pledges.row(id) is some(saved) {
    (result is not none)
      == (saved.resident_id == user.id
        or (saved.volunteer_id == user.id and is_volunteer(user.role))
        or is_coordinator(user.role))
  }

  pledge = try db.pledges.get(id)
  is_visitor = pledge.volunteer_id == user.id and is_volunteer(user.role)
  is_theirs = pledge.resident_id == user.id or is_visitor
  if is_theirs or is_coordinator(user.role) { pledge } else { none }
}

pub fn own_pledge(db: State, user: User, id: Str) -> Pledge {
  claim succeeds == (is_volunteer(user.role) and db.pledges.row(id)?.volunteer_id == user.id)
  claim if succeeds { db.pledges.row(id) == result }

  check_is_volunteer(user)
  if db.pledges.get(id) is some(pledge) and pledge.volunteer_id == user.id { return pledge }
  fail calls.not_found("That visit is no longer needed.")
}

pub fn pledge_to_move(db: State, user: User, id: Str) -> Pledge {
  if not is_coordinator(user.role) { return own_pledge(db, user, id) }
  db.pledges.get(id) else fail calls.not_found("That visit is no longer needed.")
}

// Only a coordinator asks, and only the volunteer pledges, so neither does the other's part here.
pub fn status_once_moved(user: User, visit: Pledge) -> Status {
  if visit.volunteer_id != user.id { return :asked }
  if is_coordinator(user.role) { visit.status } else { :pledged }
}
