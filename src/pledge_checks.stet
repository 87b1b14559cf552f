// Why a request, a pledge, an answer or a move is refused. The first reason that's found is the one
// that's given, so their order matters.
import calls { CallError }
import zone
import server/backend { User }
import ../share/days { Day, date_of, max_days_ahead }
import ./access
import ./door_calls
import ./pledge_rows { are_distinct }
import ./roles
import ./state { Pledge, State }

// ## Whether a volunteer can take a day

// Every way to a new request or pledge comes through here, so a new rule on those goes here too.
pub fn check_can_take(db: State, user: User, pledge: Pledge, today: Day) {
  require pledge.volunteer_id == user.id or roles.is_coordinator(user.role)

  check_can_be_kept(db, user, pledge, today)
  Pledge { resident_id, volunteer_id, day, .. } = pledge
  if door_calls.outcomes_of(db, user, resident_id, volunteer_id, day).has(:visited) {
    fail calls.invalid("{pronoun_for(user, pledge).have} already logged a visit there that day.")
  }
}

fn check_can_be_kept(db: State, user: User, pledge: Pledge, today: Day) {
  // Anyone else isn't shown the volunteer's time away, so every day would seem free.
  require pledge.volunteer_id == user.id or roles.is_coordinator(user.role)
  claim if roles.is_volunteer(user.role) { succeeds == db.allows(pledge, today) }

  if not db.is_volunteering(pledge.volunteer_id) {
    fail calls.invalid("They're no longer a volunteer.")
  }

  access.check_may_visit(pledge.volunteer_id, pledge.resident_id)
  check_wants_visits(db, user, pledge.resident_id)
  check_has_not_passed(pledge, today)
  if pledge.day > today + max_days_ahead { fail calls.invalid("Choose a day within a year.") }
  if access.time_away_of(db, user, pledge.volunteer_id).any((_, span) => span.has(pledge.day)) {
    fail calls.invalid("{pronoun_for(user, pledge).are} away that day.")
  }
}

pub fn check_wants_visits(db: State, user: User, resident_id: Str) {
  if access.resident(db, user, resident_id).is_paused() {
    fail calls.invalid("This resident has paused their visits.")
  }
}

fn check_has_not_passed(pledge: Pledge, today: Day) {
  if pledge.day < today { fail calls.invalid("That day has already passed.") }
}

// ## A send

// Its refusal names every request that's at fault, so that they can all be mended at once.
pub fn check_can_ask_all(db: State, user: User, asked: [Pledge], today: Day) {
  require roles.is_coordinator(user.role)
  claim succeeds == (are_distinct(asked) and every pledge in asked { db.can_ask(pledge, today) })

  var refusals = List<Text>()
  for at, pledge in asked {
    invariant refusals.is_empty()
      == (are_distinct(asked[..at]) and every earlier in asked[..at] { db.can_ask(earlier, today) })

    _ = check_can_ask(db, user, pledge, asked[..at], today) catch refusal {
      date = zone.format("%B %-d", date_of(pledge.day).start_of_day())
      refusals.push("{db.name_of(pledge.volunteer_id)}, {date}: {refusal.message}")
    }
  }

  if not refusals.is_empty() { fail calls.invalid("Nobody was asked. {refusals.join(" ")}") }
}

fn check_can_ask(db: State, user: User, pledge: Pledge, earlier: [Pledge], today: Day) {
  require roles.is_coordinator(user.role)
  claim succeeds == (not earlier.has(pledge) and db.can_ask(pledge, today))

  if earlier.has(pledge) { fail calls.invalid("They're listed twice for that day.") }
  check_can_take(db, user, pledge, today)
  if db.open_pledge_id(pledge.resident_id, pledge.volunteer_id, pledge.day) is not none {
    fail already_asked(:they)  // even if the coordinator is asking themselves
  }
}

// ## A request or pledge that's already saved

pub fn check_can_accept(db: State, user: User, asked: Pledge, today: Day) {
  require asked.volunteer_id == user.id

  check_is_open(asked)
  if asked.status is :pledged {
    // A second yes, as from another screen, pledges nothing new. So it isn't refused just because
    // the volunteer has since kept their word and logged the visit.
    check_can_be_kept(db, user, asked, today)
  } else {
    check_can_take(db, user, asked, today)
  }
}

pub fn check_can_end(pledge: Pledge, today: Day) {
  check_is_open(pledge)
  check_has_not_passed(pledge, today)
}

pub fn check_can_move_from(db: State, user: User, visit: Pledge, today: Day) {
  check_is_open(visit)
  outcomes = door_calls.outcomes_of(db, user, visit.resident_id, visit.volunteer_id, visit.day)
  if outcomes.has(:visited) { fail calls.invalid("That visit has already been made.") }
  if visit.day < today { fail calls.invalid("That visit's day has already passed.") }
}

// `id` is that of the row that's being moved.
pub fn check_can_move_to(db: State, user: User, id: Str, moved: Pledge, today: Day) {
  check_can_take(db, user, moved, today)
  there = db.open_pledge_id(moved.resident_id, moved.volunteer_id, moved.day) else return
  if there == id { fail calls.invalid("The visit is already on that day.") }
  fail already_asked(pronoun_for(user, moved))
}

fn check_is_open(pledge: Pledge) {
  match pledge.status {
    :asked | :pledged => {}
    :declined => fail calls.invalid("That visit has already been turned down.")
    :called_off => fail calls.invalid("That visit has been called off.")
    :moved => fail calls.invalid("That visit has been moved since this screen showed it.")
  }
}

// ## Words

table Pronoun | have: Str | are: Str {
  you         | "You've"  | "You're"
  they        | "They've" | "They're"
}

fn pronoun_for(user: User, pledge: Pledge) -> Pronoun {
  if pledge.volunteer_id == user.id { :you } else { :they }
}

fn already_asked(who: Pronoun) -> CallError {
  calls.invalid("{who.have} already been asked for that day, or have pledged it.")
}
