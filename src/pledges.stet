// Asking a volunteer to visit, and their answer. Nothing here logs a visit.
import calls
import time
import zone
import server/backend { Now, Staff, Tx, User }
import ../share/cover { max_requests }
import ../share/days { Day, date_of, max_days_ahead }
import ./access
import ./notices
import ./roles
import ./state { Pledge, State }

pub data Request { volunteer_id: Text, date: time.Date }

fn Request.to_pledge(self, resident_id: Str) -> Pledge {
  Pledge { resident_id, volunteer_id: @volunteer_id, day: @date.day_number(), status: :asked }
}

// One send, which makes all of its requests or none.
export mutation ask(
  staff: Staff,
  edit db: State,
  edit tx: Tx,
  resident_id: Text,
  requests: List<Request>,
) {
  claim identical(db.calls, old db.calls)

  if not 1 <= requests.size <= max_requests {
    fail calls.invalid("Choose from 1 to {max_requests} days.")
  }

  (user, today) = (User.of_staff(staff), db.today(tx.now))
  check_wants_visits(db, user, resident_id)
  asked = requests.map(request => request.to_pledge(resident_id))
  check_can_ask_all(db, user, asked, today)
  for pledge in asked { db.pledges.insert(tx.new_id(), pledge) }
  notices.tell_of_requests(edit tx, resident_id, asked)
}

// Its refusal names every request that's at fault, so that they can all be mended at once.
fn check_can_ask_all(db: State, user: User, asked: [Pledge], today: Day) {
  require roles.is_coordinator(user.role)

  var refusals = List<Text>()
  for at, pledge in asked {
    _ = check_can_ask(db, user, pledge, asked[..at], today) catch refusal {
      date = zone.format("%B %-d", date_of(pledge.day).start_of_day())
      refusals.push("{db.name_of(pledge.volunteer_id)}, {date}: {refusal.message}")
    }
  }

  if not refusals.is_empty() { fail calls.invalid("Nobody was asked. {refusals.join(" ")}") }
}

fn check_can_ask(db: State, user: User, pledge: Pledge, earlier: [Pledge], today: Day) {
  require roles.is_coordinator(user.role)

  if earlier.has(pledge) { fail calls.invalid("They're listed twice for that day.") }
  check_can_be_kept(db, user, pledge, today)
  if db.open_pledge_id(pledge.resident_id, pledge.volunteer_id, pledge.day) is not none {
    fail calls.invalid("They've already been asked for that day, or have pledged it.")
  }
}

// A pledge on a day of the volunteer's own choosing. If they were asked for it, this answers that.
export mutation make(user: User, edit db: State, edit tx: Tx, resident_id: Text, date: time.Date) {
  spec wanted = Pledge {
    resident_id,
    volunteer_id: user.id,
    day: date.day_number(),
    status: :pledged,
  }

  spec days_ahead = wanted.day - (old db).today(old tx.now)
  claim succeeds
    == (roles.is_volunteer(user.role)
      and (old db).residents.has(resident_id)
      and resident_id != user.id
      and 0 <= days_ahead <= 365
      and (old db).can_keep(wanted))
  claim if succeeds { db.has_pledged(resident_id, user.id, wanted.day) }
  claim every id: Text {
    db.pledges.row(id) == (old db).pledges.row(id) or db.pledges.row(id) == wanted
  }

  claim identical(db.calls, old db.calls)

  access.check_is_volunteer(user)
  pledge = Pledge { resident_id, volunteer_id: user.id, day: date.day_number(), status: :pledged }
  check_can_be_kept(db, user, pledge, db.today(tx.now))
  match db.open_pledge_id(resident_id, user.id, pledge.day) {
    some(id) => db.pledges.put(id, pledge)
    none => db.pledges.insert(tx.new_id(), pledge)
  }
}

export mutation accept(user: User, now: Now, edit db: State, id: Text) {
  claim if succeeds { db.pledges.row(id)?.status == :pledged }
  claim identical(db.calls, old db.calls)

  asked = access.own_pledge(db, user, id)
  check_can_accept(db, user, asked, db.today(now))
  db.pledges.put(id, Pledge { ..asked, status: :pledged })
}

// "Yes to all", for the days that the volunteer's screen showed. It returns those that it couldn't
// pledge. A day that's pledged already, as from another screen, isn't one of them.
export mutation accept_all(
  user: User,
  now: Now,
  edit db: State,
  resident_id: Text,
  shown: List<Day>,
) -> List<Day> {
  claim identical(db.calls, old db.calls)

  access.check_is_volunteer(user)
  (today, wanted) = (db.today(now), Set.of(shown))
  var pledged = Set<Day>()
  for id in db.pledges.all_with_key(it => it.volunteer, user.id).keys() {
    asked = access.own_pledge(db, user, id)
    if asked.resident_id != resident_id or not wanted.has(asked.day) { continue }
    check_can_accept(db, user, asked, today) catch _ { continue }
    db.pledges.put(id, Pledge { ..asked, status: :pledged })
    pledged.add(asked.day)
  }

  shown.filter(day => not pledged.has(day))
}

fn check_can_accept(db: State, user: User, asked: Pledge, today: Day) {
  require asked.volunteer_id == user.id

  check_is_open(asked)
  check_can_be_kept(db, user, asked, today)
}

// Turns down a request, or takes back a pledge.
export mutation back_out(user: User, now: Now, edit db: State, id: Text) {
  claim if succeeds { db.pledges.row(id)?.status == :declined }
  claim identical(db.calls, old db.calls)

  pledge = access.own_pledge(db, user, id)
  check_is_open(pledge)
  check_has_not_passed(pledge, db.today(now))
  db.pledges.put(id, Pledge { ..pledge, status: :declined })
}

export mutation call_off(_: Staff, edit db: State, edit tx: Tx, id: Text) {
  claim if succeeds {
    (old db).pledges.row(id) is some(was)
      and notices.tell(_, :called_off, was.resident_id, was.volunteer_id, was.day) called
  }

  pledge = db.pledges.get(id) else fail calls.not_found("That visit is no longer needed.")
  check_is_open(pledge)
  check_has_not_passed(pledge, db.today(tx.now))
  notices.tell(edit tx, :called_off, pledge.resident_id, pledge.volunteer_id, pledge.day)
  db.pledges.put(id, Pledge { ..pledge, status: :called_off })
}

fn check_is_open(pledge: Pledge) {
  match pledge.status {
    :asked | :pledged => {}
    :declined => fail calls.invalid("That visit has already been turned down.")
    :called_off => fail calls.invalid("That visit has been called off.")
  }
}

fn check_has_not_passed(pledge: Pledge, today: Day) {
  if pledge.day < today { fail calls.invalid("That day has already passed.") }
}

fn check_wants_visits(db: State, user: User, resident_id: Str) {
  if access.resident(db, user, resident_id).is_paused() {
    fail calls.invalid("This resident has paused their visits.")
  }
}

fn check_can_be_kept(db: State, user: User, pledge: Pledge, today: Day) {
  // Anyone else isn't shown the volunteer's time away, so every day would seem free.
  require pledge.volunteer_id == user.id or roles.is_coordinator(user.role)

  if not db.is_volunteering(pledge.volunteer_id) {
    fail calls.invalid("They're no longer a volunteer.")
  }

  access.check_may_visit(pledge.volunteer_id, pledge.resident_id)
  check_wants_visits(db, user, pledge.resident_id)
  check_has_not_passed(pledge, today)
  if pledge.day > today + max_days_ahead { fail calls.invalid("Choose a day within a year.") }
  if access.time_away_of(db, user, pledge.volunteer_id).any((_, span) => span.has(pledge.day)) {
    is_own = pledge.volunteer_id == user.id
    fail calls.invalid(if is_own { "You're away that day." } else { "They're away that day." })
  }
}
