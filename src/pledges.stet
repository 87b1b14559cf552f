// Asking a volunteer to visit, and their answer. Nothing here logs a visit.
import calls
import time
import zone
import server/backend { Now, Staff, Tx, User }
import ../share/cover { max_requests }
import ../share/days { Day, Span, date_of, max_days_ahead }
import ./access
import ./door_calls
import ./notices
import ./roles
import ./state { Pledge, Pledges, State }

pub data Request { volunteer_id: Text, date: time.Date }

// One send, which makes all of its requests or none.
export mutation ask(
  staff: Staff,
  edit db: State,
  edit tx: Tx,
  resident_id: Text,
  requests: List<Request>,
) {
  spec wanted = requests.map(it => Pledge {
    resident_id,
    volunteer_id: it.volunteer_id,
    day: it.date.day_number(),
    status: :asked,
  })

  require roles.is_coordinator(staff.role)  // The server has seen to that, but a proof isn't told.
  claim succeeds
    == (1 <= wanted.size <= 30
      and are_distinct(wanted)
      and every pledge in wanted { (old db).can_ask(pledge, (old db).today(old tx.now)) })
  claim if succeeds {
    has_added(wanted, old db.pledges, db.pledges)
      and notices.tell_of_requests(_, resident_id, wanted) called
  } else {
    identical(db, old db) and notices.tell_of_requests never called
  }

  claim identical(db.calls, old db.calls)

  // This lets `State.rules` be proved.
  claim every id: Text {
    identical(db.pledges.row(id), (old db).pledges.row(id))
      or (db.pledges.row(id) is some(added)
        and added.day >= (old db).today(tx.now)
        and db.resident(added.resident_id) is some(saved)
        and not saved.is_paused())
  }

  // A request never hides an uncovered stretch, on any day.
  claim every id: Text {
    every span: Span {
      every day: Day {
        if (old db).is_too_thin(id, span, day) { db.is_too_thin(id, span, day) }
      }
    }
  }

  if not 1 <= requests.size <= max_requests {
    fail calls.invalid("Choose from 1 to {max_requests} days.")
  }

  (user, today) = (User.of_staff(staff), db.today(tx.now))
  check_wants_visits(db, user, resident_id)
  asked = requests.map(it => Pledge {
    resident_id,
    volunteer_id: it.volunteer_id,
    day: it.date.day_number(),
    status: :asked,
  })

  check_can_ask_all(db, user, asked, today)
  add_all(edit db.pledges, edit tx, asked)
  notices.tell_of_requests(edit tx, resident_id, asked)
}

// Its refusal names every request that's at fault, so that they can all be mended at once.
fn check_can_ask_all(db: State, user: User, asked: [Pledge], today: Day) {
  require roles.is_coordinator(user.role)
  claim succeeds == (are_distinct(asked) and every pledge in asked { db.can_ask(pledge, today) })

  var refusals = List<Text>()
  for at, pledge in asked {
    invariant refusals.is_empty()
      == (are_distinct(asked[..at]) and every earlier in asked[..at] { db.can_ask(earlier, today) })

    _ = check_can_ask(db, user, pledge, asked[..at], today) catch refusal {
      date = zone.format("%B %-d", date_of(pledge.day).start_of_day())
      refusals.push("{db.name_of(pledge.volunteer_id)}, {date}: {refusal.message}")
    }
  }

  if not refusals.is_empty() { fail calls.invalid("Nobody was asked. {refusals.join(" ")}") }
}

fn check_can_ask(db: State, user: User, pledge: Pledge, earlier: [Pledge], today: Day) {
  require roles.is_coordinator(user.role)
  claim succeeds == (not earlier.has(pledge) and db.can_ask(pledge, today))

  if earlier.has(pledge) { fail calls.invalid("They're listed twice for that day.") }
  check_can_be_kept(db, user, pledge, today)
  check_has_not_visited(db, user, pledge)
  if db.open_pledge_id(pledge.resident_id, pledge.volunteer_id, pledge.day) is not none {
    fail calls.invalid("They've already been asked for that day, or have pledged it.")
  }
}

fn add_all(edit rows: Pledges, edit tx: Tx, asked: [Pledge]) {
  proved require are_distinct(asked)
  claim has_added(asked, old rows, rows)

  for done, pledge in asked {
    invariant has_added(asked[..done], old rows, rows)

    rows.insert(tx.new_id(), pledge)
  }
}

spec fn are_distinct(asked: [Pledge]) -> Bool {
  every i in 0..asked.size {
    every j in 0..i { asked[i] != asked[j] }
  }
}

// Each of these has exactly one new row, and nothing else has changed.
spec fn has_added(asked: [Pledge], before: Pledges, after: Pledges) -> Bool {
  (every pledge in asked {
    any id: Text { before.row(id) is none and after.row(id) == pledge }
  })
    and (every id: Text {
      identical(after.row(id), before.row(id))
        or (before.row(id) is none and after.row(id) is some(pledge) and asked.has(pledge))
    })
    and every id: Text {
      every other: Text {
        if before.row(id) is none and before.row(other) is none and after.row(id) is not none {
          id == other or after.row(id) != after.row(other)
        }
      }
    }
}

// A pledge on a day of the volunteer's own choosing. If they were asked for it, this answers that.
export mutation make(user: User, edit db: State, edit tx: Tx, resident_id: Text, date: time.Date) {
  spec wanted = Pledge {
    resident_id,
    volunteer_id: user.id,
    day: date.day_number(),
    status: :pledged,
  }

  spec days_ahead = wanted.day - (old db).today(old tx.now)
  claim succeeds
    == (roles.is_volunteer(user.role)
      and (old db).residents.has(resident_id)
      and resident_id != user.id
      and 0 <= days_ahead <= 365
      and (old db).can_keep(wanted)
      and not (old db).was_visited(resident_id, user.id, wanted.day))
  claim if succeeds { db.has_pledged(resident_id, user.id, wanted.day) }
  claim every id: Text {
    db.pledges.row(id) == (old db).pledges.row(id) or db.pledges.row(id) == wanted
  }

  claim identical(db.calls, old db.calls)

  access.check_is_volunteer(user)
  pledge = Pledge { resident_id, volunteer_id: user.id, day: date.day_number(), status: :pledged }
  check_can_be_kept(db, user, pledge, db.today(tx.now))
  check_has_not_visited(db, user, pledge)
  match db.open_pledge_id(resident_id, user.id, pledge.day) {
    some(id) => db.pledges.put(id, pledge)
    none => db.pledges.insert(tx.new_id(), pledge)
  }
}

export mutation accept(user: User, now: Now, edit db: State, id: Text) {
  claim if succeeds { db.pledges.row(id)?.status == :pledged }
  claim identical(db.calls, old db.calls)

  asked = access.own_pledge(db, user, id)
  check_can_accept(db, user, asked, db.today(now))
  db.pledges.put(id, Pledge { ..asked, status: :pledged })
}

// "Yes to all", for the days that the volunteer's screen showed. It returns those that it couldn't
// pledge. A day that's pledged already, as from another screen, isn't one of them.
export mutation accept_all(
  user: User,
  now: Now,
  edit db: State,
  resident_id: Text,
  shown: List<Day>,
) -> List<Day> {
  claim succeeds == roles.is_volunteer(user.role)

  // It pledges each of their own that was shown and can still be accepted, and touches no other.
  claim every id: Text {
    if succeeds and is_acceptable(old db, id, user.id, resident_id, shown, (old db).today(now)) {
      (old db).pledges.row(id) is some(was)
        and db.pledges.row(id) == Pledge { ..was, status: :pledged }
    } else {
      identical(db.pledges.row(id), (old db).pledges.row(id))
    }
  }

  claim every day: Day {
    if succeeds {
      result.has(day)
        == (shown.has(day) and not any id: Text {
          is_acceptable(old db, id, user.id, resident_id, shown, (old db).today(now))
            and (old db).pledges.row(id)?.day == day
        })
    }
  }

  claim identical(db.calls, old db.calls)

  access.check_is_volunteer(user)
  (today, wanted) = (db.today(now), Set.of(shown))
  own_ids = db.pledges.all_with_key(it => it.volunteer, user.id).keys()
  ids = own_ids.filter(id => can_accept(db, user, id, resident_id, wanted, today))
  pledged = pledge_all(edit db.pledges, ids)
  shown.filter(day => not pledged.has(day))
}

spec fn is_acceptable(
  db: State,
  id: Str,
  volunteer_id: Str,
  resident_id: Str,
  shown: [Day],
  today: Day,
) -> Bool {
  db.pledges.row(id) is some(saved)
    and saved.volunteer_id == volunteer_id
    and saved.resident_id == resident_id
    and shown.has(saved.day)
    and saved.is_open()
    and db.allows(saved, today)
    and (saved.status is :pledged or not db.was_visited(resident_id, volunteer_id, saved.day))
}

fn can_accept(
  db: State,
  user: User,
  id: Str,
  resident_id: Str,
  wanted: Set<Day>,
  today: Day,
) -> Bool {
  asked = access.own_pledge(db, user, id) catch _ { return false }
  if asked.resident_id != resident_id or not wanted.has(asked.day) { return false }
  check_can_accept(db, user, asked, today) catch _ { return false }
  true
}

// Returns their days.
fn pledge_all(edit rows: Pledges, ids: [Text]) -> Set<Day> {
  claim has_pledged(ids, old rows, rows)
  claim every day: Day {
    result.has(day) == any id in ids { (old rows).row(id)?.day == day }
  }

  var days = Set<Day>()
  for done, id in ids {
    invariant has_pledged(ids[..done], old rows, rows)
    invariant every day: Day {
      days.has(day) == any earlier in ids[..done] { (old rows).row(earlier)?.day == day }
    }

    asked = rows.get(id) else panic("it was just found")
    rows.put(id, Pledge { ..asked, status: :pledged })
    days.add(asked.day)
  }

  days
}

spec fn has_pledged(ids: [Text], before: Pledges, after: Pledges) -> Bool {
  every id: Text {
    if ids.has(id) {
      before.row(id) is some(was) and after.row(id) == Pledge { ..was, status: :pledged }
    } else {
      identical(after.row(id), before.row(id))
    }
  }
}

fn check_can_accept(db: State, user: User, asked: Pledge, today: Day) {
  require asked.volunteer_id == user.id

  check_is_open(asked)
  check_can_be_kept(db, user, asked, today)
  if asked.status is :asked { check_has_not_visited(db, user, asked) }
}

// Turns down a request, or takes back a pledge.
export mutation back_out(user: User, now: Now, edit db: State, id: Text) {
  claim if succeeds { db.pledges.row(id)?.status == :declined }
  claim identical(db.calls, old db.calls)

  pledge = access.own_pledge(db, user, id)
  check_is_open(pledge)
  check_has_not_passed(pledge, db.today(now))
  db.pledges.put(id, Pledge { ..pledge, status: :declined })
}

export mutation call_off(_: Staff, edit db: State, edit tx: Tx, id: Text) {
  claim if succeeds {
    (old db).pledges.row(id) is some(was)
      and notices.tell(_, :called_off, was.resident_id, was.volunteer_id, was.day) called
  }

  pledge = db.pledges.get(id) else fail calls.not_found("That visit is no longer needed.")
  check_is_open(pledge)
  check_has_not_passed(pledge, db.today(tx.now))
  notices.tell(edit tx, :called_off, pledge.resident_id, pledge.volunteer_id, pledge.day)
  db.pledges.put(id, Pledge { ..pledge, status: :called_off })
}

// A row's day never changes, so `id` also says which day the screen showed.
export mutation move(user: User, edit db: State, edit tx: Tx, id: Text, date: time.Date) {
  spec new_day = date.day_number()
  spec day_now = (old db).today(old tx.now)
  claim succeeds
    == ((old db).pledges.row(id) is some(was)
      and (roles.is_coordinator(user.role)
        or (roles.is_volunteer(user.role) and was.volunteer_id == user.id))
      and was.is_open()
      and was.day >= day_now
      and not (old db).was_visited(was.resident_id, was.volunteer_id, was.day)
      and (old db).can_ask(Pledge { ..was, day: new_day }, day_now))
  claim if succeeds {
    any new_id: Text { has_moved(id, new_id, new_day, old db.pledges, db.pledges) }
  } else {
    identical(db, old db) and notices.tell_of_move never called
  }

  claim if succeeds and (old db).pledges.row(id) is some(was) {
    if was.volunteer_id == user.id {
      notices.tell_of_move never called
    } else {
      notices.tell_of_move(_, was, new_day) called and notices.tell_of_move.calls.size == 1
    }
  }

  claim identical(db.calls, old db.calls)

  // Nobody loses their own pledge by moving it.
  claim if succeeds and (old db).pledges.row(id) is some(was) and was.status is :pledged {
    was.volunteer_id != user.id or db.has_pledged(was.resident_id, user.id, new_day)
  }

  // A move never makes a stand-in look like someone to count on, whichever day they come.
  claim every resident_id: Text {
    every who: Text {
      every day: Day {
        if (old db).was_arranged(resident_id, who, day) { db.was_arranged(resident_id, who, day) }
      }
    }
  }

  (visit, today) = (access.pledge_to_move(db, user, id), db.today(tx.now))
  check_can_move_from(db, user, visit, today)
  moved = Pledge { ..visit, day: date.day_number(), status: access.status_once_moved(user, visit) }
  check_can_move_to(db, user, id, moved, today)
  db.pledges.put(id, Pledge { ..visit, status: :moved })
  db.pledges.insert(tx.new_id(), moved)
  if visit.volunteer_id != user.id { notices.tell_of_move(edit tx, visit, moved.day) }
}

// The old row is closed, one new row is open on another day, and nothing else has changed.
spec fn has_moved(id: Text, new_id: Text, day: Day, before: Pledges, after: Pledges) -> Bool {
  was = before.row(id) else return false
  added = after.row(new_id) else return false
  after.row(id) == Pledge { ..was, status: :moved }
    and before.row(new_id) is none
    and added.is_open()
    and added == Pledge { ..was, day, status: added.status }
    and day != was.day
    and every other: Text {
      other == id or other == new_id or identical(after.row(other), before.row(other))
    }
}

fn check_can_move_from(db: State, user: User, visit: Pledge, today: Day) {
  check_is_open(visit)
  outcomes = door_calls.outcomes_of(db, user, visit.resident_id, visit.volunteer_id, visit.day)
  if outcomes.has(:visited) { fail calls.invalid("That visit has already been made.") }
  if visit.day < today { fail calls.invalid("That visit's day has already passed.") }
}

fn check_can_move_to(db: State, user: User, id: Str, moved: Pledge, today: Day) {
  check_can_be_kept(db, user, moved, today)
  check_has_not_visited(db, user, moved)
  there = db.open_pledge_id(moved.resident_id, moved.volunteer_id, moved.day) else return
  if there == id { fail calls.invalid("The visit is already on that day.") }
  who = if moved.volunteer_id == user.id { "You've" } else { "They've" }
  fail calls.invalid("{who} already been asked for that day, or have pledged it.")
}

fn check_is_open(pledge: Pledge) {
  match pledge.status {
    :asked | :pledged => {}
    :declined => fail calls.invalid("That visit has already been turned down.")
    :called_off => fail calls.invalid("That visit has been called off.")
    :moved => fail calls.invalid("That visit has been moved since this screen showed it.")
  }
}

fn check_has_not_passed(pledge: Pledge, today: Day) {
  if pledge.day < today { fail calls.invalid("That day has already passed.") }
}

fn check_has_not_visited(db: State, user: User, pledge: Pledge) {
  Pledge { resident_id, volunteer_id, day, .. } = pledge
  if door_calls.outcomes_of(db, user, resident_id, volunteer_id, day).has(:visited) {
    who = if volunteer_id == user.id { "You've" } else { "They've" }
    fail calls.invalid("{who} already logged a visit there that day.")
  }
}

fn check_wants_visits(db: State, user: User, resident_id: Str) {
  if access.resident(db, user, resident_id).is_paused() {
    fail calls.invalid("This resident has paused their visits.")
  }
}

fn check_can_be_kept(db: State, user: User, pledge: Pledge, today: Day) {
  // Anyone else isn't shown the volunteer's time away, so every day would seem free.
  require pledge.volunteer_id == user.id or roles.is_coordinator(user.role)
  claim if roles.is_volunteer(user.role) { succeeds == db.allows(pledge, today) }

  if not db.is_volunteering(pledge.volunteer_id) {
    fail calls.invalid("They're no longer a volunteer.")
  }

  access.check_may_visit(pledge.volunteer_id, pledge.resident_id)
  check_wants_visits(db, user, pledge.resident_id)
  check_has_not_passed(pledge, today)
  if pledge.day > today + max_days_ahead { fail calls.invalid("Choose a day within a year.") }
  if access.time_away_of(db, user, pledge.volunteer_id).any((_, span) => span.has(pledge.day)) {
    is_own = pledge.volunteer_id == user.id
    fail calls.invalid(if is_own { "You're away that day." } else { "They're away that day." })
  }
}
