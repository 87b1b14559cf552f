// Joining the board as a resident, and what can be changed afterward.
import calls { Edit }
import server/backend { Now, Staff, Tx, User }
import server/private_rows { Private }
import ../share/details { Details }
import ./access
import ./broken_pledges
import ./listed_pledges
import ./notices
import ./roles
import ./state { Calls, Pledges, Resident, State }

export mutation ask_for_visits(user: User, now: Now, edit db: State, details: Details) {
  // Otherwise a coordinator would speak for them, and could end their pause.
  claim if succeeds { db.resident(user.id)?.has_account == true }

  if db.residents.has(user.id) { fail calls.invalid("You've already asked for visits.") }
  resident = Resident { details, has_account: true, since: db.today(now) }
  db.residents.insert(user.id, Private(user.id, resident))
}

// Adds someone who has no account, and returns their id.
export mutation add(_: Staff, edit db: State, edit tx: Tx, details: Details) -> Text {
  id = tx.new_id()
  resident = Resident { details, has_account: false, since: db.today(tx.now) }
  db.residents.insert(id, Private(id, resident))
  id
}

export mutation change_details(
  user: User,
  edit db: State,
  id: Text,
  change: Edit<Details>,
) -> Details {
  // Only the details change, so this never ends a pause or restarts the count of days unseen.
  claim if succeeds {
    (old db).resident(id) is some(was) and db.resident(id) == Resident { ..was, details: result }
  }

  resident = access.resident_to_change(db, user, id)
  details = change.over(resident.details)
  db.residents.put(id, Private(id, Resident { ..resident, details }))
  details
}

export mutation pause(user: User, edit db: State, edit tx: Tx, id: Text) {
  // A resident can pause at any time, and that costs no neighbor a visit.
  claim if id == user.id and (old db).residents.row(id)?.owner == id { succeeds }
  claim if succeeds { db.has_paused(id) }

  // Their pause is their own, even if a coordinator's was there first.
  claim if succeeds and id == user.id { db.resident(id)?.is_paused_by_coordinator == false }

  // Nobody else's changes a pause that's there already.
  claim if id != user.id and (old db).has_paused(id) { db.resident(id) == (old db).resident(id) }

  // If they can't sign in, a coordinator can do it for them.
  claim if roles.is_coordinator(user.role) and (old db).resident(id) is some(was) {
    if not was.has_account or (old tx.members).get(id)?.disabled == true { succeeds }
  }

  claim every key: Text {
    db.pledges.row(key) == (old db).pledges.row(key) or (old db).pledges.row(key)?.resident_id == id
  }

  // Whoever pauses, a mail is queued for each volunteer who was expected.
  claim every key: Text {
    if succeeds
        and not (old db).has_paused(id)
        and (old db).expected(id, key, (old db).today(old tx.now)) is some(pledge) {
      notices.tell_of_calling_off(_, pledge.resident_id, pledge.volunteer_id, pledge.day) called
    }
  }

  // Otherwise a server that's short of memory would refuse it.
  claim if succeeds and not (old db).has_paused(id) { Tx.allow_when_full called }

  resident = access.resident_to_pause(db, tx.members, user, id)
  if resident.is_paused() {
    if id == user.id and resident.is_paused_by_coordinator {
      tx.allow_when_full()
      db.residents.put(id, Private(id, Resident { ..resident, is_paused_by_coordinator: false }))
    }

    return
  }

  tx.allow_when_full()
  today = db.today(tx.now)
  tell_those_expected(db, edit tx, user, id)
  paused = Resident { ..resident, paused_on: today, is_paused_by_coordinator: id != user.id }
  db.residents.put(id, Private(id, paused))
  broken_pledges.call_off_visits_to(edit db, id, today)
}

export mutation resume(user: User, edit db: State, edit tx: Tx, id: Text) {
  // A resident can end either kind of pause.
  claim if id == user.id and (old db).residents.row(id)?.owner == id { succeeds }

  // If they have an account, a coordinator can while it's disabled, unless the pause is their own.
  claim if id != user.id and (old db).resident(id) is some(was) and was.has_account {
    succeeds
      == (roles.is_coordinator(user.role)
        and (old tx.members).get(id)?.disabled == true
        and (was.paused_on is none or was.is_paused_by_coordinator))
  }

  claim if succeeds {
    (old db).resident(id) is some(was)
      and db.resident(id) == Resident { ..was, paused_on: none, is_paused_by_coordinator: false }
  }

  resident = access.resident_to_resume(db, tx.members, user, id)
  resumed = Resident { ..resident, paused_on: none, is_paused_by_coordinator: false }
  db.residents.put(id, Private(id, resumed))
}

export mutation remove(user: User, edit db: State, edit tx: Tx, id: Text) {
  // Whoever takes them off, a mail is queued for each volunteer who was expected.
  claim every key: Text {
    if succeeds and (old db).expected(id, key, (old db).today(old tx.now)) is some(pledge) {
      notices.tell_of_calling_off(_, pledge.resident_id, pledge.volunteer_id, pledge.day) called
    }
  }

  access.check_may_remove_resident(db, user, id)
  tell_those_expected(db, edit tx, user, id)
  db.residents.remove(id)
  remove_calls(edit db.calls, id)
  remove_pledges(edit db.pledges, id)
}

// So that nobody turns up at a door where they're no longer wanted.
fn tell_those_expected(db: State, edit tx: Tx, user: User, resident_id: Str) {
  claim every key: Text {
    if (roles.is_coordinator(user.role) or user.id == resident_id)
        and db.expected(resident_id, key, db.today(old tx.now)) is some(pledge) {
      notices.tell_of_calling_off(_, pledge.resident_id, pledge.volunteer_id, pledge.day) called
    }
  }

  listed = listed_pledges.for_resident(db, user, resident_id, db.today(tx.now))
  for done, pledge in listed {
    invariant every earlier in listed[..done] {
      if earlier.standing is :asked | :pledged {
        notices.tell_of_calling_off(
          _, earlier.resident_id, earlier.volunteer_id, earlier.day,
        ) called
      }
    }

    if pledge.standing is :asked | :pledged {
      notices.tell_of_calling_off(edit tx, pledge.resident_id, pledge.volunteer_id, pledge.day)
    }
  }
}

pub fn tell_those_expected_at_paused_doors(db: State, edit tx: Tx, user: User) {
  for id in access.resident_ids(db, user) {
    if access.resident(db, user, id).is_paused() { tell_those_expected(db, edit tx, user, id) }
  }
}

// ## What goes with a resident
// The claims here let `State.rules` be proved for `remove`.

fn remove_calls(edit rows: Calls, resident_id: Str) {
  claim only_lost_calls_on(resident_id, old rows, rows)
  claim every id: Text { rows.row(id)?.owner != resident_id }

  keys = rows.all_with_key(it => it.resident, resident_id).keys()
  for done, key in keys {
    invariant only_lost_calls_on(resident_id, old rows, rows)
    invariant every earlier in keys[..done] { rows.row(earlier) is none }

    rows.remove(key)
  }
}

spec fn only_lost_calls_on(owner: Str, before: Calls, after: Calls) -> Bool {
  every id: Text {
    identical(after.row(id), before.row(id))
      or (after.row(id) is none and before.row(id)?.owner == owner)
  }
}

fn remove_pledges(edit rows: Pledges, resident_id: Str) {
  claim only_lost_pledges_to(resident_id, old rows, rows)
  claim every id: Text { rows.row(id)?.resident_id != resident_id }

  keys = rows.all_with_key(it => it.resident, resident_id).keys()
  for done, key in keys {
    invariant only_lost_pledges_to(resident_id, old rows, rows)
    invariant every earlier in keys[..done] { rows.row(earlier) is none }

    rows.remove(key)
  }
}

spec fn only_lost_pledges_to(resident_id: Str, before: Pledges, after: Pledges) -> Bool {
  every id: Text {
    identical(after.row(id), before.row(id))
      or (after.row(id) is none and before.row(id)?.resident_id == resident_id)
  }
}
