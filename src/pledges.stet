// Asking a volunteer to visit, and their answer. Nothing here logs a visit. The reasons to refuse
// are in pledge_checks.stet.
import calls
import time
import server/backend { Now, Staff, Tx, User }
import ../share/cover { max_requests }
import ../share/days { Day, Span }
import ./access
import ./notices
import ./pledge_checks
import ./pledge_rows { are_distinct, has_added, has_moved }
import ./roles
import ./state { Pledge, State }

pub data Request { volunteer_id: Text, date: time.Date }

// One send, which makes all of its requests or none.
export mutation ask(
  staff: Staff,
  edit db: State,
  edit tx: Tx,
  resident_id: Text,
  requests: List<Request>,
) {
  spec wanted = requests.map(it => Pledge {
    resident_id,
    volunteer_id: it.volunteer_id,
    day: it.date.day_number(),
    status: :asked,
  })

  require roles.is_coordinator(staff.role)  // The server has seen to that, but a proof isn't told.
  claim succeeds
    == (1 <= wanted.size <= 30
      and are_distinct(wanted)
      and every pledge in wanted { (old db).can_ask(pledge, (old db).today(old tx.now)) })
  claim if succeeds {
    has_added(wanted, old db.pledges, db.pledges)
      and notices.tell_of_requests(_, resident_id, wanted) called
  } else {
    identical(db, old db) and notices.tell_of_requests never called
  }

  claim identical(db.calls, old db.calls)

  // This lets `State.rules` be proved.
  claim every id: Text {
    identical(db.pledges.row(id), (old db).pledges.row(id))
      or (db.pledges.row(id) is some(added)
        and added.day >= (old db).today(tx.now)
        and db.resident(added.resident_id) is some(saved)
        and not saved.is_paused())
  }

  // A request never hides an uncovered stretch, on any day.
  claim every id: Text {
    every span: Span {
      every day: Day {
        if (old db).is_too_thin(id, span, day) { db.is_too_thin(id, span, day) }
      }
    }
  }

  if not 1 <= requests.size <= max_requests {
    fail calls.invalid("Choose from 1 to {max_requests} days.")
  }

  (user, today) = (User.of_staff(staff), db.today(tx.now))
  pledge_checks.check_wants_visits(db, user, resident_id)
  asked = requests.map(it => Pledge {
    resident_id,
    volunteer_id: it.volunteer_id,
    day: it.date.day_number(),
    status: :asked,
  })

  pledge_checks.check_can_ask_all(db, user, asked, today)
  pledge_rows.add_all(edit db.pledges, edit tx, asked)
  notices.tell_of_requests(edit tx, resident_id, asked)
}

// A pledge on a day of the volunteer's own choosing. If they were asked for it, this answers that.
export mutation make(user: User, edit db: State, edit tx: Tx, resident_id: Text, date: time.Date) {
  spec wanted = Pledge {
    resident_id,
    volunteer_id: user.id,
    day: date.day_number(),
    status: :pledged,
  }

  spec days_ahead = wanted.day - (old db).today(old tx.now)
  claim succeeds
    == (roles.is_volunteer(user.role)
      and (old db).residents.has(resident_id)
      and resident_id != user.id
      and 0 <= days_ahead <= 365
      and (old db).can_keep(wanted)
      and not (old db).was_visited(resident_id, user.id, wanted.day))
  claim if succeeds { db.has_pledged(resident_id, user.id, wanted.day) }
  claim every id: Text {
    db.pledges.row(id) == (old db).pledges.row(id) or db.pledges.row(id) == wanted
  }

  claim identical(db.calls, old db.calls)

  access.check_is_volunteer(user)
  pledge = Pledge { resident_id, volunteer_id: user.id, day: date.day_number(), status: :pledged }
  pledge_checks.check_can_take(db, user, pledge, db.today(tx.now))
  match db.open_pledge_id(resident_id, user.id, pledge.day) {
    some(id) => db.pledges.put(id, pledge)
    none => db.pledges.insert(tx.new_id(), pledge)
  }
}

export mutation accept(user: User, now: Now, edit db: State, id: Text) {
  claim if succeeds { db.pledges.row(id)?.status == :pledged }
  claim identical(db.calls, old db.calls)

  asked = access.own_pledge(db, user, id)
  pledge_checks.check_can_accept(db, user, asked, db.today(now))
  db.pledges.put(id, Pledge { ..asked, status: :pledged })
}

// "Yes to all", for the days that the volunteer's screen showed. It returns those that it couldn't
// pledge. A day that's pledged already, as from another screen, isn't one of them.
export mutation accept_all(
  user: User,
  now: Now,
  edit db: State,
  resident_id: Text,
  shown: List<Day>,
) -> List<Day> {
  claim succeeds == roles.is_volunteer(user.role)

  // It pledges each of their own that was shown and can still be accepted, and touches no other.
  claim every id: Text {
    if succeeds and (old db).is_acceptable(id, user.id, resident_id, shown, (old db).today(now)) {
      (old db).pledges.row(id) is some(was)
        and db.pledges.row(id) == Pledge { ..was, status: :pledged }
    } else {
      identical(db.pledges.row(id), (old db).pledges.row(id))
    }
  }

  claim every day: Day {
    if succeeds {
      result.has(day)
        == (shown.has(day) and not any id: Text {
          (old db).is_acceptable(id, user.id, resident_id, shown, (old db).today(now))
            and (old db).pledges.row(id)?.day == day
        })
    }
  }

  claim identical(db.calls, old db.calls)

  access.check_is_volunteer(user)
  (today, wanted) = (db.today(now), Set.of(shown))
  own_ids = db.pledges.all_with_key(it => it.volunteer, user.id).keys()
  ids = own_ids.filter(id => can_accept(db, user, id, resident_id, wanted, today))
  pledged = pledge_rows.pledge_all(edit db.pledges, ids)
  shown.filter(day => not pledged.has(day))
}

fn can_accept(
  db: State,
  user: User,
  id: Str,
  resident_id: Str,
  wanted: Set<Day>,
  today: Day,
) -> Bool {
  asked = access.own_pledge(db, user, id) catch _ { return false }
  if asked.resident_id != resident_id or not wanted.has(asked.day) { return false }
  pledge_checks.check_can_accept(db, user, asked, today) catch _ { return false }
  true
}

// Turns down a request, or takes back a pledge.
export mutation back_out(user: User, now: Now, edit db: State, id: Text) {
  claim if succeeds { db.pledges.row(id)?.status == :declined }
  claim identical(db.calls, old db.calls)

  pledge = access.own_pledge(db, user, id)
  pledge_checks.check_can_end(pledge, db.today(now))
  db.pledges.put(id, Pledge { ..pledge, status: :declined })
}

export mutation call_off(_: Staff, edit db: State, edit tx: Tx, id: Text) {
  claim if succeeds {
    (old db).pledges.row(id) is some(was)
      and notices.tell_of_calling_off(_, was.resident_id, was.volunteer_id, was.day) called
  }

  pledge = db.pledges.get(id) else fail calls.not_found("That visit is no longer needed.")
  pledge_checks.check_can_end(pledge, db.today(tx.now))
  notices.tell_of_calling_off(edit tx, pledge.resident_id, pledge.volunteer_id, pledge.day)
  db.pledges.put(id, Pledge { ..pledge, status: :called_off })
}

// A row's day never changes, so `id` also says which day the screen showed.
export mutation move(user: User, edit db: State, edit tx: Tx, id: Text, date: time.Date) {
  spec new_day = date.day_number()
  spec day_now = (old db).today(old tx.now)
  claim succeeds
    == ((old db).pledges.row(id) is some(was)
      and (roles.is_coordinator(user.role)
        or (roles.is_volunteer(user.role) and was.volunteer_id == user.id))
      and was.is_open()
      and was.day >= day_now
      and not (old db).was_visited(was.resident_id, was.volunteer_id, was.day)
      and (old db).can_ask(Pledge { ..was, day: new_day }, day_now))
  claim if succeeds {
    any new_id: Text { has_moved(id, new_id, new_day, old db.pledges, db.pledges) }
  } else {
    identical(db, old db) and notices.tell_of_move never called
  }

  claim if succeeds and (old db).pledges.row(id) is some(was) {
    if was.volunteer_id == user.id {
      notices.tell_of_move never called
    } else {
      notices.tell_of_move(_, was, new_day) called and notices.tell_of_move.calls.size == 1
    }
  }

  claim identical(db.calls, old db.calls)

  // Nobody loses their own pledge by moving it.
  claim if succeeds and (old db).pledges.row(id) is some(was) and was.status is :pledged {
    was.volunteer_id != user.id or db.has_pledged(was.resident_id, user.id, new_day)
  }

  // A move never makes a stand-in look like someone to count on, whichever day they come.
  claim every resident_id: Text {
    every who: Text {
      every day: Day {
        if (old db).was_arranged(resident_id, who, day) { db.was_arranged(resident_id, who, day) }
      }
    }
  }

  (visit, today) = (access.pledge_to_move(db, user, id), db.today(tx.now))
  pledge_checks.check_can_move_from(db, user, visit, today)
  moved = Pledge { ..visit, day: date.day_number(), status: access.status_once_moved(user, visit) }
  pledge_checks.check_can_move_to(db, user, id, moved, today)
  db.pledges.put(id, Pledge { ..visit, status: :moved })
  db.pledges.insert(tx.new_id(), moved)
  if visit.volunteer_id != user.id { notices.tell_of_move(edit tx, visit, moved.day) }
}
