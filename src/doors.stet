// What volunteers see of the residents: where they live, and who has been calling.
import server/backend { Now, User }
import ../share/days { Day }
import ../share/details { Details }
import ./access
import ./door_calls
import ./gather
import ./outlook { Outlook }
import ./roles
import ./state { State }

pub data Named { key id: Text, name: Text }

pub data Door {
  key id: Text,
  details: Details,
  is_paused: Bool,
  regulars: List<Named>,  // those who are still volunteers
  last_seen: Day?,
  is_overdue: Bool,
  unanswered_on: Day?,  // the latest call that got no answer, unless a later day has a visit
}

// Only the saved calls decide these, and a knock only the warning. Nothing here looks at a pledge.
pub spec fn Door.is_true(self, db: State, today: Day) -> Bool {
  resident = db.resident(@id) else return false
  days_unseen = if @last_seen is some(seen) { today - seen } else { today - resident.since + 1 }
  @details == resident.details
    and @is_paused == db.has_paused(@id)
    and db.was_last_seen(@id, @last_seen)
    and db.was_last_unanswered(@id, @unanswered_on)
    and @is_overdue == (not @is_paused and days_unseen > resident.details.interval)
    and @regulars.all_distinct(regular => regular.id)
    and every id: Text {
      (any regular in @regulars { regular.id == id })
        == (db.is_regular(@id, id, today) and db.is_volunteering(id))
    }
}

pub data DoorList { today: Day, doors: List<Door> }

export query list(user: User, now: Now, db: State) -> DoorList {
  claim succeeds == roles.is_volunteer(user.role)
  claim if succeeds { result.today == db.today(now) }
  claim if succeeds {
    every shown in result.doors { shown.is_true(db, result.today) }
  }

  today = db.today(now)
  DoorList { today, doors: access.resident_ids(db, user).map(id => door(db, user, id, today)) }
}

pub data DoorPage { today: Day, door: Door, has_account: Bool, may_change: Bool, may_visit: Bool }

export query one(user: User, now: Now, db: State, id: Text) -> DoorPage {
  claim succeeds == (roles.is_volunteer(user.role) and db.residents.has(id))
  claim if succeeds {
    result.door.id == id and result.door.is_true(db, db.today(now))
  }

  access.check_is_volunteer(user)
  (today, resident) = (db.today(now), access.resident(db, user, id))
  DoorPage {
    today,
    door: door(db, user, id, today),
    has_account: resident.has_account,
    may_change: access.speaks_for(user, id, resident),
    may_visit: access.may_visit(user.id, id),
  }
}

pub fn door(db: State, user: User, id: Str, today: Day) -> Door {
  require roles.is_volunteer(user.role)
  claim succeeds == db.residents.has(id)
  claim if succeeds { result.id == id and result.is_true(db, today) }

  visits = gather.visits_so_far(db, user, id, today)
  proof gather.regulars_are_as_saved(visits, db, id)
  last_seen = visits.last_seen()
  Door {
    id,
    details: access.resident(db, user, id).details,
    is_paused: visits.is_paused,
    regulars: still_volunteering(db, visits),
    last_seen,
    is_overdue: visits.is_overdue(),
    unanswered_on: last_unanswered(db, user, id, last_seen),
  }
}

// Calls have no time of day, so a knock on the day of the last visit may have come after it.
fn last_unanswered(db: State, user: User, id: Str, last_seen: Day?) -> Day? {
  claim if roles.is_volunteer(user.role) and db.was_last_seen(id, last_seen) {
    db.was_last_unanswered(id, result)
  }

  first = last_seen else days.start_of_time
  door_calls.since(db, user, id, first)
    .filter(call => call.outcome is :no_answer and call.day >= first)
    .map(call => call.day)
    .max()
}

fn still_volunteering(db: State, visits: Outlook) -> List<Named> {
  claim if visits.visitors.all_distinct(visitor => visitor.id) {
    result.all_distinct(regular => regular.id)
  }

  claim every id: Text {
    (any regular in result { regular.id == id })
      == (visits.has_regular(id) and db.is_volunteering(id))
  }

  regulars = visits.regulars().filter(visitor => db.is_volunteering(visitor.id))
  regulars.map(visitor => Named { id: visitor.id, name: db.name_of(visitor.id) })
}
