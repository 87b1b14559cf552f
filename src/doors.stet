// What volunteers see of the residents: where they live, and who has been calling.
import server/backend { Now, User }
import ../share/days { Day }
import ../share/details { Details }
import ./access
import ./outlook { Outlook, regular_days }
import ./state { Call, State }

pub data Named { key id: Text, name: Text }

pub data Door {
  key id: Text,
  details: Details,
  is_paused: Bool,
  regulars: List<Named>,  // those who are still volunteers
  last_seen: Day?,
  is_overdue: Bool,
  unanswered_on: Day?,  // the latest call that got no answer, if there's been no visit since
}

pub data DoorList { today: Day, doors: List<Door> }

export query list(user: User, now: Now, db: State) -> DoorList {
  today = db.today(now)
  DoorList { today, doors: access.resident_ids(db, user).map(id => door(db, user, id, today)) }
}

pub data DoorPage { today: Day, door: Door, has_account: Bool, may_change: Bool }

export query one(user: User, now: Now, db: State, id: Text) -> DoorPage {
  access.check_is_volunteer(user)
  (today, resident) = (db.today(now), access.resident(db, user, id))
  may_change = access.speaks_for(user, id, resident)
  DoorPage { today, door: door(db, user, id, today), has_account: resident.has_account, may_change }
}

pub fn door(db: State, user: User, id: Str, today: Day) -> Door {
  visits = visits_so_far(db, user, id, today)
  regulars = visits.regulars().filter(visitor => db.is_volunteering(visitor.id))
  latest = recent_calls(db, user, id, today).first()
  Door {
    id,
    details: access.resident(db, user, id).details,
    is_paused: visits.is_paused,
    regulars: regulars.map(visitor => Named { id: visitor.id, name: db.name_of(visitor.id) }),
    last_seen: visits.last_seen(),
    is_overdue: visits.is_overdue(),
    unanswered_on: if latest is some(call) and call.outcome is :no_answer {
      call.day
    } else {
      none
    },
  }
}

// A resident's outlook, with their visits in it but nobody's plans.
pub fn visits_so_far(db: State, user: User, id: Str, today: Day) -> Outlook {
  resident = access.resident(db, user, id)
  var visits = Outlook {
    today,
    since: resident.since,
    interval: resident.details.interval,
    is_paused: resident.is_paused(),
    visitors: [],
  }

  for call in recent_calls(db, user, id, today) {
    if call.outcome is :visited { visits.visitor(call.volunteer_id).visited.push(call.day) }
  }

  visits
}

// The past month's calls, newest first, and any earlier ones as far back as the last visit.
fn recent_calls(db: State, user: User, id: Str, today: Day) -> List<Call> {
  var found = List<Call>(), has_visit = false
  for row in db.calls.all_by(it => it.resident_and_day).under(id).reversed() {
    call = access.read_call(user, row.value()) else continue
    if has_visit and call.day < today - regular_days { break }
    if call.outcome is :visited { has_visit = true }
    found.push(call)
  }

  found
}
