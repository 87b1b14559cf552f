// Pledges as they're shown, each with what has become of it.
import server/backend { Now, User }
import ../share/days { Day }
import ./access
import ./door_calls
import ./state { Pledge, State, Status }

pub type Standing = asked | pledged | kept | missed | unanswered | declined | called_off

// Only a logged visit makes a pledge kept. Its day going by doesn't.
table standing_of(status: Status, is_past: Bool, was_visited: Bool) -> Standing {
  _           | _     | true  => :kept
  :asked      | false | false => :asked
  :asked      | true  | false => :unanswered
  :pledged    | false | false => :pledged
  :pledged    | true  | false => :missed
  :declined   | _     | false => :declined
  :called_off | _     | false => :called_off
}

claim every status: Status {
  every is_past: Bool { standing_of(status, is_past, false) is not :kept }
}

pub data Plan {
  key id: Text,
  resident_id: Text,
  volunteer_id: Text,
  volunteer: Text,
  day: Day,
  standing: Standing,
}

// How long a pledge is still shown after its day.
const days_shown_after = 7

export query mine(user: User, now: Now, db: State) -> List<Plan> {
  access.check_is_volunteer(user)
  for_volunteer(db, user, user.id, db.today(now))
}

pub fn for_volunteer(db: State, user: User, volunteer_id: Str, today: Day) -> List<Plan> {
  described(db, user, db.pledges.all_with_key(it => it.volunteer, volunteer_id).keys(), today)
}

pub fn for_resident(db: State, user: User, resident_id: Str, today: Day) -> List<Plan> {
  described(db, user, db.pledges.all_with_key(it => it.resident, resident_id).keys(), today)
}

fn described(db: State, user: User, ids: [Text], today: Day) -> List<Plan> {
  var found = List<Plan>()
  for id in ids {
    Pledge { resident_id, volunteer_id, day, status } =
      access.find_pledge(db, user, id) else continue
    if day < today - days_shown_after { continue }
    was_visited = door_calls.outcomes_of(db, user, resident_id, volunteer_id, day).has(:visited)
    standing = standing_of(status, is_past: day < today, was_visited: was_visited)
    found.push(Plan {
      id,
      resident_id,
      volunteer_id,
      volunteer: db.name_of(volunteer_id),
      day,
      standing,
    })
  }

  found.sorted_by(plan => plan.day)
}
