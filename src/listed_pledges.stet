// Requests and pledges as the screens list them, each with what has become of it.
import server/backend { User }
import ../share/days { Day }
import ./access
import ./door_calls
import ./roles
import ./state { Pledge, State, Status }

pub type Standing = asked | pledged | kept | missed | unanswered | declined | called_off

// Only a logged visit makes a pledge kept. Its day going by doesn't. The day that a visit was moved
// from isn't shown.
table standing_of(status: Status, is_past: Bool, was_visited: Bool) -> Standing? {
  :moved      | _     | _     => none
  _           | _     | true  => :kept
  :asked      | false | false => :asked
  :asked      | true  | false => :unanswered
  :pledged    | false | false => :pledged
  :pledged    | true  | false => :missed
  :declined   | _     | false => :declined
  :called_off | _     | false => :called_off
}

claim every status: Status {
  every is_past: Bool { standing_of(status, is_past, false) != :kept }
}

pub data ListedPledge {
  key id: Text,
  resident_id: Text,
  volunteer_id: Text,
  volunteer: Text,
  day: Day,
  standing: Standing,
}

// Only a saved visit makes it kept, and it's only shown as pledged while that promise stands.
pub spec fn ListedPledge.is_true(self, db: State, today: Day) -> Bool {
  pledge = db.pledges.row(@id) else return false
  is_kept = db.was_visited(@resident_id, @volunteer_id, @day)
  pledge.resident_id == @resident_id
    and pledge.volunteer_id == @volunteer_id
    and pledge.day == @day
    and pledge.status is not :moved
    and (@standing is :kept) == is_kept
    and (@standing is :asked) == (pledge.status is :asked and @day >= today and not is_kept)
    and (@standing is :pledged) == (pledge.status is :pledged and @day >= today and not is_kept)
}

spec fn ListedPledge.is_visit(self, resident_id: Str, volunteer_id: Str, day: Day) -> Bool {
  @standing is :kept
    and @resident_id == resident_id
    and @volunteer_id == volunteer_id
    and @day == day
}

// It's the row that's saved under this id, or shows the visit that kept that.
pub spec fn ListedPledge.stands_for(self, db: State, id: Str) -> Bool {
  @id == id
    or (db.pledges.row(id) is some(saved)
      and @is_visit(saved.resident_id, saved.volunteer_id, saved.day))
}

pub spec fn has_each_visit_once(listed: [ListedPledge]) -> Bool {
  every resident_id: Text {
    every volunteer_id: Text {
      every day: Day {
        listed.count(shown => shown.is_visit(resident_id, volunteer_id, day)) <= 1
      }
    }
  }
}

// How long a pledge is still shown after its day.
const days_shown_after = 7

pub fn for_volunteer(db: State, user: User, volunteer_id: Str, today: Day) -> List<ListedPledge> {
  described(db, user, db.pledges.all_with_key(it => it.volunteer, volunteer_id).keys(), today)
}

pub fn for_resident(db: State, user: User, resident_id: Str, today: Day) -> List<ListedPledge> {
  claim every shown in result {
    shown.resident_id == resident_id and shown.is_true(db, today)
  }

  claim has_each_visit_once(result)
  claim every id: Text {
    if must_be_listed(db, user, id, today) and db.pledges.row(id)?.resident_id == resident_id {
      any shown in result { shown.stands_for(db, id) }
    }
  }

  described(db, user, db.pledges.all_with_key(it => it.resident, resident_id).keys(), today)
}

// Every request and pledge at one door from a day onward, whatever became of it.
pub fn since(db: State, user: User, resident_id: Str, first: Int) -> List<Pledge> {
  require roles.is_coordinator(user.role)
  claim every pledge in result {
    pledge.resident_id == resident_id and any id: Text { db.pledges.row(id) == pledge }
  }

  claim every id: Text {
    if db.pledges.row(id) is some(saved)
        and saved.resident_id == resident_id
        and saved.day >= first {
      result.has(saved)
    }
  }

  ids = db.pledges.all_with_key(it => it.resident, resident_id).keys()
  ids.filter_map(id => access.find_pledge(db, user, id)).filter(pledge => pledge.day >= first)
}

fn described(db: State, user: User, ids: [Text], today: Day) -> List<ListedPledge> {
  claim every shown in result { ids.has(shown.id) and shown.is_true(db, today) }
  claim has_each_visit_once(result)
  claim every id in ids {
    if must_be_listed(db, user, id, today) {
      any shown in result { shown.stands_for(db, id) }
    }
  }

  var found = List<ListedPledge>(), visits = Set<(Text, Text, Day)>()
  for done, id in ids {
    invariant every earlier in ids[..done] {
      if must_be_listed(db, user, earlier, today) {
        any shown in found { shown.stands_for(db, earlier) }
      }
    }

    invariant every shown in found { ids.has(shown.id) and shown.is_true(db, today) }
    invariant every door: Text {
      every who: Text {
        every on_day: Day {
          found.count(shown => shown.is_visit(door, who, on_day))
            == Int(visits.has((door, who, on_day)))
        }
      }
    }

    Pledge { resident_id, volunteer_id, day, status } =
      access.find_pledge(db, user, id) else continue
    if day < today - days_shown_after { continue }
    was_visited = door_calls.outcomes_of(db, user, resident_id, volunteer_id, day).has(:visited)
    standing = standing_of(status, is_past: day < today, was_visited: was_visited) else continue

    // A day that was turned down or called off, and then arranged again, has several rows.
    if standing is :kept and not visits.add((resident_id, volunteer_id, day)) {
      prove any shown in found { shown.is_visit(resident_id, volunteer_id, day) }
      continue
    }

    found.push(ListedPledge {
      id,
      resident_id,
      volunteer_id,
      volunteer: db.name_of(volunteer_id),
      day,
      standing,
    })
  }

  found.sorted_by(shown => shown.day)
}

spec fn must_be_listed(db: State, user: User, id: Str, today: Day) -> Bool {
  pledge = db.pledges.row(id) else return false
  (roles.is_coordinator(user.role) or pledge.resident_id == user.id)
    and pledge.day >= today
    and pledge.status is not :moved
}
