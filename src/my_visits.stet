// All that a resident is shown.
import server/backend { Now, User }
import ../share/days { Day }
import ../share/details { Details }
import ./access
import ./door_calls { LoggedCall }
import ./listed_pledges { ListedPledge }
import ./state { State }

pub data MyVisits {
  id: Text,
  today: Day,
  details: Details,
  is_paused: Bool,
  is_paused_by_coordinator: Bool,
  pledged: List<ListedPledge>,
  visits: List<LoggedCall>,
}

// Gives none if they haven't asked for visits.
export query get(user: User, now: Now, db: State) -> MyVisits? {
  // Residents see only their own visits, whether those are pledged or made.
  claim if succeeds and result is some(shown) {
    every pledge in shown.pledged {
      pledge.is_true(db, shown.today) and pledge.resident_id == user.id
    }
  }

  claim if succeeds and result is some(shown) {
    every call in shown.visits { db.visit(user.id, call.id)?.day == call.day }
  }

  // A visit is only left out of a full list.
  claim if succeeds and result is some(shown) and shown.visits.size != 30 {
    every id: Text {
      if db.visit(user.id, id) is not none {
        any call in shown.visits { call.id == id }
      }
    }
  }

  resident = try access.find_resident(db, user, user.id)
  today = db.today(now)
  MyVisits {
    id: user.id,
    today,
    details: resident.details,
    is_paused: resident.is_paused(),
    is_paused_by_coordinator: resident.is_paused_by_coordinator,
    pledged: listed_pledges.for_resident(db, user, user.id, today)
      .filter(pledge => pledge.standing is :pledged),
    visits: door_calls.latest_visits(db, user),
  }
}
