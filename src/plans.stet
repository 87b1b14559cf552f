// The route to a volunteer's own requests and pledges. This file's name is only kept because it's
// part of that route's address. Elsewhere, a plan is what share/cover.stet suggests.
import server/backend { Now, User }
import ./access
import ./listed_pledges { ListedPledge }
import ./roles
import ./state { State }

export query mine(user: User, now: Now, db: State) -> List<ListedPledge> {
  claim succeeds == roles.is_volunteer(user.role)
  claim if succeeds {
    every shown in result { shown.volunteer_id == user.id }
  }

  claim if succeeds { listed_pledges.has_each_visit_once(result) }

  access.check_is_volunteer(user)
  listed_pledges.for_volunteer(db, user, user.id, db.today(now))
}
