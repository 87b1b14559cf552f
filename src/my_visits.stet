// All that a resident is shown.
import server/backend { User }
import ../share/details { Details }
import ./access
import ./state { State }

pub data MyVisits { id: Text, details: Details, is_paused: Bool }

// Gives none if they haven't asked for visits.
export query get(user: User, db: State) -> MyVisits? {
  resident = try access.find_resident(db, user, user.id)
  MyVisits { id: user.id, details: resident.details, is_paused: resident.is_paused() }
}
