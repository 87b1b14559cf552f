// Joining the board as a resident, and what can be changed afterward.
import calls
import server/backend { Now, User }
import server/private_rows { Private }
import ../share/details { Details }
import ./access
import ./state { Resident, State }

export query mine(user: User, db: State) -> Details? {
  access.find_resident(db, user, user.id)?.details
}

export mutation ask_for_visits(user: User, now: Now, edit db: State, details: Details) {
  if db.residents.has(user.id) { fail calls.invalid("You've already asked for visits.") }
  db.residents.insert(user.id, Private(user.id, Resident { details, since: db.today(now) }))
}
