// The neighborhood's time zone, which decides what day it is for everyone.
import calls
import tzdata
import server/backend { Staff }
import ./state { State }

export query get(_: Staff, db: State) -> Text? { db.time_zone }

export mutation set(_: Staff, edit db: State, name: Text) {
  if tzdata.load(name) is none {
    fail calls.invalid("This server doesn't know that time zone.")
  }

  db.time_zone = name
}
