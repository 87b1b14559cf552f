// The neighborhood's time zone, which decides what day it is for everyone.
import calls
import tzdata
import server/backend { Staff, Tx, User }
import ./broken_pledges
import ./residents
import ./state { State }

export query get(_: Staff, db: State) -> Text? { db.time_zone }

export mutation set(staff: Staff, edit db: State, edit tx: Tx, name: Text) {
  claim if succeeds { db.can_keep_pledges(db.today(tx.now)) }
  claim if succeeds { db.has_spared_pledges(old db) }

  if tzdata.load(name) is none {
    fail calls.invalid("This server doesn't know that time zone.")
  }

  db.time_zone = name

  // The date may have gone back to a day whose pledges were left open because it had passed.
  (user, today) = (User.of_staff(staff), db.today(tx.now))
  residents.tell_those_expected_at_paused_doors(db, edit tx, user)
  broken_pledges.end_all(edit db, user, today)
  prove db.today(tx.now) == today
}
