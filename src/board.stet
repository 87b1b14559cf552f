// What coordinators see: each resident's gaps, and the time away and the pledges behind them.
import server/backend { Now, Staff, User }
import ../share/days { Day, Span }
import ../share/details { Contact }
import ./access
import ./doors { Door }
import ./plans { Plan }
import ./state { State }

pub data Regular { key id: Text, name: Text, has_left: Bool, visited: List<Day>, away: List<Span> }

pub data Forecast { door: Door, regulars: List<Regular>, plans: List<Plan>, gaps: List<Span> }

pub data Board { today: Day, forecasts: List<Forecast> }

export query get(staff: Staff, now: Now, db: State) -> Board {
  (user, today) = (User.of_staff(staff), db.today(now))
  Board { today, forecasts: access.resident_ids(db, user).map(id => forecast(db, user, id, today)) }
}

export query one(staff: Staff, now: Now, db: State, id: Text) -> Forecast {
  forecast(db, User.of_staff(staff), id, db.today(now))
}

pub data Volunteer { key id: Text, contact: Contact, away: List<Span>, pledge_count: Int }

// Everyone who can be asked to visit.
export query volunteers(staff: Staff, now: Now, db: State) -> List<Volunteer> {
  user = User.of_staff(staff)
  var found = List<Volunteer>()
  for row in db.profiles.all() {
    (id, profile) = (row.key(), row.value())
    if profile.service is not :active { continue }
    planned = plans.for_volunteer(db, user, id, db.today(now))
    pledge_count = planned.count(plan => plan.standing is :pledged)
    found.push(Volunteer {
      id,
      contact: profile.contact,
      away: days_away(db, user, id),
      pledge_count,
    })
  }

  found.sorted_by(volunteer => volunteer.contact.name[..])
}

fn forecast(db: State, user: User, id: Str, today: Day) -> Forecast {
  planned = plans.for_resident(db, user, id, today)
  var outlook = doors.visits_so_far(db, user, id, today)
  for plan in planned {
    if plan.standing is :pledged { outlook.visitor(plan.volunteer_id).pledged.push(plan.day) }
  }

  for edit visitor in outlook.visitors { visitor.away = days_away(db, user, visitor.id) }

  regulars = outlook.regulars().map(visitor => Regular {
    id: visitor.id,
    name: db.name_of(visitor.id),
    has_left: not db.is_volunteering(visitor.id),
    visited: visitor.visited,
    away: visitor.away,
  })

  Forecast { door: doors.door(db, user, id, today), regulars, plans: planned, gaps: outlook.gaps() }
}

// Someone who has stopped volunteering is away for good.
fn days_away(db: State, user: User, volunteer_id: Str) -> List<Span> {
  var away = access.time_away_of(db, user, volunteer_id).values()
  if db.profiles.get(volunteer_id)?.service is some(:ended(day)) {
    away.push(days.onward_from(day))
  }

  away
}
