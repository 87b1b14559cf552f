// The dates on which a volunteer is away.
import calls { Edit, Seen }
import time
import server/backend { Now, Tx, User }
import server/private_rows { Private }
import ../share/days { Day, Span, date_of, max_days_ahead }
import ./access
import ./broken_pledges
import ./state { Absence, State }

pub data Dates { first: time.Date, last: time.Date }
pub data Trip { key id: Text, dates: Dates }

fn dates_of(span: Span) -> Dates {
  Dates { first: date_of(span.first), last: date_of(span.last) }
}

fn checked_span(dates: Dates, today: Day) -> Span {
  claim if succeeds {
    result.first == dates.first.day_number() and result.last == dates.last.day_number()
  }

  (first, last) = (dates.first.day_number(), dates.last.day_number())
  if last < first {
    fail calls.invalid("The last day can't be before the first.")
  }

  if first < today - max_days_ahead or last > today + max_days_ahead {
    fail calls.invalid("Choose dates within a year of today.")
  }

  Span { first, last }
}

// The user's own trips that aren't over, earliest first.
export query mine(user: User, now: Now, db: State) -> List<Trip> {
  access.check_is_volunteer(user)
  today = db.today(now)
  var trips = List<Trip>()
  for id, span in access.time_away_of(db, user, user.id) {
    if span.last >= today { trips.push(Trip { id, dates: dates_of(span) }) }
  }

  trips.sorted_by(trip => trip.dates.first)
}

export mutation add(user: User, edit db: State, edit tx: Tx, dates: Dates) {
  claim if succeeds {
    every day in dates.first.day_number()..=dates.last.day_number() { db.has_trip(user.id, day) }
  }

  claim every id: Text {
    identical(db.time_away.row(id), (old db).time_away.row(id))
      or (db.trip(user.id, id) is some(saved)
        and saved.first == dates.first.day_number()
        and saved.last == dates.last.day_number())
  }

  claim db.has_only_excused(old db, user.id, dates.first.day_number(), dates.last.day_number())

  access.check_is_volunteer(user)
  today = db.today(tx.now)
  span = checked_span(dates, today)
  if span.last < today { fail calls.invalid("Those days have already passed.") }
  db.time_away.insert(tx.new_id(), Private(user.id, Absence { span }))
  broken_pledges.excuse(edit db, user.id, span, today)
}

// This may move a trip into the past, for someone who came home early.
export mutation change(
  user: User,
  now: Now,
  edit db: State,
  id: Text,
  change: Edit<Dates>,
) -> Dates {
  // The trip is saved as it's returned, and takes back just the requests and pledges on its days.
  claim if succeeds {
    db.trip(user.id, id) is some(saved)
      and saved.first == result.first.day_number()
      and saved.last == result.last.day_number()
      and db.has_excused(old db, user.id, saved, (old db).today(now))
  }

  claim db.time_away.differs_only_at(old db.time_away, id)

  claim if succeeds {
    db.has_only_excused(old db, user.id, result.first.day_number(), result.last.day_number())
  }

  dates = change.over(dates_of(access.own_time_away(db, user, id)))
  today = db.today(now)
  span = checked_span(dates, today)
  db.time_away.put(id, Private(user.id, Absence { span }))
  broken_pledges.excuse(edit db, user.id, span, today)
  dates
}

export mutation remove(user: User, edit db: State, seen: Seen<Trip>) {
  claim identical(db.pledges, old db.pledges)

  id = seen.value.id
  seen.check_unchanged(Trip { id, dates: dates_of(access.own_time_away(db, user, id)) })
  db.time_away.remove(id)
}
