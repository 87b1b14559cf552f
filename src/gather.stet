// Fills in an Outlook from the saved rows. The claims here link the two, so that what outlook.stet
// proves about an outlook is true of the rows as well.
import server/backend { User }
import ../share/days { Day, Span }
import ./access
import ./door_calls
import ./listed_pledges { ListedPledge }
import ./outlook { Outlook, days_of_grace, regular_days }
import ./roles
import ./state { Call, State }

// All that a resident's warnings depend on. `listed` is their requests and pledges, which the board
// has already read.
pub fn whole_outlook(
  db: State,
  user: User,
  id: Str,
  listed: [ListedPledge],
  today: Day,
) -> Outlook {
  require roles.is_coordinator(user.role)
  proved require lists_saved_pledges(listed, db, id, today)
  claim succeeds == db.residents.has(id)
  claim if succeeds { result.today == today and holds_saved_rows(result, db, id) }

  var outlook = visits_so_far(db, user, id, today)
  add_pledges(edit outlook, listed)

  // The two calls below leave visits and pledges alone, so this is the easiest place to prove them.
  prove holds_saved_visits(outlook, db, id)
  prove holds_saved_pledges(outlook, db, id)
  add_arranged_days(edit outlook, db, user, id)
  add_time_away(edit outlook, db, user)
  outlook
}

// A resident's outlook, with their visits in it but no pledges or time away.
pub fn visits_so_far(db: State, user: User, id: Str, today: Day) -> Outlook {
  require roles.is_volunteer(user.role)
  claim succeeds == db.residents.has(id)
  claim if succeeds { result.today == today and holds_saved_visits(result, db, id) }
  claim if succeeds {
    every visitor in result.visitors { visitor.pledged.is_empty() }
  }

  claim if succeeds { result.visitors.all_distinct(visitor => visitor.id) }

  resident = access.resident(db, user, id)
  var visits = Outlook {
    today,
    since: resident.since,
    interval: resident.details.interval,
    is_paused: resident.is_paused(),
    visitors: [],
  }

  recent = recent_calls(db, user, id, today)
  spec empty = visits
  for done, call in recent {
    invariant identical(visits, Outlook { ..empty, visitors: visits.visitors })
    invariant visits.visitors.all_distinct(visitor => visitor.id)
    invariant every visitor in visits.visitors {
      visitor.pledged.is_empty()
        and every day in visitor.visited { db.was_visited(id, visitor.id, day) }
    }

    invariant every earlier in recent[..done] {
      if earlier.outcome is :visited { visits.has_visit(earlier.volunteer_id, earlier.day) }
    }

    if call.outcome is :visited { visits.visitor(call.volunteer_id).visited.push(call.day) }
  }

  visits
}

// The past month's calls, newest first, and any earlier ones as far back as the last visit.
fn recent_calls(db: State, user: User, id: Str, today: Day) -> List<Call> {
  claim every call in result {
    if call.outcome is :visited { db.was_visited(id, call.volunteer_id, call.day) }
  }

  // A visit is only left out if it's over a month old, and a later one is in.
  claim every key: Text {
    if roles.is_volunteer(user.role) and db.visit(id, key) is some(saved) {
      any call in result {
        call.outcome is :visited
          and call.day >= saved.day
          and (today - saved.day > 30 or call.volunteer_id == saved.volunteer_id)
      }
    }
  }

  first = min(max(today - regular_days, days.start_of_time), last_visit_day(db, user, id))
  door_calls.since(db, user, id, first)
}

// Any visit's day would give the right answers. The latest just leaves the fewest calls to read.
fn last_visit_day(db: State, user: User, id: Str) -> Day {
  claim result == days.start_of_time or any key: Text { db.visit(id, key)?.day == result }

  for row in db.calls.all_by(it => it.resident_and_day).under(id).reversed() {
    if access.read_call(user, row.value()) is some(call) and call.outcome is :visited {
      return call.day
    }
  }

  days.start_of_time
}

fn add_pledges(edit outlook: Outlook, listed: [ListedPledge]) {
  claim outlook.has_visits_of(old outlook)
  claim every who: Text {
    every day: Day {
      outlook.has_pledge(who, day)
        == ((old outlook).has_pledge(who, day) or is_pledged_in(listed, who, day))
    }
  }

  for done, pledge in listed {
    invariant outlook.has_visits_of(old outlook)
    invariant every who: Text {
      every day: Day {
        outlook.has_pledge(who, day)
          == ((old outlook).has_pledge(who, day) or is_pledged_in(listed[..done], who, day))
      }
    }

    if pledge.standing is :pledged {
      outlook.visitor(pledge.volunteer_id).pledged.push(pledge.day)
    }
  }
}

// These go back further than the pledges that are listed, to any that a regular's visit could
// answer.
fn add_arranged_days(edit outlook: Outlook, db: State, user: User, id: Str) {
  require roles.is_coordinator(user.role)
  claim outlook.has_visits_of(old outlook)
  claim every who: Text {
    every day: Day {
      outlook.has_pledge(who, day) == (old outlook).has_pledge(who, day)
    }
  }

  claim holds_saved_arranged_days(outlook, db, id)

  recent = listed_pledges.since(db, user, id, outlook.today - regular_days - days_of_grace)
  for edit visitor in outlook.visitors {
    visitor.arranged = recent.filter(it => it.volunteer_id == visitor.id).map(it => it.day)
  }
}

fn add_time_away(edit outlook: Outlook, db: State, user: User) {
  require roles.is_coordinator(user.role)
  claim outlook.has_visits_of(old outlook)
  claim every who: Text {
    every day: Day {
      outlook.has_pledge(who, day) == (old outlook).has_pledge(who, day)
    }
  }

  claim holds_saved_time_away(outlook, db)
  claim every id: Text {
    if holds_saved_arranged_days(old outlook, db, id) { holds_saved_arranged_days(outlook, db, id) }
  }

  for edit visitor in outlook.visitors { visitor.away = days_away(db, user, visitor.id) }
}

// Someone who has stopped volunteering is away for good.
pub fn days_away(db: State, user: User, volunteer_id: Str) -> List<Span> {
  require roles.is_coordinator(user.role)
  claim every day: Day {
    (any span in result { span.has(day) }) == db.is_away(volunteer_id, day)
  }

  var away = access.time_away_of(db, user, volunteer_id).values()
  match db.profiles.get(volunteer_id)?.service {
    some(:active) => {}
    some(:ended(day)) => away.push(days.onward_from(day))
    some(:not_begun) | none => away.push(days.onward_from(days.start_of_time))
  }

  away
}

// ## What an outlook holds of the saved rows

pub spec fn holds_saved_rows(outlook: Outlook, db: State, id: Str) -> Bool {
  outlook.visitors.all_distinct(it => it.id)
    and holds_saved_visits(outlook, db, id)
    and holds_saved_pledges(outlook, db, id)
    and holds_saved_arranged_days(outlook, db, id)
    and holds_saved_time_away(outlook, db)
}

// The outlook has this resident's wishes, only real visits, and every visit that matters.
pub spec fn holds_saved_visits(outlook: Outlook, db: State, id: Str) -> Bool {
  resident = db.resident(id) else return false
  outlook.since == resident.since
    and outlook.interval == resident.details.interval
    and outlook.is_paused == db.has_paused(id)
    and (every key: Text {
      if db.visit(id, key) is some(call) {
        any visitor in outlook.visitors {
          any day in visitor.visited { day >= call.day }
        }
      }
    })
    and (every visitor in outlook.visitors {
      every day in visitor.visited { db.was_visited(id, visitor.id, day) }
    })
    and every key: Text {
      if db.visit(id, key) is some(call) and outlook.today - call.day <= 30 {
        outlook.has_visit(call.volunteer_id, call.day)
      }
    }
}

// It has only real pledges, and all of those that are to come and haven't been kept already.
spec fn holds_saved_pledges(outlook: Outlook, db: State, id: Str) -> Bool {
  every who: Text {
    every day: Day {
      outlook.has_pledge(who, day)
        == (db.has_pledged(id, who, day)
          and day >= outlook.today
          and not db.was_visited(id, who, day))
    }
  }
}

spec fn holds_saved_arranged_days(outlook: Outlook, db: State, id: Str) -> Bool {
  every visitor in outlook.visitors {
    every day: Day {
      if outlook.today - day <= 30 {
        (any due in visitor.arranged { due <= day <= due + 2 })
          == db.was_arranged(id, visitor.id, day)
      }
    }
  }
}

spec fn holds_saved_time_away(outlook: Outlook, db: State) -> Bool {
  every visitor in outlook.visitors {
    every day: Day { visitor.is_away(day) == db.is_away(visitor.id, day) }
  }
}

pub spec fn lists_saved_pledges(listed: [ListedPledge], db: State, id: Str, today: Day) -> Bool {
  every who: Text {
    every day: Day {
      is_pledged_in(listed, who, day)
        == (db.has_pledged(id, who, day) and day >= today and not db.was_visited(id, who, day))
    }
  }
}

spec fn is_pledged_in(listed: [ListedPledge], who: Str, day: Day) -> Bool {
  any pledge in listed {
    pledge.standing is :pledged and pledge.volunteer_id == who and pledge.day == day
  }
}

// ## An outlook then gives the same answers as facts.stet

pub proof fn regulars_are_as_saved(outlook: Outlook, db: State, id: Str) {
  require holds_saved_visits(outlook, db, id)
  claim every who: Text {
    outlook.has_regular(who) == db.is_regular(id, who, outlook.today)
  }
}

pub proof fn flags_are_as_saved(outlook: Outlook, db: State, id: Str) {
  require holds_saved_rows(outlook, db, id)
  claim if db.is_forgotten(id, outlook.today) { outlook.is_forgotten() }
  claim every span: Span {
    (not outlook.is_paused and outlook.deserves_flag(span)) == db.is_gap(id, span, outlook.today)
  }

  // A gap is a run of days since the last visit with the resident left alone. Each day matches.
  regulars_are_as_saved(outlook, db, id)
  prove every visitor in outlook.visitors {
    every day in visitor.pledged { outlook.has_pledge(visitor.id, day) }
  }

  prove every day: Day { outlook.is_waiting_on(day) == db.is_waiting_on(id, day) }
  prove every day: Day {
    if db.is_waiting_on(id, day) {
      outlook.is_left_alone(day) == db.is_left_alone(id, day, outlook.today)
    }
  }
}

pub proof fn stretches_are_as_saved(outlook: Outlook, db: State, id: Str) {
  require holds_saved_rows(outlook, db, id)
  claim every visitor in outlook.visitors {
    visitor.is_stand_in(outlook.today) == db.is_stand_in(id, visitor.id, outlook.today)
  }

  claim every span: Span {
    (not outlook.is_paused and outlook.is_too_thin(span)) == db.is_too_thin(id, span, outlook.today)
  }

  claim every span: Span {
    if outlook.is_too_thin(span) and outlook.is_whole(span) { db.is_whole(id, span, outlook.today) }
  }

  // The past month's visits match, so the regulars do, and so the stand-ins do.
  regulars_are_as_saved(outlook, db, id)
  prove every visitor in outlook.visitors {
    every day: Day {
      if outlook.today - day <= 30 {
        visitor.visited.has(day) == db.was_visited(id, visitor.id, day)
      }
    }
  }

  prove every visitor in outlook.visitors {
    visitor.is_regular(outlook.today) == db.is_regular(id, visitor.id, outlook.today)
  }

  prove every visitor in outlook.visitors {
    visitor.is_stand_in(outlook.today) == db.is_stand_in(id, visitor.id, outlook.today)
  }

  // Each pledge that a visitor has is a saved one.
  prove every visitor in outlook.visitors {
    every day in visitor.pledged { outlook.has_pledge(visitor.id, day) }
  }

  prove every visitor in outlook.visitors {
    every day in visitor.pledged { db.has_pledged(id, visitor.id, day) }
  }

  // So the same days since the last visit are uncovered, and a stretch is a run of those.
  prove every day: Int { outlook.is_waiting_on(day) == db.is_waiting_on(id, day) }
  prove every day: Day {
    if day >= outlook.today and db.is_uncovered(id, day, outlook.today) {
      outlook.is_uncovered(day)
    }
  }

  prove every day: Day {
    if db.is_waiting_on(id, day) {
      outlook.is_uncovered(day) == db.is_uncovered(id, day, outlook.today)
    }
  }
}
