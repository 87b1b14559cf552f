// What coordinators see: each resident's warnings, and the time away and pledges behind them.
import server/backend { Now, Staff, User }
import server/members { Members }
import ../share/days { Day, Span }
import ../share/details { Contact }
import ./access
import ./doors { Door }
import ./outlook { Outlook, days_of_grace, includes, regular_days, thin_cover }
import ./listed_pledges { ListedPledge }
import ./roles
import ./state { database, State, is_disabled }

pub data Regular {
  key id: Text,
  name: Text,
  has_left: Bool,
  is_stand_in: Bool,
  visited: List<Day>,
  away: List<Span>,
}

pub data Forecast {
  door: Door,
  regulars: List<Regular>,
  // Its requests and pledges. The name is part of a reply, so it stays.
  plans: List<ListedPledge>,
  gaps: List<Span>,
  stretches: List<Span>,  // all that are uncovered
  thin: List<Span>,       // those of them that are shown as thin cover
}

// No warning is a false alarm, and none in the coming year is missed.
spec fn Forecast.is_true(self, db: State, today: Day) -> Bool {
  @door.is_true(db, today)
    and @shows_stretches(db, today)
    and listed_pledges.has_each_visit_once(@plans)
    and (every id: Text {
      (any regular in @regulars { regular.id == id }) == db.is_regular(@door.id, id, today)
    })
    and (every gap in @gaps { db.is_gap(@door.id, gap, today) })
    and every span: Span {
      if span.last <= today + 365 and db.is_gap(@door.id, span, today) {
        any gap in @gaps { gap.first <= span.first and span.last <= gap.last }
      }
    }
}

spec fn Forecast.shows_stretches(self, db: State, today: Day) -> Bool {
  (every regular in @regulars {
    regular.is_stand_in == db.is_stand_in(@door.id, regular.id, today)
  })
    and (every gap in @gaps { includes(@stretches, gap) })
    and (every stretch in @stretches {
      db.is_too_thin(@door.id, stretch, today) and db.is_whole(@door.id, stretch, today)
    })
    and (every span: Span {
      if span.last <= today + 396 and db.is_too_thin(@door.id, span, today) {
        includes(@stretches, span)
      }
    })
    and every span: Span {
      @thin.has(span)
        == (@stretches.has(span) and not any gap in @gaps {
          gap.first <= max(span.first, today) and span.last <= gap.last
        })
    }
}

pub data Board { today: Day, forecasts: List<Forecast> }

export query get(staff: Staff, now: Now, db: State) -> Board {
  require roles.is_coordinator(staff.role)  // The server has seen to that, but a proof isn't told.
  claim succeeds and result.today == db.today(now)
  claim succeeds and every shown in result.forecasts { shown.is_true(db, result.today) }

  // Nobody is left off the board.
  claim succeeds and every id: Text {
    if db.residents.row(id) is not none {
      any shown in result.forecasts { shown.door.id == id }
    }
  }

  (user, today) = (User.of_staff(staff), db.today(now))
  Board { today, forecasts: access.resident_ids(db, user).map(id => forecast(db, user, id, today)) }
}

export query one(staff: Staff, now: Now, db: State, id: Text) -> Forecast {
  require roles.is_coordinator(staff.role)
  claim succeeds == db.residents.has(id)
  claim if succeeds { result.door.id == id and result.is_true(db, db.today(now)) }

  forecast(db, User.of_staff(staff), id, db.today(now))
}

pub data Volunteer { key id: Text, contact: Contact, away: List<Span>, pledge_count: Int }

// Everyone who can be asked to visit.
export query volunteers(staff: Staff, now: Now, db: State) -> List<Volunteer> {
  user = User.of_staff(staff)
  var found = List<Volunteer>()
  for row in db.profiles.all() {
    (id, profile) = (row.key(), row.value())
    if profile.service is not :active { continue }
    listed = listed_pledges.for_volunteer(db, user, id, db.today(now))
    pledge_count = listed.count(pledge => pledge.standing is :pledged)
    found.push(Volunteer {
      id,
      contact: profile.contact,
      away: days_away(db, user, id),
      pledge_count,
    })
  }

  found.sorted_by(volunteer => volunteer.contact.name[..])
}

pub data LockedOut { key id: Text, has_own_pause: Bool }

// The residents whose accounts are disabled. A Door doesn't say that, since volunteers get those.
export query locked_out(staff: Staff) -> List<LockedOut> {
  find_locked_out(database.state().value, database.members().value, User.of_staff(staff))
}

fn find_locked_out(db: State, accounts: Members, user: User) -> List<LockedOut> {
  require roles.is_coordinator(user.role)
  claim succeeds and every id: Text {
    (any found in result { found.id == id }) == (db.residents.has(id) and is_disabled(accounts, id))
  }

  claim succeeds and every found in result {
    db.resident(found.id) is some(saved) and found.has_own_pause == saved.has_own_pause()
  }

  access.resident_ids(db, user)
    .filter(id => is_disabled(accounts, id))
    .map(id => LockedOut { id, has_own_pause: access.resident(db, user, id).has_own_pause() })
}

fn forecast(db: State, user: User, id: Str, today: Day) -> Forecast {
  require roles.is_coordinator(user.role)
  claim succeeds == db.residents.has(id)
  claim if succeeds { result.door.id == id and result.is_true(db, today) }

  // However many have knocked or been asked, someone with no visitor and no promise is flagged.
  claim if succeeds and db.is_forgotten(id, today) {
    any gap in result.gaps { gap.has(today) }
  }

  // However many have been asked, each day to come of an uncovered stretch is under a warning.
  claim every span: Span {
    if succeeds and span.last <= today + 396 and db.is_too_thin(id, span, today) {
      includes(result.thin, span) or any gap in result.gaps {
        gap.first <= max(span.first, today) and span.last <= gap.last
      }
    }
  }

  listed = listed_pledges.for_resident(db, user, id, today)
  var outlook = doors.visits_so_far(db, user, id, today)
  add_pledges(edit outlook, listed)
  prove doors.holds_saved_visits(outlook, db, id)
  prove holds_saved_pledges(outlook, db, id)
  add_arranged_days(edit outlook, db, user, id)
  add_time_away(edit outlook, db, user)
  proof doors.regulars_are_as_saved(outlook, db, id)
  proof flags_are_as_saved(outlook, db, id)
  proof stretches_are_as_saved(outlook, db, id)

  regulars = outlook.regulars().map(visitor => Regular {
    id: visitor.id,
    name: db.name_of(visitor.id),
    has_left: not db.is_volunteering(visitor.id),
    is_stand_in: visitor.is_stand_in(today),
    visited: visitor.visited,
    away: visitor.away,
  })

  (gaps, stretches) = (outlook.gaps(), outlook.stretches())
  thin = thin_cover(stretches, gaps, today)
  door = doors.door(db, user, id, today)
  prove every who: Text {
    (any regular in regulars { regular.id == who }) == outlook.has_regular(who)
  }

  prove every regular in regulars { regular.is_stand_in == db.is_stand_in(id, regular.id, today) }
  prove every stretch in stretches {
    db.is_too_thin(id, stretch, today) and db.is_whole(id, stretch, today)
  }

  prove every gap in gaps { outlook.is_too_thin(gap) }
  shown = Forecast { door, regulars, plans: listed, gaps, stretches, thin }
  prove shown.shows_stretches(db, today)
  shown
}

fn add_pledges(edit outlook: Outlook, listed: [ListedPledge]) {
  claim outlook.has_visits_of(old outlook)
  claim every who: Text {
    every day: Day {
      outlook.has_pledge(who, day)
        == ((old outlook).has_pledge(who, day) or is_pledged_in(listed, who, day))
    }
  }

  for done, pledge in listed {
    invariant outlook.has_visits_of(old outlook)
    invariant every who: Text {
      every day: Day {
        outlook.has_pledge(who, day)
          == ((old outlook).has_pledge(who, day) or is_pledged_in(listed[..done], who, day))
      }
    }

    if pledge.standing is :pledged {
      outlook.visitor(pledge.volunteer_id).pledged.push(pledge.day)
    }
  }
}

// These go back further than the pledges that are listed, to any that a regular's visit could
// answer.
fn add_arranged_days(edit outlook: Outlook, db: State, user: User, id: Str) {
  require roles.is_coordinator(user.role)
  claim outlook.has_visits_of(old outlook)
  claim every who: Text {
    every day: Day {
      outlook.has_pledge(who, day) == (old outlook).has_pledge(who, day)
    }
  }

  claim holds_saved_arranged_days(outlook, db, id)

  recent = listed_pledges.since(db, user, id, outlook.today - regular_days - days_of_grace)
  for edit visitor in outlook.visitors {
    visitor.arranged = recent.filter(it => it.volunteer_id == visitor.id).map(it => it.day)
  }
}

fn add_time_away(edit outlook: Outlook, db: State, user: User) {
  require roles.is_coordinator(user.role)
  claim outlook.has_visits_of(old outlook)
  claim every who: Text {
    every day: Day {
      outlook.has_pledge(who, day) == (old outlook).has_pledge(who, day)
    }
  }

  claim holds_saved_time_away(outlook, db)
  claim every id: Text {
    if holds_saved_arranged_days(old outlook, db, id) { holds_saved_arranged_days(outlook, db, id) }
  }

  for edit visitor in outlook.visitors { visitor.away = days_away(db, user, visitor.id) }
}

// Someone who has stopped volunteering is away for good.
fn days_away(db: State, user: User, volunteer_id: Str) -> List<Span> {
  require roles.is_coordinator(user.role)
  claim every day: Day {
    (any span in result { span.has(day) }) == db.is_away(volunteer_id, day)
  }

  var away = access.time_away_of(db, user, volunteer_id).values()
  match db.profiles.get(volunteer_id)?.service {
    some(:active) => {}
    some(:ended(day)) => away.push(days.onward_from(day))
    some(:not_begun) | none => away.push(days.onward_from(days.start_of_time))
  }

  away
}

// ## From the saved rows to an outlook

spec fn is_pledged_in(listed: [ListedPledge], who: Str, day: Day) -> Bool {
  any pledge in listed {
    pledge.standing is :pledged and pledge.volunteer_id == who and pledge.day == day
  }
}

// It has only real pledges, and all of those that are to come and haven't been kept already.
spec fn holds_saved_pledges(outlook: Outlook, db: State, id: Str) -> Bool {
  every who: Text {
    every day: Day {
      outlook.has_pledge(who, day)
        == (db.has_pledged(id, who, day)
          and day >= outlook.today
          and not db.was_visited(id, who, day))
    }
  }
}

spec fn holds_saved_time_away(outlook: Outlook, db: State) -> Bool {
  every visitor in outlook.visitors {
    every day: Day { visitor.is_away(day) == db.is_away(visitor.id, day) }
  }
}

spec fn holds_saved_arranged_days(outlook: Outlook, db: State, id: Str) -> Bool {
  every visitor in outlook.visitors {
    every day: Day {
      if outlook.today - day <= 30 {
        (any due in visitor.arranged { due <= day <= due + 2 })
          == db.was_arranged(id, visitor.id, day)
      }
    }
  }
}

proof fn flags_are_as_saved(outlook: Outlook, db: State, id: Str) {
  require doors.holds_saved_visits(outlook, db, id)
  require holds_saved_pledges(outlook, db, id) and holds_saved_time_away(outlook, db)
  claim if db.is_forgotten(id, outlook.today) { outlook.is_forgotten() }
  claim every span: Span {
    (not outlook.is_paused and outlook.deserves_flag(span)) == db.is_gap(id, span, outlook.today)
  }

  doors.regulars_are_as_saved(outlook, db, id)
  prove every visitor in outlook.visitors {
    every day in visitor.pledged { outlook.has_pledge(visitor.id, day) }
  }

  prove every day: Day { outlook.is_waiting_on(day) == db.is_waiting_on(id, day) }
  prove every day: Day {
    if db.is_waiting_on(id, day) {
      outlook.is_left_alone(day) == db.is_left_alone(id, day, outlook.today)
    }
  }
}

proof fn stretches_are_as_saved(outlook: Outlook, db: State, id: Str) {
  require doors.holds_saved_visits(outlook, db, id) and outlook.visitors.all_distinct(it => it.id)
  require holds_saved_pledges(outlook, db, id) and holds_saved_time_away(outlook, db)
  require holds_saved_arranged_days(outlook, db, id)
  claim every visitor in outlook.visitors {
    visitor.is_stand_in(outlook.today) == db.is_stand_in(id, visitor.id, outlook.today)
  }

  claim every span: Span {
    (not outlook.is_paused and outlook.is_too_thin(span)) == db.is_too_thin(id, span, outlook.today)
  }

  claim every span: Span {
    if outlook.is_too_thin(span) and outlook.is_whole(span) { db.is_whole(id, span, outlook.today) }
  }

  doors.regulars_are_as_saved(outlook, db, id)
  prove every visitor in outlook.visitors {
    every day in visitor.pledged { outlook.has_pledge(visitor.id, day) }
  }

  prove every visitor in outlook.visitors {
    every day: Day {
      if outlook.today - day <= 30 {
        visitor.visited.has(day) == db.was_visited(id, visitor.id, day)
      }
    }
  }

  prove every visitor in outlook.visitors {
    visitor.is_regular(outlook.today) == db.is_regular(id, visitor.id, outlook.today)
  }

  prove every visitor in outlook.visitors {
    visitor.is_stand_in(outlook.today) == db.is_stand_in(id, visitor.id, outlook.today)
  }

  prove every day: Int { outlook.is_waiting_on(day) == db.is_waiting_on(id, day) }
  prove every visitor in outlook.visitors {
    every day in visitor.pledged { db.has_pledged(id, visitor.id, day) }
  }

  prove every day: Day {
    if day >= outlook.today and db.is_uncovered(id, day, outlook.today) {
      outlook.is_uncovered(day)
    }
  }

  prove every day: Day {
    if db.is_waiting_on(id, day) {
      outlook.is_uncovered(day) == db.is_uncovered(id, day, outlook.today)
    }
  }
}
