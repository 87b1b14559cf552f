// What coordinators see: each resident's warnings, and the time away and pledges behind them.
import server/backend { Now, Staff, User }
import server/members { Members }
import ../share/days { Day, Span }
import ../share/details { Contact }
import ./access
import ./doors { Door }
import ./gather
import ./listed_pledges { ListedPledge }
import ./outlook { includes, thin_cover }
import ./roles
import ./state { database, State, is_disabled }

pub data Regular {
  key id: Text,
  name: Text,
  has_left: Bool,
  is_stand_in: Bool,
  visited: List<Day>,
  away: List<Span>,
}

pub data Forecast {
  door: Door,
  regulars: List<Regular>,
  // Its requests and pledges. The name is part of a reply, so it stays.
  plans: List<ListedPledge>,
  gaps: List<Span>,
  stretches: List<Span>,  // all that are uncovered
  thin: List<Span>,       // those of them that are shown as thin cover
}

// No warning is a false alarm, and none in the coming year is missed.
spec fn Forecast.is_true(self, db: State, today: Day) -> Bool {
  @door.is_true(db, today)
    and @shows_stretches(db, today)
    and listed_pledges.has_each_visit_once(@plans)
    and (every id: Text {
      (any regular in @regulars { regular.id == id }) == db.is_regular(@door.id, id, today)
    })
    and (every gap in @gaps { db.is_gap(@door.id, gap, today) })
    and every span: Span {
      if span.last <= today + 365 and db.is_gap(@door.id, span, today) {
        any gap in @gaps { gap.first <= span.first and span.last <= gap.last }
      }
    }
}

spec fn Forecast.shows_stretches(self, db: State, today: Day) -> Bool {
  (every regular in @regulars {
    regular.is_stand_in == db.is_stand_in(@door.id, regular.id, today)
  })
    and (every gap in @gaps { includes(@stretches, gap) })
    and (every stretch in @stretches {
      db.is_too_thin(@door.id, stretch, today) and db.is_whole(@door.id, stretch, today)
    })
    and (every span: Span {
      if span.last <= today + 396 and db.is_too_thin(@door.id, span, today) {
        includes(@stretches, span)
      }
    })
    and every span: Span {
      @thin.has(span)
        == (@stretches.has(span) and not any gap in @gaps {
          gap.first <= max(span.first, today) and span.last <= gap.last
        })
    }
}

pub data Board { today: Day, forecasts: List<Forecast> }

export query get(staff: Staff, now: Now, db: State) -> Board {
  require roles.is_coordinator(staff.role)  // The server has seen to that, but a proof isn't told.
  claim succeeds and result.today == db.today(now)
  claim succeeds and every shown in result.forecasts { shown.is_true(db, result.today) }

  // Nobody is left off the board.
  claim succeeds and every id: Text {
    if db.residents.row(id) is not none {
      any shown in result.forecasts { shown.door.id == id }
    }
  }

  (user, today) = (User.of_staff(staff), db.today(now))
  Board { today, forecasts: access.resident_ids(db, user).map(id => forecast(db, user, id, today)) }
}

export query one(staff: Staff, now: Now, db: State, id: Text) -> Forecast {
  require roles.is_coordinator(staff.role)
  claim succeeds == db.residents.has(id)
  claim if succeeds { result.door.id == id and result.is_true(db, db.today(now)) }

  forecast(db, User.of_staff(staff), id, db.today(now))
}

pub data Volunteer { key id: Text, contact: Contact, away: List<Span>, pledge_count: Int }

// Everyone who can be asked to visit.
export query volunteers(staff: Staff, now: Now, db: State) -> List<Volunteer> {
  user = User.of_staff(staff)
  var found = List<Volunteer>()
  for row in db.profiles.all() {
    (id, profile) = (row.key(), row.value())
    if profile.service is not :active { continue }
    listed = listed_pledges.for_volunteer(db, user, id, db.today(now))
    pledge_count = listed.count(pledge => pledge.standing is :pledged)
    found.push(Volunteer {
      id,
      contact: profile.contact,
      away: gather.days_away(db, user, id),
      pledge_count,
    })
  }

  found.sorted_by(volunteer => volunteer.contact.name[..])
}

pub data LockedOut { key id: Text, has_own_pause: Bool }

// The residents whose accounts are disabled. A Door doesn't say that, since volunteers get those.
export query locked_out(staff: Staff) -> List<LockedOut> {
  find_locked_out(database.state().value, database.members().value, User.of_staff(staff))
}

fn find_locked_out(db: State, accounts: Members, user: User) -> List<LockedOut> {
  require roles.is_coordinator(user.role)
  claim succeeds and every id: Text {
    (any found in result { found.id == id }) == (db.residents.has(id) and is_disabled(accounts, id))
  }

  claim succeeds and every found in result {
    db.resident(found.id) is some(saved) and found.has_own_pause == saved.has_own_pause()
  }

  access.resident_ids(db, user)
    .filter(id => is_disabled(accounts, id))
    .map(id => LockedOut { id, has_own_pause: access.resident(db, user, id).has_own_pause() })
}

fn forecast(db: State, user: User, id: Str, today: Day) -> Forecast {
  require roles.is_coordinator(user.role)
  claim succeeds == db.residents.has(id)
  claim if succeeds { result.door.id == id and result.is_true(db, today) }

  // However many have knocked or been asked, someone with no visitor and no promise is flagged.
  claim if succeeds and db.is_forgotten(id, today) {
    any gap in result.gaps { gap.has(today) }
  }

  // However many have been asked, each day to come of an uncovered stretch is under a warning.
  claim every span: Span {
    if succeeds and span.last <= today + 396 and db.is_too_thin(id, span, today) {
      includes(result.thin, span) or any gap in result.gaps {
        gap.first <= max(span.first, today) and span.last <= gap.last
      }
    }
  }

  listed = listed_pledges.for_resident(db, user, id, today)
  outlook = gather.whole_outlook(db, user, id, listed, today)

  // The outlook's claims are about its visitors. These lemmas restate them about the saved rows.
  proof gather.regulars_are_as_saved(outlook, db, id)
  proof gather.flags_are_as_saved(outlook, db, id)
  proof gather.stretches_are_as_saved(outlook, db, id)

  regulars = outlook.regulars().map(visitor => Regular {
    id: visitor.id,
    name: db.name_of(visitor.id),
    has_left: not db.is_volunteering(visitor.id),
    is_stand_in: visitor.is_stand_in(today),
    visited: visitor.visited,
    away: visitor.away,
  })

  (gaps, stretches) = (outlook.gaps(), outlook.stretches())
  thin = thin_cover(stretches, gaps, today)
  door = doors.door(db, user, id, today)

  // `Forecast.is_true` is too much to prove in one go, so these steps take its harder parts in
  // turn. First, the regulars and stand-ins that are shown are the outlook's.
  prove every who: Text {
    (any regular in regulars { regular.id == who }) == outlook.has_regular(who)
  }

  prove every regular in regulars { regular.is_stand_in == db.is_stand_in(id, regular.id, today) }

  // Then each stretch is real and whole, and each gap is uncovered, which puts it within a stretch.
  prove every stretch in stretches {
    db.is_too_thin(id, stretch, today) and db.is_whole(id, stretch, today)
  }

  prove every gap in gaps { outlook.is_too_thin(gap) }
  shown = Forecast { door, regulars, plans: listed, gaps, stretches, thin }
  prove shown.shows_stretches(db, today)
  shown
}
