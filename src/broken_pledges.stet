// Ends the pledges that another change has made impossible to keep, so that nobody counts on them.
import server/backend { User }
import ../share/days { Day, Span }
import ./access
import ./roles
import ./state { Pledge, Pledges, State, Status }

// For a resident who has paused.
pub fn call_off_visits_to(edit db: State, resident_id: Str, today: Day) {
  ids = db.pledges.all_with_key(it => it.resident, resident_id).keys()
  close(edit db.pledges, ids, days.onward_from(today), :called_off)
}

// For a volunteer who will be away, or has left. A day that has passed keeps its record.
pub fn excuse(edit db: State, volunteer_id: Str, away: Span, today: Day) {
  claim db.has_excused(old db, volunteer_id, away, today)
  claim db.has_only_excused(old db, volunteer_id, away.first, away.last)

  if away.last < today { return }
  ids = db.pledges.all_with_key(it => it.volunteer, volunteer_id).keys()
  close(edit db.pledges, ids, Span { first: max(away.first, today), last: away.last }, :declined)
}

// Looks at every pledge that's to come, whatever may have broken it.
pub fn end_all(edit db: State, user: User, today: Day) {
  require roles.is_coordinator(user.role)
  claim db.can_keep_pledges(today)
  claim db.has_spared_pledges(old db)

  (ids, to_come) = (db.pledges.all().keys(), days.onward_from(today))
  unwanted = ids.filter(id => is_unwanted(db, user, id))
  unkeepable = ids.filter(id => is_unkeepable(db, user, id))
  close(edit db.pledges, unwanted, to_come, :called_off)
  close(edit db.pledges, unkeepable, to_come, :declined)
}

fn is_unwanted(db: State, user: User, id: Str) -> Bool {
  claim if roles.is_coordinator(user.role) {
    result == (db.pledges.row(id) is some(saved) and db.has_paused(saved.resident_id))
  }

  pledge = db.pledges.get(id) else return false
  access.find_resident(db, user, pledge.resident_id)?.paused_on is not none
}

fn is_unkeepable(db: State, user: User, id: Str) -> Bool {
  claim if roles.is_coordinator(user.role) and db.pledges.row(id) is some(saved) {
    result
      == (not db.is_volunteering(saved.volunteer_id) or db.has_trip(saved.volunteer_id, saved.day))
  }

  Pledge { volunteer_id, day, .. } = db.pledges.get(id) else return false
  not db.is_volunteering(volunteer_id)
    or access.time_away_of(db, user, volunteer_id).any((_, span) => span.has(day))
}

fn close(edit rows: Pledges, ids: [Text], during: Span, status: Status) {
  proved require status is :declined | :called_off
  claim only_closed(ids, during, status, old rows, rows)
  claim every id in ids { not is_open_during(rows.row(id), during) }

  for done, id in ids {
    invariant only_closed(ids, during, status, old rows, rows)
    invariant every earlier in ids[..done] { not is_open_during(rows.row(earlier), during) }

    if rows.get(id) is some(pledge) and pledge.is_open() and during.has(pledge.day) {
      rows.put(id, Pledge { ..pledge, status })
    }
  }
}

spec fn is_open_during(row: Pledge?, during: Span) -> Bool {
  row is some(pledge) and pledge.is_open() and during.has(pledge.day)
}

spec fn only_closed(
  ids: [Text],
  during: Span,
  status: Status,
  before: Pledges,
  after: Pledges,
) -> Bool {
  every id: Text {
    identical(after.row(id), before.row(id))
      or (ids.has(id)
        and is_open_during(before.row(id), during)
        and before.row(id) is some(was)
        and after.row(id) == Pledge { ..was, status })
  }
}
