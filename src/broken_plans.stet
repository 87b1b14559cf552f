// Ends the pledges that another change has made impossible to keep, so that nobody counts on them.
import ../share/days { Day, Span }
import ./state { Pledge, Pledges, State, Status }

// For a resident who has paused.
pub fn call_off_visits_to(edit db: State, resident_id: Str, today: Day) {
  ids = db.pledges.all_with_key(it => it.resident, resident_id).keys()
  close(edit db.pledges, ids, days.onward_from(today), :called_off)
}

// For a volunteer who will be away, or has left. A day that has passed keeps its record.
pub fn excuse(edit db: State, volunteer_id: Str, away: Span, today: Day) {
  if away.last < today { return }
  ids = db.pledges.all_with_key(it => it.volunteer, volunteer_id).keys()
  close(edit db.pledges, ids, Span { first: max(away.first, today), last: away.last }, :declined)
}

fn close(edit rows: Pledges, ids: [Text], during: Span, status: Status) {
  proved require status is :declined | :called_off
  claim only_closed(ids, during, status, old rows, rows)
  claim every id in ids { not is_open_during(rows.row(id), during) }

  for done, id in ids {
    invariant only_closed(ids, during, status, old rows, rows)
    invariant every earlier in ids[..done] { not is_open_during(rows.row(earlier), during) }

    if rows.get(id) is some(pledge) and pledge.is_open() and during.has(pledge.day) {
      rows.put(id, Pledge { ..pledge, status })
    }
  }
}

spec fn is_open_during(row: Pledge?, during: Span) -> Bool {
  row is some(pledge) and pledge.is_open() and during.has(pledge.day)
}

spec fn only_closed(
  ids: [Text],
  during: Span,
  status: Status,
  before: Pledges,
  after: Pledges,
) -> Bool {
  every id: Text {
    identical(after.row(id), before.row(id))
      or (ids.has(id)
        and is_open_during(before.row(id), during)
        and before.row(id) is some(was)
        and after.row(id) == Pledge { ..was, status })
  }
}
