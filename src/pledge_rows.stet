// Changes to several requests and pledges at once, and what the claims in pledges.stet mean by
// them. Nothing here checks that a change is allowed.
import server/backend { Tx }
import ../share/days { Day }
import ./state { Pledge, Pledges }

pub fn add_all(edit rows: Pledges, edit tx: Tx, asked: [Pledge]) {
  proved require are_distinct(asked)
  claim has_added(asked, old rows, rows)

  for done, pledge in asked {
    invariant has_added(asked[..done], old rows, rows)

    rows.insert(tx.new_id(), pledge)
  }
}

// Returns their days.
pub fn pledge_all(edit rows: Pledges, ids: [Text]) -> Set<Day> {
  claim has_pledged(ids, old rows, rows)
  claim every day: Day {
    result.has(day) == any id in ids { (old rows).row(id)?.day == day }
  }

  var days = Set<Day>()
  for done, id in ids {
    invariant has_pledged(ids[..done], old rows, rows)
    invariant every day: Day {
      days.has(day) == any earlier in ids[..done] { (old rows).row(earlier)?.day == day }
    }

    asked = rows.get(id) else panic("it was just found")
    rows.put(id, Pledge { ..asked, status: :pledged })
    days.add(asked.day)
  }

  days
}

// ## For the claims

pub spec fn are_distinct(asked: [Pledge]) -> Bool {
  every i in 0..asked.size {
    every j in 0..i { asked[i] != asked[j] }
  }
}

// Each of these has exactly one new row, and nothing else has changed.
pub spec fn has_added(asked: [Pledge], before: Pledges, after: Pledges) -> Bool {
  (every pledge in asked {
    any id: Text { before.row(id) is none and after.row(id) == pledge }
  })
    and (every id: Text {
      identical(after.row(id), before.row(id))
        or (before.row(id) is none and after.row(id) is some(pledge) and asked.has(pledge))
    })
    and every id: Text {
      every other: Text {
        if before.row(id) is none and before.row(other) is none and after.row(id) is not none {
          id == other or after.row(id) != after.row(other)
        }
      }
    }
}

spec fn has_pledged(ids: [Text], before: Pledges, after: Pledges) -> Bool {
  every id: Text {
    if ids.has(id) {
      before.row(id) is some(was) and after.row(id) == Pledge { ..was, status: :pledged }
    } else {
      identical(after.row(id), before.row(id))
    }
  }
}

// The old row is closed, one new row is open on another day, and nothing else has changed.
pub spec fn has_moved(id: Text, new_id: Text, day: Day, before: Pledges, after: Pledges) -> Bool {
  was = before.row(id) else return false
  added = after.row(new_id) else return false
  after.row(id) == Pledge { ..was, status: :moved }
    and before.row(new_id) is none
    and added.is_open()
    and added == Pledge { ..was, day, status: added.status }
    and day != was.day
    and every other: Text {
      other == id or other == new_id or identical(after.row(other), before.row(other))
    }
}
