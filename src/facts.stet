// What the saved rows say, in plain terms and with no index or shortcut. Only claims use these, so
// that the code that gathers rows is judged by something other than itself.
part of state

pub spec fn inside<T>(row: Private<T>) -> T? { row.read(private_rows.read_as(row.owner)) }

pub spec fn State.resident(self, id: Str) -> Resident? { inside(try @residents.row(id)) }

pub spec fn State.has_paused(self, resident_id: Str) -> Bool {
  @resident(resident_id)?.paused_on is not none
}

// The time away that's saved under this id, if it's this volunteer's.
pub spec fn State.trip(self, volunteer_id: Str, id: Str) -> Span? {
  row = try @time_away.row(id)
  if row.owner == volunteer_id { inside(row)?.span } else { none }
}

pub spec fn State.has_trip(self, volunteer_id: Str, day: Int) -> Bool {
  any id: Text {
    @trip(volunteer_id, id) is some(span) and span.first <= day <= span.last
  }
}

// Its resident hasn't paused, and its volunteer hasn't left and won't be away.
pub spec fn State.can_keep(self, pledge: Pledge) -> Bool {
  not @has_paused(pledge.resident_id)
    and @is_volunteering(pledge.volunteer_id)
    and not @has_trip(pledge.volunteer_id, pledge.day)
}

pub spec fn State.can_keep_plans(self, today: Day) -> Bool {
  every id: Text {
    if @pledges.row(id) is some(pledge) and pledge.is_open() and pledge.day >= today {
      @can_keep(pledge)
    }
  }
}
