// What the saved rows say, in plain terms and with no index or shortcut. Only claims use these, so
// that the code that gathers rows is judged by something other than itself.
part of state

pub spec fn inside<T>(row: Private<T>) -> T? { row.read(private_rows.read_as(row.owner)) }

pub spec fn State.resident(self, id: Str) -> Resident? { inside(try @residents.row(id)) }

pub spec fn State.has_paused(self, resident_id: Str) -> Bool {
  @resident(resident_id)?.paused_on is not none
}

// The time away that's saved under this id, if it's this volunteer's.
pub spec fn State.trip(self, volunteer_id: Str, id: Str) -> Span? {
  row = try @time_away.row(id)
  if row.owner == volunteer_id { inside(row)?.span } else { none }
}

pub spec fn State.has_trip(self, volunteer_id: Str, day: Int) -> Bool {
  any id: Text {
    @trip(volunteer_id, id) is some(span) and span.first <= day <= span.last
  }
}

// Its resident hasn't paused, and its volunteer hasn't left and won't be away.
pub spec fn State.can_keep(self, pledge: Pledge) -> Bool {
  not @has_paused(pledge.resident_id)
    and @is_volunteering(pledge.volunteer_id)
    and not @has_trip(pledge.volunteer_id, pledge.day)
}

pub spec fn State.can_keep_plans(self, today: Day) -> Bool {
  every id: Text {
    if @pledges.row(id) is some(pledge) and pledge.is_open() and pledge.day >= today {
      @can_keep(pledge)
    }
  }
}

// ## Visits

// The call that's saved under this id, if it's this resident's and they were seen. Nothing else is
// a visit: not an unanswered knock, and not a pledge.
pub spec fn State.visit(self, resident_id: Str, id: Str) -> Call? {
  row = try @calls.row(id)
  call = try inside(row)
  if row.owner == resident_id and call.outcome is :visited { call } else { none }
}

pub spec fn State.was_visited(self, resident_id: Str, volunteer_id: Str, day: Day) -> Bool {
  any id: Text {
    @visit(resident_id, id) is some(call) and call.volunteer_id == volunteer_id and call.day == day
  }
}

pub spec fn State.is_regular(self, resident_id: Str, volunteer_id: Str, today: Day) -> Bool {
  any id: Text {
    @visit(resident_id, id) is some(call)
      and call.volunteer_id == volunteer_id
      and today - call.day <= 30
  }
}

// `last` is the day of their latest visit, or none if they've had none.
pub spec fn State.was_last_seen(self, resident_id: Str, last: Day?) -> Bool {
  (last is none or any id: Text { @visit(resident_id, id)?.day == last }) and every id: Text {
    if @visit(resident_id, id) is some(call) { last is some(day) and call.day <= day }
  }
}
