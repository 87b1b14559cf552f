// What the saved rows say, in plain terms and with no index or shortcut. Only claims use these, so
// that the code that gathers rows is judged by something other than itself.
part of state

pub spec fn inside<T>(row: Private<T>) -> T? { row.read(private_rows.read_as(row.owner)) }

pub spec fn State.resident(self, id: Str) -> Resident? { inside(try @residents.row(id)) }

pub spec fn State.has_paused(self, resident_id: Str) -> Bool {
  @resident(resident_id)?.paused_on is not none
}

// The time away that's saved under this id, if it's this volunteer's.
pub spec fn State.trip(self, volunteer_id: Str, id: Str) -> Span? {
  row = try @time_away.row(id)
  if row.owner == volunteer_id { inside(row)?.span } else { none }
}

pub spec fn State.has_trip(self, volunteer_id: Str, day: Int) -> Bool {
  any id: Text {
    @trip(volunteer_id, id) is some(span) and span.first <= day <= span.last
  }
}

// Its resident hasn't paused, and its volunteer hasn't left and won't be away.
pub spec fn State.can_keep(self, pledge: Pledge) -> Bool {
  not @has_paused(pledge.resident_id)
    and @is_volunteering(pledge.volunteer_id)
    and not @has_trip(pledge.volunteer_id, pledge.day)
}

pub spec fn State.can_keep_pledges(self, today: Day) -> Bool {
  every id: Text {
    if @pledges.row(id) is some(pledge) and pledge.is_open() and pledge.day >= today {
      @can_keep(pledge)
    }
  }
}

// It's for a day in the coming year, and can be kept at a neighbor's door.
pub spec fn State.allows(self, pledge: Pledge, today: Day) -> Bool {
  @resident(pledge.resident_id) is not none
    and pledge.resident_id != pledge.volunteer_id
    and today <= pledge.day <= today + 365
    and @can_keep(pledge)
}

// What's saved under this id is an open request or pledge for the same door, volunteer and day.
pub spec fn State.is_open_for(self, id: Str, wanted: Pledge) -> Bool {
  @pledges.row(id) is some(saved)
    and saved.is_open()
    and saved.resident_id == wanted.resident_id
    and saved.volunteer_id == wanted.volunteer_id
    and saved.day == wanted.day
}

pub spec fn State.can_ask(self, asked: Pledge, today: Day) -> Bool {
  @allows(asked, today)
    and not @was_visited(asked.resident_id, asked.volunteer_id, asked.day)
    and every id: Text { not @is_open_for(id, asked) }
}

// "Yes to all" can accept what's saved under this id.
pub spec fn State.is_acceptable(
  self,
  id: Str,
  volunteer_id: Str,
  resident_id: Str,
  shown: [Day],
  today: Day,
) -> Bool {
  @pledges.row(id) is some(saved)
    and saved.volunteer_id == volunteer_id
    and saved.resident_id == resident_id
    and shown.has(saved.day)
    and saved.is_open()
    and @allows(saved, today)
    and (saved.status is :pledged or not @was_visited(resident_id, volunteer_id, saved.day))
}

// Whatever is open is as it was `before`, and isn't this volunteer's for a day to come in `away`.
pub spec fn State.has_excused(
  self,
  before: State,
  volunteer_id: Str,
  away: Span,
  today: Day,
) -> Bool {
  every id: Text {
    if @pledges.row(id) is some(pledge) and pledge.is_open() {
      identical(@pledges.row(id), before.pledges.row(id))
        and not (pledge.volunteer_id == volunteer_id
          and pledge.day >= today
          and away.has(pledge.day))
    }
  }
}

// No request or pledge has changed since `before`, except this volunteer's on these days.
pub spec fn State.has_only_excused(
  self,
  before: State,
  volunteer_id: Str,
  first: Day,
  last: Day,
) -> Bool {
  every id: Text {
    @pledges.row(id) == before.pledges.row(id)
      or (before.pledges.row(id) is some(was)
        and was.volunteer_id == volunteer_id
        and first <= was.day <= last)
  }
}

// No request or pledge has changed since `before`, except those that can no longer be kept.
pub spec fn State.has_spared_pledges(self, before: State) -> Bool {
  every id: Text {
    @pledges.row(id) == before.pledges.row(id)
      or (before.pledges.row(id) is some(was) and not @can_keep(was))
  }
}

// ## Visits

// The call that's saved under this id, if it's this resident's and they were seen. Nothing else is
// a visit: not an unanswered knock, and not a pledge.
pub spec fn State.visit(self, resident_id: Str, id: Str) -> Call? {
  row = try @calls.row(id)
  call = try inside(row)
  if row.owner == resident_id and call.outcome is :visited { call } else { none }
}

pub spec fn State.was_visited(self, resident_id: Str, volunteer_id: Str, day: Day) -> Bool {
  any id: Text {
    @visit(resident_id, id) is some(call) and call.volunteer_id == volunteer_id and call.day == day
  }
}

pub spec fn State.is_regular(self, resident_id: Str, volunteer_id: Str, today: Day) -> Bool {
  any id: Text {
    @visit(resident_id, id) is some(call)
      and call.volunteer_id == volunteer_id
      and today - call.day <= 30
  }
}

// `last` is the day of their latest visit, or none if they've had none.
pub spec fn State.was_last_seen(self, resident_id: Str, last: Day?) -> Bool {
  (last is none or any id: Text { @visit(resident_id, id)?.day == last }) and every id: Text {
    if @visit(resident_id, id) is some(call) { last is some(day) and call.day <= day }
  }
}

// The request or pledge that's saved under this id, if it's still to be kept at this door.
pub spec fn State.expected(self, resident_id: Str, id: Str, today: Day) -> Pledge? {
  pledge = try @pledges.row(id)
  is_to_come = pledge.is_open() and pledge.day >= today
  is_kept = @was_visited(resident_id, pledge.volunteer_id, pledge.day)
  if pledge.resident_id == resident_id and is_to_come and not is_kept { pledge } else { none }
}

// ## Unanswered knocks

// The call that's saved under this id, if it's this resident's and they didn't answer.
pub spec fn State.knock(self, resident_id: Str, id: Str) -> Call? {
  row = try @calls.row(id)
  call = try inside(row)
  if row.owner == resident_id and call.outcome is :no_answer { call } else { none }
}

pub spec fn State.was_visited_after(self, resident_id: Str, day: Day) -> Bool {
  any id: Text { @visit(resident_id, id) is some(call) and call.day > day }
}

// `warning` is the latest day with an unanswered knock, or none if there's a visit on a later day.
// Only the calls' days come into this, so the order in which they were logged can't.
pub spec fn State.was_last_unanswered(self, resident_id: Str, warning: Day?) -> Bool {
  is_real = if warning is some(day) {
    not @was_visited_after(resident_id, day)
      and any id: Text { @knock(resident_id, id)?.day == day }
  } else {
    true
  }

  is_real and every id: Text {
    if @knock(resident_id, id) is some(call) and not @was_visited_after(resident_id, call.day) {
      warning is some(day) and call.day <= day
    }
  }
}

// ## Gaps

// Someone who has stopped volunteering is away from that day on.
pub spec fn State.is_away(self, volunteer_id: Str, day: Int) -> Bool {
  @has_trip(volunteer_id, day) or match @profiles.row(volunteer_id)?.service {
    some(:active) => false
    some(:ended(last)) => day >= last
    some(:not_begun) | none => true
  }
}

// They've pledged that day themselves. Being asked isn't enough.
pub spec fn State.has_pledged(self, resident_id: Str, volunteer_id: Str, day: Int) -> Bool {
  any id: Text {
    @pledges.row(id) is some(pledge)
      and pledge.status is :pledged
      and pledge.resident_id == resident_id
      and pledge.volunteer_id == volunteer_id
      and pledge.day == day
  }
}

// All the regulars are away, and so is anyone who has a pledge for that day which is still to come.
pub spec fn State.is_left_alone(self, resident_id: Str, day: Int, today: Day) -> Bool {
  every who: Text {
    if @is_regular(resident_id, who, today)
        or (day >= today and @has_pledged(resident_id, who, day)) {
      @is_away(who, day)
    }
  }
}

// This day comes after their last visit, or if they've had none, after they joined.
pub spec fn State.is_waiting_on(self, resident_id: Str, day: Int) -> Bool {
  resident = @resident(resident_id) else return false
  (day >= resident.since or any id: Text { @visit(resident_id, id) is not none })
    and every id: Text {
      if @visit(resident_id, id) is some(call) { call.day < day }
    }
}

// The resident would be left alone for longer than they chose, in a stretch that isn't over.
pub spec fn State.is_gap(self, resident_id: Str, span: Span, today: Day) -> Bool {
  resident = @resident(resident_id) else return false
  resident.paused_on is none
    and span.last - span.first + 1 > resident.details.interval
    and span.last >= today
    and @is_waiting_on(resident_id, span.first)
    and every day in span.first..=span.last { @is_left_alone(resident_id, day, today) }
}

// They want visits, have had none for a month, and nobody has pledged one.
pub spec fn State.is_forgotten(self, resident_id: Str, today: Day) -> Bool {
  resident = @resident(resident_id) else return false
  resident.paused_on is none
    and resident.since <= today
    and (every id: Text {
      if @visit(resident_id, id) is some(call) { call.day < today - 30 }
    })
    and every id: Text {
      if @pledges.row(id) is some(pledge) and pledge.resident_id == resident_id {
        pledge.status is not :pledged or pledge.day < today
      }
    }
}

// ## Thin cover

// They were asked or pledged for that day or one of the two before it, whatever became of that.
pub spec fn State.was_arranged(self, resident_id: Str, volunteer_id: Str, day: Day) -> Bool {
  any id: Text {
    @pledges.row(id) is some(pledge)
      and pledge.resident_id == resident_id
      and pledge.volunteer_id == volunteer_id
      and pledge.day <= day <= pledge.day + 2
  }
}

pub spec fn State.is_stand_in(self, resident_id: Str, volunteer_id: Str, today: Day) -> Bool {
  @is_regular(resident_id, volunteer_id, today) and every day: Day {
    if today - day <= 30 and @was_visited(resident_id, volunteer_id, day) {
      @was_arranged(resident_id, volunteer_id, day)
    }
  }
}

// It has passed, or it has no pledge and no regular at home but stand-ins.
pub spec fn State.is_uncovered(self, resident_id: Str, day: Int, today: Day) -> Bool {
  day < today or every who: Text {
    if (@is_regular(resident_id, who, today) and not @is_stand_in(resident_id, who, today))
        or @has_pledged(resident_id, who, day) {
      @is_away(who, day)
    }
  }
}

// It's an uncovered stretch, or enough of one to be too long by itself.
pub spec fn State.is_too_thin(self, resident_id: Str, span: Span, today: Day) -> Bool {
  resident = @resident(resident_id) else return false
  resident.paused_on is none
    and span.last - span.first + 1 > resident.details.interval
    and span.last >= today
    and @is_waiting_on(resident_id, span.first)
    and every day in span.first..=span.last { @is_uncovered(resident_id, day, today) }
}

// It can't be made longer at either end, within the 396 days that are looked at.
pub spec fn State.is_whole(self, resident_id: Str, span: Span, today: Day) -> Bool {
  (before, after) = (span.first - 1, span.last + 1)
  not (@is_waiting_on(resident_id, before) and @is_uncovered(resident_id, before, today))
    and (span.last == today + 396 or not @is_uncovered(resident_id, after, today))
}
