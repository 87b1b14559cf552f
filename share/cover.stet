// Planning the visits that would cover an uncovered stretch.
import ./days { Day, Span, max_days_ahead }
import ./details { Interval }

// The most requests that one send can make.
pub const max_requests = 30

// A plan looks at this many of a stretch's days that haven't passed.
pub const days_planned = 30

// A stretch in which a resident needs visits, as it stands today.
pub data Need { stretch: Span, interval: Interval, today: Day }

// The days suggested for a stretch. If it's cut short, the stretch needs more visits after these.
pub data Plan { days: List<Day>, is_cut_short: Bool }

// Whether pledges on these days would leave nothing of the stretch to warn of today.
pub fn Need.is_met_by(self, pledged: [Day]) -> Bool {
  claim result == @is_enough(pledged)

  @next_part(pledged, @stretch.first) is none
}

// The days to ask for, earliest first, besides those that have been `asked` already.
pub fn Need.plan(self, asked: [Day]) -> Plan {
  spec first_to_come = max(@stretch.first, @today)
  claim every day in result.days {
    @stretch.has(day)
      and first_to_come <= day < first_to_come + 30
      and day <= @today + 365
      and not asked.has(day)
  }

  claim if result.is_cut_short {
    @stretch.last >= first_to_come + 30 or @stretch.last > @today + 365
  }

  // It's enough unless it says otherwise, and nothing with fewer days would be.
  claim result.is_cut_short != @is_enough(asked + result.days)
  claim every others: List<Day> {
    if @is_enough(asked + others) { others.size >= result.days.size }
  }

  last_planned = min(max(@stretch.first, @today) + days_planned - 1, @today + max_days_ahead)
  var days = List<Day>(), start: Int = @stretch.first
  spec var reached: Int = @stretch.first
  while @next_part(asked, start) is some(part) {
    invariant @stretch.first <= start
    invariant every day in days {
      @stretch.has(day)
        and first_to_come <= day <= last_planned
        and day < start
        and not asked.has(day)
    }

    // Nothing is left before `start`.
    invariant every span: Span { not (span.first < start and @is_left_by(asked + days, span)) }

    // Any plan needs as many days before `reached`, and all that's left lies beyond that.
    invariant every span: Span {
      if span.first >= start and @is_left_by(asked, span) { span.first >= reached }
    }

    invariant every others: List<Day> {
      if @is_enough(asked + others) { others.count(day => day < reached) >= days.size }
    }

    day = best_day(part, @interval, @today)
    if day > last_planned { return Plan { days, is_cut_short: true } }

    // Any plan needs a day in the shortest run that's too long, and no two such runs overlap.
    spec too_long = Span { first: part.first, last: max(part.first + @interval, @today) }
    prove @is_left_by(asked, too_long) and too_long.first >= reached
    prove every others: List<Day> {
      if @is_enough(asked + others) {
        others.count(it => it < too_long.last + 1) > others.count(it => it < reached)
      }
    } by {
      prove not @is_left_by(asked + others, too_long)
      prove any other in others { too_long.has(other) }
      counts_one_more(others, reached, too_long.last + 1)
    }

    spec reached = too_long.last + 1
    days.push(day)
    start = day + 1
  }

  Plan { days, is_cut_short: false }
}

// The first run of days from `from` on that's still too long and isn't over.
fn Need.next_part(self, pledged: [Day], from: Int) -> Span? {
  require @stretch.first <= from
  claim if result is some(part) {
    part.first >= from
      and @is_left_by(pledged, part)
      and (part.last == @stretch.last or any day in pledged { day == part.last + 1 })
  }

  claim every span: Span {
    if span.first >= from and @is_left_by(pledged, span) {
      result is some(part) and span.first >= part.first
    }
  }

  var start = from
  for day in from..@stretch.last + 2 {
    invariant from <= start <= day and (day <= @stretch.last + 1 or start == day)
    invariant every other in pledged { other < @today or not start <= other < day }
    invariant every span: Span {
      not (from <= span.first < start and @is_left_by(pledged, span))
    }

    if day <= @stretch.last and (day < @today or not pledged.has(day)) { continue }
    if day - start > @interval and day > @today { return Span { first: start, last: day - 1 } }
    start = day + 1
  }

  none
}

// The middle of the part, or else the last day to which the resident is happy to wait.
fn best_day(part: Span, interval: Interval, today: Day) -> Day {
  claim if part.last >= today { part.has(result) and result >= today }
  claim result == today or result - part.first <= interval

  // If any one day would do for the whole part, this one does.
  claim every day in today..=part.last {
    if (day == today or day - part.first <= interval) and part.last - day <= interval {
      part.last - result <= interval
    }
  }

  max(today, part.first + min(interval, (part.length() - 1) / 2))
}

expect best_day(Span { first: 10, last: 24 }, 7, 1) == 17
expect best_day(Span { first: 10, last: 50 }, 3, 1) == 13
expect best_day(Span { first: 10, last: 24 }, 7, 20) == 20

spec fn Need.is_enough(self, pledged: [Day]) -> Bool {
  every span: Span { not @is_left_by(pledged, span) }
}

// After pledges on these days, this much of the stretch would still be too long, and not over.
spec fn Need.is_left_by(self, pledged: [Day], span: Span) -> Bool {
  @stretch.first <= span.first
    and @today <= span.last <= @stretch.last
    and span.last - span.first + 1 > @interval
    and every day in pledged { day < @today or not span.has(day) }
}

// Moving the limit past one of the days adds it to the count.
proof fn counts_one_more(days: [Day], from: Int, to: Int) {
  require from <= to
  claim days.count(it => it < to) >= days.count(it => it < from)
  claim if days.any(it => from <= it < to) {
    days.count(it => it < to) > days.count(it => it < from)
  }
}
