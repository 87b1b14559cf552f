// Planning the visits that would cover an uncovered stretch.
import ./days { Day, Span, max_days_ahead }
import ./details { Interval }

// The most requests that one send can make.
pub const max_requests = 30

// A plan looks at this many of a stretch's days that haven't passed.
pub const days_planned = 30

// A stretch in which a resident needs visits, as it stands today.
pub data Need { stretch: Span, interval: Interval, today: Day }

// If it's cut short, the stretch needs more visits after these.
pub data Suggestion { days: List<Day>, is_cut_short: Bool }

// Whether pledges on these days would leave nothing of the stretch to warn of today.
pub fn Need.is_met_by(self, pledged: [Day]) -> Bool {
  claim result == every span: Span { not @is_left_by(pledged, span) }

  @next_part(pledged, @stretch.first) is none
}

// The days to ask for, earliest first, besides those that have been `asked` already.
pub fn Need.suggestion(self, asked: [Day]) -> Suggestion {
  spec first_to_come = max(@stretch.first, @today)
  claim every day in result.days {
    @stretch.has(day)
      and first_to_come <= day < first_to_come + 30
      and day <= @today + 365
      and not asked.has(day)
  }

  // It's enough unless it says otherwise, and nothing with fewer days would be.
  claim result.is_cut_short != @is_met_by(asked + result.days)
  claim every others: List<Day> {
    if @is_met_by(asked + others) { others.size >= result.days.size }
  }

  last_planned = min(max(@stretch.first, @today) + days_planned - 1, @today + max_days_ahead)
  var days = List<Day>(), start: Int = @stretch.first
  while @next_part(asked, start) is some(part) {
    day = best_day(part, @interval, @today)
    if day > last_planned { return Suggestion { days, is_cut_short: true } }
    days.push(day)
    start = day + 1
  }

  Suggestion { days, is_cut_short: false }
}

// The first run of days from `from` on that's still too long and isn't over.
fn Need.next_part(self, pledged: [Day], from: Int) -> Span? {
  var start = from
  for day in from..=@stretch.last + 1 {
    if day <= @stretch.last and (day < @today or not pledged.has(day)) { continue }
    if day - start > @interval and day > @today { return Span { first: start, last: day - 1 } }
    start = day + 1
  }

  none
}

// The middle of the part, or else the last day to which the resident is happy to wait.
fn best_day(part: Span, interval: Interval, today: Day) -> Day {
  claim if part.last >= today { part.has(result) and result >= today }
  claim result == today or result - part.first <= interval

  // If any one day would do for the whole part, this one does.
  claim every day in today..=part.last {
    if (day == today or day - part.first <= interval) and part.last - day <= interval {
      part.last - result <= interval
    }
  }

  max(today, part.first + min(interval, (part.length() - 1) / 2))
}

expect best_day(Span { first: 10, last: 24 }, 7, 1) == 17
expect best_day(Span { first: 10, last: 50 }, 3, 1) == 13
expect best_day(Span { first: 10, last: 24 }, 7, 20) == 20

// After pledges on these days, this much of the stretch would still be too long, and not over.
spec fn Need.is_left_by(self, pledged: [Day], span: Span) -> Bool {
  @stretch.first <= span.first
    and @today <= span.last <= @stretch.last
    and span.last - span.first + 1 > @interval
    and every day in pledged { day < @today or not span.has(day) }
}
