// Choosing a day on which a pledge would do the most for a gap.
import ./days { Day, Span }
import ./details { Interval }

// The most requests that one send can make.
pub const max_requests = 30

// Whether a pledge on this day would leave none of the gap flagged. Days gone by can't be helped.
pub fn closes(gap: Span, interval: Interval, today: Day, day: Day) -> Bool {
  day >= today
    and gap.has(day)
    and (day == today or day - gap.first <= interval)
    and gap.last - day <= interval
}

// The middle of the gap, or else the last day to which the resident is happy to wait.
pub fn best_day(gap: Span, interval: Interval, today: Day) -> Day {
  claim if gap.last >= today { gap.has(result) and result >= today }
  claim result == today or result - gap.first <= interval
  claim every day: Day {
    if closes(gap, interval, today, day) { closes(gap, interval, today, result) }
  }

  max(today, gap.first + min(interval, (gap.length() - 1) / 2))
}

expect best_day(Span { first: 10, last: 24 }, 7, 1) == 17
expect best_day(Span { first: 10, last: 50 }, 3, 1) == 13
expect best_day(Span { first: 10, last: 24 }, 7, 20) == 20
