// The app counts in whole days of the neighborhood's calendar.
import time

// A date as a count of days, so that dates can be added to and subtracted.
pub type Day = time.DayNumber

pub fn date_of(day: Day) -> time.Date { time.Date.from_day_number(day) }

// How far ahead a pledge or time away can be.
pub const max_days_ahead = 365

// Days in a row, including the first and the last.
pub data Span { first: Day, last: Day } where first <= last

pub fn Span.length(self) -> Int { @last - @first + 1 }
pub fn Span.has(self, day: Int) -> Bool { @first <= day <= @last }

pub fn Span.overlap(self, other: Span) -> Span? {
  (first, last) = (max(@first, other.first), min(@last, other.last))
  if first <= last { Span { first, last } } else { none }
}

// The same days, earliest first, with spans that overlap or touch joined into one.
pub fn merged(spans: [Span]) -> List<Span> {
  var joined = List<Span>()
  for span in spans.sorted_by(it => it.first) {
    if joined.last() is some(latest) and span.first <= latest.last + 1 {
      joined[joined.size - 1] = Span { first: latest.first, last: max(latest.last, span.last) }
    } else {
      joined.push(span)
    }
  }

  joined
}

// Whether it runs on past any date that someone could have entered.
pub fn Span.is_endless(self, today: Day) -> Bool { @last > today + max_days_ahead }

// The first and the last day that a date can have.
pub const start_of_time: Day = -719_528
const end_of_time: Day = 2_932_896

pub fn onward_from(first: Day) -> Span { Span { first, last: end_of_time } }
