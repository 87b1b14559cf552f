// How the page words days and dates.
import locale
import ../../share/days { Day, Span, date_of }

pub fn day_count(count: Int) -> Text { count.with_noun("day", "days") }

// Such as "Mar 4".
pub fn short_date(day: Day) -> Text { locale.date(date_of(day), :month_and_day) }

// Such as "Mar 4 and Mar 8".
pub fn short_dates(listed: [Day]) -> Text { locale.list(listed.map(short_date)) }

pub fn weekday(day: Day) -> Text { locale.date(date_of(day), :short_weekday) }

// Such as "Thu, Mar 4".
pub fn date(day: Day) -> Text { "{weekday(day)}, {short_date(day)}" }

pub fn full_date(day: Day) -> Text { locale.date(date_of(day), :full) }

// Such as "Mar 4 – Mar 12".
pub fn dates(span: Span) -> Text {
  if span.first == span.last { return short_date(span.first) }
  "{short_date(span.first)} – {short_date(span.last)}"
}

// The same for a span that may have no end.
pub fn stretch(span: Span, today: Day) -> Text {
  if span.is_endless(today) { "From {short_date(span.first)} onward" } else { dates(span) }
}

// This never rounds to weeks, since people compare it with an interval in days.
pub fn from_today(day: Day, today: Day) -> Text {
  match day - today {
    0 => "today"
    1 => "tomorrow"
    -1 => "yesterday"
    else => if day > today { "in {day - today} days" } else { "{today - day} days ago" }
  }
}

pub fn last_seen(day: Day?, today: Day) -> Text {
  if day is some(seen) { "Last seen {from_today(seen, today)}" } else { "Not visited yet" }
}
