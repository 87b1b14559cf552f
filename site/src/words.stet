// How the page words days and dates.

pub fn days(count: Int) -> Text { count.with_noun("day", "days") }
