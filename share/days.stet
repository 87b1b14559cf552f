// The app counts in whole days of the neighborhood's calendar.
import time

// A date as a count of days, so that dates can be added to and subtracted.
pub type Day = time.DayNumber

pub fn date_of(day: Day) -> time.Date { time.Date.from_day_number(day) }
