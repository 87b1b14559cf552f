// In these tests, a day's number is its date in March.

fn need(first: Day, last: Day, interval: Interval, today: Day = 1) -> Need {
  Need { stretch: Span { first, last }, interval, today }
}

fn whole(days: List<Day>) -> Plan { Plan { days, is_cut_short: false } }
fn cut_short(days: List<Day>) -> Plan { Plan { days, is_cut_short: true } }

test "a plan waits as long as the resident is happy to, and then takes the middle of what's left" {
  expect need(4, 27, 3).plan([]) == whole([7, 11, 15, 19, 23, 25])
  expect need(8, 27, 3, today: 7).plan([]) == whole([11, 15, 19, 23, 25])
}

test "days already asked count as pledged, unless they've passed" {
  expect need(4, 27, 3).plan([9]) == whole([6, 13, 17, 21, 24])
  expect not need(4, 27, 3).is_met_by([9, 6, 13, 21, 24])
  expect need(4, 27, 3).plan([25, 23, 19, 15, 11, 7]) == whole([])
  expect need(4, 10, 3, today: 8).plan([7]) == whole([8])
}

test "a plan suggests nothing earlier than today" {
  expect need(2, 6, 3, today: 4).plan([]) == whole([4])
  expect need(8, 27, 3, today: 25).plan([]) == whole([25])
  expect need(-4, 7, 7).plan([]) == whole([1])
  expect need(-4, 7, 7, today: 2).plan([]) == whole([2])
  expect need(-4, 10, 7).plan([]) == whole([3])
}

test "a plan is cut short after 30 days that haven't passed" {
  expect need(1, 397, 7).plan([]) == cut_short([8, 16, 24])
  expect need(1, 59, 29).plan([]) == whole([30])
  expect need(1, 61, 30).plan([]) == cut_short([])
  expect need(-50, 89, 28).plan([]) == cut_short([1, 30])
}

test "a plan is cut short a year from today" {
  expect need(359, 397, 7).plan([]) == cut_short([366])
  expect need(360, 397, 7).plan([]) == cut_short([])
}
