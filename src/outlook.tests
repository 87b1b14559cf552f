import ../share/cover { Need }

// In these tests today is day 100, and the resident is happy to go 7 days.

fn span(first: Day, last: Day) -> Span { Span { first, last } }

fn outlook_with(visitors: List<Visitor>) -> Outlook {
  Outlook { today: 100, since: 50, interval: 7, visitors }
}

fn tom_away(away: List<Span>) -> Visitor { Visitor { id: "tom", visited: [90], away } }

test "a gap takes more days away than the interval" {
  expect outlook_with([tom_away([span(110, 116)])]).gaps().is_empty()
  expect outlook_with([tom_away([span(110, 117)])]).gaps() == [span(110, 117)]
}

test "trips that touch or overlap make one gap, in whatever order they were entered" {
  tom = tom_away([span(116, 118), span(110, 113), span(112, 115)])
  expect outlook_with([tom]).gaps() == [span(110, 118)]
}

test "a gap is only where every regular is away at once" {
  priya = Visitor { id: "priya", visited: [99], away: [span(115, 140)] }
  expect outlook_with([tom_away([span(105, 125)]), priya]).gaps() == [span(115, 125)]
}

test "a visit 30 days ago makes a regular, and one 31 days ago doesn't" {
  tom = tom_away([span(110, 120)])
  expect outlook_with([tom, Visitor { id: "priya", visited: [70] }]).gaps().is_empty()
  expect outlook_with([tom, Visitor { id: "priya", visited: [69] }]).gaps() == [span(110, 120)]
}

fn gaps_with_pledges(away: Span, pledged: List<Day>) -> List<Span> {
  outlook_with([tom_away([away]), Visitor { id: "priya", pledged }]).gaps()
}

test "pledges close a gap only if they break it up enough" {
  expect gaps_with_pledges(span(110, 124), [117]).is_empty()
  expect gaps_with_pledges(span(110, 124), [116]) == [span(117, 124)]
  expect gaps_with_pledges(span(110, 124), [118]) == [span(110, 117)]
  expect gaps_with_pledges(span(110, 130), [120]) == [span(110, 119), span(121, 130)]
  expect gaps_with_pledges(span(110, 130), [123, 116]).is_empty()
}

test "a gap that has begun keeps its first day, until it's over" {
  expect outlook_with([tom_away([span(93, 100)])]).gaps() == [span(93, 100)]
  expect outlook_with([tom_away([span(91, 99)])]).gaps().is_empty()
}

test "a pledge counts on its day, and not afterward" {
  expect gaps_with_pledges(span(95, 105), [100]).is_empty()
  expect gaps_with_pledges(span(95, 105), [99]) == [span(95, 105)]
}

test "a visit counts even if it was made while away" {
  tom = Visitor { id: "tom", visited: [98, 90], away: [span(95, 106)] }
  expect outlook_with([tom]).gaps() == [span(99, 106)]
}

test "someone with no regulars is in a gap, from their last visit or from when they asked" {
  expect outlook_with([]).gaps() == [span(50, 496)]
  expect outlook_with([Visitor { id: "tom", visited: [60] }]).gaps() == [span(61, 496)]
}

test "a gap a year from now is found" {
  expect outlook_with([tom_away([span(458, 465)])]).gaps() == [span(458, 465)]
}

test "someone who has paused has no gaps" {
  expect Outlook { ..outlook_with([]), is_paused: true }.gaps().is_empty()
}

test "the page's forecast of whether a pledge closes a gap is what then happens" {
  gap = each(span(91, 105), span(96, 108), span(110, 117), span(110, 124), span(110, 125))
  for day in 90..=130 {
    expect Need { stretch: gap, interval: 7, today: 100 }.is_met_by([day])
      == gaps_with_pledges(gap, [day]).is_empty()
  }
}

test "someone is overdue after their interval, though a regular is at home or has pledged" {
  pledged: List<Day> = each([], [99], [100])
  expect not outlook_with([Visitor { id: "tom", visited: [80, 93, 85], pledged }]).is_overdue()
  late = outlook_with([Visitor { id: "tom", visited: [80, 92, 85], pledged }])
  expect late.is_overdue() and late.gaps().is_empty()
  expect not Outlook { ..late, is_paused: true }.is_overdue()
}

test "someone who has had no visit counts their days from when they joined" {
  expect not Outlook { ..outlook_with([]), since: 94 }.is_overdue()
  expect Outlook { ..outlook_with([]), since: 93 }.is_overdue()
}

// ## Uncovered stretches

fn thin_in(outlook: Outlook) -> List<Span> { thin_cover(outlook.stretches(), outlook.gaps(), 100) }

test "a stand-in came on a day that was arranged, or up to two days after it" {
  for day in 88..=94 {
    expect Visitor { id: "priya", visited: [day], arranged: [90] }.is_stand_in(100)
      == (day is 90..=92)
  }
}

test "one visit of their own accord in the past 30 days makes someone more than a stand-in" {
  expect not Visitor { id: "priya", visited: [90, 70], arranged: [90] }.is_stand_in(100)
  expect Visitor { id: "priya", visited: [90, 69], arranged: [90] }.is_stand_in(100)
  expect not Visitor { id: "priya", visited: [69], arranged: [69] }.is_stand_in(100)
}

test "a stand-in at home ends a gap, but not an uncovered stretch" {
  priya = Visitor { id: "priya", visited: [99], arranged: [99] }
  outlook = outlook_with([tom_away([span(95, 120)]), priya])
  expect outlook.gaps().is_empty() and thin_in(outlook) == [span(100, 120)]
  expect Outlook { ..outlook, is_paused: true }.stretches().is_empty()
  expect thin_in(outlook_with([priya])) == [span(100, 496)]
}

test "days that have passed are uncovered, whoever was home" {
  expect thin_in(outlook_with([tom_away([span(100, 100)])])) == [span(91, 100)]
  expect outlook_with([tom_away([span(101, 107)])]).stretches().is_empty()
}

test "a stretch isn't thin cover if one gap has all of its days from today on" {
  outlook = outlook_with([tom_away([span(100, 110)])])
  expect outlook.stretches() == [span(91, 110)] and thin_in(outlook).is_empty()
}

type Recent = Int where 66 <= it <= 100
type Soon = Int where 95 <= it <= 125
type Short = Int where 1 <= it <= 6

data Habits {
  visits: List<(Recent, Short)>,  // The second is at most 4 if that visit was arranged.
  pledged: List<Soon>,
  trips: List<(Soon, Soon)>,
} where visits.size <= 2 and pledged.size <= 2 and trips.size <= 3

data Street { since: Recent, interval: Short, habits: List<Habits> } where habits.size <= 3

fn Street.outlook(self) -> Outlook {
  visitors = @habits.map(it => Visitor {
    id: "",
    visited: it.visits.map(visit => Day(visit.0)),
    arranged: it.visits.filter(visit => visit.1 <= 4).map(((day, late)) => Day(day - late + 1)),
    pledged: it.pledged.map(day => Day(day)),
    away: it.trips.map(((one, other)) => span(min(one, other), max(one, other))),
  })

  Outlook { today: 100, since: @since, interval: @interval, visitors }
}

// The ticket's words, a day at a time.
fn slow_stretches(outlook: Outlook) -> List<Span> {
  var uncovered = List<Span>()
  seen = outlook.visitors.flat_map(visitor => visitor.visited).max()
  for day in (seen else outlook.since - 1) + 1..=496 {
    is_looked_after = outlook.visitors.any(visitor => {
      unarranged = visitor.visited.filter(visit => {
        visit >= 70 and not [0, 1, 2].any(late => visitor.arranged.has(visit - late))
      })

      (visitor.pledged.has(day) or not unarranged.is_empty()) and not visitor.is_away(day)
    })

    if day < 100 or not is_looked_after { uncovered.push(span(day, day)) }
  }

  days.merged(uncovered).filter(run => run.length() > outlook.interval and run.last >= 100)
}

test "the stretches match a slow model, and each day to come in one is under a warning" (
  street: Street,
) {
  outlook = street.outlook()
  expect outlook.stretches() == slow_stretches(outlook)

  warnings = outlook.gaps() + thin_in(outlook)
  for day in 100..=130 {
    expect warnings.any(it => it.has(day)) == outlook.stretches().any(it => it.has(day))
  }
}

// Whether either kind of warning would be left in the stretch, if Sam pledged these days.
fn is_left(outlook: Outlook, stretch: Span, pledged: [Day]) -> Bool {
  after = Outlook { ..outlook, visitors: outlook.visitors + [Visitor { id: "sam", pledged }] }
  (after.gaps() + after.stretches()).any(warning => warning.overlap(stretch) is not none)
}

test "pledging a plan's days ends its stretch's warnings, and each of them is needed" (
  street: Street,
  requests: List<Soon>,
) {
  (outlook, asked) = (street.outlook(), requests.map(day => Day(day)))
  for stretch in outlook.stretches() {
    need = Need { stretch, interval: outlook.interval, today: 100 }
    plan = need.plan(asked)
    expect is_left(outlook, stretch, asked + plan.days) == plan.is_cut_short
    expect need.is_met_by(asked) != is_left(outlook, stretch, asked)
    for dropped in plan.days {
      expect is_left(outlook, stretch, asked + plan.days.filter(day => day != dropped))
    }
  }
}
