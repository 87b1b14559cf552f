// Works out who a resident's regulars are, and when the resident would go unseen.
import ../share/days { Day, Span, max_days_ahead }
import ../share/details { Interval, max_interval }

// "The past month", in which a visit makes someone a regular.
pub const regular_days = 30

// How many days late a visit can be, and still be taken for the one that was asked or pledged.
pub const days_of_grace = 2

// What's known of one volunteer, at one resident's door.
pub data Visitor {
  id: Text,
  visited: List<Day> = [],
  pledged: List<Day> = [],
  // the days they were asked or pledged for, whatever came of that
  arranged: List<Day> = [],
  away: List<Span> = [],
}

pub fn Visitor.is_regular(self, today: Day) -> Bool {
  claim result == any day in @visited { today - day <= 30 }

  @visited.any(day => day >= today - regular_days)
}

// A regular who seems to come only when it's been arranged.
pub fn Visitor.is_stand_in(self, today: Day) -> Bool {
  claim result
    == (@is_regular(today) and every day in @visited {
      if today - day <= 30 {
        any due in @arranged { due <= day <= due + 2 }
      }
    })

  @is_regular(today) and @visited.all(day => {
    day < today - regular_days or @arranged.any(due => 0 <= day - due <= days_of_grace)
  })
}

pub fn Visitor.is_away(self, day: Int) -> Bool {
  claim result == any span in @away { span.first <= day <= span.last }

  @away.any(span => span.has(day))
}

// All that a resident's warnings depend on. `since` is the day that they asked for visits.
pub data Outlook {
  today: Day,
  since: Day,
  interval: Interval,
  is_paused: Bool = false,
  visitors: List<Visitor>,
}

// Finds a visitor, after adding them if they're new.
pub fn Outlook.visitor(edit self, id: Str) -> edit Visitor {
  at = @visitors.find_where(visitor => visitor.id == id) else @visitors.size
  if at == @visitors.size { @visitors.push(Visitor { id }) }
  @visitors[at]
}

pub fn Outlook.regulars(self) -> List<Visitor> {
  claim result == @visitors.filter(visitor => any day in visitor.visited { @today - day <= 30 })

  @visitors.filter(visitor => visitor.is_regular(@today))
}

pub fn Outlook.last_seen(self) -> Day? {
  claim every visitor in @visitors {
    every day in visitor.visited { result is some(last) and day <= last }
  }

  claim if result is some(last) {
    any visitor in @visitors { visitor.visited.has(last) }
  }

  @visitors.flat_map(visitor => visitor.visited).max()
}

// The days in which a gap can lie. They begin after the last visit, so that a gap doesn't seem to
// shrink as it goes by, and run far enough past any pledge to show the gap that follows it.
fn Outlook.first_day(self) -> Day { @last_seen().map(day => day + 1) else @since }
fn Outlook.horizon(self) -> Day { @today + max_days_ahead + max_interval + 1 }

// Whether the resident has already gone too long without a visit, whoever is or isn't away.
pub fn Outlook.is_overdue(self) -> Bool {
  // Today counts as a day without a visit. So does the day of joining, if nobody has been yet.
  spec days_unseen = if @last_seen() is some(seen) { @today - seen } else { @today - @since + 1 }
  claim result == (not @is_paused and days_unseen > @interval)

  // Nobody goes a month unseen without a warning, whatever has been promised them.
  claim if not @is_paused and @since <= @today - 30 and @regulars().is_empty() { result }

  not @is_paused and @today - @first_day() + 1 > @interval
}

// Whether anyone can be counted on that day. Once a pledge's day has passed, only a visit counts.
fn Outlook.is_covered(self, day: Day) -> Bool {
  @visitors.any(visitor => {
    has_pledged = day >= @today and visitor.pledged.has(day)
    (has_pledged or visitor.is_regular(@today)) and not visitor.is_away(day)
  })
}

// The gaps that aren't over yet, earliest first.
pub fn Outlook.gaps(self) -> List<Span> {
  claim if @is_paused { result.is_empty() }

  // No false alarms.
  claim every gap in result { @deserves_flag(gap) and gap.last <= @today + 396 }

  // Nobody is left unseen for too long in the coming year without a flag on all of that time.
  claim every span: Span {
    if not @is_paused and span.last <= @today + 365 and @deserves_flag(span) {
      includes(result, span)
    }
  }

  // The worst that could happen is that someone whom nobody visits is missing from the board.
  claim if not @is_paused and @is_forgotten() {
    any gap in result { gap.has(@today) }
  }

  if @is_paused { return [] }
  gaps = @long_runs(day => @is_covered(day))
  prove if @is_forgotten() { @deserves_flag(Span { first: @today, last: @today + 30 }) }
  gaps
}

// The uncovered stretches, earliest first. Each gap lies within one.
pub fn Outlook.stretches(self) -> List<Span> {
  claim if @is_paused { result.is_empty() }
  claim every stretch in result { @is_too_thin(stretch) and @is_whole(stretch) }
  claim every span: Span {
    if not @is_paused and span.last <= @today + 396 and @is_too_thin(span) {
      includes(result, span)
    }
  }

  if @is_paused { return [] }
  relied_on = @visitors.filter(it => it.is_regular(@today) and not it.is_stand_in(@today))
  @long_runs(day => {
    day >= @today
      and (relied_on.any(visitor => not visitor.is_away(day))
        or @visitors.any(visitor => visitor.pledged.has(day) and not visitor.is_away(day)))
  })
}

// The stretches that need a warning of their own, since no gap has all that's left of them.
pub fn thin_cover(stretches: [Span], gaps: [Span], today: Day) -> List<Span> {
  stretches.filter(stretch => {
    not gaps.any(gap => gap.first <= max(stretch.first, today) and stretch.last <= gap.last)
  })
}

// The whole runs of days with no cover that are longer than the interval, and aren't over.
fn Outlook.long_runs(self, is_covered: fn(Day) -> Bool) -> List<Span> {
  claim every run in result {
    @is_long_run(run, is_covered) and @is_whole_run(run, is_covered)
  }

  claim every span: Span {
    if @is_long_run(span, is_covered) { includes(result, span) }
  }

  var runs = List<Span>()
  (first_day, horizon) = (@first_day(), @horizon())
  var start: Int = first_day
  for day in first_day..=horizon + 1 {
    // The days from `start` up to this one are uncovered, and every earlier run has been found.
    invariant first_day <= start <= day and every earlier in start..day { not is_covered(earlier) }
    invariant every run in runs {
      @is_long_run(run, is_covered) and @is_whole_run(run, is_covered)
    }

    invariant start == first_day or start > horizon or is_covered(start - 1)
    invariant every span: Span {
      if span.first < start and @is_long_run(span, is_covered) { includes(runs, span) }
    }

    if day <= horizon and not is_covered(day) { continue }
    if day - start > @interval and day > @today { runs.push(Span { first: start, last: day - 1 }) }
    start = day + 1
  }

  runs
}

spec fn Outlook.is_long_run(self, span: Span, is_covered: fn(Day) -> Bool) -> Bool {
  @first_day() <= span.first
    and @today <= span.last <= @today + 396
    and span.last - span.first + 1 > @interval
    and every day in span.first..=span.last { not is_covered(day) }
}

spec fn Outlook.is_whole_run(self, span: Span, is_covered: fn(Day) -> Bool) -> Bool {
  (span.first == @first_day() or is_covered(span.first - 1))
    and (span.last == @today + 396 or is_covered(span.last + 1))
}

// ## The rules, in the spec's words

pub spec fn Outlook.deserves_flag(self, span: Span) -> Bool {
  span.last - span.first + 1 > @interval
    and span.last >= @today
    and @is_waiting_on(span.first)
    and every day in span.first..=span.last { @is_left_alone(day) }
}

// This day comes after the last visit, or if there's been none, isn't before they joined.
pub spec fn Outlook.is_waiting_on(self, day: Int) -> Bool {
  (day >= @since or any visitor in @visitors {
    any seen in visitor.visited { seen < day }
  })
    and every visitor in @visitors {
      every seen in visitor.visited { seen < day }
    }
}

// All the regulars are away, and there's no pledge for that day which could still be kept.
pub spec fn Outlook.is_left_alone(self, day: Day) -> Bool {
  (every visitor in @visitors {
    if visitor.is_regular(@today) { visitor.is_away(day) }
  })
    and (every visitor in @visitors {
      if visitor.pledged.has(day) { day < @today or visitor.is_away(day) }
    })
}

// It's an uncovered stretch, or enough of one to be too long by itself.
pub spec fn Outlook.is_too_thin(self, span: Span) -> Bool {
  span.last - span.first + 1 > @interval
    and span.last >= @today
    and @is_waiting_on(span.first)
    and every day in span.first..=span.last { @is_uncovered(day) }
}

// It can't be made longer at either end, within the 396 days that are looked at.
pub spec fn Outlook.is_whole(self, span: Span) -> Bool {
  not (@is_waiting_on(span.first - 1) and @is_uncovered(span.first - 1))
    and (span.last == @today + 396
      or any next: Day { next == span.last + 1 and not @is_uncovered(next) })
}

// It has passed, or it has no pledge and no regular at home but stand-ins.
pub spec fn Outlook.is_uncovered(self, day: Int) -> Bool {
  day < @today or every visitor in @visitors {
    if (visitor.is_regular(@today) and not visitor.is_stand_in(@today))
        or any pledged in visitor.pledged { pledged == day } {
      visitor.is_away(day)
    }
  }
}

pub spec fn Outlook.is_forgotten(self) -> Bool {
  @since <= @today
    and (every visitor in @visitors {
      every day in visitor.visited { day < @today - 30 }
    })
    and (every visitor in @visitors {
      every day in visitor.pledged { day < @today }
    })
}

pub spec fn includes(runs: [Span], span: Span) -> Bool {
  any run in runs { run.first <= span.first and span.last <= run.last }
}

// ## What an outlook holds, for the claims in gather.stet

pub spec fn Outlook.has_visit(self, id: Str, day: Day) -> Bool {
  any visitor in @visitors { visitor.id == id and visitor.visited.has(day) }
}

pub spec fn Outlook.has_regular(self, id: Str) -> Bool {
  any visitor in @visitors { visitor.id == id and visitor.is_regular(@today) }
}

pub spec fn Outlook.has_pledge(self, id: Str, day: Day) -> Bool {
  any visitor in @visitors { visitor.id == id and visitor.pledged.has(day) }
}

// The two differ only in their pledges, arranged days and time away.
pub spec fn Outlook.has_visits_of(self, other: Outlook) -> Bool {
  identical(self, Outlook { ..other, visitors: @visitors })
    and (if other.visitors.all_distinct(it => it.id) { @visitors.all_distinct(it => it.id) })
    and (every visitor in @visitors {
      every day in visitor.visited { other.has_visit(visitor.id, day) }
    })
    and (every visitor in other.visitors {
      every day in visitor.visited { @has_visit(visitor.id, day) }
    })
}
