// Turns what the server knows into lanes for the timeline.
import locale
import ../../share/days { Day, Span }
import ../../src/board { Forecast, Regular, Volunteer }
import ./timeline { Kind, Lane, Mark }
import ./words

pub fn of_resident(forecast: Forecast, today: Day) -> Lane {
  door = forecast.door
  marks = days_all_away(forecast.regulars).map(span => away_mark("Every regular", span, today))
    + forecast.thin.map(span => warning_mark(:thin, span, today))
    + forecast.gaps.map(gap => warning_mark(:gap, gap, today))
    + pledge_marks(forecast)
    + forecast.regulars.flat_map(visit_marks)

  visitors: Text = match door.regulars {
    [] => "No regular"
    [only] => "Only {only.name}"
    else => "{door.regulars.size} regulars"
  }

  detail = "{visitors} · {words.day_count(door.details.interval)}"
  Lane { id: "resident {door.id}", name: door.details.name, detail, marks, resident_id: door.id }
}

pub fn of_regular(regular: Regular, today: Day) -> Lane {
  Lane {
    id: regular.id,
    name: regular.name,
    detail: if regular.has_left { "Has stopped volunteering" } else { "Regular" },
    marks: days.merged(regular.away).map(span => away_mark(regular.name, span, today))
      + visit_marks(regular),
  }
}

pub fn of_volunteer(volunteer: Volunteer, forecasts: [Forecast], today: Day) -> Lane {
  name = volunteer.contact.name
  relying = forecasts.filter(it => it.door.regulars is [only] and only.id == volunteer.id)
  names = locale.list(relying.map(it => copy it.door.details.name).sorted())
  Lane {
    id: volunteer.id,
    name,
    detail: if relying.is_empty() { "Nobody's only visitor" } else { "Only visitor to {names}" },
    marks: days.merged(volunteer.away).map(span => away_mark(name, span, today)),
  }
}

fn days_all_away(regulars: [Regular]) -> List<Span> {
  var common = days.merged(regulars.first()?.away else return [])
  for regular in regulars[1..] {
    away = days.merged(regular.away)
    common = common.flat_map(span => away.filter_map(other => span.overlap(other)))
  }

  common
}

fn away_mark(who: Str, span: Span, today: Day) -> Mark {
  Mark { kind: :away, span, tip: "{who} is away: {words.stretch(span, today)}" }
}

fn warning_mark(kind: Kind, span: Span, today: Day) -> Mark {
  caption: Text = if span.is_endless(today) { "No end yet" } else { words.day_count(span.length()) }
  Mark { kind, span, tip: "{kind.label}: {words.stretch(span, today)}", caption }
}

fn pledge_marks(forecast: Forecast) -> List<Mark> {
  forecast.plans.filter_map(pledge => match pledge.standing {
    :asked => some(day_mark(:asked, pledge.day, "{pledge.volunteer} was asked"))
    :pledged => some(day_mark(:pledged, pledge.day, "{pledge.volunteer} has pledged"))
    else => none
  })
}

fn visit_marks(regular: Regular) -> List<Mark> {
  regular.visited.map(day => day_mark(:visited, day, "{regular.name} visited"))
}

fn day_mark(kind: Kind, day: Day, event: Str) -> Mark {
  Mark { kind, span: Span { first: day, last: day }, tip: "{event}: {words.short_date(day)}" }
}
