// A card for each gap and each stretch of thin cover: when it is, why, and what has been tried.
import avatar { Avatar }
import locale
import ../../share/days { Day, Span }
import ../../src/board { Forecast, Regular }
import ./asking { Asking }
import ./pledge_parts { StandingBadge }
import ./words

pub table Warning | heading: Str    | noun: Str | plural: Str | length_means: Str {
  gap             | "Gaps to cover" | "gap"     | "gaps"      | "unseen"
  thin            | "Cover is thin" | "stretch" | "stretches" | "uncovered"
}

data Flag { forecast: Forecast, span: Span }

// These residents' warnings of one kind, earliest first. Any that begin after the day `fold_after`
// are behind a button.
pub view WarningCards(
  kind: Warning,
  forecasts: List<Forecast>,
  today: Day,
  fold_after: Int? = none,
  on.ask: Asking,
) {
  var is_unfolded = false
  live flags = forecasts
    .flat_map(forecast => spans_of(kind, forecast).map(span => Flag { forecast, span }))
    .sorted_by(flag => flag.span.first)
  live later_count = @flags.count(flag => fold_after is some(day) and flag.span.first > day)
  live shown_count = if @is_unfolded { @flags.size } else { @flags.size - @later_count }

  if @flags.is_empty() and kind is :thin { return }
  <section>
    <h2>{kind.heading}</h2>
    if @flags.is_empty() { <p class="empty">"There are no gaps ahead."</p> }
    <div class="cards">
      for flag in @flags[..@shown_count] key (flag.forecast.door.id, flag.span.first) {
        <Card
          kind={kind}
          forecast={flag.forecast}
          span={flag.span}
          today={today}
          on.ask={on.ask(value)}
        />
      }
    </div>
    if @later_count > 0 {
      <p>
        <button aria-expanded={@is_unfolded} on.click={@is_unfolded = not @is_unfolded}>
          if @is_unfolded { "Hide " } else { "Show " }
          {@later_count.with_noun("later {kind.noun}", "later {kind.plural}")}
        </button>
      </p>
    }
  </section>
}

fn spans_of(kind: Warning, forecast: Forecast) -> List<Span> {
  if kind is :gap { forecast.gaps } else { forecast.thin }
}

view Card(kind: Warning, forecast: Forecast, span: Span, today: Day, on.ask: Asking) {
  live details = forecast.door.details
  live has_begun = span.first <= today
  live reason = if kind is :gap { gap_reason(forecast.regulars) } else { thin_reason(forecast) }
  live stretch = forecast.stretches.first_where(it => it.has(span.first))
    else panic("a gap lies within a stretch")

  <article class="card {kind.name}" class.begun={@has_begun}>
    <div class="person">
      <Avatar name={@details.name}/>
      <h3><a class="name" href="/residents/{forecast.door.id}">{@details.name}</a></h3>
      if @has_begun {
        <span class="badge end" class.danger={kind is :gap} class.warning={kind is :thin}>
          "Under way"
        </span>
      } else {
        <span class="badge end">{words.from_today(span.first, today)}</span>
      }
    </div>
    <p class="when">
      {words.stretch(span, today)}
      if not span.is_endless(today) { " · {words.day_count(span.length())} {kind.length_means}" }
    </p>
    <p class="muted">"{@reason} Happy to go {words.day_count(@details.interval)}."</p>
    for pledge in forecast.plans if span.has(pledge.day) {
      <small>
        <StandingBadge standing={pledge.standing}/>
        " {pledge.volunteer}, {words.short_date(pledge.day)}"
      </small>
    }
    <button on.click={on.ask(Asking { resident_id: forecast.door.id, aim: :stretch(@stretch) })}>
      "Ask a volunteer"
    </button>
  </article>
}

fn gap_reason(regulars: [Regular]) -> Text {
  match regulars {
    [] => "Nobody has visited in the past month."
    [only] if only.has_left => "{only.name}, the only regular, has stopped volunteering."
    [only] => "{only.name}, the only regular, is away."
    else => "{locale.list(regulars.map(regular => copy regular.name))} are away at once."
  }
}

fn thin_reason(forecast: Forecast) -> Text {
  seen: Text = match forecast.door.last_seen {
    some(day) => "Last visited {words.short_date(day)}."
    none => "Not visited yet."
  }

  stand_ins = forecast.regulars.filter(regular => regular.is_stand_in).map(regular => {
    if regular.has_left { "{regular.name} (no longer a volunteer)" } else { copy regular.name }
  })

  match stand_ins {
    [] => seen
    [only] => "{seen} {only} is a stand-in."
    else => "{seen} {locale.list(stand_ins)} are stand-ins."
  }
}
