// One gap: when it is, why, and what has been tried.
import avatar { Avatar }
import locale
import ../../share/days { Day, Span }
import ../../src/board { Forecast, Regular }
import ./ask_dialog { AskDialog }
import ./pledge_parts { StandingBadge }
import ./words

pub view GapCard(forecast: Forecast, gap: Span, today: Day) {
  live details = forecast.door.details
  live has_begun = gap.first <= today
  var is_asking = false

  <article class="card gap" class.begun={@has_begun}>
    <div class="person">
      <Avatar name={@details.name}/>
      <h3><a class="name" href="/residents/{forecast.door.id}">{@details.name}</a></h3>
      if @has_begun {
        <span class="badge danger end">"Under way"</span>
      } else {
        <span class="badge end">{words.from_today(gap.first, today)}</span>
      }
    </div>
    <p class="when">
      {words.stretch(gap, today)}
      if not gap.is_endless(today) { " · {words.day_count(gap.length())} unseen" }
    </p>
    <p class="muted">
      "{reason(forecast.regulars)} Happy to go {words.day_count(@details.interval)}."
    </p>
    for plan in forecast.plans if gap.has(plan.day) {
      <small>
        <StandingBadge standing={plan.standing}/>" {plan.volunteer}, {words.short_date(plan.day)}"
      </small>
    }
    <button on.click={@is_asking = true}>"Ask a volunteer"</button>
    if @is_asking {
      <AskDialog forecast={forecast} gap={gap} today={today} on.close={@is_asking = false}/>
    }
  </article>
}

fn reason(regulars: [Regular]) -> Text {
  match regulars {
    [] => "Nobody has visited in the past month."
    [only] if only.has_left => "{only.name}, the only regular, has stopped volunteering."
    [only] => "{only.name}, the only regular, is away."
    else => "{locale.list(regulars.map(regular => copy regular.name))} are away at once."
  }
}
