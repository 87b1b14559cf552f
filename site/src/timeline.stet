// A chart with a column for each day, and a lane for each person.
import icons { Icon }
import ../../share/days { Day, Span, date_of }
import ./words

const weeks_shown = 6

// Marks that come later here are drawn over the earlier ones.
pub table Kind | label: Str {
  away         | "Away"
  thin         | "Thin cover"
  gap          | "Gap"
  asked        | "Asked"
  pledged      | "Pledged"
  visited      | "Visited"
}

// `caption` is written on the mark, and `tip` is what a pointer or a screen reader finds there.
pub data Mark { kind: Kind, span: Span, tip: Text, caption: Text = "" }

pub data Lane {
  key id: Text,
  name: Text,
  detail: Text,
  marks: List<Mark>,
  resident_id: Text? = none,
}

pub view Timeline(lanes: List<Lane>, today: Day) {
  var weeks_on = 0
  live first = date_of(today).monday().day_number() + 7 * (@weeks_on - 1)
  live shown = Span { first: @first, last: @first + 7 * weeks_shown - 1 }

  <div class="row">
    <div class="legend">
      for kind in Kind.all {
        <span><i class="mark is-{kind.name}"></i>{kind.label}</span>
      }
    </div>
    <div class="row end paging">
      <button
        class="ghost icon small"
        aria-label="Earlier weeks"
        disabled={@weeks_on == 0}
        on.click={@weeks_on -= 4}
      >
        <Icon name={icons.chevron_left}/>
      </button>
      <small>{words.dates(@shown)}</small>
      <button
        class="ghost icon small"
        aria-label="Later weeks"
        disabled={@weeks_on >= 48}
        on.click={@weeks_on += 4}
      >
        <Icon name={icons.chevron_right}/>
      </button>
    </div>
  </div>
  <div class="timeline" role="group" aria-label="Timeline" tabindex="0">
    <div class="lane heading" aria-hidden="true">
      <div class="who"></div>
      <div class="days">
        for day in @shown.first..=@shown.last {
          <span class="day" class.today={day == today}>
            if date_of(day).weekday() == 1 { <b>{words.date(day)}</b> }
            "{date_of(day).day}"
          </span>
        }
      </div>
    </div>
    for lane in lanes { <LaneRow lane={lane} shown={@shown} today={today}/> }
  </div>
}

view LaneRow(lane: Lane, shown: Span, today: Day) {
  <div class="lane" role="group" aria-label={lane.name}>
    <div class="who">
      if lane.resident_id is some(id) {
        <a class="name" href="/residents/{id}">{lane.name}</a>
      } else {
        <b>{lane.name}</b>
      }
      <small class="muted">{lane.detail}</small>
    </div>
    <div class="days">
      if shown.has(today) {
        <span class="now" style.grid-column="{today - shown.first + 1}"></span>
      }
      for i, mark in lane.marks.sorted_by(it => (Int(it.kind), it.span.first)) key i {
        Span { first, last } = mark.span.overlap(shown) else continue
        <span
          class="mark is-{mark.kind.name}"
          class.cut-start={mark.span.first < first}
          class.cut-end={mark.span.last > last}
          style.grid-column="{first - shown.first + 1} / span {last - first + 1}"
          role="img"
          aria-label={mark.tip}
          data-tip={mark.tip}
        >
          if last - first >= 2 { {mark.caption} }
        </span>
      }
    </div>
  </div>
}
