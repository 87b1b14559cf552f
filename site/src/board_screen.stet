// The coordinators' first screen: who would go unseen, and when.
import icons { Icon }
import ../../src/board { Board, LockedOut }
import ../../src/doors { Door }
import ../../src/people
import ../../src/time_zone
import ./ask_dialog { AskDialog, AskTodayButton }
import ./asking { Asking }
import ./door_badges { DoorBadges }
import ./layout { Shell }
import ./looking_ahead { EveryoneAhead }
import ./time_zone_notice { TimeZoneNotice }
import ./warning_cards { Warning, WarningCards }
import ./words

// A card that begins further ahead than this is folded away.
const days_unfolded = 60

view BoardScreen() at "/board" in Shell {
  live whole = await Server.board.get()
  live accounts = await Server.people.list()
  live locked_out = await Server.board.locked_out()
  live zone = await Server.time_zone.get()
  live offers = @accounts.count(person => person.has_offered)
  var asking: Asking? = none

  <title>"Board"</title>
  <main class="flow">
    <header>
      <hgroup><h1>"Who could go unseen?"</h1><p>{words.full_date(@whole.today)}</p></hgroup>
      if @offers > 0 {
        <a class="button" href="/people">
          <Icon name={icons.hand_heart}/>"{@offers.with_noun("offer", "offers")} to volunteer"
        </a>
      }
    </header>
    if @zone is none { <TimeZoneNotice chosen={none}/> }
    if @whole.forecasts.is_empty() {
      <div class="empty">
        <p>
          "Nobody is on the board yet. Residents can join at this address, or you can add them."
        </p>
        <a class="button" href="/residents">"Go to Residents"</a>
      </div>
      return
    }
    <Totals whole={@whole}/>
    <WorthChecking whole={@whole} locked_out={@locked_out} on.ask={@asking = value}/>
    for kind in Warning.all {
      <WarningCards
        kind={kind}
        forecasts={@whole.forecasts}
        today={@whole.today}
        fold_after={@whole.today + days_unfolded}
        on.ask={@asking = value}
      />
    }
    <EveryoneAhead whole={@whole}/>
    if @asking is some(asking)
        and @whole.forecasts.first_where(it => it.door.id == asking.resident_id) is some(forecast) {
      <AskDialog
        forecast={forecast}
        aim={asking.aim}
        today={@whole.today}
        on.close={@asking = none}
      />
    }
  </main>
}

fn active_doors(whole: Board) -> List<Door> {
  whole.forecasts.map(forecast => copy forecast.door).filter(door => not door.is_paused)
}

view Totals(whole: Board) {
  live active = active_doors(whole)
  live listed = whole.forecasts.flat_map(forecast => copy forecast.plans)

  <dl class="stats">
    <div><dt>"Gaps"</dt><dd>"{whole.forecasts.sum(it => it.gaps.size)}"</dd></div>
    <div><dt>"Thin cover"</dt><dd>"{whole.forecasts.sum(it => it.thin.size)}"</dd></div>
    <div>
      <dt>"Rely on one visitor"</dt>
      <dd>"{@active.count(door => door.regulars.size == 1)} of {@active.size}"</dd>
    </div>
    <div>
      <dt>"Awaiting an answer"</dt><dd>"{@listed.count(pledge => pledge.standing is :asked)}"</dd>
    </div>
    <div>
      <dt>"Visits pledged"</dt><dd>"{@listed.count(pledge => pledge.standing is :pledged)}"</dd>
    </div>
  </dl>
}

// These may not be gaps, since a regular can be at home and still not have been. Someone whose own
// pause stands while they can't sign in is here too, as nobody can end it.
view WorthChecking(whole: Board, locked_out: List<LockedOut>, on.ask: Asking) {
  live worrying = whole.forecasts
    .map(forecast => copy forecast.door)
    .filter(door => if door.is_paused {
      locked_out.any(it => it.id == door.id and it.has_own_pause)
    } else {
      door.is_overdue or door.unanswered_on is not none
    })
    .sorted_by(door => door.last_seen else 0)

  if @worrying.is_empty() { return }
  <section>
    <h2>"Worth checking on today"</h2>
    <ul class="list worrying">
      for door in @worrying {
        <li>
          <div>
            <a class="name" href="/residents/{door.id}">{door.details.name}</a>
            <small>
              "{words.last_seen(door.last_seen, whole.today)}. Happy to go {words.day_count(door.details.interval)}."
            </small>
          </div>
          if door.is_paused {
            <span class="badges">
              <span class="badge danger">"Paused, and can't sign in"</span>
            </span>
          } else {
            <DoorBadges door={door}/>
          }
          <AskTodayButton door={door} on.ask={on.ask(value)}/>
        </li>
      }
    </ul>
  </section>
}
