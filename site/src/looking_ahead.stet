// The parts of the coordinators' screens that have a timeline.
import widgets/dialog
import widgets/tabs
import ../../share/days { Day }
import ../../src/board { Board, Forecast }
import ../../src/listed_pledges { ListedPledge }
import ../../src/pledges
import ./ask_dialog { AskDialog, AskTodayButton }
import ./asking { Asking }
import ./lanes
import ./pledge_parts { MoveDialog, StandingBadge }
import ./timeline { Timeline }
import ./warning_cards { Warning, WarningCards }
import ./words

table Side   | label: Str {
  residents  | "By resident"
  volunteers | "By volunteer"
}

pub view EveryoneAhead(whole: Board) {
  var side = Side.residents
  live volunteers = Server.board.volunteers()

  // Those with a gap come first, and then those with the fewest regulars.
  live active = whole.forecasts
    .filter(it => not it.door.is_paused)
    .sorted_by(
      it => (
        it.gaps.first()?.first else Int.max_value(),
        it.door.regulars.size,
        it.door.details.name[..],
      )
    )

  live shown = match @side {
    :residents => @active.map(forecast => lanes.of_resident(forecast, whole.today))
    :volunteers => (@volunteers else []).map(it => lanes.of_volunteer(it, @active, whole.today))
  }

  <section>
    <h2>"The weeks ahead"</h2>
    <tabs.Tabs
      id="sides"
      aria-label="Timelines"
      items={Side.all}
      selected={@side}
      on.select={@side = value}
    >
      view label(tab) { {tab.label} }
    </tabs.Tabs>
    <tabs.Panel id="sides" class="stack"><Timeline lanes={@shown} today={whole.today}/></tabs.Panel>
  </section>
}

pub view ResidentAhead(id: Text, my_id: Text, today: Day) {
  live found = Server.board.one(id)
  var asking: Asking? = none
  var moving: ListedPledge? = none

  forecast = @found else return

  <section>
    <h2>"The weeks ahead"</h2>
    <Timeline
      lanes={
        [lanes.of_resident(forecast, today)]
          + forecast.regulars.map(it => lanes.of_regular(it, today))
      }
      today={today}
    />
  </section>
  <div class="columns">
    for kind in Warning.all {
      <WarningCards kind={kind} forecasts={[forecast]} today={today} on.ask={@asking = value}/>
    }
    <section>
      <h2>"Requests and pledges"</h2>
      if forecast.plans.is_empty() {
        <p class="muted">"Nobody has been asked, or has pledged."</p>
      }
      <ul class="list pledges">
        for pledge in forecast.plans { <PledgeRow pledge={pledge} on.move={@moving = pledge}/> }
      </ul>
      <p><AskTodayButton door={forecast.door} on.ask={@asking = value}/></p>
    </section>
  </div>
  if @asking is some(asking) {
    <AskDialog forecast={forecast} aim={asking.aim} today={today} on.close={@asking = none}/>
  }
  if @moving is some(pledge) {
    <MoveDialog
      pledge={pledge}
      name={forecast.door.details.name}
      is_own={pledge.volunteer_id == my_id}
      on.close={@moving = none}
    />
  }
}

view PledgeRow(pledge: ListedPledge, on.move) {
  <li>
    <div>
      <span>"{pledge.volunteer} "<StandingBadge standing={pledge.standing}/></span>
      <small>{words.date(pledge.day)}</small>
    </div>
    if pledge.standing is :asked | :pledged {
      <span class="row">
        <button class="ghost small" on.click={on.move()}>"Move"</button>
        <button
          class="ghost small"
          on.click={
            if await dialog.confirm(
              "Call off {pledge.volunteer}'s visit on {words.date(pledge.day)}?",
              accept: "Call it off",
            ) {
              await Server.pledges.call_off(pledge.id)
            }
          }
        >
          "Call off"
        </button>
      </span>
    }
  </li>
}
