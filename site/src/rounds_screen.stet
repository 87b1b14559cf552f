// A volunteer's first screen: what they've been asked, what they've pledged, and whom they visit.
import avatar { Avatar }
import widgets/dialog
import widgets/toasts
import ../../share/days { Day }
import ../../src/account
import ../../src/doors { Door }
import ../../src/listed_pledges { ListedPledge }
import ../../src/plans
import ../../src/pledges
import ./call_log { LogCallButton, LogCallDialog, Logging }
import ./door_badges { DoorBadges }
import ./layout { Shell }
import ./pledge_parts { MoveDialog, StandingBadge }
import ./words

view RoundsScreen() at "/rounds" in Shell {
  live me = await Server.account.me()
  live list = await Server.doors.list()
  live mine = await Server.plans.mine()
  live asked = @mine.filter(pledge => pledge.standing is :asked)
  live answered = @mine.filter(pledge => pledge.standing is not :asked)
  live my_doors = @list.doors
    .filter(door => door.regulars.any(regular => regular.id == @me.id))
    .sorted_by(door => (door.is_paused, next_due(door)))
  var moving: (ListedPledge, Text)? = none  // with its resident's name
  var logging: Logging? = none

  <title>"Your rounds"</title>
  <main class="flow">
    <header>
      <hgroup><h1>"Your rounds"</h1><p>{words.full_date(@list.today)}</p></hgroup>
      <a class="button" href="/residents">"Call on someone else"</a>
    </header>
    for resident_id in Set.of(@asked.map(pledge => copy pledge.resident_id)) {
      door = @list.doors.first_where(it => it.id == resident_id) else continue
      <Requests asked={@asked.filter(pledge => pledge.resident_id == resident_id)} door={door}/>
    }
    if not @answered.is_empty() {
      <section>
        <h2>"Your pledges"</h2>
        <ul class="list pledges">
          for pledge in @answered {
            door = @list.doors.first_where(it => it.id == pledge.resident_id) else continue
            <PledgeRow
              pledge={pledge}
              door={door}
              today={@list.today}
              on.move={@moving = (pledge, door.details.name)}
              on.log={@logging = value}
            />
          }
        </ul>
      </section>
    }
    <section>
      <h2>"Where you're a regular"</h2>
      if @my_doors.is_empty() {
        <p class="empty">"Once you've visited someone, they'll be here for a month."</p>
      }
      <div class="cards">
        for door in @my_doors {
          <DoorCard door={door} today={@list.today} on.log={@logging = value}/>
        }
      </div>
    </section>
    if @moving is some((pledge, name)) {
      <MoveDialog pledge={pledge} name={name} is_own={true} on.close={@moving = none}/>
    }
    if @logging is some(logging) {
      <LogCallDialog logging={logging} on.close={@logging = none}/>
    }
  </main>
}

fn next_due(door: Door) -> Int { (door.last_seen else 0) + door.details.interval }

// All that a volunteer has been asked at one door.
view Requests(asked: List<ListedPledge>, door: Door) {
  live which_days = if asked is [only] { words.date(only.day) } else { "these {asked.size} days" }

  <article class="card row request">
    <div>
      <h2>"Could you visit {door.details.name} on {@which_days}?"</h2>
      <p class="muted">
        "{door.details.address} · "
        <a href="/residents/{door.id}">"See more, or pledge another day"</a>
      </p>
    </div>
    if asked is [only] {
      <div class="row end">
        <button on.click={await Server.pledges.back_out(only.id)}>"I can't"</button>
        <button class="primary" on.click={await Server.pledges.accept(only.id)}>
          "Yes, I'll visit"
        </button>
      </div>
    } else {
      <button
        class="primary end"
        on.click={await accept_all(door.id, asked.map(pledge => pledge.day))}
      >
        "Yes to all"
      </button>
      <ul class="list">
        for pledge in asked { <RequestRow pledge={pledge}/> }
      </ul>
    }
  </article>
}

// The card may be gone by the time of the answer, so a toast gives it, and stays until it's closed.
fn accept_all(resident_id: Text, shown: List<Day>) {
  left_out = await Server.pledges.accept_all(resident_id, shown)
  if left_out.is_empty() { return }
  others = if left_out.size < shown.size { " The rest are in your pledges." } else { "" }
  toasts.show(
    "{words.short_dates(left_out)} couldn't be pledged.{others}",
    kind: :warning,
    duration: 0s,
  )
}

view RequestRow(pledge: ListedPledge) {
  live date = words.date(pledge.day)

  <li>
    <div>{@date}</div>
    <button
      class="ghost small"
      aria-label="I can't on {@date}"
      on.click={await Server.pledges.back_out(pledge.id)}
    >
      "I can't"
    </button>
    <button
      class="small"
      aria-label="Yes to {@date}"
      on.click={await Server.pledges.accept(pledge.id)}
    >
      "Yes"
    </button>
  </li>
}

view PledgeRow(pledge: ListedPledge, door: Door, today: Day, on.move, on.log: Logging) {
  live name = door.details.name

  <li>
    <div>
      <span>
        <a class="name" href="/residents/{door.id}">{@name}</a>" "
        <StandingBadge standing={pledge.standing}/>
      </span>
      <small>"{words.date(pledge.day)} · {door.details.address}"</small>
    </div>
    if pledge.standing is :pledged {
      <span class="row">
        <button class="ghost small" on.click={on.move()}>"Move"</button>
        <button
          class="ghost small"
          on.click={
            if await dialog.confirm("Take back your pledge to {@name}?", accept: "Take it back") {
              await Server.pledges.back_out(pledge.id)
            }
          }
        >
          "Take back"
        </button>
      </span>
    }
    if pledge.standing is :pledged | :missed and pledge.day <= today {
      <LogCallButton
        class="small"
        resident_id={door.id}
        name={@name}
        day={pledge.day}
        on.log={on.log(value)}
      />
    }
  </li>
}

view DoorCard(door: Door, today: Day, on.log: Logging) {
  live details = door.details

  <article class="card stack door">
    <div class="person">
      <Avatar name={@details.name}/>
      <div>
        <h3><a class="name" href="/residents/{door.id}">{@details.name}</a></h3>
        <small class="muted">{@details.address}</small>
      </div>
    </div>
    <DoorBadges door={door}/>
    <p>
      "{words.last_seen(door.last_seen, today)}. Happy to go {words.day_count(@details.interval)}."
    </p>
    if not @details.note.is_blank() { <p class="muted">"“{@details.note}”"</p> }
    if door.is_paused {
      <p class="muted">"Please don't call for now."</p>
    } else {
      <LogCallButton resident_id={door.id} name={@details.name} day={today} on.log={on.log(value)}/>
    }
  </article>
}
