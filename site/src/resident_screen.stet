// One resident, as volunteers and coordinators see them.
import router
import ../../src/account
import ../../src/board
import ../../src/door_calls
import ../../src/doors { Door, DoorPage }
import ./call_log { CallLog, EarlierCalls, LogCallButton, LogCallDialog, Logging }
import ./details_views { DetailsList }
import ./door_badges { DoorBadges }
import ./layout { Shell }
import ./looking_ahead { ResidentAhead }
import ./pledge_parts { PledgeButton }
import ./resident_buttons { ChangeDetailsButton, PauseButton, RemoveButton }
import ./words

view ResidentScreen(id: Text) at "/residents/{id}" in Shell {
  live me = await Server.account.me()
  live page = await Server.doors.one(id)
  live logged = await Server.door_calls.at_door(id)
  live name = @page.door.details.name
  var logging: Logging? = none

  <title>{@name}</title>
  <main class="flow">
    <header>
      <hgroup>
        <h1>{@name}</h1>
        <p>
          "{words.last_seen(@page.door.last_seen, @page.today)} " <DoorBadges door={@page.door}/>
        </p>
      </hgroup>
      if @page.may_visit {
        <div class="row">
          if not @page.door.is_paused { <PledgeButton resident_id={id} name={@name}/> }
          <LogCallButton
            class.primary={not @page.door.is_paused}
            resident_id={id}
            name={@name}
            day={@page.today}
            on.log={@logging = value}
          />
        </div>
      }
    </header>
    if @page.door.is_paused {
      <p class="alert warning">"{@name} has paused their visits. Please don't call for now."</p>
    }
    if @me.role is :coordinator {
      <ResidentAhead id={id} my_id={@me.id} today={@page.today}/>
    }
    <div class="columns">
      <About page={@page} is_coordinator={@me.role is :coordinator}/>
      <CallLog logged={@logged}>
        if @me.role is :coordinator { <EarlierCalls resident_id={id} latest={@logged}/> }
      </CallLog>
    </div>
    if @logging is some(logging) {
      <LogCallDialog logging={logging} on.close={@logging = none}/>
    }
  </main>
}

view About(page: DoorPage, is_coordinator: Bool) {
  live details = page.door.details

  <section>
    <h2>"At the door"</h2>
    <DetailsList details={@details}/>
    if not page.has_account {
      <p class="muted">"They have no account, so a coordinator speaks for them."</p>
    }
    if is_coordinator { <WhileLockedOut door={page.door}/> }
    <div class="row">
      if page.may_change {
        <PauseButton id={page.door.id} is_paused={page.door.is_paused}/>
        <ChangeDetailsButton id={page.door.id} details={@details}/>
      }
      if is_coordinator {
        <RemoveButton
          id={page.door.id}
          label="Take off the board"
          on.removed={router.replace("/residents")}
        />
      }
    </div>
  </section>
}

// For coordinators. It draws nothing unless this resident's account is disabled.
view WhileLockedOut(door: Door) {
  live locked_out = Server.board.locked_out()

  found = (@locked_out else return).first_where(it => it.id == door.id) else return

  if found.has_own_pause {
    <p class="muted">
      "Their account is disabled, and only they can end their own pause. You can "
      <a href="/people">"enable their account"</a>", or take them off the board."
    </p>
  } else {
    <p class="muted">"Their account is disabled, so a coordinator can pause or resume for them."</p>
    <p><PauseButton id={door.id} is_paused={door.is_paused}/></p>
  }
}
