// One resident, as volunteers and coordinators see them.
import icons { Icon }
import router
import ../../src/account
import ../../src/door_calls
import ../../src/doors { DoorPage }
import ./call_log { CallLog, LogCallButton }
import ./door_badges { DoorBadges }
import ./layout { Shell }
import ./looking_ahead { ResidentAhead }
import ./pledge_parts { PledgeButton }
import ./resident_buttons { ChangeDetailsButton, PauseButton, RemoveButton }
import ./words

view ResidentScreen(id: Text) at "/residents/{id}" in Shell {
  live me = await Server.account.me()
  live page = await Server.doors.one(id)
  live logged = await Server.door_calls.at_door(id)
  live name = @page.door.details.name

  <title>{@name}</title>
  <main class="flow">
    <header>
      <hgroup>
        <h1>{@name}</h1>
        <p>
          "{words.last_seen(@page.door.last_seen, @page.today)} " <DoorBadges door={@page.door}/>
        </p>
      </hgroup>
      <div class="row">
        if not @page.door.is_paused { <PledgeButton resident_id={id} name={@name}/> }
        <LogCallButton
          class.primary={not @page.door.is_paused}
          resident_id={id}
          name={@name}
          day={@page.today}
        />
      </div>
    </header>
    if @page.door.is_paused {
      <p class="alert warning">"{@name} has paused their visits. Please don't call for now."</p>
    }
    if @me.role is :coordinator { <ResidentAhead id={id} today={@page.today}/> }
    <div class="columns">
      <About page={@page} may_remove={@me.role is :coordinator}/>
      <CallLog logged={@logged}/>
    </div>
  </main>
}

view About(page: DoorPage, may_remove: Bool) {
  live details = page.door.details

  <section>
    <h2>"At the door"</h2>
    <ul class="facts">
      <li><Icon name={icons.map_pin}/>{@details.address}</li>
      if not @details.phone.is_blank() { <li><Icon name={icons.phone}/>{@details.phone}</li> }
      <li>
        <Icon name={icons.calendar_heart}/>
        "Happy to go {words.day_count(@details.interval)} between visits"
      </li>
      if not @details.note.is_blank() { <li><Icon name={icons.sticky_note}/>{@details.note}</li> }
      if not page.has_account {
        <li><Icon name={icons.wifi_off}/>"Has no account, so a coordinator speaks for them"</li>
      }
    </ul>
    <div class="row">
      if page.may_change {
        <PauseButton id={page.door.id} is_paused={page.door.is_paused}/>
        <ChangeDetailsButton id={page.door.id} details={@details}/>
      }
      if may_remove {
        <RemoveButton
          id={page.door.id}
          label="Take off the board"
          on.removed={router.replace("/residents")}
        />
      }
    </div>
  </section>
}
