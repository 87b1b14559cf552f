// Where a volunteer says when they'll be away.
import calls
import editing { Draft }
import icons { Icon }
import ../../share/days { Span }
import ../../src/time_away { Dates, Trip }
import ./layout { DialogButtons, Field, FormDialog, Shell }
import ./words

view AwayScreen() at "/away" in Shell {
  live trips = await Server.time_away.mine()
  var draft = Draft<Dates>.blank()

  <title>"Time away"</title>
  <main class="flow narrow">
    <hgroup>
      <h1>"When will you be away?"</h1>
      <p>
        "The sooner we know, the sooner someone can stand in. Only coordinators see your dates."
      </p>
    </hgroup>
    <form
      class="card"
      edits={edit @draft}
      key={1}
      on.submit={
        await Server.time_away.add(form)
        form.reset()
      }
    >
      <DatesFields draft={edit @draft}/>
      <small class="muted">"Any pledges you've made for these days will be taken back."</small>
      <footer><button class="primary">"Add time away"</button></footer>
    </form>
    if @trips.is_empty() { <p class="empty">"You have no time away coming up."</p> }
    <ul class="list">
      for trip in @trips { <TripRow trip={trip}/> }
    </ul>
  </main>
}

view DatesFields(edit draft: Draft<Dates>) {
  <div class="pair">
    <Field label="First day away" type="date" value={edit @draft.first} required/>
    <Field label="Last day away" type="date" value={edit @draft.last} required/>
  </div>
}

view TripRow(trip: Trip) {
  live span = Span { first: trip.dates.first.day_number(), last: trip.dates.last.day_number() }
  live decision = calls.deciding_on(trip)
  var is_changing = false

  <li>
    <Icon name={icons.luggage}/>
    <div>{words.dates(@span)}<small>{words.day_count(@span.length())}</small></div>
    <button class="ghost small" on.click={@is_changing = true}>"Change"</button>
    <button class="ghost small" on.click={await Server.time_away.remove(@decision.seen)}>
      "Remove"
    </button>
    if @is_changing {
      <TripDialog trip={trip} on.close={@is_changing = false}/>
    }
  </li>
}

view TripDialog(trip: Trip, on.close) {
  var draft = Draft.of(trip.dates)

  <FormDialog title="Change your dates" on.close={on.close()}>
    <form
      edits={edit @draft}
      key={trip.id}
      on.submit={
        await Server.time_away.change(trip.id, form)
        on.close()
      }
    >
      <DatesFields draft={edit @draft}/>
      <DialogButtons submit="Save" on.close={on.close()}/>
    </form>
  </FormDialog>
}
