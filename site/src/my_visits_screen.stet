// A resident's own screen.
import avatar { Avatar }
import editing { Draft }
import ../../share/days { Day }
import ../../share/details { Details, Name }
import ../../src/account
import ../../src/my_visits { MyVisits }
import ../../src/residents
import ./details_views { DetailsFields, DetailsList }
import ./layout { Shell }
import ./resident_buttons { ChangeDetailsButton, PauseButton, RemoveButton }
import ./words

view MyVisitsScreen() at "/visits" in Shell {
  live me = await Server.account.me()
  live mine = await Server.my_visits.get()

  <title>"Your visits"</title>
  <main class="flow narrow large-print">
    if @mine is some(mine) {
      <Visits mine={mine}/>
    } else {
      <AskForVisits name={@me.contact.name}/>
    }
    if @me.role is :resident { <OfferToVolunteer has_offered={@me.has_offered}/> }
  </main>
}

view Visits(mine: MyVisits) {
  <header>
    <hgroup>
      <h1>"Your visits"</h1>
      <p>"You're happy to go {words.day_count(mine.details.interval)} between visits."</p>
    </hgroup>
    <PauseButton id={mine.id} is_paused={mine.is_paused}/>
  </header>
  if mine.is_paused {
    <p class="alert warning" role="status">
      if mine.is_paused_by_coordinator {
        "A coordinator paused your visits."
      } else {
        "Your visits are paused."
      }
      " Volunteers are asked not to call until you resume them."
    </p>
  }
  if not mine.pledged.is_empty() {
    <section>
      <h2>"Who has promised to come"</h2>
      <ul class="list coming">
        for pledge in mine.pledged {
          <VisitRow name={pledge.volunteer} day={pledge.day} today={mine.today}/>
        }
      </ul>
    </section>
  }
  <section>
    <h2>"What your visitors are told"</h2>
    <DetailsList details={mine.details}/>
    <div class="row">
      <ChangeDetailsButton id={mine.id} details={mine.details}/>
      <RemoveButton id={mine.id} label="Leave the board"/>
    </div>
  </section>
  <section>
    <h2>"Who has been by"</h2>
    if mine.visits.is_empty() { <p class="empty">"Your visits will be listed here."</p> }
    <ul class="list visits">
      for visit in mine.visits {
        <VisitRow name={visit.by} day={visit.day} today={mine.today}/>
      }
    </ul>
  </section>
}

view VisitRow(name: Text, day: Day, today: Day) {
  <li>
    <Avatar name={name}/>
    <div>{name}<small>"{words.date(day)} · {words.from_today(day, today)}"</small></div>
  </li>
}

view AskForVisits(name: Name) {
  var draft = Draft<Details>.blank().preset((edit new) => new.name.set(name))

  <hgroup>
    <h1>"Would you like a neighbor to look in?"</h1>
    <p>"Only the coordinators, and the volunteers they've approved, see what you enter here."</p>
  </hgroup>
  <form
    class="card"
    edits={edit @draft}
    key={1}
    on.submit={await Server.residents.ask_for_visits(form)}
  >
    <DetailsFields draft={edit @draft}/>
    <footer><button class="primary">"Ask for visits"</button></footer>
  </form>
}

view OfferToVolunteer(has_offered: Bool) {
  <section>
    <h2>"Could you visit a neighbor?"</h2>
    if has_offered {
      <p role="status">"Thank you. Your offer is waiting for a coordinator."</p>
    } else {
      <p>
        <button on.click={await Server.account.offer_to_volunteer()}>"Offer to volunteer"</button>
      </p>
    }
  </section>
}
