// A resident's own screen.
import editing { Draft }
import ../../share/details { Details, Name }
import ../../src/account
import ../../src/residents
import ./details_forms { DetailsFields }
import ./layout { Shell }

view MyVisitsScreen() at "/" in Shell {
  live me = await Server.account.me()
  live mine = await Server.residents.mine()

  <title>"Your visits"</title>
  <main class="flow narrow large-print">
    if @mine is some(mine) {
      <h1>"Your visits"</h1>
      <p>"You're happy to go {mine.interval.with_noun("day", "days")} between visits."</p>
    } else {
      <AskForVisits name={@me.contact.name}/>
    }
    if @me.role is :resident { <OfferToVolunteer has_offered={@me.has_offered}/> }
  </main>
}

view AskForVisits(name: Name) {
  var draft = Draft<Details>.blank().preset((edit new) => new.name.set(name))

  <hgroup>
    <h1>"Would you like a neighbor to look in?"</h1>
    <p>"Only the coordinators, and the volunteers they've approved, see what you enter here."</p>
  </hgroup>
  <form
    class="card"
    edits={edit @draft}
    key={1}
    on.submit={await Server.residents.ask_for_visits(form)}
  >
    <DetailsFields draft={edit @draft}/>
    <footer><button class="primary">"Ask for visits"</button></footer>
  </form>
}

view OfferToVolunteer(has_offered: Bool) {
  <section>
    <h2>"Could you visit a neighbor?"</h2>
    if has_offered {
      <p role="status">"Thank you. Your offer is waiting for a coordinator."</p>
    } else {
      <p>
        <button on.click={await Server.account.offer_to_volunteer()}>"Offer to volunteer"</button>
      </p>
    }
  </section>
}
