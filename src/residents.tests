import test_tabs { open_tab }
import server/scenarios
import ./account { join_by_form, joined, signed_in }
import ./helpers { details_of, resident, volunteer }
import ./main { play }
import ./my_visits
import ./people

with scenarios

test "someone joins and asks for visits, at an interval that makes sense" with test_tabs {
  play(() => {
    tab = open_tab("/")
    join_by_form(tab, "Edith")
    tab.type("Address", "4 Mill Lane")
    tab.type("Days between visits", "0")
    tab.click("Ask for visits")
    expect tab.is_visible("Choose from 1 to 30 days.")
    tab.type("Days between visits", "5")
    tab.click("Ask for visits")
    expect tab.is_visible("You're happy to go 5 days between visits.")
  })
}

test "asking again from another device doesn't replace what was saved" {
  play(() => {
    edith = joined("Edith")
    asking = Server.residents.ask_for_visits(details_of("Edith"))
    edith.send(asking)
    expect edith.send(asking) fails e and e.message == "You've already asked for visits."
  })
}

test "a resident changes their interval, pauses, resumes and leaves" with test_tabs {
  play(() => {
    (edith, _) = resident("Edith")
    tab = edith.open_tab("/")
    tab.click("Pause visits")
    tab.click("Change details")
    tab.type("Days between visits", "1")
    tab.click("Save")
    expect tab.is_visible("You're happy to go 1 day between visits.")
    expect edith.send(Server.my_visits.get())?.is_paused == true

    tab.click("Resume visits")
    expect edith.send(Server.my_visits.get())?.is_paused == false

    tab.click("Leave the board")
    tab.click("Delete")
    expect tab.is_visible("Would you like a neighbor to look in?")
  })
}

test "nobody else can change, pause or resume the visits of a resident who has an account" {
  play(() => {
    (_, edith_id) = resident("Edith")
    change = Edit.of(details_of("Edith"), details_of("Edith", interval: 30))
    for other in [signed_in("admin"), volunteer("Tom").0, resident("Walter").0] {
      expect other.send(Server.residents.change_details(edith_id, change)) fails e
        and e.kind is :forbidden | :not_found
      expect other.send(Server.residents.pause(edith_id)) fails e
        and e.kind is :forbidden | :not_found
      expect other.send(Server.residents.resume(edith_id)) fails e
        and e.kind is :forbidden | :not_found
    }
  })
}

test "a coordinator speaks for a resident who has no account, and a volunteer doesn't" {
  play(() => {
    (grace, (tom, _)) = (signed_in("admin"), volunteer("Tom"))
    id = grace.send(Server.residents.add(details_of("Walter")))
    grace.send(Server.residents.pause(id))
    expect tom.send(Server.residents.resume(id)) fails e and e.kind is :forbidden
    expect tom.send(Server.residents.remove(id)) fails e and e.kind is :forbidden
    grace.send(Server.residents.remove(id))
    expect grace.send(Server.residents.resume(id)) fails e and e.kind is :not_found
  })
}

test "a form that's out of date doesn't undo a newer interval" {
  play(() => {
    (edith, id) = resident("Edith")
    first = details_of("Edith")
    _ = edith.send(Server.residents.change_details(id, Edit.of(first, details_of("Edith", 3))))
    expect edith.send(
      Server.residents.change_details(id, Edit.of(first, details_of("Edie")))
    ) fails e and e.code == "changed_elsewhere"
  })
}

test "a resident who becomes a volunteer can still pause their own visits" with test_tabs {
  play(() => {
    (edith, id) = resident("Edith")
    signed_in("admin").send(Server.people.set_role(id, :volunteer))
    tab = edith.open_tab("/")
    tab.click("My door")
    tab.click("Pause visits")
    expect edith.send(Server.my_visits.get())?.is_paused == true
  })
}
