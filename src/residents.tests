import test_tabs { open_tab }
import server/scenarios
import ./account { join_by_form, joined }
import ./main { play }

with scenarios

test "someone joins and asks for visits, at an interval that makes sense" with test_tabs {
  play(() => {
    tab = open_tab("/")
    join_by_form(tab, "Edith")
    tab.type("Address", "4 Mill Lane")
    tab.type("Days between visits", "0")
    tab.click("Ask for visits")
    expect tab.is_visible("Choose from 1 to 30 days.")
    tab.type("Days between visits", "5")
    tab.click("Ask for visits")
    expect tab.is_visible("You're happy to go 5 days between visits.")
  })
}

test "asking again from another device doesn't replace what was saved" {
  play(() => {
    edith = joined("Edith")
    asking = Server.residents.ask_for_visits(Details { name: "Edith", address: "4 Mill Lane" })
    edith.send(asking)
    expect edith.send(asking) fails e and e.message == "You've already asked for visits."
  })
}
