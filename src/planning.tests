// "Ask a volunteer", from the card to the send.
import test_server
import test_tabs { BrowserTab, css }
import server/scenarios { becomes_true, checkpoint, wait }
import ./account { signed_in }
import ./helpers {
  Trip, away, days_in, february, id_on, march, pass_days, request, resident, rounds, the_trip,
  trip_with_one_visit, visit, volunteer,
}
import ./main { play }
import ./my_visits
import ./people
import ./pledges
import ./residents

with scenarios, test_tabs

// Opens the plan from the board's one card of this kind.
fn open_plan(card: Str = ".gap") -> BrowserTab {
  tab = signed_in("admin").open_tab("/")
  tab.click(css("{card} > button"))
  tab
}

fn verdict(tab: BrowserTab) -> Text { tab.texts(css("dialog .alert")).join(" ") }
fn give_all_to(tab: BrowserTab, name: Str) { tab.click(css(".choices label", showing: name)) }

const six_days: List<Int> = [7, 11, 15, 19, 23, 25]

test "one send covers a whole trip, until the days before it go by unvisited" {
  play(() => {
    Trip { edith, priya, sam, .. } = the_trip()
    (since, tab) = (checkpoint(), open_plan())
    expect tab.texts(css(".when")) == ["Mar 4 – Mar 27 · 24 days unseen"]
    expect days_in(tab) == six_days and tab.count(css(".cut-short")) == 0
    expect verdict(tab) == "These days would be enough, once they're pledged."
    give_all_to(tab, "Priya")
    for number in 4..=6 { tab.type("Volunteer for day {number}", "Sam") }
    tab.click("Ask")
    wait(20s)
    expect rounds(priya) == ["7 asked", "11 asked", "15 asked"]
    expect rounds(sam) == ["19 asked", "23 asked", "25 asked"]
    expect since.outgoing_calls("MAIL").size == 2

    expect tab.texts(css(".when")) == ["Mar 4 – Mar 27 · 24 days unseen"]
    tab.click("Ask a volunteer")
    expect days_in(tab).is_empty()
    expect tab.texts(css(".already-asked")) == [
      "Asked Priya, Mar 7 · Priya, Mar 11 · Priya, Mar 15 · Sam, Mar 19 · Sam, Mar 23 · Sam, Mar 25",
    ]
    expect verdict(tab) == "The days already asked would be enough, once they're pledged."
    tab.click("Cancel")

    for visitor in [priya, sam] { visitor.open_tab("/").click("Yes to all") }
    expect becomes_true(5s, () => tab.count(css(".when")) == 0)
    hers = edith.send(Server.my_visits.get()) else panic("she's on the board")
    expect hers.pledged.size == 6 and hers.visits.size == 1
    tab.close()

    pass_days(3)
    later = open_plan(".thin")
    expect later.texts(css(".when")) == ["Mar 2 – Mar 6 · 5 days uncovered"]
    expect days_in(later) == [4]
  })
}

test "a plan works round a day that's been asked, and can be sent when it isn't enough" {
  play(() => {
    Trip { grace, edith_id, priya_id, sam, .. } = the_trip()
    grace.send(request(edith_id, priya_id, march(9)))
    tab = open_plan()
    expect days_in(tab) == [6, 13, 17, 21, 24]
    expect tab.texts(css(".already-asked")) == ["Asked Priya, Mar 9"]
    tab.click("Drop day 3")
    expect verdict(tab) == "These days and those already asked wouldn't be enough."
    give_all_to(tab, "Sam")
    tab.click("Ask")
    expect rounds(sam) == ["6 asked", "13 asked", "21 asked", "24 asked"]
  })
}

test "an open plan follows a request that's turned down, but never undoes a choice" {
  play(() => {
    Trip { grace, edith_id, priya, priya_id, .. } = the_trip()
    grace.send(request(edith_id, priya_id, march(9)))
    (tab, has_begun) = (open_plan(), each(false, true))
    if has_begun { tab.click("Drop day 3") }
    priya.send(Server.pledges.back_out(id_on(priya, 9)))
    wait(5s)
    if has_begun {
      expect days_in(tab) == [6, 13, 21, 24]
      tab.click("Use the suggested days: Mar 7, Mar 11, Mar 15, Mar 19, Mar 23, and Mar 25")
    }

    expect days_in(tab) == six_days and tab.count(css(".already-asked")) == 0
  })
}

test "a coordinator changes and adds days, and sees who's away on them" {
  play(() => {
    Trip { priya, sam, .. } = the_trip()
    sam.send(away(march(11), march(15)))
    tab = open_plan()
    expect tab.texts(css(".choices label")) == [
      "Coordinator 0 pledges",
      "Priya 0 pledges",
      "Sam Away Mar 11 and Mar 15",
      "Tom Away on all of them",
    ]
    expect tab.texts(css("[aria-label='Volunteer for day 2'] option"))
      == ["Choose…", "Coordinator", "Priya", "Sam (away)", "Tom (away)"]

    give_all_to(tab, "Priya")
    tab.type("Day 1", "2027-03-08")
    expect verdict(tab) == "These days wouldn't be enough."
    tab.click("Add a day")
    tab.type("Day 7", "2027-02-28")
    expect tab.texts(css(".planned-day .badge")) == ["That day has passed"]
    tab.type("Day 7", "2027-03-05")
    expect verdict(tab) == "These days would be enough, once they're pledged."
    tab.click("Ask")
    expect rounds(priya)
      == ["5 asked", "8 asked", "11 asked", "15 asked", "19 asked", "23 asked", "25 asked"]
  })
}

test "a plan marks a day that was turned down, and its new rows keep the volunteer for all" {
  set_time_limit(2m)
  play(() => {
    Trip { grace, edith_id, priya, priya_id, .. } = the_trip()
    grace.send(request(edith_id, priya_id, march(11)))
    priya.send(Server.pledges.back_out(id_on(priya, 11)))
    tab = open_plan()
    give_all_to(tab, "Priya")
    expect days_in(tab) == six_days and tab.count(css(".planned-day .badge")) == 1
    expect tab.texts(css(".planned-day:has([aria-label='Day 2']) .badge")) == ["Can't make it"]

    tab.click("Drop day 1")
    tab.click("Use the suggested days: Mar 7, Mar 11, Mar 15, Mar 19, Mar 23, and Mar 25")
    expect days_in(tab) == six_days
    for number in 1..=6 { expect tab.value("Volunteer for day {number}") == priya_id }

    for _ in 0..24 { tab.click("Add a day") }
    expect tab.count(css(".planned-day")) == 30 and tab.is_disabled("Add a day")
    expect tab.value("Volunteer for day 30") == priya_id and tab.value("Day 30") == ""
  })
}

test "either card plans the whole stretch" {
  play(() => {
    trip_with_one_visit(7).priya.send(away(march(15), march(20)))
    expect days_in(open_plan(each(".gap", ".thin"))) == [11, 15, 19, 23, 25]
  })
}

test "a plan suggests today once the resident has waited too long" {
  play(() => {
    _ = trip_with_one_visit(7)
    pass_days(18)
    expect days_in(open_plan(".thin")) == [25]
  })
}

test "a plan counts the days since the last visit, which a gap leaves out" {
  play(() => {
    ((_, id), (tom, _)) = (resident("Walter"), volunteer("Tom"))
    tom.send(visit(id, february(23)))
    (first, last, card, suggested) =
      each((1, 7, ".thin", 1), (2, 7, ".thin", 2), (1, 10, ".gap", 3))
    tom.send(away(march(first), march(last)))
    pass_days(first - 1)
    expect days_in(open_plan(card)) == [suggested]
  })
}

test "the plan for a gap with no end says that it's cut short" {
  play(() => {
    _ = resident("Mei")
    tab = open_plan()
    expect days_in(tab) == [8, 16, 24] and verdict(tab) == "These days wouldn't be enough."
    expect tab.has_text(css(".cut-short"), "This plan is cut short.")
  })
}

test "a refused send keeps the choices, and one whose reply is lost is made once" {
  play(() => {
    Trip { priya, sam, .. } = the_trip()
    (since, tab) = (checkpoint(), open_plan())
    give_all_to(tab, "Priya")
    priya.send(away(march(15), march(15)))
    expect becomes_true(5s, () => tab.texts(css(".planned-day .badge")) == ["Away that day"])
    wait(1s)
    tab.click("Ask")
    expect tab.is_visible("Nobody was asked. Priya, March 15: They're away that day.")
    wait(20s)
    expect rounds(priya).is_empty() and since.outgoing_calls("MAIL").is_empty()
    expect days_in(tab) == six_days

    tab.type("Volunteer for day 3", "Sam")
    is_pressed_again = each(false, true)
    tab.set_network(:lost_reply(if is_pressed_again { test_server.every_time } else { 1 }))
    tab.click("Ask")
    wait(1m)
    tab.set_network(:ok)
    if is_pressed_again { tab.click("Ask") }
    wait(20s)
    expect rounds(priya) == ["7 asked", "11 asked", "19 asked", "23 asked", "25 asked"]
    expect rounds(sam) == ["15 asked"]
    expect since.outgoing_calls("MAIL").size == 2 and tab.count(css("dialog")) == 0
  })
}

test "a send names a volunteer who has left since they were chosen" {
  play(() => {
    Trip { grace, sam_id, .. } = the_trip()
    tab = open_plan()
    give_all_to(tab, "Priya")
    tab.type("Volunteer for day 2", "Sam")
    grace.send(Server.people.set_disabled(sam_id, true))
    wait(5s)
    tab.click("Ask")
    expect tab.is_visible("Nobody was asked. Sam, March 11: They're no longer a volunteer.")
  })
}

test "the choices outlast the card that they began from" {
  play(() => {
    Trip { edith, edith_id, .. } = the_trip()
    tab = open_plan()
    give_all_to(tab, "Priya")
    edith.send(Server.residents.pause(edith_id))
    expect becomes_true(5s, () => tab.count(css(".gap")) == 0)
    wait(1s)
    tab.click("Ask")
    expect tab.is_visible("This resident has paused their visits.") and days_in(tab) == six_days
  })
}

// ## Without a card

test "a coordinator asks for today from the list of worries, or from the resident's page" {
  play(() => {
    ((_, id), (sam, _), (priya, _)) = (resident("Cal"), volunteer("Sam"), volunteer("Priya"))
    sam.send(visit(id, february(15)))
    tab = signed_in("admin").open_tab(each("/", "/residents/{id}"))
    expect tab.count(css(".gap, .thin")) == 0
    tab.click("Ask a volunteer to visit Cal")
    expect days_in(tab) == [1] and verdict(tab) == "There's no gap or thin cover on these days."
    give_all_to(tab, "Priya")
    tab.click("Ask")
    expect rounds(priya) == ["1 asked"]
  })
}

test "that button starts with today alone, and judges the stretch that a chosen day is in" {
  play(() => {
    Trip { grace, edith_id, .. } = the_trip()
    tab = grace.open_tab("/residents/{edith_id}")
    tab.click("Ask a volunteer to visit Edith")
    expect days_in(tab) == [1]
    tab.type("Day 1", "2027-03-07")
    expect verdict(tab) == "These days wouldn't be enough."
  })
}

test "only a coordinator has that button, and not for a resident who has paused" {
  play(() => {
    Trip { grace, edith, edith_id, priya, .. } = the_trip()
    expect not priya.open_tab("/residents/{edith_id}").screen().contains("Ask a volunteer")
    edith.send(Server.residents.pause(edith_id))
    grace.send(Server.people.set_disabled(edith_id, true))
    tab = grace.open_tab(each("/", "/residents/{edith_id}"))
    expect tab.is_visible("Edith") and not tab.screen().contains("Ask a volunteer")
  })
}
