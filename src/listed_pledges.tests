import test_tabs { css }
import server/scenarios { becomes_true, wait }
import ./account { signed_in }
import ./helpers {
  Trip, february, id_on, in_march, march, pass_days, remove_latest_call, request, resident, rounds,
  the_trip, visit, volunteer,
}
import ./main { play }
import ./my_visits
import ./people
import ./plans
import ./pledges
import ./residents

with scenarios

test "a resident is told of a visit once it's pledged, and until it's taken back" with test_tabs {
  play(() => {
    ((edith, id), (tom, tom_id)) = (resident("Edith"), volunteer("Tom"))
    signed_in("admin").send(request(id, tom_id, march(9)))
    (hers, his) = (edith.open_tab("/"), tom.open_tab("/"))
    coming = css(".coming li > div")
    expect his.is_visible("Could you visit Edith on Tue, Mar 9?") and hers.count(coming) == 0

    his.click("Yes, I'll visit")
    expect his.texts(css(".pledges li > div")) == ["Edith Pledged Tue, Mar 9 · Edith's house"]
    expect becomes_true(5s, () => hers.texts(coming) == ["Tom Tue, Mar 9 · in 8 days"])
    expect hers.is_visible("Your visits will be listed here.")

    his.click("Take back")
    his.click("Take it back")
    expect becomes_true(5s, () => hers.count(coming) == 0)
  })
}

test "a volunteer who accepts just after a pause is told that it's off" with test_tabs {
  play(() => {
    ((edith, id), (tom, tom_id)) = (resident("Edith"), volunteer("Tom"))
    signed_in("admin").send(request(id, tom_id, march(9)))
    tab = tom.open_tab("/")
    tab.set_network(:late_request(2s))
    tab.click("Yes, I'll visit")
    edith.send(Server.residents.pause(id))
    expect becomes_true(10s, () => tab.has_text(css("body"), "That visit has been called off."))
  })
}

test "a pledge whose day has passed waits for its call to be logged" with test_tabs {
  play(() => {
    ((_, id), (tom, _)) = (resident("Edith"), volunteer("Tom"))
    tom.send(Server.pledges.make(id, march(2)))
    pass_days(3)
    tab = tom.open_tab("/")
    expect tab.is_visible("No visit logged") and tab.count(css(".door")) == 0
    tab.click("Log a call on Edith")
    tab.click("Log it")
    expect tab.is_visible("Visited") and tab.is_visible("Last seen 2 days ago. Happy to go 7 days.")
  })
}

test "a missed pledge is listed for a week after its day, and no longer" with test_tabs {
  play(() => {
    Trip { grace, edith_id, priya, .. } = the_trip()
    priya.send(Server.pledges.make(edith_id, march(2)))
    today = each(9, 10)
    pass_days(today - 1)
    hers = priya.open_tab("/rounds").texts(css(".pledges li"))
    at_door = grace.open_tab("/residents/{edith_id}").texts(css(".pledges li"))
    if today == 9 {
      expect hers == ["Edith No visit logged Tue, Mar 2 · Edith's house Log a call"]
      expect at_door == ["Priya No visit logged Tue, Mar 2"]
    } else {
      expect hers.is_empty() and at_door.is_empty()
    }
  })
}

test "a volunteer's rounds have only their own doors, soonest due first" with test_tabs {
  play(() => {
    ((_, ada), (_, bea), (_, cal)) = (resident("Ada", 14), resident("Bea", 3), resident("Cal"))
    ((tom, _), (priya, _)) = (volunteer("Tom"), volunteer("Priya"))
    tom.send(visit(ada, february(20)))
    tom.send(visit(bea, february(28)))
    priya.send(visit(cal, february(28)))
    expect tom.open_tab("/").texts(css(".door h3")) == ["Bea", "Ada"]
  })
}

test "a resident is shown the pledges made to them, and none that they made as a volunteer" {
  play(() => {
    ((edith, id), (_, walter), (tom, _)) = (resident("Edith"), resident("Walter"), volunteer("Tom"))
    grace = signed_in("admin")
    grace.send(Server.people.set_role(id, :volunteer))
    edith.send(Server.pledges.make(walter, march(1)))
    tom.send(Server.pledges.make(walter, march(8)))
    tom.send(Server.pledges.make(id, march(9)))

    for role in [roles.Role.coordinator, :volunteer, :resident] {
      grace.send(Server.people.set_role(id, role))
      hers = edith.send(Server.my_visits.get()) else panic("she's on the board")
      expect hers.pledged.map(row => row.day) == [march(9).day_number()]
    }

    expect edith.send(Server.plans.mine()) fails e and e.kind is :forbidden
  })
}

// ## Several requests

test "a volunteer's requests have a card for each resident, and can be answered a day at a time"
    with test_tabs {
  play(() => {
    Trip { grace, edith_id, priya, priya_id, .. } = the_trip()
    grace.send(Server.pledges.ask(edith_id, in_march(priya_id, [7, 15, 19])))
    grace.send(request(resident("Walter").1, priya_id, march(11)))
    grace.send(request(edith_id, priya_id, march(11)))
    tab = priya.open_tab("/")
    expect tab.texts(css(".request h2"))
      == ["Could you visit Edith on these 4 days?", "Could you visit Walter on Thu, Mar 11?"]
    expect tab.texts(css(".request li > div"))
      == ["Sun, Mar 7", "Thu, Mar 11", "Mon, Mar 15", "Fri, Mar 19"]

    tab.click("I can't on Mon, Mar 15")
    tab.click("Yes to Sun, Mar 7")
    tab.click("Yes to all")
    expect tab.texts(css(".request h2")) == ["Could you visit Walter on Thu, Mar 11?"]
    expect tab.texts(css(".pledges .badge")) == ["Pledged", "Pledged", "Can't make it", "Pledged"]
    expect tab.count(css(".toast")) == 0
  })
}

test "yes to all, from a screen that's out of date, pledges what it showed and still can"
    with test_tabs {
  play(() => {
    Trip { grace, edith_id, priya, priya_id, .. } = the_trip()
    grace.send(Server.pledges.ask(edith_id, in_march(priya_id, [7, 11, 15])))
    tab = priya.open_tab("/")
    tab.set_network(:offline)
    grace.send(Server.pledges.call_off(id_on(priya, 11)))
    grace.send(request(edith_id, priya_id, march(19)))
    expect tab.texts(css(".request li > div")) == ["Sun, Mar 7", "Thu, Mar 11", "Mon, Mar 15"]

    tab.click("Yes to all")
    tab.set_network(:ok)
    wait(1m)
    expect tab.is_visible("Mar 11 couldn't be pledged. The rest are in your pledges.")
    expect rounds(priya) == ["7 pledged", "11 called_off", "15 pledged", "19 asked"]
    expect tab.texts(css(".request h2")) == ["Could you visit Edith on Fri, Mar 19?"]
  })
}

test "yes to all says nothing about the rest if no day could be pledged" with test_tabs {
  play(() => {
    Trip { grace, edith, edith_id, priya, priya_id, .. } = the_trip()
    grace.send(Server.pledges.ask(edith_id, in_march(priya_id, [7, 11])))
    tab = priya.open_tab("/")
    tab.set_network(:offline)
    edith.send(Server.residents.pause(edith_id))
    tab.click("Yes to all")
    tab.set_network(:ok)
    wait(1m)
    expect tab.is_visible("Mar 7 and Mar 11 couldn't be pledged.")
    expect not tab.screen().contains("The rest")
    expect rounds(priya) == ["7 called_off", "11 called_off"]
  })
}

// ## One row for a visit

test "a day that was turned down and then pledged is listed once when it's visited" with test_tabs {
  play(() => {
    Trip { grace, edith_id, priya, sam, sam_id, .. } = the_trip()
    grace.send(request(edith_id, sam_id, march(1)))
    sam.send(Server.pledges.back_out(id_on(sam, 1)))
    for visitor in [priya, copy sam] {
      visitor.send(Server.pledges.make(edith_id, march(1)))
      visitor.send(visit(edith_id, march(1)))
    }

    (his, hers) = (sam.open_tab("/rounds"), grace.open_tab("/residents/{edith_id}"))
    expect his.texts(css(".pledges li > div")) == ["Edith Visited Mon, Mar 1 · Edith's house"]
    expect hers.texts(css(".pledges li > div"))
      == ["Sam Visited Mon, Mar 1", "Priya Visited Mon, Mar 1"]

    sam.send(remove_latest_call(sam, edith_id))
    wait(5s)
    expect his.texts(css(".pledges .badge")) == ["Can't make it", "Pledged"]
    expect hers.texts(css(".pledges .badge")) == ["Can't make it", "Visited", "Pledged"]
  })
}

test "a visit that was moved to a day that had been called off is listed once" with test_tabs {
  play(() => {
    Trip { grace, edith_id, priya, priya_id, .. } = the_trip()
    grace.send(Server.pledges.ask(edith_id, in_march(priya_id, [7, 11])))
    grace.send(Server.pledges.call_off(id_on(priya, 7)))
    grace.send(Server.pledges.move(id_on(priya, 11), march(7)))
    priya.send(Server.pledges.accept(id_on(priya, 7)))
    pass_days(6)
    priya.send(visit(edith_id, march(7)))
    expect priya.open_tab("/rounds").texts(css(".pledges li > div"))
      == ["Edith Visited Sun, Mar 7 · Edith's house"]
    expect grace.open_tab("/residents/{edith_id}").texts(css(".pledges li > div"))
      == ["Priya Visited Sun, Mar 7"]
  })
}

test "visits at two doors, or on two days, each keep their row" {
  play(() => {
    ((_, edith), (_, walter), (tom, _)) = (resident("Edith"), resident("Walter"), volunteer("Tom"))
    visits: List<(Text, Int)> = [(copy edith, 1), (walter, 1), (edith, 2)]
    for (id, day) in visits { tom.send(Server.pledges.make(id, march(day))) }
    pass_days(1)
    for (id, day) in visits { tom.send(visit(id, march(day))) }
    expect rounds(tom) == ["1 kept", "1 kept", "2 kept"]
  })
}
