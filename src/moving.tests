// Moving a visit to another day.
import tasks
import test_server
import test_tabs { BrowserTab, css, in_row }
import time
import server/scenarios { anonymous, becomes_true, checkpoint, wait }
import ../share/days { date_of }
import ./account
import ./board
import ./door_calls
import ./helpers {
  Trip, away, date, days_in, february, id_on, in_march, knock, march, move, pass_days, request,
  rounds, the_trip, visit,
}
import ./listed_pledges { Standing }
import ./main { play }
import ./plans
import ./pledges
import ./residents

with scenarios

test "a visit is only moved to a day for which its volunteer could be asked" {
  play(() => {
    Trip { grace, edith_id, priya, priya_id, .. } = the_trip()
    grace.send(Server.pledges.ask(edith_id, in_march(priya_id, [7, 11])))
    priya.send(away(march(13), march(13)))
    wait(20s)
    (id, since) = (id_on(priya, 11), checkpoint())
    refusals: List<(time.Date, Text)> = [
      (march(13), "They're away that day."),
      (march(7), "They've already been asked for that day, or have pledged it."),
      (march(11), "The visit is already on that day."),
      (february(28), "That day has already passed."),
      (date("2028-03-01"), "Choose a day within a year."),
    ]
    for (day, reason) in refusals {
      expect grace.send(Server.pledges.move(id, day)) fails e and e.message == reason
    }

    wait(20s)
    expect rounds(priya) == ["7 asked", "11 asked"] and since.outgoing_calls("MAIL").is_empty()
    grace.send(Server.pledges.move(id, date("2028-02-29")))
    expect priya.send(Server.plans.mine()).map(row => date_of(row.day))
      == [march(7), date("2028-02-29")]
  })
}

test "a volunteer can move to today, or to a day that they took back or that's someone else's" {
  play(() => {
    Trip { edith_id, priya, sam, .. } = the_trip()
    for day in [7, 9, 11] { priya.send(Server.pledges.make(edith_id, march(day))) }
    priya.send(Server.pledges.back_out(id_on(priya, 9)))
    sam.send(Server.pledges.make(edith_id, march(12)))
    expect priya.send(move(priya, 11, 7)) fails e
      and e.message == "You've already been asked for that day, or have pledged it."

    for (from, to) in [(11, 12), (12, 9), (7, 1)] { priya.send(move(priya, from, to)) }
    expect rounds(priya) == ["1 pledged", "9 declined", "9 pledged"]
      and rounds(sam) == ["12 pledged"]
  })
}

test "only a coordinator or its own volunteer moves a visit, and not once it's taken back or past" {
  play(() => {
    Trip { edith, edith_id, priya, sam, .. } = the_trip()
    for day in [7, 11] { priya.send(Server.pledges.make(edith_id, march(day))) }
    for day in [7, 11] {
      expect sam.send(move(priya, day, 12)) fails e and e.kind is :not_found
      expect edith.send(move(priya, day, 12)) fails e and e.kind is :forbidden
      expect anonymous().post_call(move(priya, day, 12)).status() == 401
    }

    priya.send(Server.pledges.back_out(id_on(priya, 11)))
    expect priya.send(move(priya, 11, 12)) fails e
      and e.message == "That visit has already been turned down."
    pass_days(7)
    expect priya.send(move(priya, 7, 12)) fails e
      and e.message == "That visit's day has already passed."
    expect rounds(priya) == ["7 missed", "11 declined"]
  })
}

test "today's visit can be moved after a knock or another's visit, but not once it's kept or called off" {
  play(() => {
    Trip { grace, edith_id, priya, .. } = the_trip()
    priya.send(Server.pledges.make(edith_id, march(1)))
    calling_off = Server.pledges.call_off(id_on(priya, 1))
    (client, step, refusal, standing) = each(
      (copy priya, knock(edith_id, march(1)), "", ""),
      (copy priya, visit(edith_id, march(1)), "That visit has already been made.", "kept"),
      (copy grace, calling_off, "That visit has been called off.", "called_off"),
    )

    client.send(step)
    (mover, once_moved) = each((grace, "asked"), (copy priya, "pledged"))
    reply = mover.post_call(move(priya, 1, 2))
    expect reply.contains(refusal)
    expect rounds(priya) == [if refusal == "" { "2 {once_moved}" } else { "1 {standing}" }]
  })
}

test "a move never pledges for someone else, and only a coordinator's asks" {
  play(() => {
    Trip { grace, edith_id, priya, priya_id, .. } = the_trip()
    grace_id = grace.send(Server.account.me()).id
    (owner, owner_id, mover, was, now) = each(
      (copy priya, copy priya_id, copy grace, Standing.asked, "12 asked"),
      (copy priya, copy priya_id, copy grace, Standing.pledged, "12 asked"),
      (copy priya, copy priya_id, copy priya, Standing.asked, "12 pledged"),
      (copy priya, copy priya_id, copy priya, Standing.pledged, "12 pledged"),
      (copy grace, copy grace_id, copy grace, Standing.asked, "12 asked"),
      (copy grace, copy grace_id, copy grace, Standing.pledged, "12 pledged"),
    )

    grace.send(request(edith_id, owner_id, march(11)))
    if was is :pledged { owner.send(Server.pledges.accept(id_on(owner, 11))) }
    mover.send(move(owner, 11, 12))
    expect rounds(owner) == [now]
  })
}

test "a screen that still shows the old day can't move, accept or end the visit" {
  play(() => {
    Trip { grace, edith_id, priya, priya_id, .. } = the_trip()
    grace.send(request(edith_id, priya_id, march(11)))
    shown = id_on(priya, 11)
    grace.send(move(priya, 11, 12))
    for (client, late) in [
      (copy grace, Server.pledges.move(shown, march(13))),
      (copy grace, Server.pledges.call_off(shown)),
      (copy priya, Server.pledges.accept(shown)),
      (copy priya, Server.pledges.back_out(shown)),
    ] {
      expect client.send(late) fails e
        and e.message == "That visit has been moved since this screen showed it."
    }

    eleventh = march(11).day_number()
    expect priya.send(Server.pledges.accept_all(edith_id, [eleventh])) == [eleventh]
    expect rounds(priya) == ["12 asked"]
  })
}

test "a volunteer who comes on the day that a visit was moved from is still a stand-in" {
  play(() => {
    Trip { grace, edith_id, priya, priya_id, .. } = the_trip()
    grace.send(request(edith_id, priya_id, march(7)))
    grace.send(move(priya, 7, 20))
    (day, is_stand_in) = each((7, true), (9, true), (10, false))
    pass_days(day - 1)
    priya.send(visit(edith_id, march(day)))
    forecast = grace.send(Server.board.one(edith_id))
    expect forecast.regulars.first_where(it => it.id == priya_id)?.is_stand_in == is_stand_in
    expect forecast.thin.is_empty() != is_stand_in and rounds(priya) == ["20 asked"]
  })
}

test "when two people move one visit at once, it ends up on one of their days" {
  play(() => {
    Trip { grace, edith_id, priya, .. } = the_trip()
    priya.send(Server.pledges.make(edith_id, march(11)))
    (earlier, later) = (move(priya, 11, 10), move(priya, 11, 12))
    simulate(only: [], () => {
      _ = tasks.all(() => grace.post_call(earlier), () => priya.post_call(later))
      expect rounds(priya) == ["10 asked"] or rounds(priya) == ["12 pledged"]
    })
  })
}

test "when a resident pauses as a visit is moved, neither day stays open" {
  play(() => {
    Trip { edith, edith_id, priya, .. } = the_trip()
    priya.send(Server.pledges.make(edith_id, march(11)))
    moving = move(priya, 11, 12)
    simulate(only: [], () => {
      _ = tasks.all(
        () => priya.post_call(moving),
        () => edith.post_call(Server.residents.pause(edith_id)),
      )
      expect rounds(priya) == ["11 called_off"] or rounds(priya) == ["12 called_off"]
    })
  })
}

// ## A day on which they've already been

test "a knock, another's visit or a visit at another door doesn't stand in a move's way" {
  play(() => {
    Trip { grace, edith_id, priya, .. } = the_trip()
    priya.send(Server.pledges.make(edith_id, march(3)))
    priya.send(knock(edith_id, march(1)))
    priya.send(visit(helpers.resident("Walter").1, march(1)))
    grace.send(move(priya, 3, 1))
    expect rounds(priya) == ["1 asked"]
    priya.send(visit(edith_id, march(1)))
    expect rounds(priya) == ["1 kept"]
  })
}

test "when a visit is logged as another is moved to its day, the move comes first or is refused" {
  play(() => {
    Trip { grace, edith_id, priya, .. } = the_trip()
    priya.send(Server.pledges.make(edith_id, march(3)))
    moving = move(priya, 3, 1)
    simulate(only: [], () => {
      _ = tasks.all(() => grace.post_call(moving), () => priya.send(visit(edith_id, march(1))))
      calls_there = priya.send(Server.door_calls.at_door(edith_id))
      call_id = calls_there.first_where(call => call.is_mine)?.id else panic("it was logged")

      // Ids sort in the order that they were made.
      expect rounds(priya) == ["3 pledged"]
        or (rounds(priya) == ["1 kept"] and id_on(priya, 1) < call_id)
    })
  })
}

// ## On the screens

fn move_in(tab: BrowserTab, row: Str, new_day: Str) {
  tab.click(in_row(row, "Move"))
  tab.type("New day", new_day)
  tab.click("Move it")
}

test "a request that's moved is listed once, on its new day, and the plan works round it"
    with test_tabs {
  play(() => {
    Trip { grace, edith_id, priya, priya_id, sam_id, .. } = the_trip()
    grace.send(
      Server.pledges.ask(edith_id, in_march(priya_id, [7, 11, 15]) + in_march(sam_id, [19, 23, 25]))
    )
    tab = grace.open_tab("/residents/{edith_id}")
    move_in(tab, "Thu, Mar 11", "2027-03-10")
    expect tab.count(css("dialog")) == 0
    expect tab.texts(css(".pledges li > div"))[..3]
      == ["Priya Asked Sun, Mar 7", "Priya Asked Wed, Mar 10", "Priya Asked Mon, Mar 15"]

    hers = priya.open_tab("/")
    expect hers.texts(css(".request li > div")) == ["Sun, Mar 7", "Wed, Mar 10", "Mon, Mar 15"]
    expect hers.count(css(".pledges li")) == 0

    tab.visit("/board")
    expect tab.texts(css(".when")) == ["Mar 4 – Mar 27 · 24 days unseen"]
    expect tab.texts(css(".gap > small")) == [
      "Asked Priya, Mar 7", "Asked Priya, Mar 10", "Asked Priya, Mar 15",
      "Asked Sam, Mar 19", "Asked Sam, Mar 23", "Asked Sam, Mar 25",
    ]
    expect tab.count(css(".lane .is-asked")) == 6
    tab.click("Ask a volunteer")
    expect days_in(tab) == [12]
  })
}

test "a volunteer's move can open a gap, and moving it back closes that" with test_tabs {
  play(() => {
    Trip { grace, edith, edith_id, priya, sam, .. } = the_trip()
    for day in [7, 11, 15] { priya.send(Server.pledges.make(edith_id, march(day))) }
    for day in [19, 23, 25] { sam.send(Server.pledges.make(edith_id, march(day))) }
    (since, tab, overview) = (checkpoint(), priya.open_tab("/"), grace.open_tab("/"))
    expect overview.count(css(".when")) == 0

    move_in(tab, "Thu, Mar 11 · Edith's house", "2027-03-12")
    expect tab.texts(css(".pledges li > div")) == [
      "Edith Pledged Sun, Mar 7 · Edith's house",
      "Edith Pledged Fri, Mar 12 · Edith's house",
      "Edith Pledged Mon, Mar 15 · Edith's house",
    ]
    coming = edith.open_tab("/").texts(css(".coming li > div"))
    expect coming.size == 6 and coming[1] == "Priya Fri, Mar 12 · in 11 days"
    expect not coming.any(row => row.contains("Mar 11"))
    wait(20s)
    expect overview.texts(css(".when")) == ["Mar 8 – Mar 11 · 4 days unseen"]
    overview.click("Ask a volunteer")
    expect days_in(overview) == [9]
    overview.click("Cancel")

    move_in(tab, "Fri, Mar 12 · Edith's house", "2027-03-11")
    wait(20s)
    expect overview.count(css(".when")) == 0 and since.outgoing_calls("MAIL").is_empty()
  })
}

test "a coordinator is told that someone else's pledge will become a request" with test_tabs {
  play(() => {
    Trip { grace, edith, edith_id, priya, .. } = the_trip()
    priya.send(Server.pledges.make(edith_id, march(7)))
    grace.send(Server.pledges.make(edith_id, march(11)))
    tab = grace.open_tab("/residents/{edith_id}")
    tab.click(in_row("Thu, Mar 11", "Move"))
    expect tab.texts(css("dialog :is(h2, p)"))
      == ["Move your visit with Edith", "From Thu, Mar 11."]
    tab.type("New day", "2027-03-12")
    tab.click("Cancel")

    tab.click(in_row("Sun, Mar 7", "Move"))
    expect tab.value("New day") == "2027-03-07"
      and tab.texts(css("dialog :is(h2, p)")) == [
        "Move Priya's visit with Edith",
        "From Sun, Mar 7. Priya will get a mail, and the new day is a request until they say yes.",
      ]
    tab.type("New day", "2027-03-08")
    tab.click("Move it")
    expect priya.open_tab("/").is_visible("Could you visit Edith on Mon, Mar 8?")
    expect edith.open_tab("/").texts(css(".coming small")) == ["Thu, Mar 11 · in 10 days"]
  })
}

test "a refusal says why, and keeps the day that was entered" with test_tabs {
  play(() => {
    Trip { grace, edith_id, priya, .. } = the_trip()
    priya.send(Server.pledges.make(edith_id, march(11)))
    priya.send(away(march(13), march(13)))
    tab = priya.open_tab("/")
    move_in(tab, "Thu, Mar 11 · Edith's house", "2027-03-13")
    expect tab.is_visible("You're away that day.") and tab.value("New day") == "2027-03-13"

    // The dialog stays, though its row goes.
    grace.send(move(priya, 11, 12))
    expect becomes_true(5s, () => tab.count(css(".pledges li")) == 0)
    tab.type("New day", "2027-03-14")
    wait(1s)
    tab.click("Move it")
    expect tab.is_visible("That visit has been moved since this screen showed it.")
    expect tab.value("New day") == "2027-03-14" and rounds(priya) == ["12 asked"]
  })
}

test "a move whose reply is lost is made once, and a screen that's out of date is refused"
    with test_tabs {
  play(() => {
    Trip { grace, edith_id, priya, priya_id, .. } = the_trip()
    grace.send(request(edith_id, priya_id, march(11)))
    wait(20s)
    (since, path) = (checkpoint(), "/residents/{edith_id}")
    (first, second) = (grace.open_tab(path), grace.open_tab(path, browser: "phone"))
    second.set_network(:offline)

    is_pressed_again = each(false, true)
    first.set_network(:lost_reply(if is_pressed_again { test_server.every_time } else { 1 }))
    move_in(first, "Thu, Mar 11", "2027-03-12")
    wait(1m)
    first.set_network(:ok)
    if is_pressed_again { first.click("Move it") }
    wait(20s)
    expect first.count(css("dialog")) == 0 and rounds(priya) == ["12 asked"]

    move_in(second, "Thu, Mar 11", "2027-03-13")
    second.set_network(:ok)
    wait(1m)
    expect second.is_visible("That visit has been moved since this screen showed it.")
    expect second.value("New day") == "2027-03-13"
    expect rounds(priya) == ["12 asked"] and since.outgoing_calls("MAIL").size == 1
  })
}

test "a visit that's over has no button to move it" with test_tabs {
  play(() => {
    Trip { grace, edith_id, priya, .. } = the_trip()
    for day in 1..=5 { priya.send(Server.pledges.make(edith_id, march(day))) }
    pass_days(1)
    priya.send(visit(edith_id, march(2)))
    priya.send(Server.pledges.back_out(id_on(priya, 3)))
    grace.send(Server.pledges.call_off(id_on(priya, 4)))
    expect priya.open_tab("/").texts(css(".pledges button.ghost")) == ["Move", "Take back"]
    expect grace.open_tab("/residents/{edith_id}").texts(css(".pledges button"))
      == ["Move", "Call off"]
  })
}

test "on a phone, Move stays beside Take back and Call off" with test_tabs {
  play(() => {
    Trip { grace, edith_id, priya, .. } = the_trip()
    priya.send(Server.pledges.make(edith_id, march(1)))
    for (tab, other) in [
      (priya.open_tab("/"), "Take back"),
      (grace.open_tab("/residents/{edith_id}"), "Call off"),
    ] {
      tab.resize(each(360, 390), 740)
      expect tab.bounding_box("Move").y == tab.bounding_box(other).y
    }
  })
}
