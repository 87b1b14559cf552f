import test_tabs { css }
import server/scenarios { TestClient, becomes_true, wait }
import ./account { signed_in }
import ./door_calls
import ./helpers {
  Trip, details_of, february, id_on, knock, march, pass_days, remove_latest_call, resident,
  the_trip, visit, volunteer,
}
import ./main { play }
import ./residents
import ./people
import ./pledges
import ./time_zone

with scenarios

test "the list shows each resident's regulars, last visit and what needs noticing" with test_tabs {
  play(() => {
    (grace, (tom, _), (priya, _)) = (signed_in("admin"), volunteer("Tom"), volunteer("Priya"))
    [ada, bea, cal, _] = ["Ada", "Bea", "Cal", "Dot"].map(
      name => grace.send(Server.residents.add(details_of(name)))
    ) else panic("there are four")

    // It will be March 4, which is 30 days after February 2, and 7 after February 25.
    tom.send(visit(ada, february(25)))
    priya.send(visit(ada, february(2)))
    tom.send(visit(bea, february(24)))
    priya.send(visit(bea, february(1)))
    priya.send(knock(bea, march(1)))
    tom.send(visit(cal, february(1)))
    pass_days(3)

    expect tom.open_tab("/residents").texts(css("tbody tr")) == [
      "Ada Ada's house Tom, Priya 7 days 7 days ago",
      "Bea Bea's house Tom 7 days 8 days ago Overdue No answer Mar 1 One visitor",
      "Cal Cal's house 7 days 31 days ago Overdue No regular",
      "Dot Dot's house 7 days not yet No regular",
    ]
  })
}

test "a volunteer logs calls, and the resident is shown only the visits" with test_tabs {
  play(() => {
    ((edith, id), (_, walter), (tom, _)) = (resident("Edith"), resident("Walter"), volunteer("Tom"))
    tom.send(visit(walter, february(20)))
    tab = tom.open_tab("/residents/{id}")
    tab.click("Log a call on Edith")
    tab.click("There was no answer")
    tab.type("Day", "2027-02-27")
    tab.click("Log it")
    expect tab.texts(css("hgroup p")) == ["Not visited yet No answer Feb 27 No regular"]

    tab.click("Log a call on Edith")
    tab.type("Note for the coordinators (optional)", "Had tea")
    tab.set_network(:lost_reply(1))
    tab.click("Log it")
    scenarios.wait(45s)
    expect tab.texts(css("hgroup p")) == ["Last seen today One visitor"]
    expect tab.texts(css(".calls li > div"))
      == ["Tom visited Mon, Mar 1 · “Had tea”", "Tom got no answer Sat, Feb 27"]
    expect edith.open_tab("/").texts(css(".visits li > div")) == ["Tom Mon, Mar 1 · today"]
  })
}

test "a stray click beside a form doesn't throw away what was typed" with test_tabs {
  play(() => {
    tab = volunteer("Tom").0.open_tab("/residents/{resident("Edith").1}")
    tab.click("Log a call on Edith")
    tab.type("Note for the coordinators (optional)", "She had a fall")
    tab.point_at(css("dialog"), -20.0, 20.0)
    tab.pointer_down()
    tab.pointer_up()
    expect tab.count(css("dialog")) == 1
    expect tab.value("Note for the coordinators (optional)") == "She had a fall"

    tab.press("escape")
    expect tab.count(css("dialog")) == 0
  })
}

test "a coordinator adds a resident, pauses their visits, and takes them off" with test_tabs {
  play(() => {
    tab = signed_in("admin").open_tab("/residents")
    tab.click("Add a resident")
    tab.type(test_tabs.role(:field, "Name"), "Walter")
    tab.type(test_tabs.role(:field, "Address"), "9 Elm Row")
    tab.click("Add")
    tab.click("Pause visits")
    expect tab.is_visible("Walter has paused their visits. Please don't call for now.")
    tab.click("Take off the board")
    tab.click("Delete")
    expect tab.is_visible("Nobody has asked for visits yet.")
  })
}

test "a resident who leaves and comes back has no old calls" {
  play(() => {
    ((edith, id), (tom, _)) = (resident("Edith"), volunteer("Tom"))
    tom.send(visit(id, march(1)))
    edith.send(Server.residents.remove(id))
    edith.send(Server.residents.ask_for_visits(details_of("Edith")))
    expect tom.send(Server.door_calls.at_door(id)).is_empty()
  })
}

test "a resident relies on one visitor as soon as their other one leaves" with test_tabs {
  play(() => {
    ((_, id), (tom, tom_id), (priya, _)) = (resident("Edith"), volunteer("Tom"), volunteer("Priya"))
    for visitor in [tom, priya] { visitor.send(visit(id, march(1))) }
    grace = signed_in("admin")
    grace.send(Server.people.set_disabled(tom_id, true))
    tab = grace.open_tab("/")
    expect tab.is_visible("1 of 1") and tab.is_visible("Only Priya · 7 days")
  })
}

test "a last visit is found behind months of unanswered knocks" {
  play(() => {
    ((_, id), _) = (resident("Edith"), volunteer("Tom"))
    signed_in("Tom").send(visit(id, february(1)))
    for day in [2, 28] { signed_in("Tom").send(knock(id, february(day))) }

    pass_days(60)
    shown = signed_in("Tom").send(Server.doors.one(id)).door
    expect shown.last_seen == february(1).day_number() and shown.is_overdue
    expect shown.unanswered_on == february(28).day_number() and shown.regulars.is_empty()
  })
}

// ## A form that's open at midnight

const note_field = "Note for the coordinators (optional)"

// A scene starts at 01:00 there.
fn go_to_two_minutes_to_midnight(grace: TestClient) {
  grace.send(Server.time_zone.set("America/Los_Angeles"))
  wait(23h - 2m)
}

test "a call that's begun before midnight is logged for that day" with test_tabs {
  play(() => {
    Trip { grace, edith_id, tom, priya, .. } = the_trip()
    go_to_two_minutes_to_midnight(grace)
    (hers, his) = (priya.open_tab("/residents/{edith_id}"), tom.open_tab("/rounds"))
    for tab in [copy hers, copy his] { tab.click("Log a call on Edith") }
    hers.type(note_field, "Had tea")
    his.click("There was no answer")

    wait(4m)
    expect his.is_visible("Tuesday, March 2, 2027")
    for tab in [copy hers, his] {
      expect tab.value("Day") == "2027-03-01"
      tab.click("Log it")
    }

    expect grace.open_tab("/residents/{edith_id}").texts(css(".calls li > div")) == [
      "Tom got no answer Mon, Mar 1",
      "Priya visited Mon, Mar 1 · “Had tea”",
      "Tom visited Mon, Mar 1",
    ]
    hers.click("Log a call on Edith")
    expect hers.value("Day") == "2027-03-02"
  })
}

type Opener = door_page | door_card | pledge_row
type Meanwhile = midnight | call_off | pause | choose_a_day
type Meanwhiles = List<Meanwhile> where it.size <= 3

test "whatever happens behind it, a call's form keeps its day until the volunteer changes that" (
  opener: Opener,
  events: Meanwhiles,
) with test_tabs {
  set_time_limit(3m)
  check_form_keeps_day(opener, events)
}

test "a call's form outlasts the card or the row that opened it" with test_tabs {
  (opener, event) =
    each((Opener.door_card, Meanwhile.midnight), (Opener.pledge_row, Meanwhile.call_off))
  check_form_keeps_day(opener, [event])
}

fn check_form_keeps_day(opener: Opener, events: [Meanwhile]) {
  play(() => {
    ((edith, id), (tom, _), grace) = (resident("Edith"), volunteer("Tom"), signed_in("admin"))
    tom.send(visit(id, march(1).plus_days(-30) else panic("it's a day")))  // his last as a regular
    tom.send(Server.pledges.make(id, march(1)))
    calling_off = Server.pledges.call_off(id_on(tom, 1))
    tab = tom.open_tab(if opener is :door_page { "/residents/{id}" } else { "/rounds" })
    tab.click(match opener {
      :door_page => css("main button", text: "Log a call")
      :door_card => css(".door button", text: "Log a call")
      :pledge_row => css(".pledges button", text: "Log a call")
    })

    tab.type(note_field, "Had tea")
    var day = march(1)
    for event in events {
      match event {
        :midnight => wait(24h)
        :call_off => _ = grace.post_call(calling_off)
        :pause => edith.send(Server.residents.pause(id))
        :choose_a_day => {
          day = february(27)
          tab.type("Day", "{day}")
        }
      }

      wait(5s)
      expect tab.value("Day") == "{day}"
    }

    tab.click("Log it")
    saved = copy tom.send(Server.door_calls.at_door(id))[0]
    expect saved.day == day.day_number() and saved.note == "Had tea"
  })
}

// ## "No answer"

test "a visit on the day of an unanswered knock leaves the warning, whichever was logged first"
    with test_tabs {
  play(() => {
    ((_, id), (tom, _), (priya, _)) = (resident("Edith"), volunteer("Tom"), volunteer("Priya"))
    var logs = [(priya, knock(id, february(28))), (copy tom, visit(id, february(28)))]
    if each(false, true) { logs.reverse() }
    for (client, call) in logs { client.send(call) }

    tab = signed_in("admin").open_tab("/")
    warning = "Edith Last seen yesterday. Happy to go 7 days. No answer Feb 28, also seen that day One visitor Ask a volunteer"
    expect tab.texts(css(".worrying li")) == [warning]
    door = tom.send(Server.doors.one(id)).door
    expect door.last_seen == february(28).day_number() and not door.is_overdue
    expect door.regulars.map(regular => copy regular.name) == ["Tom"]

    tom.send(visit(id, march(1)))
    expect becomes_true(5s, () => not tab.is_visible("Worth checking on today"))
    tom.send(remove_latest_call(tom, id))
    expect becomes_true(5s, () => tab.texts(css(".worrying li")) == [warning])
  })
}
