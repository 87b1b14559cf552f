// The "Log a call" form.
import test_tabs { css }
import server/scenarios { TestClient, wait }
import ./account { signed_in }
import ./door_calls
import ./helpers { Trip, february, id_on, march, resident, the_trip, visit, volunteer }
import ./main { play }
import ./pledges
import ./residents
import ./time_zone

with scenarios, test_tabs

const note_field = "Note for the coordinators (optional)"

test "a volunteer logs calls, and the resident is shown only the visits" {
  play(() => {
    ((edith, id), (_, walter), (tom, _)) = (resident("Edith"), resident("Walter"), volunteer("Tom"))
    tom.send(visit(walter, february(20)))
    tab = tom.open_tab("/residents/{id}")
    tab.click("Log a call on Edith")
    tab.click("There was no answer")
    tab.type("Day", "2027-02-27")
    tab.click("Log it")
    expect tab.texts(css("hgroup p")) == ["Not visited yet No answer Feb 27 No regular"]

    tab.click("Log a call on Edith")
    tab.type(note_field, "Had tea")
    tab.set_network(:lost_reply(1))
    tab.click("Log it")
    wait(45s)
    expect tab.texts(css("hgroup p")) == ["Last seen today One visitor"]
    expect tab.texts(css(".calls li > div"))
      == ["Tom visited Mon, Mar 1 · “Had tea”", "Tom got no answer Sat, Feb 27"]
    expect edith.open_tab("/").texts(css(".visits li > div")) == ["Tom Mon, Mar 1 · today"]
  })
}

test "a stray click beside a form doesn't throw away what was typed" {
  play(() => {
    tab = volunteer("Tom").0.open_tab("/residents/{resident("Edith").1}")
    tab.click("Log a call on Edith")
    tab.type(note_field, "She had a fall")
    tab.point_at(css("dialog"), -20.0, 20.0)
    tab.pointer_down()
    tab.pointer_up()
    expect tab.count(css("dialog")) == 1
    expect tab.value(note_field) == "She had a fall"

    tab.press("escape")
    expect tab.count(css("dialog")) == 0
  })
}

// ## A form that's open at midnight

// A scene starts at 01:00 there.
fn go_to_two_minutes_to_midnight(grace: TestClient) {
  grace.send(Server.time_zone.set("America/Los_Angeles"))
  wait(23h - 2m)
}

test "a call that's begun before midnight is logged for that day" {
  play(() => {
    Trip { grace, edith_id, tom, priya, .. } = the_trip()
    go_to_two_minutes_to_midnight(grace)
    (hers, his) = (priya.open_tab("/residents/{edith_id}"), tom.open_tab("/rounds"))
    for tab in [copy hers, copy his] { tab.click("Log a call on Edith") }
    hers.type(note_field, "Had tea")
    his.click("There was no answer")

    wait(4m)
    expect his.is_visible("Tuesday, March 2, 2027")
    for tab in [copy hers, his] {
      expect tab.value("Day") == "2027-03-01"
      tab.click("Log it")
    }

    expect grace.open_tab("/residents/{edith_id}").texts(css(".calls li > div")) == [
      "Tom got no answer Mon, Mar 1",
      "Priya visited Mon, Mar 1 · “Had tea”",
      "Tom visited Mon, Mar 1",
    ]
    hers.click("Log a call on Edith")
    expect hers.value("Day") == "2027-03-02"
  })
}

type Opener = door_page | door_card | pledge_row
type Meanwhile = midnight | call_off | pause | choose_a_day
type Meanwhiles = List<Meanwhile> where it.size <= 3

test "whatever happens behind it, a call's form keeps its day until the volunteer changes that" (
  opener: Opener,
  events: Meanwhiles,
) {
  set_time_limit(3m)
  check_form_keeps_day(opener, events)
}

test "a call's form outlasts the card or the row that opened it" {
  (opener, event) =
    each((Opener.door_card, Meanwhile.midnight), (Opener.pledge_row, Meanwhile.call_off))
  check_form_keeps_day(opener, [event])
}

fn check_form_keeps_day(opener: Opener, events: [Meanwhile]) {
  play(() => {
    ((edith, id), (tom, _), grace) = (resident("Edith"), volunteer("Tom"), signed_in("admin"))
    tom.send(visit(id, march(1).plus_days(-30) else panic("it's a day")))  // his last as a regular
    tom.send(Server.pledges.make(id, march(1)))
    calling_off = Server.pledges.call_off(id_on(tom, 1))
    tab = tom.open_tab(if opener is :door_page { "/residents/{id}" } else { "/rounds" })
    tab.click(match opener {
      :door_page => css("main button", text: "Log a call")
      :door_card => css(".door button", text: "Log a call")
      :pledge_row => css(".pledges button", text: "Log a call")
    })

    tab.type(note_field, "Had tea")
    var day = march(1)
    for event in events {
      match event {
        :midnight => wait(24h)
        :call_off => _ = grace.post_call(calling_off)
        :pause => edith.send(Server.residents.pause(id))
        :choose_a_day => {
          day = february(27)
          tab.type("Day", "{day}")
        }
      }

      wait(5s)
      expect tab.value("Day") == "{day}"
    }

    tab.click("Log it")
    saved = copy tom.send(Server.door_calls.at_door(id))[0]
    expect saved.day == day.day_number() and saved.note == "Had tea"
  })
}
