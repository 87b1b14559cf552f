import tasks
import test_tabs { css, open_tab }
import server/scenarios { TestClient, becomes_true, checkpoint, wait }
import ./account { join_by_form, joined, signed_in }
import ./door_calls
import ./doors
import ./helpers {
  details_of, february, knock, march, pass_days, resident, restart, rounds, visit, volunteer,
}
import ./main { play }
import ./my_visits
import ./people { invited }
import ./pledges

with scenarios

test "someone joins and asks for visits, at an interval that makes sense" with test_tabs {
  play(() => {
    tab = open_tab("/")
    join_by_form(tab, "Edith")
    tab.type("Address", "4 Mill Lane")
    tab.type("Days between visits", "0")
    tab.click("Ask for visits")
    expect tab.is_visible("Choose from 1 to 30 days.")
    tab.type("Days between visits", "5")
    tab.click("Ask for visits")
    expect tab.is_visible("You're happy to go 5 days between visits.")
  })
}

test "asking again from another device doesn't replace what was saved" {
  play(() => {
    edith = joined("Edith")
    asking = Server.residents.ask_for_visits(details_of("Edith"))
    edith.send(asking)
    expect edith.send(asking) fails e and e.message == "You've already asked for visits."
  })
}

test "a resident changes their interval, pauses, resumes and leaves" with test_tabs {
  play(() => {
    (edith, _) = resident("Edith")
    tab = edith.open_tab("/")
    tab.click("Pause visits")
    tab.click("Change details")
    tab.type("Days between visits", "1")
    tab.click("Save")
    expect tab.is_visible("You're happy to go 1 day between visits.")
    expect edith.send(Server.my_visits.get())?.is_paused == true

    tab.click("Resume visits")
    expect edith.send(Server.my_visits.get())?.is_paused == false

    tab.click("Leave the board")
    tab.click("Delete")
    expect tab.is_visible("Would you like a neighbor to look in?")
  })
}

test "nobody else can change, pause or resume the visits of a resident who can sign in" {
  play(() => {
    (_, edith_id) = resident("Edith")
    change = Edit.of(details_of("Edith"), details_of("Edith", interval: 30))
    for other in [signed_in("admin"), volunteer("Tom").0, resident("Walter").0] {
      expect other.send(Server.residents.change_details(edith_id, change)) fails e
        and e.kind is :forbidden | :not_found
      expect other.send(Server.residents.pause(edith_id)) fails e
        and e.kind is :forbidden | :not_found
      expect other.send(Server.residents.resume(edith_id)) fails e
        and e.kind is :forbidden | :not_found
    }
  })
}

test "a coordinator speaks for a resident who has no account, and a volunteer doesn't" {
  play(() => {
    (grace, (tom, _)) = (signed_in("admin"), volunteer("Tom"))
    id = grace.send(Server.residents.add(details_of("Walter")))
    grace.send(Server.residents.pause(id))
    expect tom.send(Server.residents.resume(id)) fails e and e.kind is :forbidden
    expect tom.send(Server.residents.remove(id)) fails e and e.kind is :forbidden
    grace.send(Server.residents.remove(id))
    expect grace.send(Server.residents.resume(id)) fails e and e.kind is :not_found
  })
}

test "a form that's out of date doesn't undo a newer interval" {
  play(() => {
    (edith, id) = resident("Edith")
    first = details_of("Edith")
    _ = edith.send(Server.residents.change_details(id, Edit.of(first, details_of("Edith", 3))))
    expect edith.send(
      Server.residents.change_details(id, Edit.of(first, details_of("Edie")))
    ) fails e and e.code == "changed_elsewhere"
  })
}

test "a resident who becomes a volunteer can still pause their own visits" with test_tabs {
  play(() => {
    (edith, id) = resident("Edith")
    signed_in("admin").send(Server.people.set_role(id, :volunteer))
    tab = edith.open_tab("/")
    tab.click("My door")
    tab.click("Pause visits")
    expect edith.send(Server.my_visits.get())?.is_paused == true
  })
}

test "a coordinator adds a resident, pauses their visits, and takes them off" with test_tabs {
  play(() => {
    tab = signed_in("admin").open_tab("/residents")
    tab.click("Add a resident")
    tab.type(test_tabs.role(:field, "Name"), "Walter")
    tab.type(test_tabs.role(:field, "Address"), "9 Elm Row")
    tab.click("Add")
    tab.click("Pause visits")
    expect tab.is_visible("Walter has paused their visits. Please don't call for now.")
    tab.click("Take off the board")
    tab.click("Delete")
    expect tab.is_visible("Nobody has asked for visits yet.")
  })
}

test "a resident who leaves and comes back has no old calls" {
  play(() => {
    ((edith, id), (tom, _)) = (resident("Edith"), volunteer("Tom"))
    tom.send(visit(id, march(1)))
    edith.send(Server.residents.remove(id))
    edith.send(Server.residents.ask_for_visits(details_of("Edith")))
    expect tom.send(Server.door_calls.at_door(id)).is_empty()
  })
}

// ## A resident whose account is disabled

test "coordinators pause and resume for a disabled resident, but change nothing else"
    with test_tabs {
  play(() => {
    ((_, id), (tom, _)) = (resident("Edith"), volunteer("Tom"))
    (grace, (hal, _)) = (signed_in("admin"), invited("Hal", :coordinator))
    tom.send(knock(id, february(28)))
    tom.send(Server.pledges.make(id, march(3)))
    grace.send(Server.people.set_disabled(id, true))
    expect tom.send(Server.residents.pause(id)) fails e and e.kind is :forbidden
    change = Edit.of(details_of("Edith"), details_of("Edith", interval: 30))
    expect grace.send(Server.residents.change_details(id, change)) fails e and e.kind is :forbidden

    (tab, since) = (grace.open_tab("/residents/{id}"), checkpoint())
    expect not tab.is_visible("Change details")
    tab.click("Pause visits")
    wait(20s)
    expect rounds(tom) == ["3 called_off"]
    [mail] = since.outgoing_calls("MAIL tom@example.com") else panic("Tom gets one mail")
    expect mail.body.starts_with("You're no longer needed for a visit on Wednesday, March 3.")
    tab.visit("/board")
    expect tab.is_visible("There are no gaps ahead.")
    expect not tab.is_visible("Worth checking on today")

    hal.open_tab("/residents/{id}").click("Resume visits")
    expect not tom.send(Server.doors.one(id)).door.is_paused
    expect rounds(tom) == ["3 called_off"]
  })
}

test "a disabled resident's own pause stands, and the board says that they can't sign in"
    with test_tabs {
  play(() => {
    ((walter, id), (tom, _), grace) = (resident("Walter"), volunteer("Tom"), signed_in("admin"))
    walter.send(Server.residents.pause(id))
    tab = grace.open_tab("/board")
    grace.send(Server.people.set_disabled(id, true))
    expect becomes_true(5s, () => {
      tab.texts(css(".worrying :is(a, .badges)")) == ["Walter", "Paused, and can't sign in"]
    })

    his = tom.open_tab("/residents/{id}")
    expect his.texts(css(".badges")) == ["Paused"] and not his.screen().contains("disabled")
    expect not grace.open_tab("/residents/{id}").is_visible("Resume visits")

    resuming = Server.residents.resume(id)
    expect grace.send(resuming) fails e and e.kind is :forbidden
    grace.send(Server.residents.pause(id))
    expect grace.send(resuming) fails e and e.kind is :forbidden
    restart()
    expect grace.send(resuming) fails e and e.kind is :forbidden

    grace.send(Server.people.set_disabled(id, false))
    tab.reload()
    expect not tab.is_visible("Worth checking on today")
    expect tom.send(Server.doors.one(id)).door.is_paused
    signed_in("Walter").send(resuming)
    expect not tom.send(Server.doors.one(id)).door.is_paused
  })
}

test "once enabled, a resident is told who paused their visits, and alone decides again"
    with test_tabs {
  play(() => {
    ((_, id), grace) = (resident("Edith"), signed_in("admin"))
    grace.send(Server.people.set_disabled(id, true))
    grace.send(Server.residents.pause(id))
    grace.send(Server.people.set_disabled(id, false))
    expect grace.send(Server.residents.resume(id)) fails e and e.kind is :forbidden
    expect not grace.open_tab("/residents/{id}").is_visible("Resume visits")

    tab = signed_in("Edith").open_tab("/")
    expect tab.texts(css(".alert")) == [
      "A coordinator paused your visits. Volunteers are asked not to call until you resume them.",
    ]
    tab.click("Resume visits")
    tab.click("Pause visits")
    expect tab.texts(css(".alert"))
      == ["Your visits are paused. Volunteers are asked not to call until you resume them."]

    grace.send(Server.people.set_disabled(id, true))
    expect grace.send(Server.residents.resume(id)) fails e and e.kind is :forbidden
  })
}

test "a resident who pauses on top of a coordinator's pause makes it their own" {
  play(() => {
    ((_, id), grace) = (resident("Edith"), signed_in("admin"))
    grace.send(Server.people.set_disabled(id, true))
    grace.send(Server.residents.pause(id))
    grace.send(Server.people.set_disabled(id, false))
    pass_days(1)
    signed_in("Edith").send(Server.residents.pause(id))
    grace.send(Server.people.set_disabled(id, true))
    expect is_refused(grace, Server.residents.resume(id))
  })
}

test "a resident's pause stands if it's accepted as a coordinator disables, pauses and resumes" {
  play(() => {
    ((edith, id), grace) = (resident("Edith"), signed_in("admin"))
    simulate(only: [], () => {
      (hers, _) = tasks.all(
        () => edith.post_call(Server.residents.pause(id)),
        () => {
          grace.send(Server.people.set_disabled(id, true))
          grace.send(Server.residents.pause(id))
          grace.post_call(Server.residents.resume(id))
        },
      )

      expect grace.send(Server.doors.one(id)).door.is_paused == (hers.status() < 300)
    })
  })
}

type Who = edith | grace | tom
type Step = pause(Who) | resume(Who) | disable_or_enable | promote_or_demote | pass_a_day | restart
type Steps = List<Step> where it.size <= 12

test "whatever is done to an account, each pause is decided by whom the rules say" (steps: Steps)
    with test_tabs {
  set_time_limit(5m)
  play(() => {
    ((_, id), (tom, _), grace) = (resident("Edith"), volunteer("Tom"), signed_in("admin"))
    var is_disabled = false, is_promoted = false, paused_by: Who? = none

    // These last steps show whose pause it is, whatever the drawn ones have left.
    probes: List<Step> = [:resume(:grace), :disable_or_enable, :resume(:grace), :pause(:grace)]
    for step in steps + probes {
      match step {
        :pause(:edith) | :resume(:edith) if is_disabled => {}
        :pause(:edith) => {
          signed_in("Edith").send(Server.residents.pause(id))
          paused_by = :edith
        }
        :resume(:edith) => {
          signed_in("Edith").send(Server.residents.resume(id))
          paused_by = none
        }
        :pause(:grace) => {
          expect is_refused(grace, Server.residents.pause(id)) == not is_disabled
          if is_disabled and paused_by is none { paused_by = :grace }
        }
        :resume(:grace) => {
          may_resume = is_disabled and paused_by != :edith
          expect is_refused(grace, Server.residents.resume(id)) == not may_resume
          if may_resume { paused_by = none }
        }
        :pause(:tom) => expect is_refused(tom, Server.residents.pause(id))
        :resume(:tom) => expect is_refused(tom, Server.residents.resume(id))
        :disable_or_enable => {
          is_disabled = not is_disabled
          grace.send(Server.people.set_disabled(id, is_disabled))
        }
        :promote_or_demote => {
          is_promoted = not is_promoted
          grace.send(Server.people.set_role(id, if is_promoted { :coordinator } else { :resident }))
        }
        :pass_a_day => pass_days(1)
        :restart => restart()
      }

      expect tom.send(Server.doors.one(id)).door.is_paused == (paused_by is not none)
    }

    is_listed = grace.open_tab("/board").is_visible("Paused, and can't sign in")
    expect is_listed == (is_disabled and paused_by == :edith)
  })
}

fn is_refused(client: TestClient, call: calls.ExportCall<()>) -> Bool {
  client.send(call) catch e {
    expect e.kind is :forbidden
    return true
  }

  false
}
