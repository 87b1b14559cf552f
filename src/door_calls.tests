import tasks
import test_tabs { css }
import server/scenarios
import ./account { signed_in }
import ./doors
import ./helpers {
  february, knock, march, pass_days, remove_latest_call, resident, restart, visit, volunteer,
}
import ./main { play }
import ./my_visits
import ./people
import ./residents

with scenarios

test "a call is logged for today or the past 30 days, and only once" {
  play(() => {
    ((_, edith), (tom, _)) = (resident("Edith"), volunteer("Tom"))
    expect tom.send(visit(edith, march(2))) fails e and e.message.contains("hasn't come yet")
    tom.send(visit(edith, march(1)))
    expect tom.send(visit(edith, march(1))) fails e and e.message.contains("already logged")

    pass_days(3)
    tom.send(visit(edith, february(2)))
    expect tom.send(visit(edith, february(1))) fails e and e.message.contains("past 30 days")
  })
}

test "a call is saved once, even if it's sent again after a restart" {
  play(() => {
    ((_, edith), (tom, _)) = (resident("Edith"), volunteer("Tom"))
    same_call = tom.with_header("idempotency-key", "k1")
    same_call.send(visit(edith, march(1)))
    restart()
    same_call.send(visit(edith, march(1)))
    expect tom.send(Server.door_calls.at_door(edith)).size == 1
  })
}

test "once a resident has paused, only earlier calls can be logged" {
  play(() => {
    ((edith, id), (tom, _)) = (resident("Edith"), volunteer("Tom"))
    edith.send(Server.residents.pause(id))
    pass_days(1)
    expect tom.send(visit(id, march(2))) fails e and e.message.contains("had paused")
    tom.send(visit(id, march(1)))
  })
}

test "a note is only shown to its writer and the coordinators" {
  play(() => {
    ((edith, id), (tom, _)) = (resident("Edith"), volunteer("Tom"))
    tom.send(Server.door_calls.log(id, march(1), :visited, "Seemed low"))
    readers = [tom, signed_in("admin"), volunteer("Priya").0, edith]
    notes = readers.map(reader => copy reader.send(Server.door_calls.at_door(id))[0].note)
    expect notes == ["Seemed low", "Seemed low", "", ""]
  })
}

test "a resident isn't given the knocks that they didn't answer" {
  play(() => {
    ((edith, id), (tom, _)) = (resident("Edith"), volunteer("Tom"))
    tom.send(visit(id, february(27)))
    tom.send(knock(id, march(1)))
    expect edith.send(Server.door_calls.at_door(id)).map(call => call.outcome) == [:visited]
  })
}

test "a resident is shown their latest 30 visits, however many knocks came after" {
  play(() => {
    ((edith, id), (tom, _), (priya, _)) = (resident("Edith"), volunteer("Tom"), volunteer("Priya"))
    tom.send(visit(id, february(1)))
    outcome = each(Outcome.no_answer, Outcome.visited)
    for day in 2..=16 {
      call = Server.door_calls.log(id, february(day), outcome, "")
      tom.send(call)
      priya.send(call)
    }

    hers = edith.send(Server.my_visits.get()) else panic("she's on the board")
    expect hers.visits.map(call => Int(days.date_of(call.day).day))
      == if outcome is :visited { List.filled_by(30, at => 16 - at / 2) } else { [1] }
  })
}

test "a resident can't log a call, or list a neighbor's" {
  play(() => {
    ((_, edith), (walter, walter_id)) = (resident("Edith"), resident("Walter"))
    expect walter.send(visit(walter_id, march(1))) fails e and e.kind is :forbidden
    expect walter.send(Server.door_calls.at_door(edith)) fails e and e.kind is :not_found
  })
}

test "while they're a volunteer, only the one who logged a call can remove it" {
  play(() => {
    ((edith, id), (tom, _)) = (resident("Edith"), volunteer("Tom"))
    tom.send(visit(id, march(1)))
    removing = remove_latest_call(tom, id)
    for other in [signed_in("admin"), volunteer("Priya").0, edith] {
      expect other.send(removing) fails e and e.kind is :forbidden
    }

    tom.send(removing)
    expect tom.send(Server.door_calls.at_door(id)).is_empty()
  })
}

// ## A call whose writer has left

test "a coordinator removes a false visit once its writer has left" with test_tabs {
  play(() => {
    ((mei, id), (tom, tom_id), (priya, _)) = (resident("Mei"), volunteer("Tom"), volunteer("Priya"))
    priya.send(visit(id, february(15)))
    tom.send(visit(id, february(28)))
    (grace, page) = (signed_in("admin"), "/residents/{id}")
    removing = remove_latest_call(grace, id)
    expect grace.send(removing) fails e and e.kind is :forbidden
    expect grace.open_tab(page).count(css(".calls button")) == 0

    grace.send(Server.people.set_disabled(tom_id, true))
    expect priya.send(removing) fails e and e.kind is :forbidden
    expect priya.open_tab(page).texts(css(".calls li"))
      == ["Tom visited Sun, Feb 28", "Priya visited Mon, Feb 15 Remove"]

    tab = grace.open_tab(page)
    tab.click("Remove")
    expect tab.is_visible("Remove Tom's call of Sun, Feb 28?")
    expect grace.send(Server.door_calls.at_door(id)).size == 2
    tab.click("Remove it")
    door = grace.send(Server.doors.one(id)).door
    expect door.last_seen == february(15).day_number() and door.is_overdue
    expect mei.open_tab("/").texts(css(".visits li > div")) == ["Priya Mon, Feb 15 · 14 days ago"]
  })
}

test "a call is its writer's alone again once they're back, even from a screen that's behind"
    with test_tabs {
  play(() => {
    ((_, id), (tom, tom_id), grace) = (resident("Mei"), volunteer("Tom"), signed_in("admin"))
    tom.send(visit(id, february(28)))
    grace.send(Server.people.set_role(tom_id, :resident))
    tab = grace.open_tab("/residents/{id}")
    tab.click("Remove")
    tab.set_network(:late_request(2s))
    tab.click("Remove it")
    grace.send(Server.people.set_role(tom_id, :volunteer))
    test_tabs.wait(10s)
    expect tab.has_text(css("body"), "Only the volunteer who logged a call can remove it")

    [call] = tom.send(Server.door_calls.at_door(id)) else panic("his call is still there")
    tom.send(Server.door_calls.remove(call.id))
    expect tom.send(Server.door_calls.at_door(id)).is_empty()
  })
}

test "a coordinator can remove a false visit that lies behind the latest 30 calls" with test_tabs {
  play(() => {
    ((_, id), (tom, tom_id), (priya, _)) = (resident("Mei"), volunteer("Tom"), volunteer("Priya"))
    grace = signed_in("admin")
    for client in [priya, grace] {
      client.send(visit(id, february(1)))
      for day in 3..=17 { client.send(knock(id, february(day))) }
    }

    tom.send(visit(id, february(2)))
    tom.send(knock(id, february(28)))
    tom.send(visit(resident("Edith").1, february(3)))
    grace.send(Server.people.set_disabled(tom_id, true))
    expect priya.open_tab("/residents/{id}").count(css("details")) == 0

    tab = grace.open_tab("/residents/{id}")
    tab.click("Earlier calls by former volunteers")
    expect tab.texts(css(".earlier-calls li > div")) == ["Tom visited Tue, Feb 2"]
    tab.click(css(".earlier-calls button"))
    tab.click("Remove it")
    expect grace.send(Server.doors.one(id)).door.last_seen == february(1).day_number()
    expect tab.count(css("details")) == 0
  })
}

test "when two coordinators remove a call as its writer comes back, at most one succeeds" {
  play(() => {
    ((_, id), (tom, tom_id)) = (resident("Mei"), volunteer("Tom"))
    (grace, (hal, _)) = (signed_in("admin"), people.invited("Hal", :coordinator))
    tom.send(visit(id, february(28)))
    removing = remove_latest_call(tom, id)
    grace.send(Server.people.set_role(tom_id, :resident))
    simulate(only: [], () => {
      (hers, his, seen_once_back) = tasks.all(
        () => grace.post_call(removing),
        () => hal.post_call(removing),
        () => {
          grace.send(Server.people.set_role(tom_id, :volunteer))
          tom.send(Server.door_calls.at_door(id)).size
        },
      )

      left = tom.send(Server.door_calls.at_door(id)).size
      expect left == seen_once_back
      expect left == 1 - [hers, his].count(reply => reply.status() < 300)
    })
  })
}
