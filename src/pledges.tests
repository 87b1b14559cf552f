import tasks
import server/scenarios { TestClient }
import ./account { signed_in }
import ./doors
import ./helpers { away, february, march, pass_days, resident, visit, volunteer }
import ./main { play }
import ./people { invited }
import ./plans { Standing }
import ./residents
import ./time_away { Dates }
import ./door_calls

with scenarios

fn standings(client: TestClient) -> List<Standing> {
  client.send(Server.plans.mine()).map(plan => plan.standing)
}

fn first_id(client: TestClient) -> Text { copy client.send(Server.plans.mine())[0].id }

test "only a coordinator asks, and only the volunteer who was asked can answer" {
  play(() => {
    (grace, (edith, id)) = (signed_in("admin"), resident("Edith"))
    ((tom, tom_id), (priya, _)) = (volunteer("Tom"), volunteer("Priya"))
    asking = Server.pledges.ask(id, tom_id, march(9))
    expect priya.send(asking) fails e and e.kind is :forbidden
    grace.send(asking)
    for other in [grace, priya, edith] {
      expect other.send(Server.pledges.accept(first_id(tom))) fails e
        and e.kind is :not_found | :forbidden
      expect other.send(Server.pledges.back_out(first_id(tom))) fails e
        and e.kind is :not_found | :forbidden
    }

    expect standings(tom) == [:asked]
    tom.send(Server.pledges.accept(first_id(tom)))
    expect standings(tom) == [:pledged]
  })
}

test "a pledge isn't a visit, even when its day has passed" {
  play(() => {
    ((_, id), (tom, _), (priya, _)) = (resident("Edith"), volunteer("Tom"), volunteer("Priya"))
    tom.send(Server.pledges.make(id, march(2)))
    pass_days(1)
    expect standings(tom) == [:pledged]
    pass_days(1)
    door = tom.send(Server.doors.one(id)).door
    expect door.last_seen is none and door.regulars.is_empty()

    priya.send(visit(id, march(2)))
    tom.send(Server.door_calls.log(id, march(2), :no_answer, ""))
    expect standings(tom) == [:missed]
    tom.send(visit(id, march(2)))
    expect standings(tom) == [:kept]
  })
}

test "nobody is asked for a day that can't be kept" {
  play(() => {
    (grace, (edith, id), (tom, tom_id)) = (signed_in("admin"), resident("Edith"), volunteer("Tom"))
    tom.send(away(march(5), march(6)))
    expect grace.send(Server.pledges.ask(id, tom_id, february(28))) fails e
      and e.message == "That day has already passed."
    expect grace.send(Server.pledges.ask(id, tom_id, march(6))) fails e
      and e.message == "They're away that day."
    expect tom.send(Server.pledges.make(id, march(5))) fails e
      and e.message == "You're away that day."
    expect grace.send(Server.pledges.ask(id, id, march(7))) fails e
      and e.message == "They're no longer a volunteer."
    edith.send(Server.residents.pause(id))
    expect grace.send(Server.pledges.ask(id, tom_id, march(7))) fails e
      and e.message == "This resident has paused their visits."
  })
}

test "a request can't be accepted once its day has passed" {
  play(() => {
    ((_, id), (tom, tom_id)) = (resident("Edith"), volunteer("Tom"))
    signed_in("admin").send(Server.pledges.ask(id, tom_id, march(1)))
    pass_days(1)
    expect tom.send(Server.pledges.accept(first_id(tom))) fails e and e.message.contains("passed")
    expect standings(tom) == [:unanswered]
  })
}

test "a pledge can be ended on its day, but a missed one stays missed" {
  play(() => {
    ((_, id), (tom, _)) = (resident("Edith"), volunteer("Tom"))
    tom.send(Server.pledges.make(id, march(1)))
    (client, ending, ended) = each(
      (copy tom, Server.pledges.back_out(first_id(tom)), Standing.declined),
      (signed_in("admin"), Server.pledges.call_off(first_id(tom)), Standing.called_off),
    )

    has_passed = each(false, true)
    if has_passed { pass_days(1) }
    reply = client.post_call(ending)
    expect standings(tom) == [if has_passed { :missed } else { ended }]
    expect reply.contains("That day has already passed.") == has_passed
  })
}

test "pausing calls off what's planned, and resuming doesn't bring it back" {
  play(() => {
    ((edith, id), (_, walter), (tom, tom_id)) =
      (resident("Edith"), resident("Walter"), volunteer("Tom"))
    tom.send(Server.pledges.make(id, march(1)))
    signed_in("admin").send(Server.pledges.ask(id, tom_id, march(8)))
    tom.send(Server.pledges.make(walter, march(9)))
    edith.send(Server.residents.pause(id))
    edith.send(Server.residents.resume(id))
    expect standings(tom) == [:called_off, :called_off, :pledged]
    expect tom.send(Server.pledges.accept(first_id(tom))) fails e
      and e.message == "That visit has been called off."
  })
}

test "going away takes back the pledges on those days, and no others" {
  play(() => {
    ((_, id), (tom, _)) = (resident("Edith"), volunteer("Tom"))
    for day in 4..=7 { tom.send(Server.pledges.make(id, march(day))) }
    tom.send(away(march(5), march(6)))
    expect standings(tom) == [:pledged, :declined, :declined, :pledged]

    trip = copy tom.send(Server.time_away.mine())[0]
    longer = Dates { first: march(5), last: march(7) }
    _ = tom.send(Server.time_away.change(trip.id, calls.Edit.of(trip.dates, longer)))
    expect standings(tom) == [:pledged, :declined, :declined, :declined]
  })
}

test "changing a trip takes back only the requests and pledges on its days" {
  play(() => {
    ((_, id), (tom, tom_id), (priya, _)) = (resident("Edith"), volunteer("Tom"), volunteer("Priya"))
    tom.send(away(march(8), march(10)))
    for day in [5, 12, 13] { tom.send(Server.pledges.make(id, march(day))) }
    signed_in("admin").send(Server.pledges.ask(id, tom_id, march(20)))
    priya.send(Server.pledges.make(id, march(12)))

    trip = copy tom.send(Server.time_away.mine())[0]
    longer = Dates { first: march(8), last: march(12) }
    _ = tom.send(Server.time_away.change(trip.id, calls.Edit.of(trip.dates, longer)))
    expect standings(tom) == [:pledged, :declined, :pledged, :asked]
    expect standings(priya) == [:pledged]
  })
}

test "when two coordinators ask as the volunteer pledges, there's one pledge" {
  play(() => {
    ((_, id), (tom, tom_id)) = (resident("Edith"), volunteer("Tom"))
    (grace, (hal, _)) = (signed_in("admin"), invited("Hal", :coordinator))
    asking = Server.pledges.ask(id, tom_id, march(9))
    simulate(only: [], () => {
      _ = tasks.all(
        () => grace.post_call(asking),
        () => hal.post_call(asking),
        () => tom.post_call(Server.pledges.make(id, march(9))),
      )
      expect standings(tom) == [:pledged]
    })
  })
}

test "when a resident pauses as a volunteer accepts, the pause wins" {
  play(() => {
    ((edith, id), (tom, tom_id)) = (resident("Edith"), volunteer("Tom"))
    signed_in("admin").send(Server.pledges.ask(id, tom_id, march(9)))
    accepting = Server.pledges.accept(first_id(tom))
    simulate(only: [], () => {
      _ = tasks.all(
        () => tom.post_call(accepting),
        () => edith.post_call(Server.residents.pause(id)),
      )
      expect standings(tom) == [:called_off]
    })
  })
}
