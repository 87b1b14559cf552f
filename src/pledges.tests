import tasks
import server/scenarios { checkpoint, wait }
import ../share/days { date_of }
import ./account { signed_in }
import ./board
import ./doors
import ./helpers {
  Trip, away, date, february, id_on, in_march, knock, march, move, pass_days, remove_latest_call,
  request, resident, rounds, the_trip, visit, volunteer,
}
import ./main { play }
import ./people { invited }
import ./residents
import ./time_away { Dates }

with scenarios

test "only a coordinator asks, and only the volunteer who was asked can answer" {
  play(() => {
    (grace, (edith, id)) = (signed_in("admin"), resident("Edith"))
    ((tom, tom_id), (priya, _)) = (volunteer("Tom"), volunteer("Priya"))
    asking = request(id, tom_id, march(9))
    expect priya.send(asking) fails e and e.kind is :forbidden
    grace.send(asking)
    for other in [grace, priya, edith] {
      expect other.send(Server.pledges.accept(id_on(tom, 9))) fails e
        and e.kind is :not_found | :forbidden
      expect other.send(Server.pledges.back_out(id_on(tom, 9))) fails e
        and e.kind is :not_found | :forbidden
    }

    expect rounds(tom) == ["9 asked"]
    tom.send(Server.pledges.accept(id_on(tom, 9)))
    expect rounds(tom) == ["9 pledged"]
  })
}

test "a pledge isn't a visit, even when its day has passed" {
  play(() => {
    ((_, id), (tom, _), (priya, _)) = (resident("Edith"), volunteer("Tom"), volunteer("Priya"))
    tom.send(Server.pledges.make(id, march(2)))
    pass_days(1)
    expect rounds(tom) == ["2 pledged"]
    pass_days(1)
    door = tom.send(Server.doors.one(id)).door
    expect door.last_seen is none and door.regulars.is_empty()

    priya.send(visit(id, march(2)))
    tom.send(knock(id, march(2)))
    expect rounds(tom) == ["2 missed"]
    tom.send(visit(id, march(2)))
    expect rounds(tom) == ["2 kept"]
  })
}

test "nobody is asked for a day that can't be kept" {
  play(() => {
    (grace, (edith, id), (tom, tom_id)) = (signed_in("admin"), resident("Edith"), volunteer("Tom"))
    tom.send(away(march(5), march(6)))
    expect grace.send(request(id, tom_id, february(28))) fails e
      and e.message == "Nobody was asked. Tom, February 28: That day has already passed."
    expect grace.send(request(id, tom_id, march(6))) fails e
      and e.message == "Nobody was asked. Tom, March 6: They're away that day."
    expect tom.send(Server.pledges.make(id, march(5))) fails e
      and e.message == "You're away that day."
    expect grace.send(request(id, id, march(7))) fails e
      and e.message == "Nobody was asked. Edith, March 7: They're no longer a volunteer."
    edith.send(Server.residents.pause(id))
    expect grace.send(request(id, tom_id, march(7))) fails e
      and e.message == "This resident has paused their visits."
  })
}

test "a request can't be accepted once its day has passed" {
  play(() => {
    ((_, id), (tom, tom_id)) = (resident("Edith"), volunteer("Tom"))
    signed_in("admin").send(request(id, tom_id, march(1)))
    pass_days(1)
    expect tom.send(Server.pledges.accept(id_on(tom, 1))) fails e and e.message.contains("passed")
    expect rounds(tom) == ["1 unanswered"]
  })
}

test "a pledge can be ended on its day, but a missed one stays missed" {
  play(() => {
    ((_, id), (tom, _)) = (resident("Edith"), volunteer("Tom"))
    tom.send(Server.pledges.make(id, march(1)))
    (client, ending, ended) = each(
      (copy tom, Server.pledges.back_out(id_on(tom, 1)), "1 declined"),
      (signed_in("admin"), Server.pledges.call_off(id_on(tom, 1)), "1 called_off"),
    )

    has_passed = each(false, true)
    if has_passed { pass_days(1) }
    reply = client.post_call(ending)
    expect rounds(tom) == [if has_passed { "1 missed" } else { ended }]
    expect reply.contains("That day has already passed.") == has_passed
  })
}

test "pausing calls off requests and pledges, and resuming doesn't bring them back" {
  play(() => {
    ((edith, id), (_, walter), (tom, tom_id)) =
      (resident("Edith"), resident("Walter"), volunteer("Tom"))
    tom.send(Server.pledges.make(id, march(1)))
    signed_in("admin").send(request(id, tom_id, march(8)))
    tom.send(Server.pledges.make(walter, march(9)))
    edith.send(Server.residents.pause(id))
    edith.send(Server.residents.resume(id))
    expect rounds(tom) == ["1 called_off", "8 called_off", "9 pledged"]
    expect tom.send(Server.pledges.accept(id_on(tom, 1))) fails e
      and e.message == "That visit has been called off."
  })
}

test "going away takes back the pledges on those days, and no others" {
  play(() => {
    ((_, id), (tom, _)) = (resident("Edith"), volunteer("Tom"))
    for day in 4..=7 { tom.send(Server.pledges.make(id, march(day))) }
    tom.send(away(march(5), march(6)))
    expect rounds(tom) == ["4 pledged", "5 declined", "6 declined", "7 pledged"]

    trip = copy tom.send(Server.time_away.mine())[0]
    longer = Dates { first: march(5), last: march(7) }
    _ = tom.send(Server.time_away.change(trip.id, calls.Edit.of(trip.dates, longer)))
    expect rounds(tom) == ["4 pledged", "5 declined", "6 declined", "7 declined"]
  })
}

test "changing a trip takes back only the requests and pledges on its days" {
  play(() => {
    ((_, id), (tom, tom_id), (priya, _)) = (resident("Edith"), volunteer("Tom"), volunteer("Priya"))
    tom.send(away(march(8), march(10)))
    for day in [5, 12, 13] { tom.send(Server.pledges.make(id, march(day))) }
    signed_in("admin").send(request(id, tom_id, march(20)))
    priya.send(Server.pledges.make(id, march(12)))

    trip = copy tom.send(Server.time_away.mine())[0]
    longer = Dates { first: march(8), last: march(12) }
    _ = tom.send(Server.time_away.change(trip.id, calls.Edit.of(trip.dates, longer)))
    expect rounds(tom) == ["5 pledged", "12 declined", "13 pledged", "20 asked"]
    expect rounds(priya) == ["12 pledged"]
  })
}

test "when two coordinators ask as the volunteer pledges, there's one pledge" {
  play(() => {
    ((_, id), (tom, tom_id)) = (resident("Edith"), volunteer("Tom"))
    (grace, (hal, _)) = (signed_in("admin"), invited("Hal", :coordinator))
    asking = request(id, tom_id, march(9))
    simulate(only: [], () => {
      _ = tasks.all(
        () => grace.post_call(asking),
        () => hal.post_call(asking),
        () => tom.post_call(Server.pledges.make(id, march(9))),
      )
      expect rounds(tom) == ["9 pledged"]
    })
  })
}

test "when a resident pauses as a volunteer accepts, the pause wins" {
  play(() => {
    ((edith, id), (tom, tom_id)) = (resident("Edith"), volunteer("Tom"))
    signed_in("admin").send(request(id, tom_id, march(9)))
    accepting = Server.pledges.accept(id_on(tom, 9))
    simulate(only: [], () => {
      _ = tasks.all(
        () => tom.post_call(accepting),
        () => edith.post_call(Server.residents.pause(id)),
      )
      expect rounds(tom) == ["9 called_off"]
    })
  })
}

// ## A day on which they've already been

test "nobody is moved to, asked for or pledged for a day on which they've logged a visit there" {
  play(() => {
    Trip { grace, edith_id, tom, tom_id, priya, priya_id, .. } = the_trip()
    tom.send(Server.pledges.make(edith_id, march(3)))
    (since, pledging) = (checkpoint(), Server.pledges.make(edith_id, march(1)))
    asking = Server.pledges.ask(edith_id, in_march(priya_id, [7]) + in_march(tom_id, [1]))
    (client, call, reason) = each(
      (copy grace, move(tom, 3, 1), "They've already logged a visit there that day."),
      (copy tom, move(tom, 3, 1), "You've already logged a visit there that day."),
      (copy tom, copy pledging, "You've already logged a visit there that day."),
      (
        copy grace,
        asking,
        "Nobody was asked. Tom, March 1: They've already logged a visit there that day.",
      ),
    )

    expect client.send(call) fails e and e.message == reason
    wait(20s)
    expect rounds(tom) == ["3 pledged"] and rounds(priya).is_empty()
    expect since.outgoing_calls("MAIL").is_empty()
    forecast = grace.send(Server.board.one(edith_id))
    expect forecast.gaps == [Span { first: march(4).day_number(), last: march(27).day_number() }]
    expect forecast.thin.is_empty()

    tom.send(remove_latest_call(tom, edith_id))
    tom.send(pledging)
    expect rounds(tom) == ["1 pledged", "3 pledged"]
  })
}

test "a yes that comes after the visit was logged makes no new pledge, and undoes no old one" {
  play(() => {
    Trip { grace, edith_id, priya, priya_id, .. } = the_trip()
    grace.send(Server.pledges.ask(edith_id, in_march(priya_id, [1, 7])))
    (accepting, had_pledged) = (Server.pledges.accept(id_on(priya, 1)), each(false, true))
    if had_pledged { priya.send(accepting) }
    priya.send(visit(edith_id, march(1)))

    reply = priya.post_call(accepting)
    expect reply.contains("You've already logged a visit there that day.") != had_pledged
    shown = [march(1).day_number(), march(7).day_number()]
    expect priya.send(Server.pledges.accept_all(edith_id, shown)).size
      == if had_pledged { 0 } else { 1 }
    expect rounds(priya) == ["1 kept", "7 pledged"]

    priya.send(remove_latest_call(priya, edith_id))
    expect rounds(priya)[0] == if had_pledged { "1 pledged" } else { "1 asked" }
  })
}

// ## The words of a refusal

test "a day that's refused for two reasons gives the first: passed, away, visited, already asked" {
  play(() => {
    Trip { grace, edith_id, tom, priya, priya_id, .. } = the_trip()
    for day in [1, 3] { priya.send(Server.pledges.make(edith_id, march(day))) }
    priya.send(visit(edith_id, march(1)))
    expect grace.send(request(edith_id, priya_id, march(1))) fails e
      and e.message
        == "Nobody was asked. Priya, March 1: They've already logged a visit there that day."
    expect grace.send(move(priya, 3, 1)) fails e
      and e.message == "They've already logged a visit there that day."

    tom.send(away(march(1), march(1)))
    pledging = Server.pledges.make(edith_id, march(1))
    expect tom.send(pledging) fails e and e.message == "You're away that day."
    pass_days(1)
    expect tom.send(pledging) fails e and e.message == "That day has already passed."
  })
}

test "a coordinator's own refusals say You, except that a send's day is already theirs" {
  play(() => {
    Trip { grace, edith_id, .. } = the_trip()
    for day in [9, 11] { grace.send(Server.pledges.make(edith_id, march(day))) }
    grace.send(away(march(13), march(13)))
    grace.send(visit(edith_id, march(1)))
    reasons = [
      "Coordinator, March 1: You've already logged a visit there that day.",
      "Coordinator, March 9: They've already been asked for that day, or have pledged it.",
      "Coordinator, March 13: You're away that day.",
    ]

    requests = in_march(grace.send(Server.account.me()).id, [1, 9, 13])
    expect grace.send(Server.pledges.ask(edith_id, requests)) fails e
      and e.message == "Nobody was asked. {reasons.join(" ")}"
    expect grace.send(move(grace, 11, 9)) fails e
      and e.message == "You've already been asked for that day, or have pledged it."
  })
}

test "a pledge or a request can be 365 days ahead, and no more" {
  play(() => {
    Trip { grace, edith_id, priya, sam, sam_id, .. } = the_trip()
    (last, too_late) = (date("2028-02-29"), date("2028-03-01"))
    expect priya.send(Server.pledges.make(edith_id, too_late)) fails e
      and e.message == "Choose a day within a year."
    expect grace.send(request(edith_id, sam_id, too_late)) fails e
      and e.message == "Nobody was asked. Sam, March 1: Choose a day within a year."

    priya.send(Server.pledges.make(edith_id, last))
    grace.send(request(edith_id, sam_id, last))
    expect rounds(priya) == ["29 pledged"] and rounds(sam) == ["29 asked"]
  })
}

// ## Sends of several requests

test "a send that's refused says which requests and why, and asks and mails nobody" {
  play(() => {
    Trip { grace, edith_id, tom_id, priya, priya_id, sam, sam_id, .. } = the_trip()
    priya.send(away(march(15), march(15)))
    sam.send(Server.pledges.make(edith_id, march(2)))
    (requests, message) = each(
      (List<Request>(), "Choose from 1 to 30 days."),
      (
        in_march(sam_id, List.filled_by(29, i => i + 3)) + in_march(priya_id, [1, 2]),
        "Choose from 1 to 30 days.",
      ),
      (
        in_march(priya_id, [7, 11, 7]),
        "Nobody was asked. Priya, March 7: They're listed twice for that day.",
      ),
      (
        in_march(priya_id, [7, 11, 15, 19, 23, 25]),
        "Nobody was asked. Priya, March 15: They're away that day.",
      ),
      (
        in_march(sam_id, [2, 7]) + in_march(tom_id, [11]),
        "Nobody was asked. Sam, March 2: They've already been asked for that day, or have pledged it. Tom, March 11: They're away that day.",
      ),
    )

    since = checkpoint()
    expect grace.send(Server.pledges.ask(edith_id, requests)) fails e and e.message == message
    wait(20s)
    expect since.outgoing_calls("MAIL").is_empty()
    expect rounds(priya).is_empty() and rounds(sam) == ["2 pledged"]
  })
}

test "a coordinator can send 30 requests, and ask two people for one day, but a volunteer can't" {
  play(() => {
    Trip { grace, edith_id, tom, priya, priya_id, sam, sam_id, .. } = the_trip()
    asking = Server.pledges.ask(
      edith_id,
      in_march(priya_id, List.filled_by(29, i => i + 1)) + in_march(sam_id, [7]),
    )
    expect tom.send(asking) fails e and e.kind is :forbidden
    expect rounds(priya).is_empty()
    grace.send(asking)
    expect rounds(priya) == List.filled_by(29, i => "{i + 1} asked") and rounds(sam) == ["7 asked"]
  })
}

test "when two coordinators' sends share a request, one is made whole and the other not at all" {
  play(() => {
    Trip { grace, edith_id, priya, priya_id, .. } = the_trip()
    (hal, _) = invited("Hal", :coordinator)
    simulate(only: [], () => {
      since = checkpoint()
      _ = tasks.all(
        () => grace.post_call(Server.pledges.ask(edith_id, in_march(priya_id, [7, 11]))),
        () => hal.post_call(Server.pledges.ask(edith_id, in_march(priya_id, [9, 11, 13]))),
      )
      asked = rounds(priya)
      expect asked == ["7 asked", "11 asked"] or asked == ["9 asked", "11 asked", "13 asked"]
      wait(20s)
      expect since.outgoing_calls("MAIL").size == 1
    })
  })
}

// ## Yes to all

fn yes_to_all(resident_id: Str, days: [Int]) -> calls.ExportCall<List<Day>> {
  Server.pledges.accept_all(resident_id, days.map(day => march(day).day_number()))
}

test "yes to all pledges no day that has passed, wasn't asked or is someone else's" {
  play(() => {
    Trip { grace, edith, edith_id, priya, priya_id, sam, sam_id, .. } = the_trip()
    grace.send(
      Server.pledges.ask(edith_id, in_march(priya_id, [1, 2, 3]) + in_march(sam_id, [3, 4]))
    )
    priya.send(Server.pledges.make(edith_id, march(2)))
    pass_days(1)
    expect edith.send(yes_to_all(edith_id, [3])) fails e and e.kind is :forbidden
    expect priya.send(yes_to_all(edith_id, [1, 2, 3, 4, 5])).map(day => date_of(day).day)
      == [1, 4, 5]
    expect rounds(priya) == ["1 unanswered", "2 pledged", "3 pledged"]
    expect rounds(sam) == ["3 asked", "4 asked"]
  })
}

test "yes to all accepts a day that was called off and then asked for again" {
  play(() => {
    Trip { grace, edith_id, priya, priya_id, .. } = the_trip()
    grace.send(request(edith_id, priya_id, march(7)))
    grace.send(Server.pledges.call_off(id_on(priya, 7)))
    grace.send(request(edith_id, priya_id, march(7)))
    expect priya.send(yes_to_all(edith_id, [7])).is_empty()
    expect rounds(priya) == ["7 called_off", "7 pledged"]
  })
}

test "when a resident pauses or leaves as a volunteer says yes to all, nothing stays pledged" {
  play(() => {
    Trip { grace, edith, edith_id, priya, priya_id, .. } = the_trip()
    grace.send(Server.pledges.ask(edith_id, in_march(priya_id, [7, 11])))
    (ending, left) = each<(calls.ExportCall<()>, List<Text>)>(
      (Server.residents.pause(edith_id), ["7 called_off", "11 called_off"]),
      (Server.residents.remove(edith_id), []),
    )

    simulate(only: [], () => {
      (refused, _) =
        tasks.all(() => priya.send(yes_to_all(edith_id, [7, 11])), () => edith.post_call(ending))
      expect refused.size is 0 | 2 and rounds(priya) == left
    })
  })
}
