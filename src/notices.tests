import server/scenarios { checkpoint, last_as_reply, set_peer, wait }
import ./account { signed_in }
import ./helpers { march, resident, visit, volunteer }
import ./main { play }
import ./plans
import ./pledges
import ./residents
import ./time_zone

with scenarios

// The one mail that these steps bring Tom, or "" if there's none.
fn mail_to_tom(steps: fn()) -> Text {
  since = checkpoint()
  steps()
  wait(20s)
  sent = since.outgoing_calls("MAIL tom@example.com")
  expect sent.size <= 1
  if sent.is_empty() { "" } else { last_as_reply(sent).body }
}

test "a volunteer is mailed a request, which doesn't name the resident" {
  play(() => {
    ((_, id), (_, tom_id), grace) = (resident("Edith"), volunteer("Tom"), signed_in("admin"))
    text = mail_to_tom(() => grace.send(Server.pledges.ask(id, tom_id, march(9))))
    expect text.contains("could visit a neighbor on Tuesday, March 9.")
    expect text.contains("https://app.example/rounds") and not text.contains("Edith")
  })
}

test "a volunteer is told when a pledge is called off, however that comes about" {
  play(() => {
    ((edith, id), (tom, _), grace) = (resident("Edith"), volunteer("Tom"), signed_in("admin"))
    tom.send(Server.pledges.make(id, march(1)))
    pledge_id = copy tom.send(Server.plans.mine())[0].id
    text = mail_to_tom(() => match each("pause", "leave", "call off") {
      "pause" => edith.send(Server.residents.pause(id))
      "leave" => edith.send(Server.residents.remove(id))
      else => grace.send(Server.pledges.call_off(pledge_id))
    })

    expect text.starts_with("You're no longer needed for a visit on Monday, March 1.")
  })
}

test "a pause sends no mail about a visit that has just been made" {
  play(() => {
    ((edith, id), (tom, _)) = (resident("Edith"), volunteer("Tom"))
    tom.send(Server.pledges.make(id, march(1)))
    tom.send(visit(id, march(1)))
    expect mail_to_tom(() => edith.send(Server.residents.pause(id))) == ""
  })
}

test "a volunteer is told of a pause if a new zone brings back the day that they pledged" {
  play(() => {
    ((edith, id), (tom, _), grace) = (resident("Edith"), volunteer("Tom"), signed_in("admin"))
    tom.send(Server.pledges.make(id, march(1)))
    helpers.pass_days(1)
    expect mail_to_tom(() => edith.send(Server.residents.pause(id))) == ""
    text = mail_to_tom(() => grace.send(Server.time_zone.set("Pacific/Honolulu")))
    expect text.starts_with("You're no longer needed for a visit on Monday, March 1.")
  })
}

// ## Mail that's held up

// The kinds of mail that Tom gets, once a relay that was down during these steps is back.
fn late_mail_to_tom(steps: fn()) -> List<Kind> {
  set_peer("smtp", :down, optional: true)
  steps()
  wait(5s)
  since = checkpoint()
  set_peer("smtp", :ok)
  wait(2m)
  since.outgoing_calls("MAIL tom@example.com").map(sent => {
    Kind.all.first_where(kind => sent.body.starts_with(kind.opening)) else panic("not a notice")
  })
}

test "a request that's held up isn't sent once the resident has paused" {
  play(() => {
    ((edith, id), (_, tom_id), grace) = (resident("Edith"), volunteer("Tom"), signed_in("admin"))
    sent = late_mail_to_tom(() => {
      grace.send(Server.pledges.ask(id, tom_id, march(9)))
      edith.send(Server.residents.pause(id))
    })

    expect sent == [:called_off]
  })
}

test "a calling off that's held up isn't sent once that same visit is on again" {
  play(() => {
    ((edith, id), (_, walter), (tom, _)) = (resident("Edith"), resident("Walter"), volunteer("Tom"))
    tom.send(Server.pledges.make(id, march(9)))
    door = each(copy id, walter)
    sent = late_mail_to_tom(() => {
      edith.send(Server.residents.pause(id))
      edith.send(Server.residents.resume(id))
      tom.send(Server.pledges.make(door, march(9)))
    })

    expect sent.has(:called_off) == (door != id)
  })
}
