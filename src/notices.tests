import tasks
import server/scenarios {
  Checkpoint, PeerResponse, checkpoint, kill, main_host, set_peer, start, stored_rows, wait,
}
import ./account { signed_in }
import ./helpers {
  Trip, away, details_of, find_id, id_on, in_march, knock, march, move, pass_days, request,
  resident, restart, the_trip, visit, volunteer,
}
import ./main { play }
import ./people
import ./plans
import ./pledges
import ./residents
import ./time_zone

with scenarios

// What each mail to someone says, apart from the link that it has to end with.
fn texts_to(name: Str, since: Checkpoint) -> List<Text> {
  since.outgoing_calls("MAIL {name}@example.com").map(sent => {
    (text, link) = sent.body.replace("\r", "").cut_text("\n\nYour rounds have the rest: ")
    expect link?.trim() == "https://app.example/rounds"
    Text(text)
  })
}

fn subjects_to(name: Str, since: Checkpoint) -> List<Text> {
  since.outgoing_calls("MAIL {name}@example.com").map(sent => sent.header("subject"))
}

fn request_for(dates: [Str]) -> Text {
  opening = "A coordinator asks if you could visit a neighbor on"
  if dates is [only] { "{opening} {only}." } else { "{opening} these days:\n\n{dates.join("\n")}" }
}

fn calling_off(date: Str) -> Text { "You're no longer needed for a visit on {date}." }

fn move_from(old_date: Str, new_date: Str) -> Text {
  "A coordinator has moved your visit from {old_date} to {new_date}. The new day only counts as pledged once you say yes."
}

test "a volunteer is mailed a request, which doesn't name the resident" {
  play(() => {
    ((_, id), (_, tom_id), grace) = (resident("Edith"), volunteer("Tom"), signed_in("admin"))
    since = checkpoint()
    grace.send(request(id, tom_id, march(9)))
    wait(20s)
    expect texts_to("tom", since) == [request_for(["Tuesday, March 9"])]
  })
}

test "each volunteer gets one mail for a send, with their own days in order" {
  play(() => {
    Trip { grace, edith_id, priya_id, sam_id, .. } = the_trip()
    since = checkpoint()
    requests =
      in_march(priya_id, [11, 7]) + in_march(sam_id, [19, 23, 25]) + in_march(priya_id, [15])
    grace.send(Server.pledges.ask(edith_id, requests))
    wait(20s)
    expect since.outgoing_calls("MAIL").size == 2
    expect not since.outgoing_calls("MAIL").any(sent => sent.body.contains("Edith"))
    expect texts_to("priya", since)
      == [request_for(["Sunday, March 7", "Thursday, March 11", "Monday, March 15"])]
    expect texts_to("sam", since)
      == [request_for(["Friday, March 19", "Tuesday, March 23", "Thursday, March 25"])]
  })
}

test "a volunteer is told when a pledge is called off, however that comes about" {
  play(() => {
    ((edith, id), (tom, _), grace) = (resident("Edith"), volunteer("Tom"), signed_in("admin"))
    tom.send(Server.pledges.make(id, march(1)))
    since = checkpoint()
    match each("pause", "leave", "call off") {
      "pause" => edith.send(Server.residents.pause(id))
      "leave" => edith.send(Server.residents.remove(id))
      else => grace.send(Server.pledges.call_off(id_on(tom, 1)))
    }

    wait(20s)
    expect texts_to("tom", since) == [calling_off("Monday, March 1")]
  })
}

test "a coordinator's move mails that volunteer both days, and doesn't name the resident" {
  play(() => {
    Trip { grace, edith_id, priya, priya_id, sam_id, .. } = the_trip()
    grace.send(
      Server.pledges.ask(edith_id, in_march(priya_id, [7, 11, 15]) + in_march(sam_id, [19, 23, 25]))
    )
    if each(false, true) { priya.send(Server.pledges.accept(id_on(priya, 11))) }
    wait(20s)
    since = checkpoint()
    grace.send(move(priya, 11, 10))
    wait(20s)
    sent = since.outgoing_calls("MAIL")
    expect sent.size == 1 and not sent[0].body.contains("Edith")
    expect texts_to("priya", since) == [move_from("Thursday, March 11", "Wednesday, March 10")]
    expect subjects_to("priya", since) == ["A visit has been moved"]
  })
}

test "moving your own visit mails nobody" {
  play(() => {
    Trip { grace, edith_id, priya, .. } = the_trip()
    (visitor, since) = (each(priya, grace), checkpoint())
    visitor.send(Server.pledges.make(edith_id, march(11)))
    visitor.send(move(visitor, 11, 12))
    wait(20s)
    expect since.outgoing_calls("MAIL").is_empty()
  })
}

type Account = enabled | disabled | missing

test "whoever ends a resident's visits, each volunteer who was expected gets one mail" {
  play(() => {
    ((tom, _), (priya, priya_id), grace) =
      (volunteer("Tom"), volunteer("Priya"), signed_in("admin"))
    (is_herself, account, is_pause) = each(
      (true, Account.enabled, true),
      (true, Account.enabled, false),
      (false, Account.enabled, false),
      (false, Account.disabled, true),
      (false, Account.disabled, false),
      (false, Account.missing, true),
      (false, Account.missing, false),
    )

    id = if account is :missing {
      grace.send(Server.residents.add(details_of("Edith")))
    } else {
      resident("Edith").1
    }

    if account is :disabled { grace.send(Server.people.set_disabled(id, true)) }
    tom.send(Server.pledges.make(id, march(3)))
    grace.send(request(id, priya_id, march(6)))
    priya.send(Server.pledges.make(resident("Walter").1, march(7)))
    wait(20s)

    (ender, since) = (if is_herself { signed_in("Edith") } else { grace }, checkpoint())
    ender.send(if is_pause { Server.residents.pause(id) } else { Server.residents.remove(id) })
    wait(20s)
    expect texts_to("tom", since) == [calling_off("Wednesday, March 3")]
    expect texts_to("priya", since) == [calling_off("Saturday, March 6")]
  })
}

test "a pause sends no mail about a visit that has just been made" {
  play(() => {
    ((edith, id), (tom, _)) = (resident("Edith"), volunteer("Tom"))
    tom.send(Server.pledges.make(id, march(1)))
    tom.send(visit(id, march(1)))
    since = checkpoint()
    edith.send(Server.residents.pause(id))
    wait(20s)
    expect texts_to("tom", since).is_empty()
  })
}

test "a volunteer is told of a pause if a new zone brings back the day that they pledged" {
  play(() => {
    ((edith, id), (tom, _), grace) = (resident("Edith"), volunteer("Tom"), signed_in("admin"))
    tom.send(Server.pledges.make(id, march(1)))
    pass_days(1)
    since = checkpoint()
    edith.send(Server.residents.pause(id))
    wait(20s)
    expect texts_to("tom", since).is_empty()
    grace.send(Server.time_zone.set("Pacific/Honolulu"))
    wait(20s)
    expect texts_to("tom", since) == [calling_off("Monday, March 1")]
  })
}

// ## Mail that's held up

// The mail that someone gets, once a relay that was down during these steps is back.
fn late_texts_to(name: Str, within: Duration = 2m, steps: fn()) -> List<Text> {
  set_peer("smtp", :down, optional: true)
  steps()
  wait(5s)
  since = checkpoint()
  set_peer("smtp", :ok)
  wait(within)
  texts_to(name, since)
}

test "a send that's held up lists only the days that are still asked and haven't passed" {
  play(() => {
    ((_, id), (tom, tom_id), grace) = (resident("Edith"), volunteer("Tom"), signed_in("admin"))
    sent = late_texts_to("tom", () => {
      grace.send(Server.pledges.ask(id, in_march(tom_id, [1, 7, 11, 13, 14, 15])))
      grace.send(Server.pledges.call_off(id_on(tom, 11)))
      tom.send(Server.pledges.accept(id_on(tom, 13)))
      tom.send(Server.pledges.back_out(id_on(tom, 14)))
      pass_days(1)
    })

    expect sent.sorted()
      == [request_for(["Sunday, March 7", "Monday, March 15"]), calling_off("Thursday, March 11")]
  })
}

test "a send that's held up until one day is left reads as a request for that day" {
  play(() => {
    (Trip { grace, edith_id, priya, priya_id, .. }, since) = (the_trip(), checkpoint())
    sent = late_texts_to("priya", () => {
      grace.send(Server.pledges.ask(edith_id, in_march(priya_id, [7, 11])))
      priya.send(Server.pledges.accept(id_on(priya, 7)))
    })

    expect sent == ["A coordinator asks if you could visit a neighbor on Thursday, March 11."]
    expect subjects_to("priya", since) == ["Could you visit a neighbor?"]
  })
}

test "mail that's held up isn't sent to a volunteer who has since been disabled" {
  play(() => {
    (Trip { grace, edith, edith_id, priya, priya_id, sam, .. }, since) = (the_trip(), checkpoint())
    for visitor in [priya, sam] { visitor.send(Server.pledges.make(edith_id, march(9))) }
    sent = late_texts_to("sam", () => {
      edith.send(Server.residents.pause(edith_id))
      grace.send(Server.people.set_disabled(priya_id, true))
    })

    expect sent == [ninth_is_off] and texts_to("priya", since).is_empty()
  })
}

// Day 20885 is Monday, March 8.
test "a notice that an earlier version queued is still sent for its day" {
  (queued, text) = each(
    (`{"kind": "asked", "volunteer_id": "tom", "day": 20885}`, request_for(["Monday, March 8"])),
    (`{"kind": "called_off", "volunteer_id": "tom", "day": 20885}`, calling_off("Monday, March 8")),
  )

  notice = json.decode<SavedNotice>(queued).to_notice()
  expect notice.letter_at(State {}, march(1).start_of_day())?.text == text
  expect notice.letter_at(State {}, march(9).start_of_day()) is none
}

test "each kind of notice is read and saved in the form that earlier versions used" {
  (fields, news) = each<(Str, News)>(
    (`"kind": "asked", "day": 3`, :asked([3])),
    (`"kind": "asked", "day": 3, "more_days": [9, 5]`, :asked([3, 9, 5])),
    (`"kind": "called_off", "day": 3`, :called_off(3)),
    (`"kind": "moved", "day": 3, "moved_from": 5`, :moved(from: 5, to: 3)),
  )

  saved =
    json.decode<SavedNotice>("\{" + fields + `, "resident_id": "edith", "volunteer_id": "tom"}`)
  notice = Notice { resident_id: "edith", volunteer_id: "tom", news }
  expect saved.to_notice() == notice and notice.to_saved() == saved
}

test "a request that's held up isn't sent once the resident has paused" {
  play(() => {
    ((edith, id), (_, tom_id), grace) = (resident("Edith"), volunteer("Tom"), signed_in("admin"))
    sent = late_texts_to("tom", () => {
      grace.send(request(id, tom_id, march(9)))
      edith.send(Server.residents.pause(id))
    })

    expect sent == [calling_off("Tuesday, March 9")]
  })
}

test "a calling off that's held up isn't sent once that same visit is on again" {
  play(() => {
    ((edith, id), (_, walter), (tom, _)) = (resident("Edith"), resident("Walter"), volunteer("Tom"))
    tom.send(Server.pledges.make(id, march(9)))
    door = each(copy id, walter)
    sent = late_texts_to("tom", () => {
      edith.send(Server.residents.pause(id))
      edith.send(Server.residents.resume(id))
      tom.send(Server.pledges.make(door, march(9)))
    })

    expect sent == if door == id { [] } else { ["{ninth_is_off} {ninth_has_another}"] }
  })
}

test "a move that's held up leaves out a day that has passed, and isn't sent if both have" {
  play(() => {
    ((_, id), (tom, tom_id), grace) = (resident("Edith"), volunteer("Tom"), signed_in("admin"))
    grace.send(request(id, tom_id, march(11)))
    wait(20s)
    (new_day, sent_on, text) = each(
      (12, 11, some(move_from("Thursday, March 11", "Friday, March 12"))),
      (12, 12, some(request_for(["Friday, March 12"]))),
      (12, 13, none),
      (10, 11, some(calling_off("Thursday, March 11"))),
    )

    pass_days(9)
    sent = late_texts_to("tom", () => {
      grace.send(move(tom, 11, new_day))
      pass_days(sent_on - 10)
    })

    expect sent.size <= 1 and sent.first() == text
  })
}

test "a move that's held up leaves out a day of which it's no longer true" {
  play(() => {
    ((_, id), (tom, tom_id), grace) = (resident("Edith"), volunteer("Tom"), signed_in("admin"))
    grace.send(request(id, tom_id, march(11)))
    wait(20s)
    next = each("accept", "move on", "move back", "pledge the old day")
    sent = late_texts_to("tom", () => {
      grace.send(move(tom, 11, 12))
      match next {
        "accept" => tom.send(Server.pledges.accept(id_on(tom, 12)))
        "move on" => grace.send(move(tom, 12, 13))
        "move back" => grace.send(move(tom, 12, 11))
        else => tom.send(Server.pledges.make(id, march(11)))
      }
    })

    expected: List<Text> = match next {
      "accept" => [move_from("Thursday, March 11", "Friday, March 12")]
      "move on" => [
        move_from("Friday, March 12", "Saturday, March 13"),
        calling_off("Thursday, March 11"),
      ]
      "move back" => [move_from("Friday, March 12", "Thursday, March 11")]
      else => [request_for(["Friday, March 12"])]
    }

    expect sent.sorted() == expected
  })
}

type Step = ask | pledge | back_out | call_off | pause_and_resume | go_away | pass_a_day
type Steps = List<Step> where it.size <= 5

test "mail that's held up agrees with the volunteer's rounds when it's sent" (steps: Steps) {
  set_time_limit(3m)
  play(() => {
    ((edith, id), (tom, tom_id), grace) = (resident("Edith"), volunteer("Tom"), signed_in("admin"))
    sent = late_texts_to("tom", () => {
      grace.send(request(id, tom_id, march(2)))
      for step in steps {
        latest = id_on(tom, 2)
        match step {
          :ask => _ = grace.post_call(request(id, tom_id, march(2)))
          :pledge => _ = tom.post_call(Server.pledges.make(id, march(2)))
          :back_out => _ = tom.post_call(Server.pledges.back_out(latest))
          :call_off => _ = grace.post_call(Server.pledges.call_off(latest))
          :pause_and_resume => {
            edith.send(Server.residents.pause(id))
            edith.send(Server.residents.resume(id))
          }
          :go_away => _ = tom.post_call(away(march(2), march(3)))
          :pass_a_day => pass_days(1)
        }
      }
    })

    standings = tom.send(Server.plans.mine()).map(row => row.standing)
    is_expected = standings.any(standing => standing is :asked | :pledged)
    is_to_come = steps.count(step => step is :pass_a_day) <= 1
    (is_wanted, is_off) = (request_for(["Tuesday, March 2"]), calling_off("Tuesday, March 2"))
    expect sent.all(text => text == is_wanted or text == is_off)
    expect sent.has(is_wanted) == standings.has(:asked)
    expect sent.has(is_off) == (standings.has(:called_off) and is_to_come and not is_expected)
  })
}

type Soon = Int where 1 <= it <= 3
type Shift = by_grace(Soon) | by_tom(Soon) | accept | pass_a_day
type Shifts = List<Shift> where it.size <= 5

test "after any moves, one visit is listed, and mail that was held up agrees with it" (
  shifts: Shifts,
) {
  set_time_limit(3m)
  play(() => {
    ((_, id), (tom, tom_id), grace) = (resident("Edith"), volunteer("Tom"), signed_in("admin"))
    sent = late_texts_to("tom", () => {
      grace.send(request(id, tom_id, march(2)))
      for shift in shifts {
        shown = copy tom.send(Server.plans.mine())[0].id
        match shift {
          :by_grace(day) => _ = grace.post_call(Server.pledges.move(shown, march(day)))
          :by_tom(day) => _ = tom.post_call(Server.pledges.move(shown, march(day)))
          :accept => _ = tom.post_call(Server.pledges.accept(shown))
          :pass_a_day => pass_days(1)
        }
      }
    })

    [row] = tom.send(Server.plans.mine()) else panic("it isn't listed once")
    expect row.standing is not :declined | :called_off
    today = 1 + shifts.count(shift => shift is :pass_a_day)
    for day in 1..=3 {
      (date, is_its_day) = (long_date(march(day).day_number()), row.day == march(day).day_number())
      is_wanted =
        sent.any(text => text.contains("neighbor on {date}") or text.contains("to {date}"))
      is_dropped =
        sent.any(text => text.contains("visit on {date}") or text.contains("from {date}"))
      if is_wanted { expect is_its_day and day >= today }
      if is_dropped { expect not is_its_day and day >= today }
      if is_its_day and row.standing is :asked { expect is_wanted }
    }
  })
}

// ## Another visit on the same day

const ninth_is_off = "You're no longer needed for a visit on Tuesday, March 9."
const ninth_has_another = "You still have another visit or request on Tuesday, March 9."

test "a mail that ends one of a day's two visits says that the other stands, and names neither" {
  play(() => {
    (Trip { grace, edith, edith_id, priya, .. }, (_, walter)) = (the_trip(), resident("Walter"))
    priya.send(Server.pledges.make(edith_id, march(9)))
    id = id_on(priya, 9)
    priya.send(Server.pledges.make(walter, march(9)))
    (client, change, news) = each(
      (copy edith, Server.residents.remove(edith_id), Text(ninth_is_off)),
      (copy edith, Server.residents.pause(edith_id), Text(ninth_is_off)),
      (copy grace, Server.pledges.call_off(id), Text(ninth_is_off)),
      (
        copy grace,
        Server.pledges.move(id, march(10)),
        move_from("Tuesday, March 9", "Wednesday, March 10"),
      ),
    )

    since = checkpoint()
    client.send(change)
    wait(20s)
    expect texts_to("priya", since) == ["{news} {ninth_has_another}"]
    [sent] = since.outgoing_calls("MAIL") else panic("someone else was mailed")
    expect not sent.contains("Edith") and not sent.contains("Walter")
  })
}

test "a request counts as another visit, but not one on another day or by someone else" {
  play(() => {
    Trip { grace, edith, edith_id, priya, priya_id, sam, .. } = the_trip()
    (_, walter) = resident("Walter")
    priya.send(Server.pledges.make(edith_id, march(9)))
    (client, other, has_another) = each(
      (grace, request(walter, priya_id, march(9)), true),
      (priya, Server.pledges.make(walter, march(10)), false),
      (sam, Server.pledges.make(walter, march(9)), false),
    )

    client.send(other)
    wait(20s)
    since = checkpoint()
    edith.send(Server.residents.pause(edith_id))
    wait(20s)
    expect texts_to("priya", since)
      == [if has_another { "{ninth_is_off} {ninth_has_another}" } else { Text(ninth_is_off) }]
  })
}

test "a visit that has been logged by the time of the mail isn't still to be made" {
  play(() => {
    (Trip { edith, edith_id, priya, sam, .. }, (_, walter)) = (the_trip(), resident("Walter"))
    for door in [copy edith_id, copy walter] { priya.send(Server.pledges.make(door, march(1))) }
    (client, call, has_another) = each(
      (copy priya, visit(walter, march(1)), false),
      (copy priya, knock(walter, march(1)), true),
      (copy priya, visit(edith_id, march(1)), true),
      (sam, visit(walter, march(1)), true),
    )

    sent = late_texts_to("priya", () => {
      edith.send(Server.residents.pause(edith_id))
      client.send(call)
    })

    expect sent.map(text => text.contains("You still have another")) == [has_another]
  })
}

test "when both of a day's visits are called off while the relay is down, neither stands" {
  play(() => {
    (Trip { edith, edith_id, priya, .. }, (walter, walter_id)) = (the_trip(), resident("Walter"))
    for door in [copy edith_id, copy walter_id] { priya.send(Server.pledges.make(door, march(9))) }
    sent = late_texts_to("priya", () => {
      edith.send(Server.residents.pause(edith_id))
      walter.send(Server.residents.pause(walter_id))
    })

    expect sent == [ninth_is_off, ninth_is_off]
  })
}

test "a visit that's moved and then called off while the relay is down frees each day by itself" {
  play(() => {
    (Trip { grace, edith_id, priya, .. }, (_, walter)) = (the_trip(), resident("Walter"))
    priya.send(Server.pledges.make(edith_id, march(9)))
    (moving, since) = (move(priya, 9, 10), checkpoint())
    priya.send(Server.pledges.make(walter, march(9)))
    sent = late_texts_to("priya", () => {
      grace.send(moving)
      grace.send(Server.pledges.call_off(id_on(priya, 10)))
    })

    expect sent.sorted()
      == ["{ninth_is_off} {ninth_has_another}", calling_off("Wednesday, March 10")]
    expect subjects_to("priya", since)
      == ["A visit has been called off", "A visit has been called off"]
  })
}

type Door = Int where 0 <= it <= 1

type Turn =
  | ask(Door, Soon)
  | call_off(Door, Soon)
  | move(Door, Soon, Soon)
  | back_out(Door, Soon)
  | visit(Door)
  | pause(Door)
  | leave(Door)
  | pass_a_day

type Turns = List<Turn> where it.size <= 6

test "a mail frees a day outright only if the volunteer's rounds have nothing left to do on it" (
  turns: Turns,
) {
  set_time_limit(3m)
  play(() => {
    (doors, (tom, tom_id), grace) =
      ([resident("Edith"), resident("Walter")], volunteer("Tom"), signed_in("admin"))
    for (_, id) in doors {
      for day in [1, 2] { tom.send(Server.pledges.make(id, march(day))) }
    }

    var today = 1
    sent = late_texts_to("tom", () => {
      for turn in turns {
        (client, call) = match turn {
          :ask(door, day) => (copy grace, request(doors[door].1, tom_id, march(day)))
          :call_off(door, day) =>
            (copy grace, Server.pledges.call_off(find_id(tom, day, doors[door].1) else continue))
          :move(door, day, to) => (
            copy grace,
            Server.pledges.move(find_id(tom, day, doors[door].1) else continue, march(to)),
          )
          :back_out(door, day) =>
            (copy tom, Server.pledges.back_out(find_id(tom, day, doors[door].1) else continue))
          :visit(door) => (copy tom, visit(doors[door].1, march(today)))
          :pause(door) => (copy doors[door].0, Server.residents.pause(doors[door].1))
          :leave(door) => (copy doors[door].0, Server.residents.remove(doors[door].1))
          :pass_a_day => {
            pass_days(1)
            today += 1
            continue
          }
        }

        expect client.post_call(call).status() < 500
      }
    })

    to_do = tom.send(Server.plans.mine()).filter(row => row.standing is :asked | :pledged)
    for text in sent {
      for day in march(1).day_number()..=march(3).day_number() {
        date = long_date(day)
        is_freed = text.contains("visit on {date}") or text.contains("from {date}")
        expect text.contains("You still have another visit or request on {date}.")
          == (is_freed and to_do.any(row => row.day == day))
      }
    }
  })
}

// ## Long outages

test "a calling off or a move is sent however late the relay is back, unless its day has passed" {
  play(() => {
    Trip { grace, edith, edith_id, priya, .. } = the_trip()
    priya.send(Server.pledges.make(edith_id, march(20)))
    (pausing, moving) = (Server.residents.pause(edith_id), move(priya, 20, 18))
    is_off: List<Text> = [calling_off("Saturday, March 20")]
    is_moved: List<Text> = [move_from("Saturday, March 20", "Thursday, March 18")]
    (client, change, outage, has_restart, expected) = each(
      (copy edith, copy pausing, 70h, false, copy is_off),
      (copy edith, copy pausing, 74h, false, copy is_off),
      (copy edith, copy pausing, 240h, true, is_off),
      (edith, pausing, 480h, false, List<Text>()),
      (grace, moving, 80h, false, is_moved),
    )

    sent = late_texts_to("priya", within: 1h, () => {
      client.send(change)
      wait(outage / 2)
      if has_restart { restart() }
      wait(outage / 2)
    })

    expect sent == expected
  })
}

type Fault = down | stalled | busy
type Length = Int where 2 <= it <= 120
data Spell { fault: Fault, days: Length, ends_in_restart: Bool }
type Outage = List<Spell> where 1 <= it.size <= 3
type DaysLeft = Int where -1 <= it <= 1

table response_in(fault: Fault) -> PeerResponse {
  :down    => :down
  :stalled => :stall
  :busy    => :status(451)
}

test "after any outage, each kind of mail goes once if its day is still to come" (
  kind: Kind,
  outage: Outage,
  days_left: DaysLeft,
) {
  set_time_limit(3m)
  play(() => {
    ((_, id), (tom, tom_id), grace) = (resident("Edith"), volunteer("Tom"), signed_in("admin"))
    day = march(1).day_number() + outage.sum(spell => spell.days) + days_left
    if kind is not :asked { tom.send(Server.pledges.make(id, date_of(day))) }
    pledge_id = tom.send(Server.plans.mine()).first()?.id else ""
    sent = late_texts_to("tom", within: 1h, () => {
      grace.send(match kind {
        :asked => request(id, tom_id, date_of(day))
        :called_off => Server.pledges.call_off(pledge_id)
        :moved => Server.pledges.move(pledge_id, date_of(day - 1))
      })

      for spell in outage {
        set_peer("smtp", response_in(spell.fault), optional: true)
        wait(24h * spell.days)
        if spell.ends_in_restart { restart() }
      }
    })

    expect sent.size == if days_left >= 0 { 1 } else { 0 }
    expect sent.all(text => text.contains(long_date(day)))
  })
}

test "mail that the relay rejects holds up nobody else's, and ends with its day" {
  play(() => {
    Trip { grace, edith, edith_id, priya, sam_id, .. } = the_trip()
    for day in 1..=20 { priya.send(Server.pledges.make(edith_id, march(day))) }
    (_, walter) = resident("Walter")
    set_peer("smtp", :status(550))
    edith.send(Server.residents.pause(edith_id))
    wait(each(5s, 1h))
    set_peer("smtp", :ok)
    since = checkpoint()
    grace.send(request(walter, sam_id, march(9)))
    wait(20s)
    expect texts_to("sam", since).size == 1

    set_peer("smtp", :status(550))
    grace.send(request(walter, sam_id, march(20)))
    wait(20s)
    expect not stored_rows("kit_jobs").is_empty()
    wait(480h)
    expect stored_rows("kit_jobs").is_empty()
  })
}

test "mail that an earlier version gave up is sent after the next start" {
  play(() => {
    Trip { edith, edith_id, priya, .. } = the_trip()
    priya.send(Server.pledges.make(edith_id, march(9)))
    sent = late_texts_to("priya", () => {
      edith.send(Server.residents.pause(edith_id))
      kill()
      main_host().run_function(() => give_up_all())
      start([])
    })

    expect sent == [ninth_is_off]
  })
}

fn give_up_all() {
  with saved_state.Store = database.open(state.store_options) {
    _ = tasks.within(1m, () => {
      Notices {}.run_calls(database, :one_peer, _ => fail jobs.give_up(error.other("too late")))
    })

    expect database.jobs().count_given_up(Notices {}) == 1
  }
}
