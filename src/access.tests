import calls { Edit, Seen }
import server/access_test { Customer }
import server/request_search
import server/scenarios { TestClient, anonymous }
import server/two_worlds
import ./account { joined, signed_in }
import ./helpers {
  away, details_of, february, id_on, march, remove_latest_call, request, volunteer,
}
import ./main { play }
import ./people { invited }
import ./residents
import ./door_calls
import ./pledges
import ./time_zone
import ./time_away

// This fails if a resident can see or change what's another's, or if anyone can use what's only for
// a higher role. It finds each export by itself.
test "each route keeps users apart" with scenarios {
  set_time_limit(5m)
  access_test.run(play, set_up_users, [
    :shared("/_calls/account/join"),
    :shared("/_calls/reset/*"),
  ])
}

test "no generated request breaks a rule or makes the server fail" (seed: request_search.Seed)
    with scenarios {
  set_time_limit(10m)
  request_search.run(play, seed, set_up_for_search)
}

// ## Secrets
// Each of these plays a scene twice, changing only a secret, and fails if any route then sends an
// outsider something different.

test "a resident can't tell whether a neighbor is visited, or even on the board" with scenarios {
  set_time_limit(5m)
  two_worlds.run(play, worlds => {
    ((edith, id), (walter, _), (tom, _)) =
      (invited("Edith"), helpers.resident("Walter"), volunteer("Tom"))
    _ = worlds.secretly(owner: tom, outsiders: [walter, anonymous()], () => {
      edith.send(Server.residents.ask_for_visits(details_of("Edith")))
      tom.send(Server.pledges.make(id, march(5)))
      tom.post_call(helpers.visit(id, march(1)))
    })

    change = Edit.of(details_of("Edith"), details_of("Edie"))
    _ = walter.post_call(Server.residents.change_details(id, change))
  })
}

test "only a coordinator can tell when a volunteer is away, or what they noted" with scenarios {
  set_time_limit(5m)
  two_worlds.run(play, worlds => {
    ((edith, id), (tom, _), (priya, _)) =
      (helpers.resident("Edith"), volunteer("Tom"), volunteer("Priya"))
    _ = worlds.secretly_either(
      owner: tom,
      outsiders: [edith, priya, anonymous()],
      () => {
        tom.send(away(march(3), march(20)))
        tom.post_call(Server.door_calls.log(id, march(1), :visited, "Seemed low"))
      },
      () => {
        tom.send(away(march(25), march(26)))
        tom.post_call(Server.door_calls.log(id, march(1), :visited, "In good spirits"))
      },
    )
  })
}

// The scene above has a trip in both of its worlds, so it would miss a count of trips.
test "only a coordinator can tell whether a volunteer is away at all" with scenarios {
  set_time_limit(5m)
  two_worlds.run(play, worlds => {
    ((edith, id), (tom, _), (priya, _)) =
      (helpers.resident("Edith"), volunteer("Tom"), volunteer("Priya"))
    tom.send(helpers.visit(id, march(1)))
    _ = worlds.secretly(owner: tom, outsiders: [edith, priya, anonymous()], () => {
      tom.post_call(away(march(1), march(20)))
    })
  })
}

test "neither a resident nor her stand-in can tell that cover is thin" with scenarios {
  set_time_limit(5m)
  two_worlds.run(play, worlds => {
    ((edith, id), (tom, _), (priya, _)) =
      (helpers.resident("Edith"), volunteer("Tom"), volunteer("Priya"))
    priya.send(Server.pledges.make(id, march(1)))
    for visitor in [copy tom, copy priya] { visitor.send(helpers.visit(id, march(1))) }
    _ = worlds.secretly(owner: tom, outsiders: [edith, priya, anonymous()], () => {
      tom.post_call(away(march(4), march(27)))
    })
  })
}

// The search knows Edith's password and would sign in as her, so the scene tries that route itself.
test "only a coordinator can tell that a resident's account is disabled, or who paused for them"
    with scenarios {
  set_time_limit(5m)
  two_worlds.run(play, except: ["POST /_calls/account/sign_in"], worlds => {
    ((edith, id), (walter, _), (tom, _)) =
      (helpers.resident("Edith"), helpers.resident("Walter"), volunteer("Tom"))
    (grace, pausing) = (signed_in("admin"), Server.residents.pause(id))
    _ = worlds.secretly_either(
      owner: grace,
      outsiders: [tom, walter, anonymous()],
      () => edith.post_call(pausing),
      () => {
        grace.send(Server.people.set_disabled(id, true))
        grace.post_call(pausing)
      },
    )

    for attempt in [pausing, Server.residents.resume(id)] { _ = tom.post_call(attempt) }
    _ = tom.post_call(Server.account.sign_in("edith@example.com", "a-wrong-guess"))
  })
}

test "only a coordinator can tell what someone's email address is" with scenarios {
  set_time_limit(5m)
  two_worlds.run(play, worlds => {
    (admin, (bo, _)) = (signed_in("admin"), invited("bo"))
    _ = worlds.secretly_either(
      owner: admin,
      outsiders: [bo, anonymous()],
      () => admin.post_call(Server.people.invite("Ann", "ann@example.com", :resident)),
      () => admin.post_call(Server.people.invite("Ann", "amy@example.com", :resident)),
    )
  })
}

// What a volunteer may use comes after `except`, so that a route that's added later is refused too.
const only_for_coordinators = """
  /_calls/* except /_calls/session /_calls/sign_out /_calls/account/* /_calls/reset/*
  /_calls/my_visits/* /_calls/doors/* /_calls/time_away/* /_calls/plans/*
  /_calls/door_calls/at_door /_calls/door_calls/log /_calls/door_calls/remove
  /_calls/pledges/make /_calls/pledges/accept /_calls/pledges/accept_all /_calls/pledges/back_out
  /_calls/pledges/move /_calls/residents/ask_for_visits
  """

// This is called for each of two users, on one server. If the test can't make an export work, it
// prints a line to add here, and a release waits for that.
fn set_up_users(name: Str) -> Customer {
  (user, id) = helpers.resident(name)
  (visitor, admin) = (busy_volunteer(name, id), signed_in("admin"))
  admin.send(Server.time_zone.set("Europe/London"))

  signed_out = joined("old-{name}")
  expect signed_out.post("/_calls/sign_out", "").status() == 204
  (leaver, leaver_id) = invited("left-{name}", :coordinator)
  visitor.send(Server.time_away.remove(Seen.of(visitor.send(Server.time_away.mine())[1])))
  _ = user.send(Server.residents.change_details(id, Edit.of(details_of(name), details_of(name, 3))))
  Customer {
    people: [user],
    staff: [copy admin, copy visitor],  // They may see every user's data.
    staff_only: [
      "/_calls/people/*", "/_calls/residents/add", "/_calls/board/*", "/_calls/time_zone/*",
      "/_calls/doors/*", "/_calls/plans/*", "/_calls/pledges/*", "/_calls/time_away/*",
      "/_calls/door_calls/log", "/_calls/door_calls/remove",
      "/_calls/door_calls/by_former_volunteers",
    ],
    refused: [(signed_out, "/_calls/account/me"), (visitor, only_for_coordinators)],
    leavers: [(leaver, admin.new_call(Server.people.set_disabled(leaver_id, true)))],
  }
}

// The search needs an example of an answer, which the access test makes up for itself.
fn set_up_for_search(name: Str) -> Customer {
  (customer, admin) = (set_up_users(name), signed_in("admin"))
  customer.people[0].send(Server.account.offer_to_volunteer())
  offer = admin.send(Server.people.list()).first_where(it => it.has_offered) else panic("no offer")
  admin.send(Server.people.answer_offer(Seen.of(offer), is_approved: false))
  customer
}

// A volunteer who has done one of everything, so that the tests have working requests to copy.
fn busy_volunteer(name: Str, resident_id: Str) -> TestClient {
  (visitor, visitor_id) = volunteer("visitor-{name}")

  // A visit can only be logged once. The first is removed, so that the test can have a resident try
  // a request that would otherwise work.
  visitor.send(Server.door_calls.log(resident_id, march(1), :visited, "Had tea with {name}"))
  visitor.send(remove_latest_call(visitor, resident_id))
  visitor.send(Server.door_calls.log(resident_id, february(28), :visited, "Had tea with {name}"))

  for day in [2, 3] { visitor.send(Server.pledges.make(resident_id, march(day))) }
  visitor.send(Server.pledges.back_out(id_on(visitor, 2)))
  for day in [4, 5, 6] {
    signed_in("admin").send(request(resident_id, visitor_id, march(day)))
  }

  _ = visitor.send(Server.pledges.accept_all(resident_id, [march(5).day_number()]))
  visitor.send(Server.pledges.accept(id_on(visitor, 6)))

  for first in [10, 20] { visitor.send(away(march(first), march(first + 8))) }
  trips = visitor.send(Server.time_away.mine())
  _ = visitor.send(Server.time_away.change(trips[0].id, Edit.of(trips[0].dates, trips[1].dates)))
  visitor
}
