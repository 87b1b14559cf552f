// These tests break each rule in `State.rules` on purpose. The mutations never do, so nothing else
// would notice if a rule were weakened or removed.

const today: Day = 100

fn resident(id: Str, has_account: Bool = true, paused_on: Day? = none) -> Private<Resident> {
  details = Details { name: "Someone", address: "Here" }
  Private(id, Resident { details, has_account, since: 0, paused_on })
}

fn call_on_edith(volunteer_id: Str, day: Day) -> Private<Call> {
  Private("edith", Call { day, volunteer_id, outcome: :visited, note: "" })
}

fn pledge(day: Day, status: Status = :pledged, to: Str = "edith") -> Pledge {
  Pledge { resident_id: to, volunteer_id: "tom", day, status }
}

fn trip(volunteer_id: Str, first: Day, last: Day) -> Private<Absence> {
  Private(volunteer_id, Absence { span: Span { first, last } })
}

// Edith has an account, and Tom has visited her. Walter has none, and has been paused since day 95.
// Sam visited Edith too, and stopped volunteering on day 80.
fn sample_state() -> State {
  var sample = State {}
  sample.profiles.insert("tom", profile(:active))
  sample.profiles.insert("sam", profile(:ended(80)))
  sample.residents.insert("edith", resident("edith"))
  sample.residents.insert("walter", resident("walter", has_account: false, paused_on: 95))
  sample.calls.insert("old", call_on_edith("tom", 90))
  sample.calls.insert("sam's", call_on_edith("sam", 70))
  sample.pledges.insert("old", pledge(105))
  sample.pledges.insert("missed", pledge(94, to: "walter"))
  sample.time_away.insert("old", trip("tom", 110, 120))
  sample
}

// Returns whether the rules let this user make this edit to the sample.
fn is_allowed(user_id: Str, role: Role, make_edit: fn(edit State)) -> Bool {
  before = sample_state()
  var after = copy before
  var tx = saved_state.fake_tx(user_id, days.date_of(today).start_of_day(), role.rank)
  make_edit(edit after)
  saved_state.run_rules(before, after, edit tx)
  tx.broken_rule is none
}

fn remove_walter(edit db: State) {
  db.residents.remove("walter")
  db.pledges.remove("missed")
}

fn profile(service: Service) -> Profile {
  Profile { contact: Contact { name: "Someone" }, service }
}

test "only a coordinator makes a volunteer, or changes another's profile" {
  expect is_allowed("ann", :resident, db => db.profiles.put("ann", profile(:not_begun)))
  expect not is_allowed("ann", :resident, db => db.profiles.put("ann", profile(:active)))
  expect not is_allowed("tom", :volunteer, db => db.profiles.put("ann", profile(:not_begun)))
  expect is_allowed("grace", :coordinator, db => db.profiles.put("ann", profile(:active)))
}

test "a volunteer who stops is recorded as gone from that day" {
  service = each(
    Service.not_begun,
    Service.ended(today - 1),
    Service.ended(today),
    Service.ended(today + 1),
  )
  has_stopped = is_allowed("grace", :coordinator, db => {
    db.profiles.put("tom", profile(service))
    db.pledges.put("old", pledge(105, :declined))
  })

  expect has_stopped == (service == :ended(today))
  expect not is_allowed("grace", :coordinator, db => db.profiles.put("sam", profile(service)))
  expect is_allowed("grace", :coordinator, db => db.profiles.put("sam", profile(:active)))
}

test "only a volunteer is asked or pledged" {
  expect not is_allowed("grace", :coordinator, db => db.profiles.put("tom", profile(:ended(today))))
  expect not is_allowed("grace", :coordinator, db => db.profiles.remove("tom"))
  request = Pledge { ..pledge(101, :asked), volunteer_id: each("sam", "edith") }
  expect not is_allowed("grace", :coordinator, db => db.pledges.put("new", request))
}

test "someone who is disabled or made a resident stops being a volunteer" {
  (role, is_disabled) = (each(Role.resident, Role.volunteer), each(false, true))
  var tx = saved_state.fake_tx("grace", days.date_of(today).start_of_day(), Role.coordinator.rank)
  id = copy members.add_account(edit tx, "tom", members.no_password(), database).id
  members.set_role(edit tx, id, role.rank, members.allowed_by_app(), database)
  if is_disabled {
    members.disable(edit tx, id, members.allowed_by_app(), database)
  }

  var db = State {}
  db.profiles.insert(id, profile(:active))
  saved_state.run_rules(db, db, edit tx)
  expect (tx.broken_rule is none) == (role is :volunteer and not is_disabled)
}

test "nobody overrides a resident's wishes" {
  paused = resident("edith", has_account: each(true, false), paused_on: today)
  (user_id, role) =
    each(("edith", Role.resident), ("tom", Role.volunteer), ("hal", Role.coordinator))
  is_paused = is_allowed(user_id, role, db => {
    db.residents.put("edith", paused)
    db.pledges.remove("old")
  })

  expect is_paused == (user_id == "edith")

  resumed = resident("walter", has_account: false)
  expect is_allowed("grace", :coordinator, db => db.residents.put("walter", resumed))
  expect not is_allowed("tom", :volunteer, db => db.residents.put("walter", resumed))
  expect not is_allowed("tom", :volunteer, db => remove_walter(edit db))
}

const active = Resident {
  details: Details { name: "Ann", address: "Here" },
  has_account: true,
  since: 0,
}

// This is also how a pause reads if it was saved before anyone recorded whose it was.
const own_pause = Resident { ..active, paused_on: today }
const coordinators_pause = Resident { ..own_pause, is_paused_by_coordinator: true }

// Returns whether the rules let someone else make this change to the row of an account's holder.
fn may_rewrite(role: Role, is_disabled: Bool, was: Resident, now: Resident) -> Bool {
  var tx = saved_state.fake_tx("grace", days.date_of(today).start_of_day(), role.rank)
  id = copy members.add_account(edit tx, "ann", members.no_password(), database).id
  if is_disabled {
    members.disable(edit tx, id, members.allowed_by_app(), database)
  }

  var before = State {}, after = State {}
  before.residents.insert(id, Private(id, was))
  after.residents.insert(id, Private(id, now))
  saved_state.run_rules(before, after, edit tx)
  tx.broken_rule is none
}

test "while an account is disabled, a coordinator may pause and end that pause, and no more" {
  (role, is_disabled) = (each(Role.volunteer, Role.coordinator), each(false, true))
  may_pause = role is :coordinator and is_disabled
  expect may_rewrite(role, is_disabled, active, coordinators_pause) == may_pause
  expect may_rewrite(role, is_disabled, coordinators_pause, active) == may_pause

  changed = each(
    Resident { ..active, details: Details { ..active.details, interval: 30 } },
    Resident { ..active, since: 1 },
    Resident { ..active, has_account: false },
  )
  expect not may_rewrite(role, is_disabled, active, changed)
}

test "a resident's own pause is ended by nobody else" {
  (was, now) = each((own_pause, active), (own_pause, coordinators_pause), (active, own_pause))
  expect not may_rewrite(:coordinator, is_disabled: true, was: was, now: now)

  paused = each(own_pause, coordinators_pause)
  is_paused = is_allowed("ann", :resident, db => db.residents.put("ann", Private("ann", paused)))
  expect is_paused == (paused == own_pause)
}

test "a volunteer logs only their own calls, for days that have come" {
  expect is_allowed("tom", :volunteer, db => db.calls.put("new", call_on_edith("tom", today)))
  expect not is_allowed("tom", :resident, db => db.calls.put("new", call_on_edith("tom", today)))
  expect not is_allowed("grace", :coordinator, db => db.calls.put("new", call_on_edith("tom", 99)))
  expect not is_allowed("tom", :volunteer, db => db.calls.put("new", call_on_edith("tom", 101)))
}

test "only its writer removes a call, unless they or its resident have left" {
  expect is_allowed("tom", :volunteer, db => db.calls.remove("old"))
  expect not is_allowed("grace", :coordinator, db => db.calls.remove("old"))
  expect not is_allowed("priya", :volunteer, db => db.calls.put("old", call_on_edith("priya", 90)))

  expect is_allowed("grace", :coordinator, db => db.calls.remove("sam's"))
  expect not is_allowed("priya", :volunteer, db => db.calls.remove("sam's"))
  expect not is_allowed("hal", :coordinator, db => db.calls.put("sam's", call_on_edith("hal", 70)))
}

test "no call is logged for a day after a pause began" {
  (day, outcome) = (each(94, 95, 96, today), each(Outcome.visited, Outcome.no_answer))
  call = Private("walter", Call { day, volunteer_id: "tom", outcome, note: "" })
  expect is_allowed("tom", :volunteer, db => db.calls.put("new", call)) == (day <= 95)
}

test "nobody is their own visitor" {
  expect not is_allowed("edith", :volunteer, db => db.calls.put("new", call_on_edith("edith", 99)))
  (to, status) = (each("edith", "tom"), each(Status.asked, Status.pledged))
  is_saved = is_allowed("tom", :coordinator, db => {
    db.residents.put("tom", resident("tom"))
    db.pledges.put("new", pledge(101, status, to))
  })

  expect is_saved == (to == "edith")
}

test "a pause begins on the day that it's made, and that day doesn't move" {
  day = each(today - 1, today, today + 1)
  paused = resident("ann", paused_on: day)
  expect is_allowed("ann", :resident, db => db.residents.put("ann", paused)) == (day == today)
  moved = resident("walter", has_account: false, paused_on: day)
  expect not is_allowed("grace", :coordinator, db => db.residents.put("walter", moved))
}

test "a resident owns their row" {
  expect is_allowed("ann", :resident, db => db.residents.put("ann", resident("ann")))
  expect not is_allowed("ann", :resident, db => db.residents.put("ann", resident("bo")))
}

test "a resident's calls and pledges go when they leave the board" {
  (removes_call, removes_pledge) = (each(true, false), each(true, false))
  has_left = is_allowed("edith", :resident, db => {
    db.residents.remove("edith")
    db.pledges.put("old", pledge(105, :called_off))
    db.calls.remove("sam's")
    if removes_call { db.calls.remove("old") }
    if removes_pledge { db.pledges.remove("old") }
  })

  expect has_left == (removes_call and removes_pledge)
  stray = pledge(101, :declined, to: "nobody")
  expect not is_allowed("tom", :volunteer, db => db.pledges.put("new", stray))
}

test "only a volunteer says when they are away" {
  expect is_allowed("tom", :volunteer, db => db.time_away.put("new", trip("tom", 130, 131)))
  expect not is_allowed("hal", :coordinator, db => db.time_away.put("new", trip("tom", 130, 131)))
  expect not is_allowed("hal", :coordinator, db => db.time_away.remove("old"))
}

test "only a coordinator asks, and only the volunteer pledges" {
  expect is_allowed("grace", :coordinator, db => db.pledges.put("new", pledge(101, :asked)))
  expect not is_allowed("priya", :volunteer, db => db.pledges.put("new", pledge(101, :asked)))
  expect not is_allowed("grace", :coordinator, db => db.pledges.put("new", pledge(101)))
}

test "only the people it concerns end a pledge" {
  ended = pledge(105, :called_off)
  expect is_allowed("edith", :resident, db => db.pledges.put("old", ended))
  expect not is_allowed("priya", :volunteer, db => db.pledges.put("old", ended))
}

test "only a coordinator or its own volunteer moves a visit" {
  (user_id, role, may_move) = each(
    ("tom", Role.volunteer, true),
    ("grace", Role.coordinator, true),
    ("tom", Role.resident, false),
    ("edith", Role.volunteer, false),
    ("priya", Role.volunteer, false),
  )
  expect is_allowed(user_id, role, db => db.pledges.put("old", pledge(105, :moved))) == may_move
  expect not is_allowed(user_id, role, db => db.pledges.put("old", pledge(106)))
}

test "nobody is asked or pledged for a day gone by, or a resident who has paused" {
  expect is_allowed("tom", :volunteer, db => db.pledges.put("new", pledge(today)))
  expect not is_allowed("tom", :volunteer, db => db.pledges.put("new", pledge(today - 1)))
  expect not is_allowed("tom", :volunteer, db => db.pledges.put("new", pledge(101, to: "walter")))
}

test "nobody is newly asked or pledged for a visit that they've already logged" {
  (was, now, is_new) = each<(Status?, Status, Bool)>(
    (none, :asked, true),
    (none, :pledged, true),
    (some(:asked), :pledged, true),
    (some(:declined), :pledged, true),
    (some(:pledged), :pledged, false),
    (some(:pledged), :called_off, false),
  )
  visit = Call { day: today, volunteer_id: "tom", outcome: :visited, note: "" }
  (door, call) = each(
    ("edith", copy visit),
    ("walter", copy visit),
    ("edith", Call { ..visit, day: today - 1 }),
    ("edith", Call { ..visit, volunteer_id: "sam" }),
    ("edith", Call { ..visit, outcome: :no_answer }),
  )

  var before = sample_state()
  before.calls.insert("new", Private(door, call))
  if was is some(status) { before.pledges.insert("new", pledge(today, status)) }
  var after = copy before
  after.pledges.put("new", pledge(today, now))
  var tx = saved_state.fake_tx("tom", days.date_of(today).start_of_day(), Role.coordinator.rank)
  saved_state.run_rules(before, after, edit tx)
  expect (tx.broken_rule is not none) == (is_new and door == "edith" and call == visit)
}

test "a pledge whose day has passed keeps its record" {
  ended = pledge(94, each(Status.declined, Status.called_off), to: "walter")
  expect not is_allowed("tom", :coordinator, db => db.pledges.put("missed", ended))
  expect not is_allowed("tom", :coordinator, db => db.pledges.remove("missed"))
  expect is_allowed("tom", :coordinator, db => remove_walter(edit db))
}

test "a pause calls off the requests and pledges to come" {
  paused = resident("edith", paused_on: today)
  expect not is_allowed("edith", :resident, db => db.residents.put("edith", paused))
  expect is_allowed("edith", :resident, db => {
    db.residents.put("edith", paused)
    db.pledges.put("old", pledge(105, :called_off))
  })
}

test "nobody is pledged for a day when they're away" {
  expect not is_allowed("tom", :volunteer, db => db.pledges.put("new", pledge(each(110, 120))))
  expect not is_allowed("tom", :volunteer, db => db.time_away.put("new", trip("tom", 105, 105)))
  expect is_allowed("tom", :volunteer, db => db.pledges.put("new", pledge(each(109, 121))))
}

test "only a coordinator sets the time zone" {
  expect is_allowed("grace", :coordinator, db => { db.time_zone = "Asia/Tokyo" })
  expect not is_allowed("tom", :volunteer, db => { db.time_zone = "Asia/Tokyo" })
}

test "a new time zone revives no pledge that can't be kept" {
  (yesterdays, can_be_kept) = each(
    (pledge(99), true),
    (pledge(99, to: "walter"), false),
    (Pledge { ..pledge(99), volunteer_id: "sam" }, false),
    (Pledge { ..pledge(99), volunteer_id: "priya" }, false),
  )

  var before = sample_state()
  before.profiles.insert("priya", profile(:active))
  before.time_away.insert("hers", trip("priya", 99, 100))
  before.pledges.insert("yesterday's", yesterdays)
  var after = copy before
  after.time_zone = "Pacific/Honolulu"
  var tx = saved_state.fake_tx("grace", days.date_of(today).start_of_day(), Role.coordinator.rank)
  saved_state.run_rules(before, after, edit tx)
  expect (tx.broken_rule is none) == can_be_kept
}
