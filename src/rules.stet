// What each of `State.rules` and `State.invariants` means. Each compares the State before a change
// with the one after it.
part of state

// A rule looks inside every row, whoever owns it. Only what main.stet lists can call this.
fn opened<T>(row: Private<T>) -> read T {
  from row

  row.read(private_rows.read_as(row.owner)) else panic("a row's owner can read it")
}

// ## Accounts

fn profiles_are_guarded(before: State, after: State, tx: Tx) -> Bool {
  roles.is_coordinator(tx.role) or after.profiles.all_changes(before.profiles, (id, was, now) => {
    id == tx.user_id and now?.service == (was?.service else :not_begun)
  })
}

fn service_ends_today(before: State, after: State, tx: Tx) -> Bool {
  today = before.today(tx.now)
  after.profiles.all_changes(before.profiles, (_, was, now) => {
    service = now?.service else return true
    earlier = was?.service else :not_begun
    service is :active or service == if earlier is :active { Service.ended(today) } else { earlier }
  })
}

// The library doesn't say which accounts a change has disabled, so this reads them all. Only a
// coordinator manages accounts, so nobody else's change waits for that or can be refused by it.
fn profiles_match_accounts(after: State, tx: Tx) -> Bool {
  not roles.is_coordinator(tx.role) or tx.members.list().items.all(member => {
    after.is_volunteering(member.id) == (roles.is_volunteer(member.role) and not member.disabled)
  })
}

// ## Residents

// A coordinator may take anyone off the board, but speaks only for those who have no account. For
// someone whose account is disabled, they may change the pause and nothing else.
fn wishes_are_respected(before: State, after: State, tx: Tx) -> Bool {
  after.residents.all_changes(before.residents, (id, was, now) => {
    if id == tx.user_id { return true }
    if not roles.is_coordinator(tx.role) { return false }
    saved = opened(now else return true)
    earlier = opened(was else return not saved.has_account)
    if not earlier.has_account { return not saved.has_account }
    is_disabled(tx.members, id)
      and saved.has_account
      and saved.details == earlier.details
      and saved.since == earlier.since
  })
}

// This doesn't look at the account, so nothing that's done to that lets anyone else in. It also
// keeps a pause from being saved as someone else's.
fn own_pauses_stand(before: State, after: State, tx: Tx) -> Bool {
  after.residents.all_changes(before.residents, (id, was, now) => {
    saved = opened(now else return true)
    if id != tx.user_id {
      return saved.has_own_pause() == (was is some(earlier) and opened(earlier).has_own_pause())
    }

    not saved.is_paused_by_coordinator
      or (was is some(earlier) and opened(earlier).is_paused_by_coordinator)
  })
}

// A row that had another owner would be shown to them, and its resident couldn't pause.
fn residents_own_rows(before: State, after: State) -> Bool {
  after.residents.all_changes(before.residents, (id, _, now) => now is none or now?.owner == id)
}

// Nothing is saved about someone who isn't on the board, or left behind by someone who was.
fn rows_have_residents(before: State, after: State) -> Bool {
  after.calls.all_new_values(before.calls, row => row.owner, id => after.residents.has(id))
    and after.pledges.all_new_values(
      before.pledges,
      pledge => pledge.resident_id,
      id => after.residents.has(id),
    )
    and after.residents.all_changes(before.residents, (id, _, now) => {
      now is not none or not has_rows_about(after, id)
    })
}

fn has_rows_about(db: State, resident_id: Str) -> Bool {
  claim result == any id: Text {
    db.calls.row(id)?.owner == resident_id or db.pledges.row(id)?.resident_id == resident_id
  }

  call_ids = db.calls.all_with_key(it => it.resident, resident_id).keys()
  pledge_ids = db.pledges.all_with_key(it => it.resident, resident_id).keys()
  prove if call_ids.first() is some(id) { db.calls.row(id)?.owner == resident_id }
  prove if pledge_ids.first() is some(id) { db.pledges.row(id)?.resident_id == resident_id }
  not call_ids.is_empty() or not pledge_ids.is_empty()
}

// A pause keeps the date on which it was made, since the rule on calls goes by that.
fn pauses_begin_today(before: State, after: State, tx: Tx) -> Bool {
  today = before.today(tx.now)
  after.residents.all_changes(before.residents, (_, was, now) => {
    paused_on = opened(now else return true).paused_on else return true
    if was is some(earlier) and opened(earlier).paused_on is some(began) {
      return paused_on == began
    }

    paused_on == today
  })
}

// A resident may volunteer too. As their own regular or stand-in, they'd hide their own gaps.
fn visitors_are_other_people(before: State, after: State) -> Bool {
  calls_fit = after.calls.all_changes(before.calls, (_, _, now) => {
    row = now else return true
    opened(row).volunteer_id != row.owner
  })

  pledges_fit = after.pledges.all_changes(before.pledges, (_, _, now) => {
    pledge = now else return true
    not pledge.is_open() or pledge.volunteer_id != pledge.resident_id
  })

  calls_fit and pledges_fit
}

// ## Calls

fn calls_are_honest(before: State, after: State, tx: Tx) -> Bool {
  today = before.today(tx.now)
  after.calls.all_changes(before.calls, (_, _, now) => {
    call = opened(now else return true)
    roles.is_volunteer(tx.role) and call.volunteer_id == tx.user_id and call.day <= today
  })
}

fn calls_are_kept(before: State, after: State, tx: Tx) -> Bool {
  after.calls.all_changes(before.calls, (_, was, now) => {
    row = was else return true
    writer = opened(row).volunteer_id
    has_left = not before.is_volunteering(writer) and not after.is_volunteering(writer)
    writer == tx.user_id
      or not after.residents.has(row.owner)
      or (now is none and has_left and roles.is_coordinator(tx.role))
  })
}

fn calls_respect_pauses(before: State, after: State) -> Bool {
  after.calls.all_changes(before.calls, (_, _, now) => {
    row = now else return true
    resident = after.residents.get(row.owner) else return false
    paused_on = opened(resident).paused_on else return true
    opened(row).day <= paused_on
  })
}

// ## Time away

fn time_away_is_own(before: State, after: State, tx: Tx) -> Bool {
  after.time_away.all_old_rows(before.time_away, row => row.owner == tx.user_id)
    and after.time_away.all_new_values(before.time_away, row => row.owner, id => id == tx.user_id)
}

// ## Pledges

fn pledges_are_voluntary(before: State, after: State, tx: Tx) -> Bool {
  after.pledges.all_changes(before.pledges, (_, _, now) => {
    pledge = now else return true
    match pledge.status {
      :asked => roles.is_coordinator(tx.role)
      :pledged => roles.is_volunteer(tx.role) and pledge.volunteer_id == tx.user_id
      :declined | :called_off | :moved => true
    }
  })
}

fn pledges_are_kept(before: State, after: State, tx: Tx) -> Bool {
  roles.is_coordinator(tx.role) or after.pledges.all_old_rows(before.pledges, pledge => {
    pledge.volunteer_id == tx.user_id or pledge.resident_id == tx.user_id
  })
}

// A row never changes its day or its people, so the only way to move a visit is to mark it as
// moved.
fn moves_are_guarded(before: State, after: State, tx: Tx) -> Bool {
  after.pledges.all_changes(before.pledges, (_, was, now) => {
    earlier = was else return true
    saved = now else return true
    is_own = roles.is_volunteer(tx.role) and saved.volunteer_id == tx.user_id
    saved == Pledge { ..earlier, status: saved.status }
      and (saved.status is not :moved or is_own or roles.is_coordinator(tx.role))
  })
}

fn pledges_are_wanted(before: State, after: State, tx: Tx) -> Bool {
  today = before.today(tx.now)
  after.pledges.all_changes(before.pledges, (_, _, now) => {
    pledge = now else return true
    if not pledge.is_open() { return true }
    row = after.residents.get(pledge.resident_id) else return false
    pledge.day >= today and not opened(row).is_paused()
  })
}

// Otherwise it would count as kept at once, and make a regular look like a stand-in.
fn pledges_come_before_visits(before: State, after: State) -> Bool {
  after.pledges.all_changes(before.pledges, (_, was, now) => {
    pledge = now else return true
    not pledge.is_open() or was == now or not before.has_visit_for(pledge)
  })
}

// This goes by the date after the change, since a new zone can bring a day back.
fn past_pledges_are_fixed(before: State, after: State, tx: Tx) -> Bool {
  today = after.today(tx.now)
  after.pledges.all_old_rows(before.pledges, pledge => {
    pledge.day >= today or not after.residents.has(pledge.resident_id)
  })
}

fn pauses_call_off(before: State, after: State, tx: Tx) -> Bool {
  today = before.today(tx.now)
  after.residents.all_changes(before.residents, (id, was, now) => {
    if was is some(earlier) and opened(earlier).is_paused() { return true }
    if now is some(row) and not opened(row).is_paused() { return true }
    pledges = after.pledges.all_with_key(it => it.resident, id).values()
    not pledges.any(pledge => pledge.is_open() and pledge.day >= today)
  })
}

fn only_volunteers_are_pledged(before: State, after: State, tx: Tx) -> Bool {
  today = before.today(tx.now)
  pledges_fit = after.pledges.all_changes(before.pledges, (_, _, now) => {
    pledge = now else return true
    not pledge.is_open() or after.is_volunteering(pledge.volunteer_id)
  })

  profiles_fit = after.profiles.all_changes(before.profiles, (id, was, now) => {
    if was?.service != :active or now?.service == :active { return true }
    pledges = after.pledges.all_with_key(it => it.volunteer, id).values()
    not pledges.any(pledge => pledge.is_open() and pledge.day >= today)
  })

  pledges_fit and profiles_fit
}

// A change to either table can bring about a clash.
fn nobody_is_pledged_while_away(before: State, after: State, tx: Tx) -> Bool {
  today = before.today(tx.now)
  pledges_fit = after.pledges.all_changes(before.pledges, (_, _, now) => {
    pledge = now else return true
    not pledge.is_open() or pledge.day < today or not is_on_trip(after, pledge)
  })

  trips_fit = after.time_away.all_changes(before.time_away, (_, _, now) => {
    trip = now else return true
    not has_open_pledge_during(after, trip.owner, opened(trip).span, today)
  })

  pledges_fit and trips_fit
}

fn has_open_pledge_during(db: State, volunteer_id: Str, away: Span, today: Day) -> Bool {
  claim result == any id: Text {
    db.pledges.row(id) is some(pledge)
      and pledge.volunteer_id == volunteer_id
      and clashes(pledge, away, today)
  }

  pledges = db.pledges.all_with_key(it => it.volunteer, volunteer_id).values()
  pledges.any(pledge => clashes(pledge, away, today))
}

fn clashes(pledge: Pledge, away: Span, today: Day) -> Bool {
  pledge.is_open() and pledge.day >= today and away.has(pledge.day)
}

// The rules above let a pledge stay open once its day has passed, and a zone can bring that back.
fn zone_revives_no_broken_pledge(before: State, after: State, tx: Tx) -> Bool {
  after.time_zone == before.time_zone or has_no_broken_pledge(after, after.today(tx.now))
}

fn has_no_broken_pledge(db: State, today: Day) -> Bool {
  claim result == db.can_keep_pledges(today)

  db.pledges.all().values().all(pledge => {
    not pledge.is_open() or pledge.day < today or is_keepable(db, pledge)
  })
}

fn is_keepable(db: State, pledge: Pledge) -> Bool {
  claim result == db.can_keep(pledge)

  if db.residents.get(pledge.resident_id) is some(row) and opened(row).is_paused() { return false }
  db.is_volunteering(pledge.volunteer_id) and not is_on_trip(db, pledge)
}

fn is_on_trip(db: State, pledge: Pledge) -> Bool {
  claim result == db.has_trip(pledge.volunteer_id, pledge.day)

  trips = db.time_away.all_with_key(it => it.volunteer, pledge.volunteer_id).values()
  trips.any(trip => opened(trip).span.has(pledge.day))
}
