// What the server saves, and the rules that every change has to follow. rules.stet spells those
// out, and access.stet says who may see what.
part facts
part rules

import time
import tzdata
import server/members
import server/private_rows { Private }
import server/saved_state { Tx }
import server/store
import ../share/days { Day, Span }
import ../share/details { Contact, Details, Note }
import ./roles { Role }

// Whether someone is a volunteer, or else the day on which they stopped being one.
pub type Service = not_begun | active | ended(Day)

// What's kept about an account. `has_offered` means that their offer to volunteer is waiting.
pub data Profile { contact: Contact, service: Service = :not_begun, has_offered: Bool = false }

// Someone who has asked for visits, on the day `since`.
pub data Resident {
  details: Details,
  has_account: Bool,
  since: Day,
  paused_on: Day? = none,
  is_paused_by_coordinator: Bool = false,
}

pub fn Resident.is_paused(self) -> Bool { @paused_on is not none }

// Only someone who has an account can have paused for themselves.
pub fn Resident.has_own_pause(self) -> Bool {
  @has_account and @is_paused() and not @is_paused_by_coordinator
}

pub fn is_disabled(accounts: members.Members, id: Str) -> Bool {
  accounts.get(id)?.disabled == true
}

// Only a call at which the resident was seen is a visit.
pub type Outcome = visited | no_answer

pub data Call { day: Day, volunteer_id: Text, outcome: Outcome, note: Note }

pub type Calls = store.Table<Text, Private<Call>, store.InMemory, CallIndexes>
pub data CallIndexes { resident: store.Index<Text>, resident_and_day: store.Index<(Text, Day)> }

pub CallIndexes is store.Indexes<Text, Private<Call>> {
  fn add_keys(edit self, _id: Text, row: Private<Call>) {
    day = row.read_for_index(@resident_and_day).day
    @resident.add(row.owner)
    @resident_and_day.add((row.owner, day))
  }
}

pub data Absence { span: Span }

pub data AwayIndexes { volunteer: store.Index<Text> }

pub AwayIndexes is store.Indexes<Text, Private<Absence>> {
  fn add_keys(edit self, _id: Text, row: Private<Absence>) { @volunteer.add(row.owner) }
}

// A volunteer declines, before or after pledging. A coordinator or a pause calls a visit off.
// A visit that's moved gets a new row. Its old one is listed nowhere, but the stand-in guess still
// counts that day, and a screen that's out of date can't answer for a day that it never showed.
pub type Status = asked | pledged | declined | called_off | moved

// A visit that has been asked for or promised. No status says that it happened, as only a Call can.
pub data Pledge { resident_id: Text, volunteer_id: Text, day: Day, status: Status }

pub fn Pledge.is_open(self) -> Bool { @status is :asked | :pledged }

pub type Pledges = store.Table<Text, Pledge, store.InMemory, PledgeIndexes>
pub data PledgeIndexes { resident: store.Index<Text>, volunteer: store.Index<Text> }

pub PledgeIndexes is store.Indexes<Text, Pledge> {
  fn add_keys(edit self, _id: Text, pledge: Pledge) {
    @resident.add(pledge.resident_id)
    @volunteer.add(pledge.volunteer_id)
  }
}

pub type State {
  pub profiles: store.Table<Text, Profile> = store.Table(),  // by account id

  // Each row's key and owner are the resident's id, which is their account's if they have one.
  pub residents: store.Table<Text, Private<Resident>> = store.Table(),

  // A call's owner is the resident.
  pub calls: Calls = store.Table(),

  // Each row's owner is the volunteer. These say when a home is empty.
  pub time_away: store.Table<Text, Private<Absence>, store.InMemory, AwayIndexes> = store.Table(),

  pub pledges: Pledges = store.Table(),

  pub time_zone: Text? = none,  // Until a coordinator chooses one, it's UTC.
}

pub State is store.Tables

pub fn State.today(self, now: Moment) -> Day {
  zone = tzdata.load(@time_zone else "UTC")
  (zone?.to_local(now).date else time.date(now)).day_number()
}

pub fn State.name_of(self, account_id: Str) -> Text {
  @profiles.get(account_id)?.contact.name else "A former volunteer"
}

pub fn State.is_volunteering(self, account_id: Str) -> Bool {
  @profiles.get(account_id)?.service == :active
}

pub fn State.open_pledge_id(self, resident_id: Str, volunteer_id: Str, day: Day) -> Text? {
  spec wanted = Pledge { resident_id, volunteer_id, day, status: :asked }
  claim if result is some(id) {
    @is_open_for(id, wanted)
  } else {
    every id: Text { not @is_open_for(id, wanted) }
  }

  for row in @pledges.all_with_key(it => it.resident, resident_id) {
    pledge = row.value()
    if pledge.is_open() and pledge.day == day and pledge.volunteer_id == volunteer_id {
      return row.key()
    }
  }

  none
}

pub fn State.calls_on(self, resident_id: Str, day: Day) -> List<Private<Call>> {
  claim every row in result {
    row.owner == resident_id
      and inside(row)?.day == day
      and any id: Text { identical(@calls.row(id), some(row)) }
  }

  claim every id: Text {
    if @calls.row(id) is some(saved) and saved.owner == resident_id and inside(saved)?.day == day {
      any row in result { identical(row, saved) }
    }
  }

  @calls.all_with_key(it => it.resident_and_day, (resident_id, day)).values()
}

// Whether its volunteer has logged a visit at that door on that day. This looks inside private
// rows, so only what main.stet lists can call it.
pub fn State.has_visit_for(self, pledge: Pledge) -> Bool {
  claim result == @was_visited(pledge.resident_id, pledge.volunteer_id, pledge.day)

  @calls_on(pledge.resident_id, pledge.day).any(row => {
    opened(row).volunteer_id == pledge.volunteer_id and opened(row).outcome is :visited
  })
}

pub const database = saved_state.Database<State>.new()

// Users sign in with an email address that they've shown is theirs. Their session is in a cookie.
pub const store_options: saved_state.Options = saved_state.Options {
  members: members.Options {
    token_transport: :cookie,
    names: :confirmed_emails,
    top_role: Role.coordinator.rank,  // so that one who leaves can be removed by another
  },
}

pub State is saved_state.Stored {
  keeps_members = true
  keeps_jobs = true
  staff_role = Role.coordinator.rank  // The lowest rank for an export that takes `Staff`.

  // These run after every change. Each `proved require` shows that no mutation can break its rule.
  fn rules(before: State, after: State, edit tx: Tx) {
    // A new field won't compile until it's listed here, as a reminder to give it a rule.
    State { profiles: _, residents: _, calls: _, time_away: _, pledges: _, time_zone } = after

    kept_profiles = tx.keeps_rule(
      "only a coordinator makes a volunteer, or changes another's profile",
      profiles_are_guarded(before, after, tx),
    )
    proved require kept_profiles

    kept_wishes =
      tx.keeps_rule("nobody overrides a resident's wishes", wishes_are_respected(before, after, tx))
    proved require kept_wishes

    kept_own_pause = tx.keeps_rule(
      "a resident's own pause is ended by nobody else",
      own_pauses_stand(before, after, tx),
    )
    proved require kept_own_pause

    kept_calls = tx.keeps_rule(
      "a volunteer logs only their own calls, for days that have come",
      calls_are_honest(before, after, tx),
    )
    proved require kept_calls

    kept_record = tx.keeps_rule(
      "only its writer removes a call, unless they or its resident have left",
      calls_are_kept(before, after, tx),
    )
    proved require kept_record

    kept_quiet = tx.keeps_rule(
      "no call is logged for a day after a pause began",
      calls_respect_pauses(before, after) and pauses_begin_today(before, after, tx),
    )
    proved require kept_quiet

    kept_company =
      tx.keeps_rule("nobody is their own visitor", visitors_are_other_people(before, after))
    proved require kept_company

    kept_time_away =
      tx.keeps_rule("only a volunteer says when they are away", time_away_is_own(before, after, tx))
    proved require kept_time_away

    kept_consent = tx.keeps_rule(
      "only a coordinator asks, and only the volunteer pledges",
      pledges_are_voluntary(before, after, tx),
    )
    proved require kept_consent

    kept_pledges =
      tx.keeps_rule("only the people it concerns end a pledge", pledges_are_kept(before, after, tx))
    proved require kept_pledges

    kept_moves = tx.keeps_rule(
      "only a coordinator or its own volunteer moves a visit",
      moves_are_guarded(before, after, tx),
    )
    proved require kept_moves

    kept_timing = tx.keeps_rule(
      "nobody is asked or pledged for a day gone by, or a resident who has paused",
      pledges_are_wanted(before, after, tx),
    )
    proved require kept_timing

    kept_visits = tx.keeps_rule(
      "nobody is newly asked or pledged for a visit that they've already logged",
      pledges_come_before_visits(before, after),
    )
    proved require kept_visits

    kept_past = tx.keeps_rule(
      "a pledge whose day has passed keeps its record",
      past_pledges_are_fixed(before, after, tx),
    )
    proved require kept_past

    kept_zone = tx.keeps_rule(
      "only a coordinator sets the time zone",
      time_zone == before.time_zone or roles.is_coordinator(tx.role),
    )
    proved require kept_zone

    kept_pause = tx.keeps_rule(
      "a pause calls off the requests and pledges to come",
      pauses_call_off(before, after, tx),
    )
    proved require kept_pause

    kept_trips = tx.keeps_rule(
      "nobody is pledged for a day when they're away",
      nobody_is_pledged_while_away(before, after, tx),
    )
    proved require kept_trips

    kept_service = tx.keeps_rule(
      "a volunteer who stops is recorded as gone from that day",
      service_ends_today(before, after, tx),
    )
    proved require kept_service

    kept_leavers = tx.keeps_rule(
      "only a volunteer is asked or pledged",
      only_volunteers_are_pledged(before, after, tx),
    )
    proved require kept_leavers

    kept_revivals = tx.keeps_rule(
      "a new time zone revives no pledge that can't be kept",
      zone_revives_no_broken_pledge(before, after, tx),
    )
    proved require kept_revivals

    // This one is checked but isn't proved, since it rests on the library's table of accounts.
    tx.guard_rule(
      "someone who is disabled or made a resident stops being a volunteer",
      profiles_match_accounts(after, tx),
    )
  }

  // These are true of all the rows, so a new release also tests them before it starts.
  fn invariants(before: State, after: State, edit checks: saved_state.Checks) {
    kept_owners = checks.keeps_rule("a resident owns their row", residents_own_rows(before, after))
    proved require kept_owners

    kept_links = checks.keeps_rule(
      "a resident's calls and pledges go when they leave the board",
      rows_have_residents(before, after),
    )
    proved require kept_links
  }
}
