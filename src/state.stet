// What the server saves, and the rules that every change has to follow. rules.stet spells those
// out, and access.stet says who may see what.
part rules

import time
import server/members
import server/private_rows { Private }
import server/saved_state { Tx }
import server/store
import ../share/days { Day, Span }
import ../share/details { Contact, Details, Note }
import ./roles { Role }

// Whether someone is a volunteer, or else the day on which they stopped being one.
pub type Service = not_begun | active | ended(Day)

// What's kept about an account. `has_offered` means that their offer to volunteer is waiting.
pub data Profile { contact: Contact, service: Service = :not_begun, has_offered: Bool = false }

// Someone who has asked for visits, on the day `since`.
pub data Resident { details: Details, has_account: Bool, since: Day, paused_on: Day? = none }

pub fn Resident.is_paused(self) -> Bool { @paused_on is not none }

// Only a call at which the resident was seen is a visit.
pub type Outcome = visited | no_answer

pub data Call { day: Day, volunteer_id: Text, outcome: Outcome, note: Note }

pub type Calls = store.Table<Text, Private<Call>, store.InMemory, CallIndexes>
pub data CallIndexes { resident: store.Index<Text>, resident_and_day: store.Index<(Text, Day)> }

pub CallIndexes is store.Indexes<Text, Private<Call>> {
  fn add_keys(edit self, _id: Text, row: Private<Call>) {
    day = row.read_for_index(@resident_and_day).day
    @resident.add(row.owner)
    @resident_and_day.add((row.owner, day))
  }
}

pub data AwayIndexes { volunteer: store.Index<Text> }

pub AwayIndexes is store.Indexes<Text, Private<Span>> {
  fn add_keys(edit self, _id: Text, row: Private<Span>) { @volunteer.add(row.owner) }
}

pub type State {
  pub profiles: store.Table<Text, Profile> = store.Table(),  // by account id

  // Each row's key and owner are the resident's id, which is their account's if they have one.
  pub residents: store.Table<Text, Private<Resident>> = store.Table(),

  // A call's owner is the resident.
  pub calls: Calls = store.Table(),

  // Each row's owner is the volunteer. These say when a home is empty.
  pub time_away: store.Table<Text, Private<Span>, store.InMemory, AwayIndexes> = store.Table(),
}

pub State is store.Tables

pub fn State.today(self, now: Moment) -> Day { time.date(now).day_number() }

pub fn State.name_of(self, account_id: Str) -> Text {
  @profiles.get(account_id)?.contact.name else "A former volunteer"
}

pub const database = saved_state.Database<State>.new()

// Users sign in with an email address that they've shown is theirs. Their session is in a cookie.
pub const store_options: saved_state.Options = saved_state.Options {
  members: members.Options {
    token_transport: :cookie,
    names: :confirmed_emails,
    top_role: Role.coordinator.rank,  // so that one who leaves can be removed by another
  },
}

pub State is saved_state.Stored {
  keeps_members = true
  keeps_jobs = true
  staff_role = Role.coordinator.rank  // The lowest rank for an export that takes `Staff`.

  // These run after every change, and are proved for every mutation, including any added later.
  fn rules(before: State, after: State, edit tx: Tx) {
    kept_profiles = tx.keeps_rule(
      "only a coordinator makes a volunteer, or changes another's profile",
      profiles_are_guarded(before, after, tx),
    )
    proved require kept_profiles

    kept_wishes =
      tx.keeps_rule("nobody overrides a resident's wishes", wishes_are_respected(before, after, tx))
    proved require kept_wishes

    kept_calls = tx.keeps_rule(
      "a volunteer logs only their own calls, for days that have come",
      calls_are_honest(before, after, tx),
    )
    proved require kept_calls

    kept_record = tx.keeps_rule(
      "only its writer removes a call, unless its resident leaves",
      calls_are_kept(before, after, tx),
    )
    proved require kept_record

    kept_time_away =
      tx.keeps_rule("only a volunteer says when they are away", time_away_is_own(before, after, tx))
    proved require kept_time_away
  }
}
