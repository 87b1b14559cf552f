// What the server saves, and the rules that every change has to follow. rules.stet spells those
// out, and access.stet says who may see what.
part rules

import time
import server/members
import server/private_rows { Private }
import server/saved_state { Tx }
import server/store
import ../share/days { Day }
import ../share/details { Details, Name }
import ./roles { Role }

// Someone who has asked for visits, on the day `since`.
pub data Resident { details: Details, since: Day }

pub type State {
  pub names: store.Table<Text, Name> = store.Table(),  // by account id

  // Each row's key and owner are the resident's id, which is their account's if they have one.
  pub residents: store.Table<Text, Private<Resident>> = store.Table(),
}

pub State is store.Tables

pub fn State.today(self, now: Moment) -> Day { time.date(now).day_number() }

pub const database = saved_state.Database<State>.new()

// Users sign in with an email address that they've shown is theirs. Their session is in a cookie.
pub const store_options: saved_state.Options = saved_state.Options {
  members: members.Options {
    token_transport: :cookie,
    names: :confirmed_emails,
    top_role: Role.admin.rank(),  // so that one who leaves can be removed by another
  },
}

pub State is saved_state.Stored {
  keeps_members = true
  keeps_jobs = true
  staff_role = Role.staff.rank()  // The lowest rank for an export that takes `Staff`.

  // These run after every change, and are proved for every mutation, including any added later.
  fn rules(before: State, after: State, edit tx: Tx) {
    only_own_name =
      after.names.all_changes(before.names, (member_id, _, _) => member_id == tx.user_id)
    tx.guard_rule(
      "only staff can set someone else's name",
      only_own_name or tx.role >= Role.staff.rank(),
    )

    kept_wishes =
      tx.keeps_rule("nobody overrides a resident's wishes", wishes_are_respected(before, after, tx))
    proved require kept_wishes
  }
}
