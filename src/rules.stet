// What each of `State.rules` means. Each compares the State before a change with the one after it.
part of state

// ## Accounts

fn profiles_are_guarded(before: State, after: State, tx: Tx) -> Bool {
  roles.is_coordinator(tx.role) or after.profiles.all_changes(before.profiles, (id, was, now) => {
    id == tx.user_id and now?.service == (was?.service else :not_begun)
  })
}

// ## Residents

fn wishes_are_respected(before: State, after: State, tx: Tx) -> Bool {
  after.residents.all_changes(before.residents, (id, _, _) => id == tx.user_id)
}
