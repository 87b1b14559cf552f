// What each of `State.rules` means. Each compares the State before a change with the one after it.
part of state

// ## Residents

fn wishes_are_respected(before: State, after: State, tx: Tx) -> Bool {
  after.residents.all_changes(before.residents, (id, _, _) => id == tx.user_id)
}
