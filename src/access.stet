// Who may see and do what. Queries and mutations get their rows from these functions, and don't
// test the user themselves. Only the `read_` functions can look inside a private row.
import server/backend { User }
import server/private_rows { Private }
import ./state { Profile, Resident, State }

// ## Accounts

pub fn own_profile(db: State, user: User) -> Profile {
  db.profiles.get(user.id) else panic("every account is made with a profile")
}

// ## Residents

pub fn read_resident(user: User, row: Private<Resident>) -> Resident? {
  claim (result is not none) == (row.owner == user.id)

  row.read(private_rows.read_as(user.id))
}

pub fn find_resident(db: State, user: User, id: Str) -> Resident? {
  read_resident(user, try db.residents.get(id))
}
