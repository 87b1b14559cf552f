// Joining, signing in, and a user's own account.
import calls { Edit }
import server/backend { Password, Session, User }
import ../share/details { Contact, Name }
import ../share/joining { anyone_may_join }
import ./access
import ./account_mail
import ./roles { Role }
import ./state { database, Profile, State }

pub data Me { id: Text, contact: Contact, role: Role, has_offered: Bool, has_own_door: Bool }

export query me(user: User, db: State) -> Me {
  Profile { contact, has_offered, .. } = access.own_profile(db, user)
  Me {
    id: user.id,
    contact,
    role: roles.with_rank(user.role),
    has_offered,
    has_own_door: db.residents.has(user.id),
  }
}

export mutation change_contact(user: User, edit db: State, change: Edit<Contact>) -> Contact {
  profile = access.own_profile(db, user)
  contact = change.over(profile.contact)
  db.profiles.put(user.id, Profile { ..profile, contact })
  contact
}

// This gives them nothing until a coordinator approves it.
export mutation offer_to_volunteer(user: User, edit db: State) {
  profile = access.own_profile(db, user)
  if profile.service is :active { fail calls.invalid("You're already a volunteer.") }
  db.profiles.put(user.id, Profile { ..profile, has_offered: true })
}

// The page calls this twice: the first call mails a code, and the second brings it. Without that, a
// stranger could take someone's address, and be given their records by staff who go by it. The
// function that's passed last runs in the transaction that adds the user. It can refuse them or
// save rows.
export mutation join(
  edit session: Session,
  name: Name,
  email: Text,
  password: Password,
  code: Text?,
) by anyone {
  safe to repeat

  if not anyone_may_join { fail calls.forbidden("You need an invitation to join.") }
  account_mail.check_can_send()
  backend.sign_up_with_code(edit session, email, password, code, database, (draft, user) => {
    draft.state.profiles.insert(user.id, Profile { contact: Contact { name } })
  })
}

export mutation sign_in(edit session: Session, email: Text, password: Password) by anyone {
  safe to repeat

  backend.sign_in(edit session, email, password, database)
}

export mutation change_password(
  edit session: Session,
  user: User,
  old_password: Password,
  new_password: Password,
) {
  backend.change_password(edit session, user, old_password, new_password, database, (_, _) => {})
}
