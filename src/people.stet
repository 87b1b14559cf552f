// What coordinators do to other people's accounts, including each other's. Nobody can change their
// own role, so a coordinator is always left.
//
// Nothing here sets a password or an address, since whoever can do that can sign in as anyone.
// People choose their own passwords, by a link that's mailed to them.
import calls { Seen }
import fields
import server/backend { After, Staff, Tx }
import server/members
import server/password_reset
import ../share/days
import ../share/details { Contact, Name }
import ./account_mail
import ./broken_pledges
import ./roles { Role }
import ./state { database, Profile, State }

// If the role went to whoever joined first, a stranger could take over a new server. If no
// coordinator can sign in, a new ADMIN_EMAIL adds another, who can then disable the old ones.
pub fn add_first_coordinator() {
  members.add_admin_from_env_with(
    "ADMIN_EMAIL",
    "ADMIN_PASSWORD",
    database,
    Role.coordinator.rank,
    (draft, first) => {
      // The proof of `State.rules` isn't told which role was asked for above.
      if not roles.is_coordinator(draft.tx.role) { panic("they were added as a coordinator") }
      draft.state.profiles.insert(first.id, Profile {
        contact: Contact { name: "Coordinator" },
        service: :active,
      })
    },
  )
}

pub data Person {
  key id: Text,
  name: Text,
  email: Text,
  phone: Text,
  role: Role,
  has_offered: Bool,
  is_invited: Bool,
  is_disabled: Bool,
  may_change: Bool,
}

pub Person is fields.Fields

export query list(staff: Staff) -> List<Person> {
  database.members()
    .list().items
    .filter_map(member => person_of(database.state().value, staff, member))
}

fn person_of(db: State, staff: Staff, member: members.Member) -> Person? {
  profile = try db.profiles.get(member.id)
  Person {
    id: member.id,
    name: profile.contact.name,
    email: member.name,
    phone: profile.contact.phone,
    role: roles.with_rank(member.role),
    has_offered: profile.has_offered,
    is_invited: member.invited,
    is_disabled: member.disabled,
    may_change: member.id != staff.id,
  }
}

// Adds an account, and mails them a link. Until they've used it, inviting them again sends a new
// one. Checking the mail settings needs a port, which a transaction can't use. So this returns
// `After`, and Invitation's `save` is the transaction.
export mutation invite(_: Staff, name: Name, email: Text, role: Role) -> After<Invitation, ()> {
  account_mail.check_can_send()
  After(Invitation { name, email, role })
}

data Invitation { name: Name, email: Text, role: Role }

Invitation is backend.Change {
  fn save(self, staff: Staff, edit db: State, edit tx: Tx) {
    claim if succeeds { db.has_spared_pledges(old db) }

    member = password_reset.invite(edit tx, @email, members.as_staff(staff), database)
    members.set_role(edit tx, member.id, @role.rank, members.as_staff(staff), database)

    // Someone who was first invited as a volunteer may already have been asked to visit.
    service = db.profiles.get(member.id)?.service else :not_begun
    db.profiles.put(member.id, Profile { contact: Contact { name: @name }, service })
    update_service(edit db, tx, member.id)
  }
}

// Removes someone who hasn't accepted, which ends their link and frees their address.
export mutation withdraw(staff: Staff, edit db: State, edit tx: Tx, id: Text) {
  claim if succeeds { db.has_spared_pledges(old db) }

  members.withdraw_invitation(edit tx, id, members.as_staff(staff), database)
  today = db.today(tx.now)
  broken_pledges.excuse(edit db, id, days.onward_from(today), today)
  db.profiles.remove(id)
}

export mutation set_role(staff: Staff, edit db: State, edit tx: Tx, id: Text, role: Role) {
  claim if succeeds { db.has_spared_pledges(old db) }

  members.set_role(edit tx, id, role.rank, members.as_staff(staff), database)
  update_service(edit db, tx, id)
}

export mutation answer_offer(
  staff: Staff,
  edit db: State,
  edit tx: Tx,
  seen: Seen<Person>,
  is_approved: Bool,
) {
  claim if succeeds { db.has_spared_pledges(old db) }

  id = seen.value.id
  member = tx.members.get(id) else fail calls.not_found()
  current = person_of(db, staff, member) else panic("every account is made with a profile")
  seen.check_unchanged(current, message: "That offer has been answered or changed.")
  if is_approved {
    members.set_role(edit tx, id, Role.volunteer.rank, members.as_staff(staff), database)
  }

  update_service(edit db, tx, id)
}

// For someone who has left. They're signed out and can't sign in, and the calls they logged stay.
export mutation set_disabled(
  staff: Staff,
  edit db: State,
  edit tx: Tx,
  id: Text,
  is_disabled: Bool,
) {
  claim if succeeds { db.has_spared_pledges(old db) }

  if is_disabled {
    members.disable(edit tx, id, members.as_staff(staff), database)
  } else {
    members.enable(edit tx, id, members.as_staff(staff), database)
  }

  update_service(edit db, tx, id)
}

// Brings a profile into line with its account, so that the board never counts on someone who can no
// longer visit. A change to their account also answers any offer to volunteer.
fn update_service(edit db: State, tx: Tx, id: Str) {
  claim db.has_spared_pledges(old db)
  claim db.profiles.differs_only_at(old db.profiles, id)
  spec first_day = (old db).today(tx.now)
  claim if (old db).is_volunteering(id) and not db.is_volunteering(id) {
    db.has_excused(old db, id, days.onward_from(first_day), first_day)
  } else {
    identical(db.pledges, old db.pledges)
  }

  var profile = db.profiles.get(id) else return
  profile.has_offered = false
  if tx.members.get(id) is some(member)
      and roles.is_volunteer(member.role)
      and not member.disabled {
    profile.service = :active
  } else if profile.service is :active {
    today = db.today(tx.now)
    profile.service = :ended(today)
    broken_pledges.excuse(edit db, id, days.onward_from(today), today)
  }

  db.profiles.put(id, profile)
}
