// Each account has one role, which is saved as its rank (`user.role`). Each role includes those
// below it, and an export that takes `Staff` in place of `User` is only for coordinators.

// The gap in the ranks is for roles that are added later, since a saved rank can't change meaning.
pub table Role | rank: Int | title: Str {
  resident     | 0         | "Resident"
  volunteer    | 1         | "Volunteer"
  coordinator  | 5         | "Coordinator"
}

pub fn with_rank(rank: Int) -> Role {
  Role.all.last_where(role => role.rank <= rank) else :resident
}

pub fn is_volunteer(rank: Int) -> Bool { rank >= Role.volunteer.rank }
pub fn is_coordinator(rank: Int) -> Bool { rank >= Role.coordinator.rank }

// The rules and the claims about who may do what all rest on those two.
claim every role: Role {
  is_volunteer(role.rank) == (role is not :resident)
    and is_coordinator(role.rank) == (role is :coordinator)
}

// A new account has rank 0.
claim not is_volunteer(0)
