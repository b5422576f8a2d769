// Each account has one role, which is saved as its rank (`user.role`). A role may do all that the
// ones below it may. An export that takes `Staff` in place of `User` is for coordinators.

pub type Role = householder | warden | coordinator

// The gap is for roles that are added later, since a saved rank can't change its meaning.
pub table Role.rank(self) -> Int {
  :householder => 0
  :warden      => 1
  :coordinator => 5
}

pub fn with_rank(rank: Int) -> Role {
  Role.all.filter(role => role.rank() <= rank).max_by(role => role.rank()) else :householder
}

pub fn is_warden(rank: Int) -> Bool { rank >= Role.warden.rank() }
pub fn is_coordinator(rank: Int) -> Bool { rank >= Role.coordinator.rank() }

// The rules and the code both call those, so only this would notice a mistake in them.
claim every role: Role {
  is_warden(role.rank()) == (role is not :householder)
    and is_coordinator(role.rank()) == (role is :coordinator)
}
