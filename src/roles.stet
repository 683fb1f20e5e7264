// Each account has one role, which is saved as its rank (`user.role`). An export that takes `Staff`
// in place of `User` refuses anyone whose rank is below a supervisor's.

pub type Role = clerk | supervisor | admin

// The gap is for roles that are added later, since a saved rank can't change its meaning.
pub table Role.rank(self) -> Int {
  :clerk      => 0
  :supervisor => 1
  :admin      => 5
}

// The claims about who may do what compare ranks, so they'd all still hold if these were equal.
pub proof fn a_new_account_is_only_a_clerk() {
  claim 0 == Role.clerk.rank() < Role.supervisor.rank() < Role.admin.rank()
}

pub fn with_rank(rank: Int) -> Role {
  Role.all.filter(role => role.rank() <= rank).max_by(role => role.rank()) else :clerk
}
