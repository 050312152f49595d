// Each account has one role, which is saved as its rank (`user.role`). An export that takes `Staff`
// in place of `User` refuses anyone whose rank is below a lead's.
import calls

pub type Role = auditor | lead | admin

// The gap is for roles that you add later, since a saved rank can't change its meaning.
pub table Role.rank(self) -> Int {
  :auditor => 0
  :lead    => 1
  :admin   => 5
}

// The claims about who may do what take a rank of 1 or more to be a lead's.
claim every role: Role { (role.rank() >= 1) == (role is not :auditor) }

pub fn with_rank(rank: Int) -> Role {
  Role.all.filter(role => role.rank() <= rank).max_by(role => role.rank()) else :auditor
}

pub fn check_at_least(rank: Int, least: Role) {
  if rank < least.rank() { fail calls.forbidden("You aren't allowed to do that.") }
}
