// Each account has one role, which is saved as its rank (`user.role`). An export that takes `Staff`
// in place of `User` refuses anyone whose rank is below a team head's.
//
// Payroll ranks above a head, so that only an admin can change their account. But they have none of
// a head's rights, so `Staff` isn't enough for those. Ask `may_head`, or `check_may_head`.
import calls
import ../share/role { Role }

pub fn with_rank(rank: Int) -> Role {
  Role.all.filter(role => role.rank() <= rank).max_by(role => role.rank()) else :member
}

pub fn check_at_least(rank: Int, least: Role) {
  if rank < least.rank() { fail calls.forbidden("You aren't allowed to do that.") }
}

pub fn may_head(rank: Int) -> Bool { rank >= Role.head.rank() and not is_payroll(rank) }

pub fn check_may_head(rank: Int) {
  if not may_head(rank) { fail calls.forbidden("You aren't allowed to do that.") }
}

pub fn is_payroll(rank: Int) -> Bool { rank == Role.payroll.rank() }
