// Each account has one role, which is saved as its rank (`user.role`). An export that takes `Staff`
// in place of `User` refuses anyone whose rank is below a manager's.
import calls
import server/members { Members }

// Whoever creates their own account waits for a manager to let them in. Otherwise a potter could
// make a second account, and measure their own bowls with it.
pub type Role = waiting | member | manager | admin

// The gaps are for roles that you add later, since a saved rank can't change its meaning.
pub table Role.rank(self) -> Int {
  :waiting => 0
  :member  => 1
  :manager => 3
  :admin   => 5
}

// The rules about who may do what all call `rank`, so only this would notice a mistake in it.
pub proof fn each_role_outranks_the_last() {
  claim Role.waiting.rank() == 0  // which is what a new account gets
  claim Role.waiting.rank() < Role.member.rank() < Role.manager.rank() < Role.admin.rank()
}

pub fn with_rank(rank: Int) -> Role {
  Role.all.filter(role => role.rank() <= rank).max_by(role => role.rank()) else :waiting
}

pub fn check_at_least(rank: Int, least: Role) {
  if rank < least.rank() { fail calls.forbidden("You aren't allowed to do that.") }
}

// `user.role` is read as a request begins, and may have been raised by the time of its change. So
// where a higher role takes a right away, ask this of `tx.members`.
pub fn is_at_least(accounts: Members, id: Str, least: Role) -> Bool {
  accounts.get(id) is some(account) and account.role >= least.rank()
}
