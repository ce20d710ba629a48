// Each account has one role, which is saved as its rank (`user.role`). Product managers and admins
// are the staff, so an export that takes `Staff` in place of `User` refuses a customer.
import calls

pub type Role = customer | manager | admin

// The gap is for roles that are added later, since a saved rank can't change its meaning.
pub table Role.rank(self) -> Int {
  :customer => 0
  :manager  => 1
  :admin    => 5
}

pub fn with_rank(rank: Int) -> Role {
  Role.all.filter(role => role.rank() <= rank).max_by(role => role.rank()) else :customer
}

pub fn check_at_least(rank: Int, least: Role) {
  if rank < least.rank() { fail calls.forbidden("You aren't allowed to do that.") }
}

// An admin counts as a product manager too.
pub fn is_manager(rank: Int) -> Bool {
  // The rules and the code both call this, so neither would notice a mistake in it. Whoever joins
  // has rank 0, and so does a job.
  claim if rank == 0 or rank == Role.customer.rank() { not result }
  claim if rank == Role.manager.rank() or rank == Role.admin.rank() { result }

  rank >= Role.manager.rank()
}
