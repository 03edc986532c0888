// Each account has one role, which is saved as its rank (`user.role`). Moderators and admins are
// the staff, and an export that takes `Staff` in place of `User` refuses anyone else.
import calls

pub type Role = member | moderator | admin

// These are saved, so none of them can change its meaning.
pub table Role.rank(self) -> Int {
  :member    => 0
  :moderator => 1
  :admin     => 5
}

pub fn with_rank(rank: Int) -> Role {
  Role.all.filter(role => role.rank() <= rank).max_by(role => role.rank()) else :member
}

pub fn check_at_least(rank: Int, least: Role) {
  if rank < least.rank() { fail calls.forbidden("You aren't allowed to do that.") }
}
