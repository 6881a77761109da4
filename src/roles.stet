// Each account has one role, which is saved as its rank (`user.role`). A role may do all that a
// lower one may. An export that takes `Staff` in place of `User` refuses everyone but admins.

pub type Role = analyst | reviewer | admin

// The gaps are for roles that are added later, since a saved rank can't change its meaning.
pub table Role.rank(self) -> Int {
  :analyst  => 0
  :reviewer => 2
  :admin    => 5
}

// The rules share these ranks with the code, and would let an analyst approve if two were equal.
claim Role.analyst.rank() < Role.reviewer.rank() < Role.admin.rank()

pub fn with_rank(rank: Int) -> Role {
  Role.all.filter(role => role.rank() <= rank).max_by(role => role.rank()) else :analyst
}
