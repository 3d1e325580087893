// Each account has one role, which is saved as its rank (`user.role`), and includes those below it.
// An export that takes `Staff` in place of `User` is only for coordinators.
pub type Role = volunteer | checker | coordinator

// The gap is for roles that are added later, since a saved rank can't change its meaning.
pub table Role.rank(self) -> Int {
  :volunteer   => 0
  :checker     => 1
  :coordinator => 5
}

pub fn with_rank(rank: Int) -> Role {
  Role.all.filter(role => role.rank() <= rank).max_by(role => role.rank()) else :volunteer
}
