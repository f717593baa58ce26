// Each account has one role, which is saved as its rank (`user.role`). An export that takes `Staff`
// in place of `User` refuses anyone but an architect.

pub type Role = engineer | architect

// The gap is for roles that are added later, since a saved rank can't change its meaning.
pub table Role.rank(self) -> Int {
  :engineer  => 0
  :architect => 5
}

pub fn with_rank(rank: Int) -> Role {
  if rank >= Role.architect.rank() { :architect } else { :engineer }
}
