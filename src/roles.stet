// Each account has one role, which is saved as its rank (`user.role`).
import server/backend

pub type Role = staff | custodian

// The gap is for roles that are added later, since a saved rank can't change its meaning.
pub table Role.rank(self) -> Int {
  :staff     => 0
  :custodian => 5
}

pub fn with_rank(rank: Int) -> Role {
  if rank >= Role.custodian.rank() { :custodian } else { :staff }
}

// An export that takes this in place of `User` refuses everyone else. The library calls it Staff,
// but in a school that would mean everybody.
pub type Custodian = backend.Staff
