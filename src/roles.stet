// Each account has one role, which is saved as its rank (`user.role`). A visitor's rank is 0.

pub type Role = editor | adviser

// The gap is for roles that are added later, since a saved rank can't change its meaning.
pub table Role.rank(self) -> Int {
  :editor  => 1
  :adviser => 5
}

pub fn with_rank(rank: Int) -> Role {
  if rank >= Role.adviser.rank() { :adviser } else { :editor }
}
