// Each account has one role, which is saved as its rank (`user.role`). An export that takes `Staff`
// in place of `User` is for head office alone.

pub table Role | label: Str {
  manager      | "Branch manager"
  reviewer     | "Reviewer"
  head_office  | "Head office"
}

// The gap is for roles that are added later, since a saved rank can't change its meaning.
pub table Role.rank(self) -> Int {
  :manager     => 0
  :reviewer    => 2
  :head_office => 5
}

// The claims about who may see and do what compare ranks, so they rely on this.
claim Role.manager.rank() < Role.reviewer.rank() < Role.head_office.rank()

pub fn with_rank(rank: Int) -> Role {
  if rank >= Role.head_office.rank() { return :head_office }
  if rank >= Role.reviewer.rank() { :reviewer } else { :manager }
}
