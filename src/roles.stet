// Each account has one role, which is saved as its rank (`user.role`). An export that takes `Staff`
// in place of `User` is for coordinators only.

// Everyone who joins has the role of a judge, but gets no projects until they're on the panel.
pub type Role = judge | coordinator

// The gap is for roles that are added later, since a saved rank can't change its meaning.
pub table Role.rank(self) -> Int {
  :judge       => 0
  :coordinator => 5
}

pub fn with_rank(rank: Int) -> Role {
  if rank >= Role.coordinator.rank() { :coordinator } else { :judge }
}
