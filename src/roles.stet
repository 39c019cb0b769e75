// Each account has one role, which is saved as its rank (`user.role`). Being a volunteer isn't a
// role, since a person is one only in certain villages.

pub type Role = member | forecaster | coordinator

// The gaps are for roles that are added later, since a saved rank can't change its meaning.
pub table Role.rank(self) -> Int {
  :member      => 0
  :forecaster  => 2
  :coordinator => 5
}

pub fn with_rank(rank: Int) -> Role {
  if rank >= Role.coordinator.rank() { return :coordinator }
  if rank >= Role.forecaster.rank() { :forecaster } else { :member }
}
