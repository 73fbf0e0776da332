// Each account has one role, which is saved as its rank (`user.role`). An export that takes `Staff`
// in place of `User` refuses anyone whose rank is below a planner's.

pub type Role = resident | planner | lead

// Accounts are saved with these ranks, so none can change its meaning.
pub table Role.rank(self) -> Int {
  :resident => 0
  :planner  => 1
  :lead     => 5
}

// The rules and their proofs go by these ranks, and anyone who joins gets 0.
claim 0 == Role.resident.rank() and Role.resident.rank() < Role.planner.rank() < Role.lead.rank()

pub fn with_rank(rank: Int) -> Role {
  Role.all.filter(role => role.rank() <= rank).max_by(role => role.rank()) else :resident
}
