// Each account has one role, which is saved as its rank (`user.role`). A role only says who may
// make courses and manage accounts. What someone may do inside a course is in access.stet.

pub type Role = student | instructor | admin

// The gap is for roles that are added later, since a saved rank can't change its meaning.
pub table Role.rank(self) -> Int {
  :student    => 0
  :instructor => 1
  :admin      => 5
}

pub fn with_rank(rank: Int) -> Role {
  Role.all.filter(role => role.rank() <= rank).max_by(role => role.rank()) else :student
}
