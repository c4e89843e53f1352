// Each account has one role, which is saved as its rank (`user.role`). A higher rank doesn't
// include a lower one, so access.stet says what each role may do.

pub type Role = operator | trainer | engineer | admin

// The gap is for later roles, since a saved rank can't change its meaning.
pub table Role.rank(self) -> Int {
  :operator => 0
  :trainer  => 1
  :engineer => 2
  :admin    => 5
}

pub table with_rank(rank: Int) -> Role {
  1    => :trainer
  2    => :engineer
  5    => :admin
  else => :operator
}

claim every role: Role { with_rank(role.rank()) == role }
