// Each account has one role, which is saved as its rank (`user.role`). A higher rank doesn't
// include a lower one: a developer can't do an account manager's work.

// The gap is for roles that are added later, since a saved rank can't change its meaning.
pub table Role | rank: Int | label: Str {
  manager      | 0         | "Account manager"
  developer    | 1         | "Developer"
  admin        | 5         | "Admin"
}

pub fn with_rank(rank: Int) -> Role {
  claim every role: Role { rank != role.rank or result == role }

  if rank >= Role.admin.rank { return :admin }
  if rank >= Role.developer.rank { :developer } else { :manager }
}
