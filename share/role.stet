// An account's role. src/roles.stet says what each may do.

pub table Role | title: Str {
  member       | "Member"
  head         | "Team head"
  payroll      | "Payroll"
  admin        | "Admin"
}

// The gap is for roles that you add later, since a saved rank can't change its meaning.
pub table Role.rank(self) -> Int {
  :member  => 0
  :head    => 1
  :payroll => 4
  :admin   => 5
}
