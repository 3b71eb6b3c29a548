// Whether people can create their own accounts. They can't, since a head picks a team by name, and
// a stranger could join under a colleague's.
pub const anyone_may_join = false
