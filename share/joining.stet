// Procedures are the factory's own, so nobody creates an account. An admin invites each person.
pub const anyone_may_join = false
