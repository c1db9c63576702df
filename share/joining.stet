// Whether people can create their own accounts. A kitchen's list isn't for strangers, so a manager
// invites each person.
pub const anyone_may_join = false
