// Whether people can create their own accounts. They can't, since every account can see the
// volunteers' records. A coordinator invites each helper.
pub const anyone_may_join = false
