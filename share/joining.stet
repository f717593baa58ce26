// Whether people can create their own accounts. A design log is confidential, so an architect has
// to invite each of them.
pub const anyone_may_join = false
