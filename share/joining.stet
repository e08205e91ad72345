// Whether people can create their own accounts. They can't, since the rates have to come from the
// crew's own trades, and a stranger with two accounts could set them all.
pub const anyone_may_join = false
