// Whether people can create their own accounts. They can't, since the rates have to come from the
// crew's own trades, and a stranger with two accounts could set them all.
pub const anyone_may_join = false

// What a station with no relay tells someone who has forgotten their password.
pub const no_reset_by_mail = "This station has no email, so ask whoever runs the server to reset your password. Stewards and admins can't do it here."
