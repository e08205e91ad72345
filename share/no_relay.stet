// What a station with no relay tells someone who has forgotten their password.
pub const no_reset_by_mail = "This station has no email, so ask whoever runs the server to reset your password. Stewards and admins can't do it here."
