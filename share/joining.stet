// Whether people can create their own accounts. They can't, since the app would tell a stranger
// where the projectors are, and a pupil where the teachers have been.
pub const anyone_may_join = false
