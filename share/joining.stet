// Each account is a vote, so nobody makes their own. A traffic officer invites each grower.
pub const anyone_may_join = false
