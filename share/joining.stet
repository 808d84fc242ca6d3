// Any member can take a shift and so learn the way to a nest. The coordinator therefore invites
// each of them, and nobody creates their own account.
pub const anyone_may_join = false
