// Who may do what.
import error
import server/saved_state { Tx }

// The roles. Each may do all that the ones before it may.
pub const member = 0
pub const moderator = 1
pub const admin = 2

pub fn is_moderator(tx: Tx) -> Bool { tx.role >= moderator }

pub fn check_admin(tx: Tx) {
  if tx.role < admin {
    fail error.forbidden("only the admin can do that", code: "not_admin")
  }
}
