// Who may do what.
import error
import server/private_rows
import server/saved_state { Tx }
import ./state { State }

// The roles. Each may do all that the ones before it may.
pub const member = 0
pub const moderator = 1
pub const admin = 2

pub fn is_moderator(tx: Tx) -> Bool { tx.role >= moderator }

pub fn check_admin(tx: Tx) {
  claim succeeds == (tx.role >= admin)

  if tx.role < admin {
    fail error.forbidden("only the admin can do that", code: "not_admin")
  }
}

// The only way to read what a member hides. Pass it the id of whoever is asking.
pub fn sites_hidden_by(state: State, caller_id: Str) -> Set<Text> {
  stored = state.hidden_sites.get(caller_id) else return Set<Text>()
  stored.read(private_rows.read_as(caller_id))?.sites
    else panic("a row belongs to its key's member")
}
