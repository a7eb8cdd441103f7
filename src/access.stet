// Who may do what. Anyone who is signed in may read everything, so this is only about changes. Call
// these inside the change, so that they see who holds each role at that moment.
import error
import server/saved_state { Tx }
import ./state { Role, State }
import ./values { Stamp }

pub fn permit(state: State, tx: Tx, role: Role) {
  if state.role_of(tx.user_id) != role {
    fail error.forbidden("only a {role} may do that", code: "wrong_role")
  }
}

pub fn stamp(tx: Tx) -> Stamp { Stamp { by: tx.user_id, at: tx.now } }
