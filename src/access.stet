// Who may do what. Anyone who is signed in may read everything, so this is only about changes. Call
// these inside the change, so that they see who holds each role at that moment.
import error
import server/saved_state { Tx }
import ./state { admin_role, Role, State }
import ./values { Stamp }

// A route that takes `Staff` has already refused everyone else, but a proof can't see that.
pub fn permit_admin(tx: Tx) {
  if tx.role != admin_role {
    fail error.forbidden("only the administrator may do that", code: "wrong_role")
  }
}

pub fn permit(state: State, tx: Tx, role: Role) {
  if state.role_of(tx.user_id) != role {
    fail error.forbidden("only a {role} may do that", code: "wrong_role")
  }
}

pub fn permit_head_of(state: State, tx: Tx, department: Str) {
  permit(state, tx, :department_head)
  if state.people.get(tx.user_id)?.department != department {
    fail error.forbidden("that money is another department's", code: "wrong_department")
  }
}

pub fn stamp(tx: Tx) -> Stamp { Stamp { by: tx.user_id, at: tx.now } }
