// Who may do what. Anyone can make an account, but it's of no use until an admin gives it a role.
// The club's records are shared by all who have one. An admin's own routes take `http.Staff`.
import error
import server/http { SignedIn }
import ./state { admin_level, State }

pub fn permit_reading(state: State, caller: SignedIn<Text>) {
  claim succeeds == (caller.role >= admin_level or state.roles.has(caller.id))

  if caller.role < admin_level and not state.roles.has(caller.id) {
    fail error.forbidden("ask the club's admin for a role", code: "not_allowed")
  }
}
