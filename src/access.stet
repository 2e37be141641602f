// Who may do what. Anyone can make an account, but it's of no use until an admin gives it a role.
// The club's records are shared by all who have one. An admin's own routes take `http.Staff`.
import error
import server/http { SignedIn }
import server/saved_state { Tx }
import ./route { Step }
import ./signature { Signature }
import ./state { admin_level, Role, State }

pub type Duty = propose | draw | review | test_climb | speak_for_village

table may(role: Role, duty: Duty) -> Bool {
  :volunteer or :bolter | :propose or :test_climb => true
  :bolter               | :draw or :review        => true
  :village              | :speak_for_village      => true
  _                     | _                       => false
}

pub table duty_for(step: Step) -> Duty {
  :move_bolt(_) or :set_plan(_) or :measure(_) or :withdraw => :propose
  :rule(_) or :review(_) => :review
  :consent(_)            => :speak_for_village
  :test_climb(_)         => :test_climb
}

// Fails unless whoever is making this change has a role that allows the duty.
pub fn permit(state: State, tx: Tx, duty: Duty) {
  if not (state.roles.get(tx.user_id) is some(role) and may(role, duty)) {
    fail error.forbidden("your role doesn't allow this", code: "not_allowed")
  }
}

// Like `permit`, for a duty that leaves a record of who did it.
pub fn sign(state: State, tx: Tx, duty: Duty) -> Signature {
  claim if succeeds { result.member == tx.user_id }

  permit(state, tx, duty)
  member = tx.members.get(tx.user_id) else panic("a caller has an account")
  Signature { member: tx.user_id, name: member.name, at: tx.now }
}

pub fn permit_reading(state: State, caller: SignedIn<Text>) {
  claim succeeds == (caller.role >= admin_level or state.roles.has(caller.id))

  if caller.role < admin_level and not state.roles.has(caller.id) {
    fail error.forbidden("ask the club's admin for a role", code: "not_allowed")
  }
}
