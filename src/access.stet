// Who may do what. Handlers don't test the caller themselves.
import error
import server/http { SignedIn }
import server/saved_state { Tx }
import ./state { Journey, State }

// The role of the account that's made from the settings. It appoints employees, and can do all
// that a dispatcher can.
pub const admin_role = 1

pub fn is_dispatcher(state: State, user_id: Str, role: Int) -> Bool {
  role >= admin_role or state.employees.get(user_id)?.job == :dispatcher
}

pub fn permit_dispatching(state: State, caller: SignedIn<Text>) {
  if not is_dispatcher(state, caller.id, caller.role) { fail not_allowed() }
}

// The same, inside a change. The rules' proofs know the user by `tx`, and not by the caller.
pub fn permit_dispatchers_change(state: State, tx: Tx) {
  if not is_dispatcher(state, tx.user_id, tx.role) { fail not_allowed() }
}

fn not_allowed() -> error.Error {
  error.forbidden("only a dispatcher may do this", code: "not_allowed")
}

// A station's own attendants may see its work, and so may any dispatcher.
pub fn permit_working_at(state: State, caller: SignedIn<Text>, station: Str) {
  if not state.is_attendant_at(caller.id, station) { permit_dispatching(state, caller) }
}

// A journey is for its passenger and the dispatchers. Anyone else gets 404, as if it didn't exist.
pub fn journey(state: State, caller: SignedIn<Text>, id: Str) -> Journey {
  claim if succeeds {
    result.passenger == caller.id or is_dispatcher(state, caller.id, caller.role)
  }

  found = error.found(state.journeys.get(id))
  if found.passenger != caller.id and not is_dispatcher(state, caller.id, caller.role) {
    fail error.not_found()
  }

  found
}
