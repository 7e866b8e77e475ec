// Proves that a passenger is shown nobody else's journey. Nothing calls this code.
import error
import server/http { SignedIn }
import /src/state { Journey, State }
import ./journeys
import ./views { JourneyView }

// `GET /journeys` sends pages of these rows.
pub proof fn only_own_journeys_are_listed(state: State, passenger: Str, id: Text) {
  claim state.journeys_of(passenger).reversed().keys().has(id)
    == (state.journeys.row(id)?.passenger == passenger)
}

type Outcome = replied(JourneyView) | refused(error.Error)

fn outcome_of(state: State, caller: SignedIn<Text>, id: Str) -> Outcome {
  :replied(journeys.reply_to_show(state, caller, id) catch refusal { return :refused(refusal) })
}

// Whichever journey a passenger asks for, the reply or the refusal is the same if someone else's
// has another name or note, or isn't there.
pub fn hidden_journey_changes_no_reply(
  edit state: State,
  caller: SignedIn<Text>,
  asked_id: Str,
  hidden_id: Str,
  replacement: Journey?,
) -> ProofOnly<Bool> fails nothing {
  claim result

  // This doesn't call `is_dispatcher`, or a mistake there would change the rule along with the
  // code.
  is_dispatcher = caller.role >= 1 or state.employees.get(caller.id)?.job == :dispatcher
  is_own =
    state.journeys.get(hidden_id)?.passenger == caller.id or replacement?.passenger == caller.id
  if is_dispatcher or is_own { return proof_only(true) }

  before = outcome_of(state, caller, asked_id)
  if replacement is some(other) {
    state.journeys.put(hidden_id, other)
  } else {
    state.journeys.remove(hidden_id)
  }

  after = outcome_of(state, caller, asked_id)
  proof_only(identical(before, after))
}
