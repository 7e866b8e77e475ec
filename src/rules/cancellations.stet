// Rule 8: nobody is confirmed on a train that won't reach their stop. This reads the train's stops
// for itself, so that a mistake in cancellation.stet isn't repeated here.
import /src/meeting { Meeting }
import /src/state { State }

// `journeys` are those whose meetings the change has altered.
pub fn are_marked(before: State, after: State, journeys: Set<Text>) -> Bool {
  journeys.all(id => has_its_marks(after, id))
    and after.trains.all_changes(before.trains, (id, earlier, later) => {
      earlier?.canceled_from == later?.canceled_from
        or after.meetings_on(id).all(key => has_its_marks(after, key.0))
    })
}

fn has_its_marks(state: State, journey: Str) -> Bool {
  state.meetings_of(journey).chunks(2).all(ride => {
    [_, off] = ride else return false
    is_canceled = stops_short(state, off)
    ride.all(
      each => each.is_canceled == is_canceled and (each.attendant is none or not is_canceled)
    )
  })
}

fn stops_short(state: State, off: Meeting) -> Bool {
  state.trains.read(off.train, run => {
    run.canceled_from is some(last) and run.serves(last, off.station)
  }) == true
}
