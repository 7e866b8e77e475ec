// Rule 11: only a dispatcher says that a passenger is on the platform, or takes that back.
import /src/state { MeetingKey, State }

// Returns whether a change makes no report, and ends one only along with the trains that it's for.
pub fn are_left_alone(before: State, after: State) -> Bool {
  after.meetings.all_changes(before.meetings, (key, earlier, later) => {
    was_waiting = earlier?.is_waiting() == true
    is_waiting = later?.is_waiting() == true
    if not was_waiting { return not is_waiting }
    is_waiting == (trains_at(before, key) == trains_at(after, key))
  })
}

// Returns the meeting's station, its train, and the train that the passenger comes by, if any.
fn trains_at(state: State, key: MeetingKey) -> (Text, Text, Text?)? {
  here = try state.meetings.get(key)
  (here.station, here.train, state.meetings.get((key.0, key.1 - 1))?.train)
}
