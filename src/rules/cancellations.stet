// Rule 8: nobody is confirmed on a train that won't reach their stop, or left aboard one that stops
// short. This reads the train's stops for itself, so that a mistake in cancellation.stet isn't
// repeated here.
import /src/aboard
import /src/meeting { Meeting }
import /src/state { State, journey_ids }
import /src/train { Train }

// `journeys` are those whose meetings the change has altered.
pub fn are_marked(before: State, after: State, journeys: Set<Text>) -> Bool {
  journeys.all(id => has_its_marks(after, id))
    and after.trains.all_changes(before.trains, (id, earlier, later) => {
      earlier?.canceled_from == later?.canceled_from
        or after.meetings_on(id).all(key => has_its_marks(after, key.0))
    })
}

fn has_its_marks(state: State, journey: Str) -> Bool {
  state.meetings_of(journey).chunks(2).all(ride => {
    [_, off] = ride else return false
    is_canceled = stops_short(state, off)
    ride.all(
      each => each.is_canceled == is_canceled and (each.attendant is none or not is_canceled)
    )
  })
}

fn stops_short(state: State, off: Meeting) -> Bool {
  state.trains.read(off.train, run => {
    run.canceled_from is some(last) and run.serves(last, off.station)
  }) == true
}

// A cancellation takes in no ride that had begun before the stop where the train now ends. A delay,
// a cancellation or a lifting of any of a journey's trains can show that one had.
pub fn leave_nobody_aboard(before: State, after: State, now: Moment) -> Bool {
  after.trains.all_changes(before.trains, (id, earlier, later) => {
    is_platform_change(earlier, later)
      or journey_ids(after.meetings_on(id))
        .all(journey => not is_left_aboard(before, after, after.meetings_of(journey), now))
  })
}

// A platform change splits no ride, so it isn't checked. That lets nothing else through, since no
// route changes a booked train's platform along with its times or its cancellation.
fn is_platform_change(earlier: read Train?, later: read Train?) -> Bool {
  earlier is some(was) and later is some(run) and not run.has_platforms_of(was)
}

fn is_left_aboard(before: State, after: State, meetings: [Meeting], now: Moment) -> Bool {
  for index, on in meetings {
    if on.kind is :alighting or not on.is_canceled { continue }
    run = after.train(on.train)
    last = run.canceled_from else continue
    is_new = before.trains.read(on.train, was => was.canceled_from == last) != true
    time = if is_new { now } else { run.canceled_at else continue }
    is_aboard = aboard.needs_help_off(meetings[..index] + [on.restored()], time)
    if is_aboard and run.serves(on.station, last) { return true }
  }

  false
}
