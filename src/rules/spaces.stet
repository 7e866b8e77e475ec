// Rule 7: no passenger is given another's place on a train. This counts the saved rides for itself,
// so that a mistake in booking.stet isn't repeated here.
import /src/state { State }
import /src/train { Space }

// A train that has bookings keeps its spaces, so only a new or changed ride can overfill it.
pub fn are_kept(before: State, after: State) -> Bool {
  var trains = Set<Text>()
  _ = after.meetings.all_changes(before.meetings, (_, earlier, later) => {
    if later is some(each) and not (earlier is some(was) and each.is_at_door_of(was)) {
      trains.add(each.train)
    }

    true
  })

  trains.all(id => has_room_for_all(after, id))
}

// Follows the train from stop to stop, where passengers get off before others get on.
fn has_room_for_all(state: State, train: Str) -> Bool {
  run = state.trains.get(train) else return false
  booked = state.meetings.all_with_key(it => it.train, train).values()
  var aboard = Map<Space, Int>()
  for stop in run.stops {
    for each in booked {
      if each.station != stop.station { continue }
      aboard.get_or_insert(each.space, 0) += if each.kind is :boarding { 1 } else { -1 }
    }

    if aboard.any((space, count) => count > run.spaces.count(it => it == space)) { return false }
  }

  true
}
