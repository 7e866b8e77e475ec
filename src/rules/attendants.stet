// Rule 5: a saved meeting's attendant is on shift, and can get there from their other meetings.
// This does its own looking up, so that a mistake in staffing.stet isn't repeated here.
import /src/meeting { Meeting }
import /src/state { MeetingKey, State }
import /src/station { Id }

pub fn are_kept(before: State, after: State, now: Moment) -> Bool {
  // One change can bear on thousands of meetings, at only a few platforms.
  var walks_from = Map<(Id, Id), Map<Id, Duration>>()
  for key in at_stake(before, after, now) {
    here = after.meeting(key)
    attendant = here.attendant else continue
    walks = walks_from.get_or_insert_by((here.station, here.platform), () => {
      after.layout(here.station).staff_walks_from(here.platform)
    })

    if not is_on_shift(after, attendant, here) or has_clash(after, key, here, walks) {
      return false
    }
  }

  true
}

// Returns the meetings that are new, moved or reassigned, and those still to end that a change to a
// shift or a layout may bear on.
fn at_stake(before: State, after: State, now: Moment) -> Set<MeetingKey> {
  var keys = Set<MeetingKey>(), exposed = List<(MeetingKey, Meeting)>()
  _ = after.meetings.all_changes(before.meetings, (key, earlier, later) => {
    each = later else return true

    // Splitting a ride, or joining it again, renumbers the meetings after it.
    saved = if earlier is some(same) and is_same_end(same, each) {
      earlier
    } else {
      before.meetings_of(key.0).first_where(other => is_same_end(other, each))
    }

    if not (saved is some(was) and is_same_duty(was, each)) { keys.add(key) }

    true
  })

  _ = after.shifts.all_changes(before.shifts, ((station, _), earlier, _) => {
    if earlier is some(was) and now < was.period.ends {
      during = after.meetings_during(station, was.period)
      exposed.append(during.filter(((_, each)) => each.attendant == was.attendant))
    }

    true
  })

  _ = after.stations.all_changes(before.stations, (station, _, _) => {
    exposed.append(after.live_meetings_at(station, now))
    true
  })

  for (key, each) in exposed {
    if now < each.period().ends { keys.add(key) }
  }

  keys
}

fn is_same_end(one: Meeting, other: Meeting) -> Bool {
  one.kind == other.kind and one.train == other.train and one.station == other.station
}

fn is_same_duty(one: Meeting, other: Meeting) -> Bool {
  one.attendant == other.attendant
    and one.station == other.station
    and one.platform == other.platform
    and one.at == other.at
}

fn is_on_shift(state: State, attendant: Str, here: Meeting) -> Bool {
  for row in state.shifts.all_with_key(it => it.attendant, attendant) {
    if row.key().0 == here.station and row.value().period.contains(here.period()) { return true }
  }

  false
}

fn has_clash(state: State, key: MeetingKey, here: Meeting, walks: Map<Id, Duration>) -> Bool {
  longest = walks.values().max() else return true
  state.meetings_during(here.station, here.period().widened(longest)).any(((other_key, other)) => {
    other_key != key
      and other.attendant == here.attendant
      and (walks.get(other.platform) is not some(walk)
        or (other.at - here.at).abs() < meeting.length + walk)
  })
}
