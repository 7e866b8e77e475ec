// Rule 3: each saved walk is the one that its trains call for, and any route that it has fits.
// journey_walks.stet is proved to plan them so, and this catches a change that doesn't plan them
// again.
import /src/meeting { Meeting }
import /src/state { State, journey_ids }
import /src/station { Passage, Station, gate }
import /src/step_free { Step }
import /src/walk { Walk }

pub fn are_kept(before: State, after: State, now: Moment) -> Bool {
  var journeys = journey_ids(after.meetings_changed_since(before))
  _ = after.stations.all_changes(before.stations, (station, _, _) => {
    for ((id, _), _) in after.live_meetings_at(station, now) { journeys.add(id) }
    true
  })

  journeys.all(id => has_its_walks(after, after.meetings_of(id), now))
}

fn has_its_walks(state: State, meetings: [Meeting], now: Moment) -> Bool {
  for index, here in meetings {
    is_right = state.stations.read(here.station, layout => match here.kind {
      :boarding => has_way_in(here, meetings.get(index - 1), layout, now)
      :alighting => has_way_out(here, meetings[index + 1..], layout, now)
    })

    if is_right != true { return false }
  }

  true
}

fn has_way_in(boarding: Meeting, arrival: Meeting?, layout: Station, now: Moment) -> Bool {
  given = boarding.walk else return false
  if given.way is :done { return given.to == boarding.platform }
  starts_right = if arrival is some(earlier) {
    given.from == earlier.platform and given.period.starts >= earlier.period().ends
  } else {
    given.from == gate and is_within_gate_time(given, layout, now)
  }

  starts_right
    and given.to == boarding.platform
    and given.period.ends == boarding.period().starts
    and has_room_for_route(given, layout, now)
}

fn has_way_out(alighting: Meeting, later: [Meeting], layout: Station, now: Moment) -> Bool {
  if alighting.is_canceled { return alighting.walk is none }
  off_by = alighting.period().ends
  goes_on = later is [on, off, ..] and on.is_covered() and off.is_covered()
  given = alighting.walk else return off_by <= now or goes_on
  given.way is not :done
    and given.from == alighting.platform
    and given.to == gate
    and given.period.starts >= off_by
    and is_within_gate_time(given, layout, now)
    and has_room_for_route(given, layout, now)
}

// A walk that's over is left as it was, whatever the layout is now.
fn is_within_gate_time(given: Walk, layout: Station, now: Moment) -> Bool {
  given.period.ends <= now or given.period.length() <= 1m * layout.gate_minutes
}

fn has_room_for_route(given: Walk, layout: Station, now: Moment) -> Bool {
  :open(route) = given.way else return true
  var place = given.from[..], time = given.period.starts
  for step in route {
    if step.from != place { return false }
    if now < given.period.ends and not layout.passages.any(it => offers(it, step)) { return false }
    place = step.to
    time += 1m * step.minutes
  }

  place == given.to and time <= given.period.ends
}

fn offers(passage: Passage, step: Step) -> Bool {
  passage.step_free_minutes == step.minutes
    and passage.elevator == step.elevator
    and ((passage.from == step.from and passage.to == step.to)
      or (passage.from == step.to and passage.to == step.from))
}
