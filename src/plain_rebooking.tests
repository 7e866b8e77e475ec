// Rebooks stranded passengers slowly and plainly, from the rules in NOTES.md. It shares no logic
// with rebooking.stet or suggestion.stet, and saves each move as one by hand is saved.
import ./aboard
import ./audit { Whereabouts }
import ./booking { Wish }
import ./changes
import ./plain_booking { World }
import ./plain_cancellation { is_canceled, rides_begun }
import ./rebooking { Outcome }
import ./state { State }

type Place = (Bool, Moment, Text)

pub fn rebook_all(
  edit state: State,
  whereabouts: Whereabouts,
  until: Moment,
  now: Moment,
) -> Outcome {
  var moved = List<Place>()
  loop {
    (queue, count) = (queue_of(state, until, now), moved.size)
    for place in queue {
      if rebook(edit state, whereabouts, place.2, now) { moved.push(place) }
    }

    if moved.size == count {
      return Outcome { rebooked: moved.sorted().map(it => it.2), left: queue.map(it => it.2) }
    }
  }
}

fn queue_of(state: State, until: Moment, now: Moment) -> List<Place> {
  var queue = List<Place>()
  for id in state.journeys.all().keys() {
    boarding = state.meeting((id, 2 * (stranded_at(state, id, now) else continue)))
    has_begun = rides_begun(state, id, booking.rides_of(state.meetings_of(id)), now) > 0
    if now - 3h <= boarding.at <= until { queue.push((not has_begun, boarding.at, id)) }
  }

  queue.sorted()
}

fn stranded_at(state: State, id: Str, now: Moment) -> Size? {
  rides = booking.rides_of(state.meetings_of(id))
  for number in rides_begun(state, id, rides, now)..rides.size {
    is_blocked = state.meeting((id, 2 * number)).walk?.way is some(:blocked(_))
    if is_blocked or is_canceled(state, rides[number]) { return number }
  }

  none
}

fn rebook(edit state: State, whereabouts: Whereabouts, id: Str, now: Moment) -> Bool {
  stranded = stranded_at(state, id, now) else return false
  booked = state.meetings_of(id)
  former = booking.rides_of(booked)
  wish = Wish {
    journey: id,
    rides: former,
    begun: aboard.meetings_begun(booked, now),
    by_dispatcher: true,
  }

  rides = World { state, whereabouts, now }.replacement(wish, stranded) else return false
  :whole(meetings) = booking.offer(state, Wish { ..wish, rides }, now) else panic("it has no gaps")
  changes.rebook_journey(edit state, id, meetings, now, rebooked_from: former)
  true
}

// The harms: a journey is moved whole or left alone, and no other loses what was confirmed.
pub fn audit_moves(before: State, after: State, rebooked: [Text], now: Moment) {
  for id in before.journeys.all().keys() {
    (booked, meetings) = (before.meetings_of(id), after.meetings_of(id))
    expect meetings.map(it => it.station) == booked.map(it => it.station)
    if rebooked.has(id) {
      begun = 2 * rides_begun(before, id, booking.rides_of(booked), now)
      expect meetings[begun..].all(it => it.is_covered())
      continue
    }

    expect after.journey(id) == before.journey(id)
    for index, was in booked {
      expect meetings[index].is_at_door_of(was)
      if was.is_covered() { expect meetings[index].attendant == was.attendant }
    }
  }
}
