// The changes that can bear on meetings. Each replans those in the same step.
import ./booking { Ride }
import ./cancellation
import ./journey_walks
import ./meeting { Meeting }
import ./outings
import ./replanning { replan }
import ./roster { Shift }
import ./state { Journey, MeetingKey, State, journey_ids }
import ./station { Id, Station }
import ./step_free { Closure }
import ./train { Train }

// Saves a delay or a platform change. `run` is the saved train with one of those made to it.
pub fn update_train(edit state: State, id: Str, take run: Train, now: Moment) {
  before = copy state
  is_delay = is_delay_to(state.train(id), run)
  state.trains.put(id, run)

  // A delay can change who was aboard a canceled train, which may be a later one of theirs.
  if is_delay {
    for journey in journey_ids(state.meetings_on(id)) {
      booked = state.meetings_of(journey)
      if not booked.any(each => each.is_canceled) { continue }
      state.save_meetings(journey, cancellation.follow(state, booked, :delay, now))
    }
  }

  // An attendant may have left this train's platform for a meeting that has just been canceled.
  outings.remember(edit state, before, state.meetings_changed_since(before), now)
  replan(edit state, before, state.meetings_on(id) + unstaffed_since(before, state), now)
}

// No route changes a train's times and its platforms at once. So if a platform differs, the times
// don't, and there's no news of who had boarded. Anything else counts as a delay, even a request
// that repeats the saved platform or times. That's safe, since it only decides again who's aboard,
// by the times that are expected already.
fn is_delay_to(saved: Train, run: Train) -> Bool { run.has_platforms_of(saved) }

// Returns the meetings that a change has left in need of an attendant, such as those that a split
// adds.
fn unstaffed_since(before: State, after: State) -> List<MeetingKey> {
  after.meetings_changed_since(before)
    .filter(key => after.meetings.get(key)?.needs_attendant() == true)
}

// Cancels the train from a station that it leaves, or with none lifts its cancellation. Any earlier
// one is lifted first.
pub fn set_cancellation(edit state: State, id: Str, from: Id?, now: Moment) {
  if state.train(id).canceled_from == from { return }
  before = copy state
  run = Train { ..state.train(id), canceled_from: from, canceled_at: from.map(_ => now) }
  state.trains.put(id, run)
  for journey in journey_ids(state.meetings_on(id)) {
    booked = state.meetings_of(journey)
    state.save_meetings(journey, cancellation.follow(state, booked, :cancellation(id), now))
  }

  altered = journey_ids(state.meetings_changed_since(before))
  keys = state.meetings_on(id).filter(key => altered.has(key.0))
  replan(edit state, before, keys + unstaffed_since(before, state), now)
}

pub fn save_layout(edit state: State, station: Str, take layout: Station, now: Moment) {
  before = copy state
  live = live_meetings(state, station, now, _ => true)

  // Those who have set out did so by the old walking times.
  outings.remember(edit state, before, live, now)
  state.stations.put(station, layout)
  replan(edit state, before, live, now)
}

pub fn add_closure(edit state: State, station: Str, id: Str, closure: Closure, now: Moment) {
  before = copy state
  state.closures.insert((station, id), closure)
  exposed = live_meetings(
    state,
    station,
    now,
    each => each.walk is some(walk) and walk.may_need(closure, now),
  )
  replan(edit state, before, exposed, now)
}

pub fn lift_closure(edit state: State, station: Str, id: Str, now: Moment) {
  before = copy state
  state.closures.remove((station, id))
  replan(edit state, before, live_meetings(state, station, now, each => each.is_blocked()), now)
}

pub fn add_shift(edit state: State, station: Str, id: Str, shift: Shift, now: Moment) {
  before = copy state
  state.shifts.insert((station, id), shift)
  replan(edit state, before, state.meetings_with(none, station, shift.period), now)
}

// The shifts all go first, so that no meeting is given to one that's about to.
pub fn remove_shifts(edit state: State, keys: [(Text, Text)], now: Moment) {
  before = copy state
  var affected = List<MeetingKey>()
  for (key, shift) in state.shifts.get_all(keys) {
    state.shifts.remove(key)
    affected.append(state.meetings_with(shift.attendant, key.0, shift.period))
  }

  replan(edit state, before, affected, now)
}

// Saves the meetings that `booking.offer` gave for a journey that's booked already.
pub fn rebook_journey(
  edit state: State,
  id: Str,
  meetings: [Meeting],
  now: Moment,
  take rebooked_from: List<Ride>? = none,
) {
  before = copy state
  state.journeys.put(id, Journey { ..state.journey(id), rebooked_from })
  state.save_meetings(id, meetings)
  restaff_others(edit state, before, id, now)
}

pub fn cancel_journey(edit state: State, id: Str, now: Moment) {
  before = copy state
  state.remove_journey(id)
  restaff_others(edit state, before, id, now)
}

// Offers the attendants that a change to one journey has freed. Another journey can be given one
// and lose them again. It then hasn't been restaffed, so it keeps its walks too.
fn restaff_others(edit state: State, before: State, id: Str, now: Moment) {
  replan(edit state, before, [], now)
  for other in journey_ids(state.meetings_changed_since(before)) {
    if other != id and state.attendants_of(other) == before.attendants_of(other) {
      state.save_meetings(other, before.meetings_of(other))
    }
  }
}

// An earlier release gave no way out before a boarding that was on hold or had no attendant. This
// replans those journeys, and leaves all others alone.
pub fn add_missing_ways_out(edit state: State, now: Moment) {
  before = copy state
  keys = state.uncovered_from(now)
    .keys()
    .filter(key => journey_walks.has_outdated_way_out_or_back(state.meetings_of(key.0), now))
  replan(edit state, before, keys, now)
}

fn live_meetings(
  state: State,
  station: Str,
  now: Moment,
  is_wanted: fn(Meeting) -> Bool,
) -> List<MeetingKey> {
  state.live_meetings_at(station, now)
    .filter_map(((key, each)) => if is_wanted(each) { some(key) } else { none })
}
