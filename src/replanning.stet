// Keeps saved meetings true after the railway changes. Each meeting that's affected ends up with
// an attendant who can make it, or with none, which puts it on the dispatchers' list.
import ./journey_walks
import ./meeting { Meeting }
import ./outings
import ./staffing { Staffing, has_time_to_come, longest_walk }
import ./state { MeetingKey, State, follows_train, journey_ids }

// A meeting that has just lost its attendant, as it was before. `has_left` says whether they've
// gone from its platform.
data Release { key: MeetingKey, was: Meeting, attendant: Text, has_left: Bool = false }

// Call this after a change, with the state from `before` it, and every meeting that it may bear on.
// The attendants of any that it dropped or reassigned are offered to others. `chosen` is one whose
// attendant a dispatcher has just picked, which mustn't lose them.
pub fn replan(
  edit state: State,
  before: State,
  keys: [MeetingKey],
  now: Moment,
  chosen: MeetingKey? = none,
) {
  // Every meeting moves before any is staffed, so that none is refused for a clash with where
  // another used to be.
  var releases = List<Release>()
  journeys = journey_ids(keys)
  for journey in journeys { follow_trains(edit state, journey, edit releases, now) }

  // The less urgent of two that clash is looked at first, so it's the one that gives way.
  for key in most_urgent_first(state, keys).reversed() {
    release_if_unable(edit state, key, edit releases, now)
  }

  releases.sort_by(release => urgency(state.meeting(release.key)))
  for release in releases { keep_attendant(edit state, release, now) }

  staff(edit state, keys + near_freed(before, state), releases, chosen, now)
  var staffed = copy state
  for journey in journeys { save_ways_out_and_back(edit state, journey, now) }

  // Staffing can confirm a boarding in any journey, or put it on hold. Planning that journey's
  // walks again can then put a boarding out of reach, whose attendant an alighting may want.
  loop {
    for journey in journey_ids(state.meetings_changed_since(before)) {
      follow_staff(edit state, journey, now)
    }

    unstaffed = near_freed(staffed, state)
    if unstaffed.is_empty() { break }
    staff(edit state, unstaffed, releases, chosen, now)
    staffed = copy state
  }

  outings.remember(edit state, before, freed(before, state), now)
}

fn save_ways_out_and_back(edit state: State, journey: Str, now: Moment) {
  booked = state.meetings_of(journey)
  var meetings = copy booked
  journey_walks.plan_ways_out_and_back(state, edit meetings, booked, now)
  state.save_meetings(journey, meetings)
}

// The transfers are planned again too, since the passenger may have set out for the gate.
fn follow_staff(edit state: State, journey: Str, now: Moment) {
  booked = state.meetings_of(journey)
  if not journey_walks.has_outdated_way_out_or_back(booked, now) { return }
  state.save_meetings(journey, moved_with_trains(state, booked, now))
  save_ways_out_and_back(edit state, journey, now)
}

// Returns the meetings whose attendant is no longer needed at that place and time, or can now be
// spared from it.
fn freed(before: State, after: State) -> List<MeetingKey> {
  after.meetings_changed_since(before).filter(key => {
    was = before.meetings.get(key) else return false
    if was.attendant is none { return false }
    each = after.meetings.get(key) else return true
    not each.is_same_duty(was) or (each.is_out_of_reach() and not was.is_out_of_reach())
  })
}

// Returns the meetings that have no attendant, and that one who has been freed might now take.
fn near_freed(before: State, after: State) -> List<MeetingKey> {
  var keys = Set<MeetingKey>()
  for key in freed(before, after) { keys.extend(near(after, before.meeting(key), none)) }

  keys.keys()
}

pub type Refusal = unavailable | train_canceled

// Gives a meeting to the attendant whom a dispatcher has chosen. They need no notice, since the
// dispatcher can ask where they are. Their meetings that clash with it are replanned. If it fails,
// the state has to be discarded.
pub fn assign(edit state: State, key: MeetingKey, attendant: Str, now: Moment) {
  if state.meeting(key).is_canceled { fail Refusal.train_canceled }
  before = copy state
  picked = Meeting { ..state.meeting(key), attendant, picked: attendant }
  state.meetings.put(key, picked)
  clashing = near(state, picked, attendant).filter(other => other != key)
  replan(edit state, before, clashing, now, chosen: key)
  if not Staffing.of_saved(state, key).is_free(attendant) { fail Refusal.unavailable }
}

fn follow_trains(edit state: State, journey: Str, edit releases: List<Release>, now: Moment) {
  booked = state.meetings_of(journey)
  meetings = moved_with_trains(state, booked, now)
  for index, was in booked {
    if was.attendant is some(attendant) and meetings[index].attendant is none {
      has_left = outings.has_left(state, attendant, was, meetings[index], now)
      releases.push(Release { key: (journey, index), was, attendant, has_left })
    }
  }

  state.save_meetings(journey, meetings)
}

// Moves a journey's meetings to where its trains are now expected, and plans the walks to them.
fn moved_with_trains(state: State, booked: [Meeting], now: Moment) -> List<Meeting> {
  claim result.size == booked.size and are_moved(state, booked, result)
  claim journey_walks.has_ways_in(state, result, now)

  // **A report outlasts any change of time, and no change of platform.**
  claim every index, each in result {
    each.kind is :alighting
      or each.is_waiting() == journey_walks.was_seen_on(booked[index], each.platform)
  }

  var meetings = List<Meeting>()
  for index, was in booked {
    invariant meetings.size == index and are_moved(state, booked, meetings)
    invariant every done, each in meetings { each.walk == booked[done].walk }

    (platform, at) = state.place_and_time(was)
    meetings.push(was.moved_to(platform, at, now))
  }

  journey_walks.plan_ways_in(state, edit meetings, booked, now)
  meetings
}

// Each follows its train, and has its attendant still only if that didn't move it.
spec fn are_moved(state: State, booked: [Meeting], meetings: [Meeting]) -> Bool {
  every index, each in meetings {
    booked.get(index) is some(was)
      and each.kind == was.kind
      and each.is_at_door_of(was)
      and follows_train(state, each)
      and each.attendant
        == if (each.platform, each.at) == (was.platform, was.at) { was.attendant } else { none }
  }
}

fn release_if_unable(
  edit state: State,
  key: MeetingKey,
  edit releases: List<Release>,
  now: Moment,
) {
  was = state.meeting(key)
  attendant = was.attendant else return
  if was.period().ends <= now or Staffing.of_saved(state, key).is_free(attendant) { return }
  set_attendant(edit state, key, none)
  releases.push(Release { key, was, attendant })
}

fn keep_attendant(edit state: State, release: Release, now: Moment) {
  if can_take_over(state, release, release.attendant, now) {
    set_attendant(edit state, release.key, release.attendant)
  }
}

// The attendant who had it needs no notice to wait longer on the same platform.
fn can_take_over(state: State, release: Release, attendant: Str, now: Moment) -> Bool {
  // **Anyone else has the time to get there,** from anywhere in the station.
  claim if result and attendant != release.attendant {
    state.meetings_of(release.key.0).get(release.key.1) is some(here)
      and has_time_to_come(state, here, now)
  }

  moved = state.meeting(release.key)
  staffing = Staffing.of_saved(state, release.key)
  only_waits = attendant == release.attendant
    and moved.platform == release.was.platform
    and moved.at >= release.was.at
    and not release.has_left
  (only_waits or staffing.has_notice(now)) and staffing.is_free(attendant)
}

// Finds an attendant for each of these meetings that has none, where that's possible. Every
// alighting has its turn before any boarding.
fn staff(
  edit state: State,
  keys: [MeetingKey],
  releases: [Release],
  chosen: MeetingKey?,
  now: Moment,
) {
  alightings = keys.filter(key => state.meeting(key).kind is :alighting)
  offer_free_staff(edit state, alightings, now)

  var reopened = List<MeetingKey>()
  for release in releases {
    reopened.append(borrow_for_alighting(edit state, release.key, release, chosen, now))
  }

  for key in most_urgent_first(state, alightings + reopened) {
    reopened.append(borrow_for_alighting(edit state, key, none, chosen, now))
  }

  boardings = keys.filter(key => state.meeting(key).kind is :boarding)
  offer_free_staff(edit state, boardings + reopened, now)
}

fn offer_free_staff(edit state: State, keys: [MeetingKey], now: Moment) {
  for key in most_urgent_first(state, keys) {
    if not state.meeting(key).needs_attendant() { continue }
    if Staffing.of_saved(state, key).first_free(now) is some(attendant) {
      set_attendant(edit state, key, attendant)
    }
  }
}

// A passenger mustn't be left aboard while an attendant waits at boardings that can't be reached,
// such as the connection that this same passenger is going to miss. `release` is there if the
// alighting has just lost its own. Returns the meetings that may now have someone free.
fn borrow_for_alighting(
  edit state: State,
  key: MeetingKey,
  release: Release?,
  chosen: MeetingKey?,
  now: Moment,
) -> List<MeetingKey> {
  needy = state.meeting(key)
  if needy.kind is :boarding or not needy.needs_attendant() { return [] }
  spare = clashing_with(state, needy).filter(((other_key, other)) => {
    is_exempt = if release is none { other.picked == other.attendant } else { other_key == chosen }
    other.is_out_of_reach() and now < other.period().ends and not is_exempt
  })

  if spare.is_empty() { return [] }

  // Borrowing for another alighting may have left someone free for this one.
  offer_free_staff(edit state, [key], now)
  if state.meeting(key).attendant is not none { return [] }

  for attendant in Set.of(spare.filter_map(((_, other)) => other.attendant)) {
    held = spare.filter(((_, other)) => other.attendant == attendant)
    for (other_key, _) in held { set_attendant(edit state, other_key, none) }
    is_able = if release is some(lost) {
      can_take_over(state, lost, attendant, now)
    } else {
      staffing = Staffing.of_saved(state, key)
      staffing.has_notice(now) and staffing.is_free(attendant)
    }

    if is_able {
      set_attendant(edit state, key, attendant)
      return held.flat_map(((_, other)) => near(state, other, none))
    }

    for (other_key, _) in held { set_attendant(edit state, other_key, attendant) }
  }

  []
}

// Returns the meetings that are too near to this one to have the same attendant.
pub fn clashing_with(state: State, center: Meeting) -> List<(MeetingKey, Meeting)> {
  walks = state.layout(center.station).staff_walks_from(center.platform)
  nearby = state.meetings_during(center.station, center.period().widened(longest_walk(walks)))
  nearby.filter(((_, other)) => {
    walk = walks.get(other.platform) else panic("staff can reach every platform")
    center.period().widened(walk).overlaps(other.period())
  })
}

// Returns the meetings that clash with this one, and that have this attendant or have none.
fn near(state: State, center: Meeting, attendant: Text?) -> List<MeetingKey> {
  clashing_with(state, center)
    .filter_map(((key, each)) => if each.attendant == attendant { some(key) } else { none })
}

fn most_urgent_first(state: State, keys: [MeetingKey]) -> List<MeetingKey> {
  Set.of(keys).map(key => (urgency(state.meeting(key)), key)).sorted().map(((_, key)) => key)
}

// Alightings come first, since their passengers may be aboard already.
fn urgency(each: Meeting) -> (Bool, Moment) { (each.kind is :boarding, each.at) }

fn set_attendant(edit state: State, key: MeetingKey, attendant: Text?) {
  if not state.meetings.update(key, each => { each.attendant = attendant }) {
    panic("the meeting was just found")
  }
}
