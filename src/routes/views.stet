// How journeys and meetings are shown.
import format
import json { Json }
import /src/booking { Ride }
import /src/meeting { Kind, Meeting, Problem, Status }
import /src/state { Journey, MeetingKey, State }
import /src/step_free { Step }
import /src/walk { Walk }

// `route` is left out if there's none that works.
data WalkView is Json { from: Text, to: Text, starts: Moment, ends: Moment, route: List<Step>? }

pub data MeetingView is Json {
  number: Int,
  kind: Kind,
  status: Status,
  problems: List<Problem>,
  station: Text,
  platform: Text,
  at: Moment,
  train: Text,
  train_name: Text,
  car: Int,
  door: Int,
  attendant: Text?,
  walk: WalkView?,
  waiting: Bool?,  // It's true, or left out.
}

fn walk_view(planned: Walk) -> WalkView {
  route = if planned.way is :open(steps) { some(steps) } else { none }
  Walk { from, to, period, .. } = planned
  WalkView { from, to, starts: period.starts, ends: period.ends, route }
}

fn hides_walk(each: Meeting) -> Bool { each.is_canceled or each.is_waiting() }

fn meeting_view(state: State, meetings: [Meeting], number: Size) -> MeetingView {
  require number < meetings.size
  claim if result.status == :confirmed and result.kind == :boarding {
    meetings.get(number + 1) is some(next) and meeting.has_help(next)
  }

  claim (result.status == :uncovered) == not meeting.has_help(meetings[number])
  claim if meetings[number].is_canceled {
    result.status == :uncovered and result.problems == [:train_canceled] and result.walk is none
  }

  // **A passenger who's on the platform isn't said to lack the time or the way to get there.**
  claim result.waiting == if meetings[number].is_waiting() { some(true) } else { none }
  claim if result.waiting is not none {
    result.walk is none
      and every problem in result.problems { problem is :no_attendant | :train_canceled }
  }

  shown = meetings[number]
  MeetingView {
    number,
    kind: shown.kind,
    status: meeting.status(meetings, number),
    problems: shown.problems(),
    station: shown.station,
    platform: shown.platform,
    at: shown.at,
    train: shown.train,
    train_name: state.trains.read(shown.train, run => run.name)
      else panic("a train that's ridden is kept"),
    car: shown.space.car,
    door: shown.space.door,
    attendant: if shown.attendant is some(id) { state.name_of(id) } else { none },
    walk: if hides_walk(shown) { none } else { shown.walk.map(planned => walk_view(planned)) },
    waiting: if shown.is_waiting() { some(true) } else { none },
  }
}

pub type JourneyStatus = confirmed | disrupted

pub data JourneyView is Json {
  id: Text,
  status: JourneyStatus,
  name: Text,
  note: Text,
  rides: List<Ride>,
  rebooked_from: List<Ride>?,
  meetings: List<MeetingView>,
}

pub fn journey_view(state: State, id: Str, journey: Journey) -> JourneyView {
  claim (result.status == :confirmed)
    == every each in state.meetings_of(id) { meeting.has_help(each) }

  meetings = state.meetings_of(id)
  JourneyView {
    id,
    status: if meetings.all(each => each.is_covered()) { :confirmed } else { :disrupted },
    name: journey.name,
    note: journey.note,
    rides: booking.rides_of(meetings),
    rebooked_from: journey.rebooked_from,
    meetings: List.filled_by(meetings.size, number => meeting_view(state, meetings, number)),
  }
}

// A meeting as the staff see it, with whom they're to meet.
pub data WorkItem is Json {
  journey: Text,
  name: Text,
  note: Text,
  meeting: format.Flat<MeetingView>,
}

pub fn work_item(state: State, key: MeetingKey) -> WorkItem {
  (id, number) = key
  journey = state.journey(id)
  shown = meeting_view(state, state.meetings_of(id), number)
  WorkItem { journey: id, name: journey.name, note: journey.note, meeting: format.Flat(shown) }
}

// Returns each meeting that a change has added, altered or renumbered. That's every one that looks
// different, and can be some that don't.
pub fn shown_as_changed(before: State, after: State) -> List<MeetingKey> {
  // A boarding's status depends on its alighting, so it can change though its own row doesn't.
  keys = after.meetings_changed_since(before)
    .flat_map(((id, number)) => [(id, number / 2 * 2), (id, number)])

  Set.of(keys).keys().filter(key => {
    each = after.meetings.get(key) else return false
    was = before.meetings.get(key) else return true
    status_of(before, key) != status_of(after, key) or is_altered(was, each)
  })
}

// This compares what's saved, and not what's shown. So it also counts a few things that aren't
// shown: `is_split_off`, `met_by`, and the places that a shown walk may have taken the passenger
// to.
fn is_altered(was: Meeting, each: Meeting) -> Bool {
  // A new field won't compile until it's listed here, to be compared or ignored.
  Meeting {
    kind,
    train,
    space,
    station,
    platform,
    at,
    walk,
    attendant,
    is_canceled,
    is_split_off,
    met_by,
    picked: _,
    is_off: _,
    detour: _,
  } = each

  ignores_walk = hides_walk(each) and each.is_waiting() == was.is_waiting()
  (kind, train, space, station) != (was.kind, was.train, was.space, was.station)
    or (platform, at, attendant) != (was.platform, was.at, was.attendant)
    or (is_canceled, is_split_off, met_by) != (was.is_canceled, was.is_split_off, was.met_by)
    or (not ignores_walk and walk != was.walk)
}

fn status_of(state: State, key: MeetingKey) -> Status {
  meeting.status(state.meetings_of(key.0), key.1)
}
