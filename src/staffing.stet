// Which attendants could take one meeting, by the saved shifts and their other meetings.
import ./meeting { Meeting }
import ./period { Period }
import ./roster { Duty, Roster }
import ./state { MeetingKey, State }
import ./station { Id }

// The staff of a meeting's station, as that meeting sees them. `notice` is the longest that one of
// them could take to get to its platform.
pub data Staffing { roster: Roster, period: Period, notice: Duration }

// The journey's own meetings are taken from `meetings`, which may not be saved yet.
pub fn Staffing.new(state: State, journey: Str, meetings: [Meeting], index: Size) -> Staffing {
  require index < meetings.size

  // **Whoever is found free really is,** by the saved shifts and all of the saved meetings.
  claim every attendant: Text {
    if result.is_free(attendant) { can_attend(state, journey, meetings, index, attendant) }
  }

  claim every now: Moment {
    if result.has_notice(now) { has_time_to_come(state, meetings[index], now) }
  }

  here = meetings[index]
  period = here.period()
  walks = state.layout(here.station).staff_walks_from(here.platform)
  notice = longest_walk(walks)

  var duties = List<Duty>()
  nearby = state.meetings_during(here.station, period.widened(notice))
  for done, ((owner, _), other) in nearby {
    invariant every i in 0..done {
      nearby[i].0.0 == journey or has_duty(duties, nearby[i].1, walks)
    }

    if owner != journey { add_duty(edit duties, other, walks) }
  }

  for position, other in meetings {
    invariant every (key, each) in nearby { key.0 == journey or has_duty(duties, each, walks) }
    invariant every i in 0..position {
      i == index or meetings[i].station != here.station or has_duty(duties, meetings[i], walks)
    }

    if position != index and other.station == here.station { add_duty(edit duties, other, walks) }
  }

  Staffing {
    roster: Roster { shifts: state.shifts_through(here.station, period), duties },
    period,
    notice,
  }
}

pub fn Staffing.of_saved(state: State, key: MeetingKey) -> Staffing {
  Staffing(state, key.0, state.meetings_of(key.0), key.1)
}

// We don't know where an attendant is standing, so one who's told of a meeting now needs the time
// to get to it from anywhere in the station.
pub fn Staffing.has_notice(self, now: Moment) -> Bool { now + @notice <= @period.starts }

pub fn Staffing.is_free(self, attendant: Str) -> Bool { @roster.is_free(attendant, @period) }

pub fn Staffing.first_free(self, now: Moment) -> Text? {
  claim if result is some(attendant) { @is_free(attendant) }

  if @has_notice(now) { @roster.first_free(@period) } else { none }
}

pub fn longest_walk(walks: Map<Id, Duration>) -> Duration {
  claim every _, walk in walks { walk <= result }

  walks.values().max() else panic("a station has a gate")
}

fn add_duty(edit duties: List<Duty>, other: Meeting, walks: Map<Id, Duration>) {
  attendant = other.attendant else return
  walk = walks.get(other.platform) else panic("staff can reach every platform")
  duties.push(Duty { attendant, period: other.period(), walk })
}

// One of the attendant's shifts at the station lasts the whole meeting, and none of their other
// meetings there is too near to it.
pub spec fn can_attend(
  state: State,
  journey: Str,
  meetings: [Meeting],
  index: Int,
  attendant: Str,
) -> Bool {
  here = meetings.get(index) else return false
  layout = state.stations.row(here.station) else return false
  walks = layout.staff_walks_from(here.platform)
  is_on_shift = any key: (Text, Text) {
    key.0 == here.station
      and state.shifts.row(key) is some(shift)
      and shift.attendant == attendant
      and shift.period.starts <= here.at - 3m
      and here.at + 2m <= shift.period.ends
  }

  is_clear_of_others = every key: MeetingKey {
    if key.0 != journey and state.meetings.row(key) is some(other) {
      not clashes(here, other, attendant, walks)
    }
  }

  is_on_shift and is_clear_of_others and every position, other in meetings {
    position == index or not clashes(here, other, attendant, walks)
  }
}

// Someone who sets out now, from the gate or any platform, is there 3 minutes before the train.
pub spec fn has_time_to_come(state: State, here: Meeting, now: Moment) -> Bool {
  layout = state.stations.row(here.station) else return false
  every _, walk in layout.staff_walks_from(here.platform) { now + walk <= here.at - 3m }
}

spec fn clashes(here: Meeting, other: Meeting, attendant: Str, walks: Map<Id, Duration>) -> Bool {
  other.station == here.station
    and other.attendant == attendant
    and walks.get(other.platform) is some(walk)
    and here.at - 3m - walk < other.at + 2m
    and other.at - 3m < here.at + 2m + walk
}

spec fn has_duty(duties: [Duty], other: Meeting, walks: Map<Id, Duration>) -> Bool {
  attendant = other.attendant else return true
  any duty in duties {
    duty.attendant == attendant
      and duty.period == other.period()
      and walks.get(other.platform) == duty.walk
  }
}
