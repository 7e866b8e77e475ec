// One end of a ride, where an attendant meets the passenger with a ramp.
//
// A journey is a list of meetings, in which each boarding is followed by its alighting.
import ./period { Period }
import ./station { Id }
import ./train { Space, Train }
import ./walk { Obstacle, Walk }

// The attendant is at the door this long before the train's time, and so is a passenger who's
// getting on. They're both free again this long after it.
const time_to_get_ready = 3m
const time_to_finish = 2m
pub const length = time_to_get_ready + time_to_finish

pub type Kind = boarding | alighting

// Whether a passenger who's changing trains may have set out for the gate, and if so, whether their
// next boarding has been confirmed since.
pub type Detour = not_taken | taken | called_back

// The fields after `attendant` remember what a later change needs. Of those, replies show only
// `is_canceled`, as the problem `train_canceled`.
pub data Meeting {
  kind: Kind,
  train: Id,
  space: Space,
  station: Id,
  platform: Id,
  at: Moment,        // when the train is expected to leave, or an alighting's to arrive
  walk: Walk?,       // to a boarding, or from an alighting to the gate
  attendant: Text?,  // a member's id

  // The attendant whom a dispatcher chose, which counts only while they still have the meeting.
  // `replanning.assign` sets it, and it's cleared when the meeting moves or is canceled.
  picked: Text? = none,

  // Its train won't finish this ride. cancellation.stet sets it, and `restored` clears it, when the
  // cancellation is lifted or the ride is shortened.
  is_canceled: Bool = false,

  // It's the boarding of the canceled rest of the ride before. A split sets it, and `restored`
  // clears it. Joining the ride again drops the meeting.
  is_split_off: Bool = false,

  // It's an alighting, and the passenger is known to be off its train, whatever the clock says.
  // `waiting.report` sets it, for a report at the next boarding. Only `waiting.take_back` clears
  // it, so it outlasts a report that goes in any other way.
  is_off: Bool = false,

  // On an alighting, `detours.follow` sets this whenever the ways out are planned. It resets it if
  // the passenger turns out to be still on the train, or the journey now ends here.
  detour: Detour = :not_taken,

  // It had ended with an attendant by then. `moved_to` sets it, since a correction takes the
  // attendant away. Nothing clears it, but `was_met` ignores it if the meeting now ends later.
  met_by: Moment? = none,
}

// It's at the train's platform and time, and has no walk or attendant yet.
pub fn Meeting.new(kind: Kind, train: Id, run: Train, space: Space, station: Id) -> Meeting {
  (platform, at) = place_and_time(kind, run, station)
  Meeting { kind, train, space, station, platform, at, walk: none, attendant: none }
}

pub fn Meeting.restored(self) -> Meeting {
  Meeting { ..self, is_canceled: false, is_split_off: false }
}

// One that moves loses its attendant, but not the fact that it was met.
pub fn Meeting.moved_to(self, platform: Id, at: Moment, now: Moment) -> Meeting {
  if platform == @platform and at == @at { return self }
  met_by = if @was_met(now) { some(now) } else { @met_by }
  Meeting { ..self, platform, at, attendant: none, picked: none, met_by }
}

// Returns whether it has ended with an attendant, by its time as that now stands.
pub fn Meeting.was_met(self, now: Moment) -> Bool {
  ends = @period().ends
  ends <= now and (@attendant is not none or (@met_by is some(time) and ends <= time))
}

pub fn Meeting.period(self) -> Period {
  Period { starts: @at - time_to_get_ready, ends: @at + time_to_finish }
}

// It's over once the attendant is done, and the passenger's time for their walk has run out.
pub fn Meeting.is_over(self, now: Moment) -> Bool {
  @period().ends <= now and (@walk is not some(walk) or walk.period.ends <= now)
}

// Returns whether the two are at the same station, and for the same space on the same train.
pub fn Meeting.is_at_door_of(self, other: Meeting) -> Bool {
  @train == other.train and @station == other.station and @space == other.space
}

// Returns whether the two need the same attendant at the same place and time.
pub fn Meeting.is_same_duty(self, other: Meeting) -> Bool {
  (@attendant, @station, @platform, @at)
    == (other.attendant, other.station, other.platform, other.at)
}

// Returns the train times of the meetings that take up some of `period`, both ends included.
pub fn times_within(period: Period) -> Period {
  Period { starts: period.starts - time_to_finish, ends: period.ends + time_to_get_ready }
}

pub fn end_of(meetings: [Meeting]) -> Moment {
  meetings.map(each => each.period().ends).max() else panic("a journey has a ride")
}

// Returns where and when the train is now expected.
pub fn place_and_time(kind: Kind, run: Train, station: Str) -> (Id, Moment) {
  stop = run.stop_at(station) else panic("a ride's train calls at its ends")
  (stop.platform, if kind is :boarding { stop.expected.departs } else { stop.expected.arrives })
}

pub type Problem = no_attendant | no_step_free_route | too_little_time | no_space | train_canceled

pub table problem_of(obstacle: Obstacle) -> Problem {
  :no_step_free_route => :no_step_free_route
  :too_little_time    => :too_little_time
  :train_canceled     => :train_canceled
}

pub fn Meeting.problems(self) -> List<Problem> {
  claim result.is_empty() == @is_covered()

  if @is_canceled { return [:train_canceled] }
  var found = List<Problem>()
  if @walk?.way is some(:blocked(obstacle)) { found.push(problem_of(obstacle)) }
  if @attendant is none { found.push(:no_attendant) }
  found
}

pub fn Meeting.is_blocked(self) -> Bool { @walk?.way is some(:blocked(_)) }

// Returns whether the passenger has been reported on this boarding's platform.
pub fn Meeting.is_waiting(self) -> Bool { @walk?.way is some(:done) }

// Returns whether it's a boarding that the passenger can't get to.
pub fn Meeting.is_out_of_reach(self) -> Bool { @kind is :boarding and @is_blocked() }

pub fn Meeting.needs_attendant(self) -> Bool { @attendant is none and not @is_canceled }

pub fn Meeting.is_covered(self) -> Bool {
  @attendant is not none and not @is_blocked() and not @is_canceled
}

// A boarding is on hold when it's covered but its alighting isn't. Its attendant still meets the
// passenger, and doesn't put them on the train.
pub type Status = confirmed | on_hold | uncovered

pub fn status(meetings: [Meeting], index: Size) -> Status {
  require index < meetings.size

  // **No boarding without help getting off.**
  claim if result == :confirmed and meetings[index].kind == :boarding {
    meetings.get(index + 1) is some(next) and has_help(next)
  }

  // **Nothing is hidden.**
  claim (result == :uncovered) == not has_help(meetings[index])

  // **No needless hold.**
  claim if result == :on_hold {
    meetings[index].kind == :boarding
      and not (meetings.get(index + 1) is some(next) and has_help(next))
  }

  if not meetings[index].is_covered() { return :uncovered }
  if meetings[index].kind is :alighting { return :confirmed }
  if meetings.get(index + 1)?.is_covered() == true { :confirmed } else { :on_hold }
}

// Returns whether the boarding after this alighting is confirmed.
pub fn goes_on(meetings: [Meeting], index: Size) -> Bool {
  meetings[index + 1..] is [on, off, ..] and on.is_covered() and off.is_covered()
}

// The ride isn't canceled, someone will be there, and any walk that the passenger has there has a
// route or is done.
pub spec fn has_help(meeting: Meeting) -> Bool {
  not meeting.is_canceled
    and meeting.attendant is not none
    and (meeting.walk is not some(walk) or walk.way is :open(_) | :done)
}

pub spec fn has_help_for_ride(meetings: [Meeting], boarding: Int) -> Bool {
  meetings.get(boarding) is some(on)
    and has_help(on)
    and meetings.get(boarding + 1) is some(off)
    and has_help(off)
}
