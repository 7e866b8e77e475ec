// Turns the rides that a passenger asks for into meetings, or says why they can't all be had.
import json { Json }
import ./detours
import ./journey_walks
import ./meeting { Kind, Meeting, Problem, has_help }
import ./staffing { Staffing }
import ./state { MeetingKey, State, follows_train }
import ./station { Id }
import ./train { Space, Train }
import ./waiting

pub data Ride is Json { train: Id, from: Id, to: Id }

pub fn rides_of(meetings: [Meeting]) -> List<Ride> {
  List.filled_by(meetings.size / 2, index => {
    (boarding, alighting) = (meetings[2 * index], meetings[2 * index + 1])
    Ride { train: boarding.train, from: boarding.station, to: alighting.station }
  })
}

pub type RideFault = unknown_train | train_does_not_serve | rides_do_not_join

pub fn fault_in(state: State, rides: [Ride]) -> RideFault? {
  for index, ride in rides {
    serves = state.trains.read(ride.train, run => run.serves(ride.from, ride.to))
      else return :unknown_train
    if not serves { return :train_does_not_serve }
    if index > 0 and rides[index - 1].to != ride.from { return :rides_do_not_join }
  }

  none
}

// This bounds how much one account can book ahead. It's still enough to take a station's attendant
// for a day.
pub const max_unfinished_journeys = 50

pub fn is_at_quota(state: State, passenger: Str, now: Moment) -> Bool {
  state.journeys_of(passenger).after((passenger, now)).count() >= max_unfinished_journeys
}

// Something that's missing at one end of a ride. Rides are counted from 0.
pub data Gap is Json { ride: Int, kind: Kind, station: Id, problem: Problem }

pub fn Gap.is_about_walk(self) -> Bool { @problem is :no_step_free_route | :too_little_time }

pub type Offer = whole(List<Meeting>) | gaps(List<Gap>)

// The rides that are wanted for a journey. If it's booked already, these replace its rides, and
// `begun` is how many of its meetings count as begun. `has_missed` is set if a dispatcher says that
// they missed a ride.
pub data Wish {
  journey: Text,
  rides: List<Ride>,
  begun: Size = 0,
  by_dispatcher: Bool = false,
  has_missed: Bool = false,
}

// Those meetings have to stay. So a passenger who's aboard can change where they get off, but not
// their train.
pub fn Wish.keeps_begun(self, booked: [Meeting]) -> Bool {
  require @begun <= booked.size

  for index, each in booked[..@begun] {
    ride = @rides.get(index / 2) else return false
    if (ride.train, ride.station_for(each.kind)) != (each.train, each.station) { return false }
  }

  true
}

fn Ride.station_for(self, kind: Kind) -> Id {
  if kind is :boarding { @from } else { @to }
}

// Plans a wish that has no fault, and saves nothing.
pub fn offer(state: State, wish: Wish, now: Moment) -> Offer {
  // **The whole chain, or nothing.** Only a ride that has begun can be left as it is.
  claim if result is :whole(meetings) {
    meetings.size == 2 * wish.rides.size and every index in 0..meetings.size {
      index / 2 * 2 < wish.begun or has_help(meetings[index])
    }
  }

  // **The rides that were asked for, and nobody else's space.**
  claim if result is :whole(meetings) { has_own_spaces(state, wish, meetings) }

  // **Nobody is booked on a train that won't reach their stop,** and that's the refusal's one gap.
  claim if not are_running(state, wish.rides) {
    result is :gaps(gaps) and gaps is [gap] and gap.problem == :train_canceled
  }

  // **A passenger who's aboard is met at the door that they got on by.**
  claim if result is :whole(meetings) { stays_put(wish, state.meetings_of(wish.journey), meetings) }

  // **Each meeting is at its train,** unless it was saved as it is, **and has a walk to suit.**
  claim if result is :whole(meetings) {
    are_at_trains(state, state.meetings_of(wish.journey), meetings)
      and every index in 0..meetings.size {
        journey_walks.has_its_walk(state, meetings, index, now)
      }
  }

  // **A walk is waived only by a report for that train,** or by one that a dispatcher carries over
  // to another from the same platform.
  claim if result is :whole(meetings) {
    adds_no_report(wish, state.meetings_of(wish.journey), meetings, now)
  }

  // **A passenger who's off the train can't drop the rest of their journey with no way out.**
  claim if result is :whole(_) and not wish.by_dispatcher {
    booked = state.meetings_of(wish.journey)
    last = 2 * wish.rides.size - 1
    if last + 1 == wish.begun < booked.size
        and booked.get(last) is some(off)
        and off.at + 2m <= now {
      journey_walks.can_leave(state, booked, last, now)
    }
  }

  if gap_in_service(state, wish.rides) is some(gap) { return :gaps([gap]) }
  booked = state.meetings_of(wish.journey)
  if gap_in_leaving(state, wish, booked, now) is some(gap) { return :gaps([gap]) }

  var meetings = List<Meeting>()
  for index, ride in wish.rides {
    invariant meetings.size == 2 * index and stays_put(wish, booked, meetings)
    invariant has_own_spaces(state, wish, meetings) and are_at_trains(state, booked, meetings)
    invariant adds_no_report(wish, booked, meetings, now)

    run = state.train(ride.train)
    space = choose_space(state, wish, index, run, booked.get(2 * index)) else return :gaps([
      Gap { ride: index, kind: :boarding, station: ride.from, problem: :no_space },
    ])
    var boarding = meeting_for(:boarding, ride, run, space, booked.get(2 * index))
    boarding.walk = if keeps_old_walk(wish, booked, meetings, boarding, now) {
      booked[2 * index].walk
    } else {
      none
    }

    meetings.push(boarding)
    meetings.push(meeting_for(:alighting, ride, run, space, booked.get(2 * index + 1)))
  }

  journey_walks.plan_ways_in(state, edit meetings, booked, now)
  for index in 0..meetings.size {
    invariant stays_put(wish, booked, meetings) and has_own_spaces(state, wish, meetings)
    invariant are_at_trains(state, booked, meetings) and adds_no_report(wish, booked, meetings, now)
    invariant journey_walks.has_ways_in(state, meetings, now)

    if meetings[index].attendant is not none { continue }
    meetings[index].attendant = Staffing(state, wish.journey, meetings, index).first_free(now)
  }

  journey_walks.plan_ways_out_and_back(state, edit meetings, booked, now)
  gaps = gaps_in(meetings, booked, wish.begun)
  if gaps.is_empty() { return :whole(meetings) }
  :gaps(gaps.filter(gap => not is_knock_on(gap, meetings)))
}

// Returns a gap for the first ride that its train won't finish.
fn gap_in_service(state: State, rides: [Ride]) -> Gap? {
  claim (result is none) == are_running(state, rides)
  claim if result is some(gap) { gap.problem == :train_canceled }

  for index, ride in rides {
    if state.trains.read(ride.train, run => run.reaches(ride.to)) != true {
      return Gap { ride: index, kind: :boarding, station: ride.from, problem: :train_canceled }
    }
  }

  none
}

spec fn are_running(state: State, rides: [Ride]) -> Bool {
  every ride in rides {
    state.trains.row(ride.train) is some(run) and run.gets_to(ride.to)
  }
}

// Ending the journey takes it off the dispatchers' list, so a passenger who's off the train has to
// be able to get out. A dispatcher can find out where they are.
fn gap_in_leaving(state: State, wish: Wish, booked: [Meeting], now: Moment) -> Gap? {
  last = 2 * wish.rides.size - 1
  if wish.by_dispatcher or not last + 1 == wish.begun < booked.size { return none }
  off = try booked.get(last)
  if now < off.period().ends { return none }
  obstacle = try journey_walks.obstacle_to_leaving(state, booked, last, now)
  Gap {
    ride: last / 2,
    kind: :alighting,
    station: off.station,
    problem: meeting.problem_of(obstacle),
  }
}

// A way out before a transfer that works is needed only because of a later gap.
fn is_knock_on(gap: Gap, meetings: [Meeting]) -> Bool {
  gap.kind is :alighting
    and gap.is_about_walk()
    and meetings.get(2 * gap.ride + 2)?.is_blocked() == false
}

// Each meeting is at its end of its ride, and both ends are at one space that's vacant.
spec fn has_own_spaces(state: State, wish: Wish, meetings: [Meeting]) -> Bool {
  every index, each in meetings {
    wish.rides.get(index / 2) is some(ride)
      and each.train == ride.train
      and each.station == (if index % 2 == 0 { ride.from } else { ride.to })
      and each.space == meetings[index / 2 * 2].space
      and state.trains.row(ride.train) is some(run)
      and is_vacant(state, wish.journey, ride, run, each.space)
  }
}

spec fn are_at_trains(state: State, booked: [Meeting], meetings: [Meeting]) -> Bool {
  every index, each in meetings {
    if booked.get(index) is some(was) and (was.train, was.station) == (each.train, each.station) {
      (was.kind, was.platform, was.at) == (each.kind, each.platform, each.at)
    } else {
      (each.kind is :boarding) == (index % 2 == 0) and follows_train(state, each)
    }
  }
}

spec fn adds_no_report(wish: Wish, booked: [Meeting], meetings: [Meeting], now: Moment) -> Bool {
  every index, each in meetings {
    if each.kind is :boarding and each.is_waiting() {
      booked.get(index) is some(was)
        and was.is_waiting()
        and (was.station, was.platform) == (each.station, each.platform)
        and (was.train == each.train
          or (wish.by_dispatcher and each.at - 60m <= now < each.at + 2m))
    }
  }
}

// Both ends of each ride that has begun are at the space that was booked on that train.
spec fn stays_put(wish: Wish, booked: [Meeting], meetings: [Meeting]) -> Bool {
  every index, each in meetings {
    if index / 2 * 2 < wish.begun and booked.get(index / 2 * 2) is some(boarding) {
      boarding.train != each.train or boarding.space == each.space
    }
  }
}

// A meeting that's booked already is kept, with its attendant. It may be from a canceled ride that
// went farther.
fn meeting_for(kind: Kind, ride: Ride, run: Train, space: Space, booked: Meeting?) -> Meeting {
  station = ride.station_for(kind)
  if booked is some(same) and (same.train, same.station) == (ride.train, station) {
    return Meeting { ..same.restored(), space }
  }

  Meeting(kind, ride.train, run, space, station)
}

// Returns whether a wished boarding, which comes after the `earlier` meetings, keeps the walk of
// the one that's `booked` in its place. If that walk is done, it's a report.
fn keeps_old_walk(
  wish: Wish,
  booked: [Meeting],
  earlier: [Meeting],
  boarding: Meeting,
  now: Moment,
) -> Bool {
  index = earlier.size
  was = booked.get(index) else return false
  if was.station != boarding.station { return false }
  is_same_train = was.train == boarding.train
  is_to_begin = index >= wish.begun
  is_overdue = is_to_begin and boarding.period().starts <= now

  // If a boarding's time has come without the passenger, the walk that they were given didn't get
  // them there. Nor is it under way if they may have set out for the gate.
  if not was.is_waiting() {
    may_have_gone = index > 0 and detours.detour_at(booked, index - 1, now) is :taken
    return is_same_train and not is_overdue and not (is_to_begin and may_have_gone)
  }

  // One who's been reported is there, unless they're now to come by another train.
  if index > 0 and booked[index - 1].train != earlier[index - 1].train { return false }
  if is_same_train { return not (is_overdue and wish.has_missed) }

  // A dispatcher carries the report over to another train from that platform.
  wish.by_dispatcher
    and was.platform == boarding.platform
    and waiting.refusal_of(earlier + [boarding], index, now) is none
}

fn gaps_in(meetings: [Meeting], booked: [Meeting], begun: Size) -> List<Gap> {
  claim if result.is_empty() {
    every index in 0..meetings.size { index / 2 * 2 < begun or has_help(meetings[index]) }
  }

  var gaps = List<Gap>()
  for index, each in meetings {
    // What has gone wrong on a ride that has begun mustn't stop a change to the rest.
    has_begun = index / 2 * 2 < begun
    was_uncovered =
      booked.get(index) is some(was) and was.station == each.station and not was.is_covered()
    if index < begun or (has_begun and was_uncovered) { continue }
    gaps.append(each.problems()
      .map(problem => Gap { ride: index / 2, kind: each.kind, station: each.station, problem }))
  }

  gaps
}

// A passenger keeps the space that they have on this train if they can. Once aboard, they have to.
fn choose_space(state: State, wish: Wish, index: Size, run: Train, boarding: Meeting?) -> Space? {
  require index < wish.rides.size
  claim if result is some(space) {
    is_vacant(state, wish.journey, wish.rides[index], run, space)
  }

  claim if result is none and 2 * index >= wish.begun {
    every space in run.spaces {
      not is_vacant(state, wish.journey, wish.rides[index], run, space)
    }
  }

  ride = wish.rides[index]
  taken = spaces_taken(state, ride.train, run, except: wish.journey)
  (first, last) = (position(run, ride.from), position(run, ride.to))
  if boarding is some(own) and own.train == ride.train {
    if has_room(run, taken, own.space, first, last) { return own.space }
    if 2 * index < wish.begun { return none }
  }

  run.spaces.first_where(space => has_room(run, taken, space, first, last))
}

// From each of the ride's stops to the next, other journeys hold fewer spaces at this door than the
// train has there.
spec fn is_vacant(state: State, journey: Str, ride: Ride, run: Train, space: Space) -> Bool {
  opaque
  run.position_of(ride.from) is some(first)
    and run.position_of(ride.to) is some(last)
    and every stop in first..last {
      holders(state, state.meetings_on(ride.train), journey, run, space, stop)
        < run.spaces.count_of(space)
    }
}

// Counts the rides that begin with one of these meetings, and have the space as the train leaves
// the stop.
spec fn holders(
  state: State,
  keys: [MeetingKey],
  except: Str,
  run: Train,
  space: Space,
  stop: Int,
) -> Int {
  keys.count(key => {
    key.0 != except
      and key.1 % 2 != 1
      and state.meetings.row(key) is some(boarding)
      and state.meetings.row((key.0, key.1 + 1)) is some(alighting)
      and boarding.space == space
      and run.position_of(boarding.station) is some(first)
      and run.position_of(alighting.station) is some(last)
      and first <= stop < last
  })
}

// A space that's taken between two of a train's stops, which are given by position.
data Occupancy { space: Space, first: Size, last: Size }

spec fn occupants(taken: [Occupancy], space: Space, stop: Int) -> Int {
  taken.count(each => each.space == space and each.first <= stop < each.last)
}

fn spaces_taken(state: State, train: Str, run: Train, except: Str) -> List<Occupancy> {
  claim every space: Space, stop: Size {
    occupants(result, space, stop)
      == holders(state, state.meetings_on(train), except, run, space, stop)
  }

  keys = state.meetings_on(train)
  var taken = List<Occupancy>()
  for done, (owner, index) in keys {
    invariant every space: Space, stop: Size {
      occupants(taken, space, stop) == holders(state, keys[..done], except, run, space, stop)
    }

    if owner == except or index % 2 == 1 { continue }
    (boarding, alighting) = (state.meeting((owner, index)), state.meeting((owner, index + 1)))
    taken.push(Occupancy {
      space: boarding.space,
      first: position(run, boarding.station),
      last: position(run, alighting.station),
    })
  }

  taken
}

// A train lists a door once for each wheelchair that fits there.
fn has_room(run: Train, taken: [Occupancy], space: Space, first: Size, last: Size) -> Bool {
  claim result
    == every stop in first..last { occupants(taken, space, stop) < run.spaces.count_of(space) }

  room = run.spaces.count(each => each == space)
  others = taken.filter(each => each.space == space)
  for stop in first..last {
    if others.count(each => each.first <= stop < each.last) >= room { return false }
  }

  true
}

fn position(run: Train, station: Str) -> Size {
  run.position_of(station) else panic("a ride's train calls at its ends")
}
