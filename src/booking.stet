// Turns the rides that a passenger asks for into meetings, or says why they can't all be had.
import json { Json }
import ./meeting { Kind, Meeting, Problem, has_help }
import ./planning
import ./state { State }
import ./station { Id }
import ./train { Space, Train }

pub data Ride is Json { train: Id, from: Id, to: Id }

pub fn rides_of(meetings: [Meeting]) -> List<Ride> {
  List.filled_by(meetings.size / 2, index => {
    (boarding, alighting) = (meetings[2 * index], meetings[2 * index + 1])
    Ride { train: boarding.train, from: boarding.station, to: alighting.station }
  })
}

pub type RideFault = unknown_train | train_does_not_serve | rides_do_not_join

pub fn fault_in(state: State, rides: [Ride]) -> RideFault? {
  for index, ride in rides {
    serves = state.trains.read(ride.train, run => run.serves(ride.from, ride.to))
      else return :unknown_train
    if not serves { return :train_does_not_serve }
    if index > 0 and rides[index - 1].to != ride.from { return :rides_do_not_join }
  }

  none
}

// Something that's missing at one end of a ride. Rides are counted from 0.
pub data Gap is Json { ride: Int, kind: Kind, station: Id, problem: Problem }

pub type Offer = whole(List<Meeting>) | gaps(List<Gap>)

// Plans the journey with this id, and saves nothing. The rides must have no fault.
pub fn offer(state: State, journey: Str, rides: [Ride], now: Moment) -> Offer {
  // **The whole chain, or nothing.**
  claim if result is :whole(meetings) {
    every each in meetings { has_help(each) }
  }

  var meetings = List<Meeting>()
  for index, ride in rides {
    run = state.train(ride.train)
    space = free_space(state, ride, run) else return :gaps([
      Gap { ride: index, kind: :boarding, station: ride.from, problem: :no_space },
    ])
    meetings.push(new_meeting(:boarding, ride, run, space))
    meetings.push(new_meeting(:alighting, ride, run, space))
  }

  planning.plan_walks(state, edit meetings, now)
  for index in 0..meetings.size {
    meetings[index].attendant = planning.staffing(state, journey, meetings, index).first_free(now)
  }

  if meetings.all(each => each.is_covered()) { :whole(meetings) } else { :gaps(gaps_in(meetings)) }
}

fn new_meeting(kind: Kind, ride: Ride, run: Train, space: Space) -> Meeting {
  station = if kind is :boarding { ride.from } else { ride.to }
  (platform, at) = meeting.place_and_time(kind, run, station)
  Meeting { kind, train: ride.train, space, station, platform, at, walk: none, attendant: none }
}

fn gaps_in(meetings: [Meeting]) -> List<Gap> {
  var gaps = List<Gap>()
  for index, each in meetings {
    for problem in each.problems() {
      gaps.push(Gap { ride: index / 2, kind: each.kind, station: each.station, problem })
    }
  }

  gaps
}

// A train lists a door once for each wheelchair that fits there.
fn free_space(state: State, ride: Ride, run: Train) -> Space? {
  (first, last) = (position(run, ride.from), position(run, ride.to))
  var taken = List<Space>()
  for ((owner, index), boarding) in state.meetings
      .all_with_key(it => it.train, ride.train)
      .to_list() {
    if boarding.kind is :alighting { continue }
    alighting = state.meeting((owner, index + 1))
    if position(run, boarding.station) < last and first < position(run, alighting.station) {
      taken.push(boarding.space)
    }
  }

  run.spaces.first_where(
    space => taken.count(it => it == space) < run.spaces.count(it => it == space)
  )
}

fn position(run: Train, station: Str) -> Size {
  run.position_of(station) else panic("a ride's train calls at its ends")
}
