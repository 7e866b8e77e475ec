// Says what a cancellation does to each journey's rides, plainly, from the rules in NOTES.md. It
// shares no logic with cancellation.stet. The tests' trains call at stations in alphabetical order.
import ./booking { Ride }
import ./state { State }
import ./train { Times }

pub fn is_canceled(state: State, ride: Ride) -> Bool {
  state.train(ride.train).canceled_from is some(last) and last < ride.to
}

// Each journey that has a canceled ride which was split off, and that ride.
pub data Splits { rests: List<(Text, Ride)> = [] }

// Call this after each change. `train` is the one whose cancellation it set or lifted, if it did.
pub fn Splits.audit(edit self, before: State, after: State, train: Text?, now: Moment) {
  if train is some(id) and before.train(id).canceled_from != after.train(id).canceled_from {
    for journey in before.journeys.all().keys() {
      joined = @joined(before, journey, id, now)
      expect booking.rides_of(after.meetings_of(journey)) == @split(after, journey, joined, id, now)
    }
  }

  @rests.retain(((journey, rest)) => booking.rides_of(after.meetings_of(journey)).has(rest))
}

fn Splits.joined(edit self, state: State, journey: Text, train: Str, now: Moment) -> List<Ride> {
  var rides = List<Ride>()
  for number, ride in booking.rides_of(state.meetings_of(journey)) {
    if ride.train == train and @rests.has((journey, ride)) {
      @rests.retain(rest => rest != (journey, ride))
      off = state.meeting((journey, 2 * number - 1))
      if off.attendant is none or now < off.at + 2m {
        rides[rides.size - 1].to = ride.to
        continue
      }
    }

    rides.push(ride)
  }

  rides
}

fn Splits.split(
  edit self,
  state: State,
  journey: Text,
  joined: [Ride],
  train: Str,
  now: Moment,
) -> List<Ride> {
  var rides = List<Ride>()
  for ride in joined {
    if ride.train == train
        and state.train(train).canceled_from is some(last)
        and ride.from < last < ride.to
        and rides_begun(state, rides + [Ride { ..ride, to: last }], now) > rides.size {
      rides.extend([Ride { ..ride, to: last }, Ride { ..ride, from: last }])
      @rests.push((journey, Ride { ..ride, from: last }))
    } else {
      rides.push(ride)
    }
  }

  rides
}

pub fn rides_begun(state: State, rides: [Ride], now: Moment) -> Size {
  for number, ride in rides {
    departs = times(state, ride.train, ride.from).departs
    is_missed =
      rides.get(number - 1) is some(last) and departs <= times(state, last.train, last.to).arrives
    if is_canceled(state, ride) or is_missed or now < departs - 3m { return number }
  }

  rides.size
}

fn times(state: State, train: Str, station: Str) -> Times {
  state.train(train).stops.first_where(it => it.station == station)?.expected
    else panic("it calls there")
}
