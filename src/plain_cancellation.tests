// Says what a cancellation does to each journey's rides, plainly, from the rules in NOTES.md. It
// shares no logic with cancellation.stet. The tests' trains call at stations in alphabetical order.
import ./booking { Ride }
import ./state { State }
import ./train { Times }

pub fn is_canceled(state: State, ride: Ride) -> Bool {
  state.train(ride.train).canceled_from is some(last) and last < ride.to
}

// `rests` has each journey with a canceled ride that was split off, and that ride. `off_by`
// has, for each of those whose passenger was helped off, a time by which they had been.
pub data Splits {
  rests: List<(Text, Ride)> = [],
  canceled_at: Map<Text, Moment> = Map(),
  off_by: Map<(Text, Ride), Moment> = Map(),
}

// Returns whether the alighting before this rest has ended with an attendant, as it's now expected.
fn Splits.is_off(self, state: State, journey: Text, rest: Ride, now: Moment) -> Bool {
  @off_by.get((journey, rest)) is some(time)
    and times(state, rest.train, rest.from).arrives + 2m <= min(time, now)
}

fn Splits.watch_alightings(edit self, state: State, now: Moment) {
  for (journey, rest) in copy @rests {
    off = state.meetings_of(journey).first_where(it => it.station == rest.from)
      else panic("they get off there")
    if off.at + 2m <= now and (off.attendant is not none or @is_off(state, journey, rest, now)) {
      @off_by[(journey, rest)] = now
    }
  }
}

// Call this after each change. `canceled` is the train whose cancellation it set or lifted, and
// `delayed` is the one that it gave a delay.
pub fn Splits.audit(
  edit self,
  before: State,
  after: State,
  canceled: Text?,
  delayed: Text?,
  now: Moment,
) {
  @watch_alightings(before, now)
  if canceled is some(id) and before.train(id).canceled_from != after.train(id).canceled_from {
    @canceled_at[id] = now
    audit_reported(before, after, id, now)
    for journey in journeys_on(before, id) {
      joined = @joined(before, after, journey, now, rides => rides.last()?.train == id)
      @rests.retain(((owner, rest)) => owner != journey or rest.train != id)
      expect booking.rides_of(after.meetings_of(journey)) == @split(after, journey, joined)
    }
  }

  if delayed is some(id) {
    for journey in journeys_on(before, id) {
      joined =
        @joined(before, after, journey, now, rides => not is_on_last(after, journey, rides, now))
      expect booking.rides_of(after.meetings_of(journey)) == @split(after, journey, joined)
    }
  }

  @rests.retain(((journey, rest)) => booking.rides_of(after.meetings_of(journey)).has(rest))
  rests = copy @rests
  @off_by.retain((rest, _) => rests.has(rest))
}

// The harm: a passenger who was seen on the platform, and put on, is never carried off unmet.
fn audit_reported(before: State, after: State, train: Str, now: Moment) {
  last = after.train(train).canceled_from else return
  for journey in journeys_on(before, train) {
    for ends in before.meetings_of(journey).chunks(2) {
      (on, off) = (ends[0], ends[1])
      is_put_on = on.train == train and on.is_waiting() and on.is_covered() and on.at - 3m <= now
      if is_put_on and on.station < last < off.station {
        expect after.meetings_of(journey)
          .any(it => (it.kind, it.station, it.is_canceled) == (:alighting, last, false))
      }
    }
  }
}

fn journeys_on(state: State, train: Str) -> List<Text> {
  state.journeys.all().keys().filter(id => state.meetings_of(id).any(it => it.train == train))
}

// `is_to_join` is given the rides up to a split.
fn Splits.joined(
  edit self,
  before: State,
  after: State,
  journey: Text,
  now: Moment,
  is_to_join: fn([Ride]) -> Bool,
) -> List<Ride> {
  var rides = List<Ride>()
  for ride in booking.rides_of(before.meetings_of(journey)) {
    if @rests.has((journey, ride))
        and is_to_join(rides)
        and not @is_off(after, journey, ride, now) {
      @rests.retain(rest => rest != (journey, ride))
      @off_by.swap_remove((journey, ride))
      rides[rides.size - 1].to = ride.to
    } else {
      rides.push(ride)
    }
  }

  rides
}

// A ride is split if, by the times that are now expected, it had begun when it was canceled.
fn Splits.split(edit self, state: State, journey: Text, joined: [Ride]) -> List<Ride> {
  var rides = List<Ride>()
  for ride in joined {
    if state.train(ride.train).canceled_from is some(last)
        and @canceled_at.get(ride.train) is some(time)
        and ride.from < last < ride.to
        and is_on_last(state, journey, rides + [Ride { ..ride, to: last }], time) {
      rides.extend([Ride { ..ride, to: last }, Ride { ..ride, from: last }])
      @rests.push((journey, Ride { ..ride, from: last }))
    } else {
      rides.push(ride)
    }
  }

  rides
}

// A report shows that they got to that ride, whatever is said of the earlier ones.
fn is_on_last(state: State, journey: Str, rides: [Ride], now: Moment) -> Bool {
  for first, ride in rides {
    is_start = first == 0 or is_reported(state, journey, ride)
    if is_start and first + rides_begun(state, journey, rides[first..], now) == rides.size {
      return true
    }
  }

  false
}

pub fn rides_begun(state: State, journey: Str, rides: [Ride], now: Moment) -> Size {
  var begun: Size = 0
  for number, ride in rides {
    if is_canceled(state, ride) { break }
    departs = times(state, ride.train, ride.from).departs
    is_missed =
      rides.get(number - 1) is some(last) and departs <= times(state, last.train, last.to).arrives
    got_there = is_reported(state, journey, ride) or (begun == number and not is_missed)
    if got_there and departs - 3m <= now { begun = number + 1 }
  }

  begun
}

fn is_reported(state: State, journey: Str, ride: Ride) -> Bool {
  state.meetings_of(journey)
    .any(it => it.is_waiting() and (it.train, it.station) == (ride.train, ride.from))
}

fn times(state: State, train: Str, station: Str) -> Times {
  state.train(train).stops.first_where(it => it.station == station)?.expected
    else panic("it calls there")
}
