// Says what a wish lacks and what to suggest, slowly and plainly, from the rules in NOTES.md. It
// shares no logic with booking.stet or suggestion.stet, so that a mistake there isn't repeated
// here.
import ./audit { Whereabouts, free_shifts, step_free_times, usable_passages }
import ./booking { Gap, Ride, Wish }
import ./meeting { Kind, Meeting, Problem }
import ./plain_cancellation { is_canceled }
import ./state { State }
import ./station { Id }
import ./train { Space, Stop }

// Everything that the answer depends on, besides the wish.
pub data World { state: read State, whereabouts: read Whereabouts, now: Moment }

pub fn World.gaps(self, wish: Wish) -> List<Gap> {
  for number, ride in wish.rides {
    if is_canceled(@state, ride) {
      return [Gap { ride: number, kind: :boarding, station: ride.from, problem: :train_canceled }]
    }
  }

  booked = @state.meetings_of(wish.journey)
  var wanted = List<Meeting>()
  for number, ride in wish.rides {
    if not @has_space(wish, number, booked) {
      return [Gap { ride: number, kind: :boarding, station: ride.from, problem: :no_space }]
    }

    for kind in Kind.all { wanted.push(@end_of(ride, kind, booked.get(wanted.size))) }
  }

  @staff(wish.journey, edit wanted)
  var gaps = List<Gap>()
  for index, each in wanted {
    // What's wrong already on a ride that has begun doesn't count.
    is_old_trouble = index == wish.begun
      and each.kind is :alighting
      and booked[index].station == each.station
      and (booked[index].attendant is none or booked[index].walk?.way is some(:blocked(_)))
    if index < wish.begun or is_old_trouble { continue }

    var problems = List<Problem>()
    if @obstacle(wish, wanted, booked, index) is some(it) { problems.push(it) }
    if each.attendant is none { problems.push(:no_attendant) }
    for problem in problems {
      gaps.push(Gap { ride: index / 2, kind: each.kind, station: each.station, problem })
    }
  }

  if @obstacle_to_ending(wish, booked) is some(problem) {
    (number, station) = (wish.rides.size - 1, booked[wish.begun - 1].station)
    gaps.push(Gap { ride: number, kind: :alighting, station, problem })
  }

  gaps
}

// A passenger who's off the train, and drops all the later rides, has to be able to get out now.
fn World.obstacle_to_ending(self, wish: Wish, booked: [Meeting]) -> Problem? {
  if wish.by_dispatcher or wish.begun != 2 * wish.rides.size { return none }
  off = booked[wish.begun - 1]
  if booked.size == wish.begun or @now < off.at + 2m { return none }
  gate_time = 1m * @state.layout(off.station).gate_minutes
  times = step_free_times("gate", usable_passages(@state, off.station, @now, @now + gate_time))
  needed = (@places(wish.journey, off.station) + [off.platform]).map(it => times.get(it))
  if needed.has(none) { return :no_step_free_route }
  if needed.any(it => it is some(time) and time > gate_time) { :too_little_time } else { none }
}

// Returns where the passenger may be, if they don't take a train that they're waiting for.
fn World.places(self, journey: Str, station: Str) -> List<Text> {
  reported = @state.meetings_of(journey).filter(it => it.station == station and it.is_waiting())
  @whereabouts.of(journey, station) + reported.map(it => it.platform)
}

pub fn World.suggestion(self, wish: Wish) -> List<Ride>? {
  @first_that_works(wish, wish.begun.ceil_div(2), (wanted, last) => @trains_for(wanted, last))
}

pub fn World.replacement(self, wish: Wish, stranded: Size) -> List<Ride>? {
  @first_that_works(wish, stranded, (wanted, last) => @next_trains(wanted, last))
}

// Tries every choice of trains in order of preference, and rules none out early. The first `kept`
// rides have no choice.
fn World.first_that_works(
  self,
  wish: Wish,
  kept: Size,
  trains_for: fn(Ride, Ride?) -> List<Id>,
) -> List<Ride>? {
  var choices: List<List<Ride>> = [[]]
  for number, wanted in wish.rides {
    choices = choices.flat_map(chosen => {
      trains = if number < kept { [wanted.train] } else { trains_for(wanted, chosen.last()) }
      trains.map(train => chosen + [Ride { ..wanted, train }])
    })
  }

  choices.first_where(rides => @gaps(Wish { ..wish, rides }).is_empty())
}

// The trains in the tests all run one way, and within one day.
fn World.trains_for(self, wanted: Ride, previous: Ride?) -> List<Id> {
  aim = if previous is some(ride) {
    @stop(ride.train, ride.to).expected.arrives
  } else {
    @departure(wanted)
  }

  earliest = if previous is none { @now } else { max(aim, @now) }
  others = @state.trains.all().keys().map(train => Ride { ..wanted, train }).filter(ride => {
    stations = @state.train(ride.train).stops.map(stop => stop.station)
    ride != wanted
      and stations.has(ride.from)
      and stations.has(ride.to)
      and earliest <= @departure(ride)
      and (previous is none or @departure(ride) <= earliest + 3h)
  })

  by_nearness = others.sorted_by(ride => {
    later_by = @departure(ride) - max(aim, @now)
    (later_by.abs(), later_by < 0s)
  })

  [wanted.train] + by_nearness.map(ride => ride.train)
}

fn World.next_trains(self, wanted: Ride, previous: Ride?) -> List<Id> {
  due = if previous is some(ride) {
    @stop(ride.train, ride.to).expected.arrives
  } else {
    @stop(wanted.train, wanted.from).scheduled.departs
  }

  ready = max(due, @now)
  others = @state.trains.all().keys().map(train => Ride { ..wanted, train }).filter(ride => {
    stations = @state.train(ride.train).stops.map(stop => stop.station)
    stations.has(ride.from) and stations.has(ride.to) and ready <= @departure(ride) <= ready + 3h
  })

  [wanted.train] + others.sorted_by(ride => @departure(ride)).map(ride => ride.train)
}

fn World.departure(self, ride: Ride) -> Moment { @stop(ride.train, ride.from).expected.departs }

fn World.stop(self, train: Str, station: Str) -> Stop {
  @state.train(train).stops.first_where(it => it.station == station) else panic("it calls there")
}

// A meeting that's booked already stays as it is. Nothing here reads a new one's space.
fn World.end_of(self, ride: Ride, kind: Kind, booked: Meeting?) -> Meeting {
  station = if kind is :boarding { ride.from } else { ride.to }
  if booked is some(same) and (same.train, same.station) == (ride.train, station) { return same }
  stop = @stop(ride.train, station)
  Meeting {
    kind,
    train: ride.train,
    space: Space { car: 1, door: 1 },
    station,
    platform: stop.platform,
    at: if kind is :boarding { stop.expected.departs } else { stop.expected.arrives },
    walk: none,
    attendant: none,
  }
}

// Every train in the tests has one space at each door, and its stations are in alphabetical order.
fn World.has_space(self, wish: Wish, number: Size, booked: [Meeting]) -> Bool {
  ride = wish.rides[number]
  var spaces = @state.train(ride.train).spaces
  if 2 * number < wish.begun { spaces = [booked[2 * number].space] }
  for ends in @state.meetings.all().to_list().chunks(2) {
    ((journey, _), on) = ends[0]
    overlaps = on.station < ride.to and ride.from < ends[1].1.station
    if journey != wish.journey and on.train == ride.train and overlaps {
      spaces.retain(space => space != on.space)
    }
  }

  not spaces.is_empty()
}

// The meetings are staffed in order, each by whoever is free and goes off shift first.
fn World.staff(self, journey: Str, edit wanted: List<Meeting>) {
  saved = @state.meetings.all().to_list().filter(((key, _)) => key.0 != journey).map(row => row.1)
  for index in 0..wanted.size {
    here = copy wanted[index]
    if here.attendant is not none or not audit.has_notice(@state, here, @now) { continue }
    free = free_shifts(@state, here, saved + wanted)
    wanted[index].attendant = free.min_by(shift => shift.period.ends)?.attendant
  }
}

// Returns what would stop the passenger's walk to a boarding, or from an alighting to the gate.
fn World.obstacle(self, wish: Wish, wanted: [Meeting], booked: [Meeting], index: Size) -> Problem? {
  here = wanted[index]
  if here.is_waiting() and (index == 0 or booked[index - 1].train == wanted[index - 1].train) {
    is_missed = wish.has_missed and wish.begun <= index and here.at - 3m <= @now
    if not is_missed { return none }
  }

  if wish.by_dispatcher and @is_next_from_platform(wanted, booked, index) { return none }

  gate_time = 1m * @state.layout(here.station).gate_minutes
  (from, to, starts, ends): (Text, Text, Moment, Moment) = if index == 0 {
    ("gate", here.platform, here.at - 3m - gate_time, here.at - 3m)
  } else if here.kind is :boarding {
    (wanted[index - 1].platform, here.platform, wanted[index - 1].at + 2m, here.at - 3m)
  } else {
    goes_on = index + 1 < wanted.size and @obstacle(wish, wanted, booked, index + 1) is none
    if goes_on or (here.walk is none and here.at + 2m <= @now) { return none }
    (here.platform, "gate", here.at + 2m, here.at + 2m + gate_time)
  }

  var places: List<Text> = [from]
  arrival = if here.kind is :alighting { here.train } else { wanted.get(index - 1)?.train else "" }
  is_off = starts < @now or @whereabouts.left.has((wish.journey, here.station, arrival))
  if from == "gate" or is_off { places.append(@places(wish.journey, here.station)) }

  // A route stays while it works, and the audit has checked that the saved ones do. If a way out
  // was shown beside it, it has to work from there too, and from now if they may have taken that. A
  // way out that's over stays as it was.
  if here.walk is some(given) and given.way is not :done {
    if here.kind is :boarding and @whereabouts.may_have_given_up(@state, wish.journey, index) {
      return @obstacle_from(places, to, here.station, max(starts, @now), ends)
    }

    is_same_transfer = index == 0 or booked.get(index - 1)?.at == wanted[index - 1].at
    is_same = here.kind is :alighting or (given.from == from and is_same_transfer and @now < ends)
    had_both = index > 0 and here.kind is :boarding and booked[index - 1].walk is not none
    if is_same and given.way is :open(_) {
      if not had_both { return none }
      if @obstacle_from(places, to, here.station, given.period.starts, ends) is none { return none }
    }

    if is_same and given.period.ends <= @now { return here.problems().first() }
  }

  @obstacle_from(places, to, here.station, max(starts, @now), ends)
}

// They've been reported for another train on this one's platform, and could be for this one.
fn World.is_next_from_platform(self, wanted: [Meeting], booked: [Meeting], index: Size) -> Bool {
  here = wanted[index]
  was = booked.get(index) else return false
  was.is_waiting()
    and was.train != here.train
    and (was.station, was.platform) == (here.station, here.platform)
    and here.at - 1h <= @now < here.at + 2m
    and (index == 0
      or (booked[index - 1].train == wanted[index - 1].train and wanted[index - 1].at <= @now))
}

fn World.obstacle_from(
  self,
  places: [Text],
  to: Str,
  station: Str,
  starts: Moment,
  ends: Moment,
) -> Problem? {
  times = step_free_times(to, usable_passages(@state, station, starts, ends))
  needed = places.map(it => times.get(it))
  if needed.has(none) { return :no_step_free_route }
  if needed.any(it => it is some(time) and starts + time > ends) { :too_little_time } else { none }
}
