// One run of a train, on one date.
import json { Json }
import ./station { Id, Name }

pub type Ordinal = Int where 1 <= it <= 99

// Room for one wheelchair, and the door that leads to it.
pub data Space is Json { car: Ordinal, door: Ordinal }

pub data Times is Json { arrives: Moment, departs: Moment }

// `expected` is the timetable's times with the latest delay added.
pub data Stop is Json { station: Id, platform: Id, scheduled: Times, expected: Times }

pub data Train {
  name: Name,
  spaces: List<Space>,
  stops: List<Stop>,
  canceled_from: Id? = none,    // a station that it arrives at, and never leaves
  canceled_at: Moment? = none,  // when that was entered, unless an earlier release saved it
}

pub type TrainFault = repeated_station | times_out_of_order

pub fn Train.fault(self) -> TrainFault? {
  if Set.of(@stops.map(stop => stop.station)).size != @stops.size { return :repeated_station }
  if not @runs_forward() { return :times_out_of_order }
  none
}

pub fn Train.runs_forward(self) -> Bool {
  for i, stop in @stops {
    if stop.expected.departs < stop.expected.arrives { return false }
    if i > 0 and stop.expected.arrives <= @stops[i - 1].expected.departs { return false }
  }

  true
}

pub fn Train.position_of(self, station: Str) -> Size? {
  @stops.find_where(stop => stop.station == station)
}

pub fn Train.stop_at(self, station: Str) -> Stop? { @stops[try @position_of(station)] }

pub fn Train.ends(self) -> Moment {
  (@stops.last() else panic("a train has stops")).expected.departs
}

// Returns whether it calls at `from`, and later at `to`.
pub fn Train.serves(self, from: Str, to: Str) -> Bool {
  @position_of(from) is some(first) and @position_of(to) is some(last) and first < last
}

// Returns whether the timetable has it go on from this station.
pub fn Train.leaves(self, station: Str) -> Bool {
  @position_of(station) is some(position) and position + 1 < @stops.size
}

// Returns whether it calls at the station, and isn't canceled before it gets there.
pub fn Train.reaches(self, station: Str) -> Bool {
  claim result == @gets_to(station)

  position = @position_of(station) else return false
  not @stops[..position].any(stop => stop.station == @canceled_from)
}

// It has a stop there, and leaves each stop before that one.
pub spec fn Train.gets_to(self, station: Str) -> Bool {
  any last in 0..@stops.size {
    @stops[last].station == station and every i in 0..last { @stops[i].station != @canceled_from }
  }
}

// Returns whether a passenger can ride it between the two, as it's now running.
pub fn Train.carries(self, from: Str, to: Str) -> Bool { @serves(from, to) and @reaches(to) }

// Returns whether the two differ only by delays, platform changes and a cancellation.
pub fn Train.has_timetable_of(self, other: Train) -> Bool {
  @spaces == other.spaces
    and @stops.map(stop => (stop.station, stop.scheduled))
      == other.stops.map(stop => (stop.station, stop.scheduled))
}

pub fn Train.has_platforms_of(self, other: Train) -> Bool {
  @stops.map(stop => stop.platform) == other.stops.map(stop => stop.platform)
}

pub type DelayMinutes = Int where 0 <= it <= 1_440

// A train that came in on time and is held at a platform is late from its departure.
pub type DelayStart = arrival | departure

// Returns the train as `minutes` behind its timetable from the stop at `first` on. That replaces
// any earlier delay at those stops.
pub fn Train.delayed(self, first: Size, start: DelayStart, minutes: DelayMinutes) -> Train {
  claim result.has_timetable_of(self)

  var stops = copy @stops
  for index in first..stops.size {
    scheduled = stops[index].scheduled
    if index > first or start is :arrival {
      stops[index].expected.arrives = scheduled.arrives + 1m * minutes
    }

    stops[index].expected.departs = scheduled.departs + 1m * minutes
  }

  Train { ..self, stops }
}
