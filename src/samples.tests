// The small railway that the tests share, its usual journeys, and the steps that change a State.
import json
import time
import ./aboard
import ./booking { Ride, Wish }
import ./changes
import ./meeting
import ./period { Period }
import ./roster { Shift }
import ./state { Journey, State }
import ./station { Id, Minutes, Passage, Station }
import ./step_free { Closure }
import ./train { DelayMinutes, Space, Stop, Times, Train }

// A time such as "10:05", on the day that scenes run. They begin at 09:00.
pub fn at(clock: Str) -> Moment {
  time.parse("2027-03-01T{clock}:00Z") else panic("that's a time")
}

pub fn during(starts: Str, ends: Str) -> Period { Period { starts: at(starts), ends: at(ends) } }

pub fn by_elevator(from: Id, to: Id, elevator: Id, minutes: Minutes) -> Passage {
  Passage { from, to, staff_minutes: 1, step_free_minutes: minutes, elevator }
}

// Platforms 1 and 2 share an island, and platform 3 is across the concourse. From 1 to 3, staff
// take 2 minutes and a wheelchair takes 7.
pub fn sample_station() -> Station {
  Station {
    name: "Sample",
    platforms: ["1", "2", "3"],
    passages: [
      Passage { from: "gate", to: "concourse", staff_minutes: 1, step_free_minutes: 1 },
      by_elevator("concourse", "1", "east", 3),
      Passage { from: "1", to: "2", staff_minutes: 1, step_free_minutes: 1 },
      by_elevator("concourse", "3", "west", 4),
    ],
  }
}

// Each stop is a station, a platform and a time. The train has two spaces.
pub fn sample_train(stops: [(Id, Id, Str)]) -> Train {
  Train {
    name: "Local",
    spaces: [Space { car: 2, door: 1 }, Space { car: 7, door: 4 }],
    stops: stops.map(((station, platform, clock)) => {
      times = Times { arrives: at(clock), departs: at(clock) }
      Stop { station, platform, scheduled: times, expected: times }
    }),
  }
}

// The body of the request that saves a train, whose spaces are all at one door.
pub fn train_json(stops: [(Id, Id, Str)], spaces: Size = 2) -> Text {
  items = stops.map(((station, platform, clock)) => {
    json.object()
      .put("station", station)
      .put("platform", platform)
      .put("departs", at(clock))
      .finish()
  })

  doors = List.filled(spaces, `{"car":2,"door":1}`).join(",")
  `{"name":"Local","spaces":[` + doors + `],"stops":[` + items.join(",") + "]}"
}

pub const sample_stations: List<Id> = ["a", "b", "c", "d"]

// Red trains run a, b, c, and blue trains run b, d. Changing from red to blue takes 12 minutes: 2
// to get off, 7 to cross and 3 to get ready.
pub fn sample_trains() -> List<(Id, List<(Id, Id, Str)>)> {
  [
    ("red-1", [("a", "1", "10:00"), ("b", "1", "10:20"), ("c", "1", "10:40")]),
    ("red-2", [("a", "1", "10:30"), ("b", "1", "10:50"), ("c", "1", "11:10")]),
    ("blue-1", [("b", "3", "10:35"), ("d", "1", "10:55")]),
    ("blue-2", [("b", "3", "11:05"), ("d", "1", "11:25")]),
  ]
}

pub fn shift(attendant: Str) -> Shift { Shift { attendant, period: during("09:00", "13:00") } }

pub fn closed(elevator: Id) -> Closure { Closure { elevator, starts: at("09:30"), ends: none } }

// Each station has one attendant, such as a1, who's on shift from 09:00 to 13:00.
pub fn sample_railway() -> State {
  var state = State {}
  for id in sample_stations {
    state.stations.put(id, sample_station())
    state.shifts.put((id, "{id}1"), shift("{id}1"))
  }

  for (id, stops) in sample_trains() { state.trains.put(id, sample_train(stops)) }

  state
}

pub fn ride(train: Id, from: Id, to: Id) -> Ride { Ride { train, from, to } }

// At b the passenger gets off on platform 1 at 10:20, and leaves from platform 3 at 10:35.
pub fn transfer_rides() -> List<Ride> { [ride("red-1", "a", "b"), ride("blue-1", "b", "d")] }

// A ride on red-1 from a to c, once it has been split.
pub fn split_at_b() -> List<Ride> { [ride("red-1", "a", "b"), ride("red-1", "b", "c")] }

pub fn book(edit state: State, journey: Str, rides: [Ride]) {
  :whole(meetings) =
    booking.offer(state, Wish { journey, rides }, at("09:00")) else panic("it can't be booked")
  state.journeys.put(journey, Journey {
    passenger: "ann",
    name: "Ann",
    note: "",
    ends: meeting.end_of(meetings),
  })

  state.save_meetings(journey, meetings)
}

// The sample railway, with these rides booked as the journey "ann".
pub fn railway_with(rides: [Ride]) -> State {
  var state = sample_railway()
  book(edit state, "ann", rides)
  state
}

pub fn with_one_ride() -> State { railway_with([ride("red-1", "a", "c")]) }

pub fn with_transfer() -> State { railway_with(transfer_rides()) }

// Ann changes at b, without leaving platform 1.
pub fn with_change_on_platform() -> State {
  railway_with([ride("red-1", "a", "b"), ride("red-2", "b", "c")])
}

// The train is late from its arrival at the station, and that's entered at `clock`.
pub fn delay(
  edit state: State,
  id: Str,
  station: Str,
  minutes: DelayMinutes,
  clock: Str = "09:30",
) {
  run = state.train(id)
  first = run.position_of(station) else panic("it calls there")
  changes.update_train(edit state, id, run.delayed(first, :arrival, minutes), at(clock))
}

pub fn change_platform(edit state: State, id: Str, station: Str, platform: Id, clock: Str) {
  var run = state.train(id)
  run.stops[run.position_of(station) else panic("it calls there")].platform = platform
  changes.update_train(edit state, id, run, at(clock))
}

// Returns a line for each gap that stops the wish, as in "boarding at b: too_little_time".
pub fn gaps_of(state: State, wish: Wish, clock: Str) -> List<Text> {
  :gaps(gaps) = booking.offer(state, wish, at(clock)) else return []
  gaps.map(gap => "{gap.kind} at {gap.station}: {gap.problem}")
}

// Ann's own request to change to these rides.
pub fn wish_to_change(state: State, rides: [Ride], clock: Str) -> Wish {
  Wish { journey: "ann", rides, begun: aboard.meetings_begun(state.meetings_of("ann"), at(clock)) }
}

pub fn gaps_on_changing(state: State, rides: [Ride], clock: Str) -> List<Text> {
  gaps_of(state, wish_to_change(state, rides, clock), clock)
}

pub fn change_rides(edit state: State, wish: Wish, clock: Str) {
  :whole(meetings) = booking.offer(state, wish, at(clock)) else panic("it can't be changed")
  changes.rebook_journey(edit state, wish.journey, meetings, at(clock))
}

// Returns a line for each of a journey's meetings, as in "10:20 b1 confirmed".
pub fn lines(state: State, journey: Str) -> List<Text> {
  meetings = state.meetings_of(journey)
  List.filled_by(meetings.size, index => {
    each = meetings[index]
    "{"{each.at}"[11..16]} {each.attendant else "nobody"} {meeting.status(meetings, index)}"
  })
}
