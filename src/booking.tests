import ./changes { add_closure, add_shift, remove_shifts, save_layout }
import ./roster { Shift }
import ./samples {
  at, book, closed, delay, during, gaps_of, gaps_on_changing, railway_with, ride, sample_railway,
  sample_station, sample_train, transfer_rides, with_transfer,
}
import ./station { Minutes, Station }
import ./step_free { Closure }

fn gaps(state: State, rides: [Ride], clock: Str = "09:00") -> List<Text> {
  gaps_of(state, Wish { journey: "new", rides }, clock)
}

// A new journey

test "rides have to be on the timetable, and to join up" {
  state = sample_railway()
  expect fault_in(state, transfer_rides()) is none
  expect fault_in(state, [ride("green", "a", "b")]) == :unknown_train
  expect fault_in(state, [ride("red-1", "b", "a")]) == :train_does_not_serve
  expect fault_in(state, [ride("red-1", "a", "c"), ride("blue-1", "b", "d")]) == :rides_do_not_join
}

test "a journey has an attendant at the right door at each end of each ride" {
  :whole(meetings) = offer(
    sample_railway(),
    Wish { journey: "new", rides: transfer_rides() },
    at("09:00"),
  ) else panic("it's free")
  expect meetings.map(
    it => (it.kind.name, it.station[..], it.platform[..], it.at, it.attendant else "")
  )
    == [
      ("boarding", "a", "1", at("10:00"), "a1"),
      ("alighting", "b", "1", at("10:20"), "b1"),
      ("boarding", "b", "3", at("10:35"), "b1"),
      ("alighting", "d", "1", at("10:55"), "d1"),
    ]
  expect meetings.all(it => it.space == Space { car: 2, door: 1 })
  expect meetings.map(it => it.walk?.to[..] else "") == ["1", "", "3", "gate"]
}

test "nothing is offered without help getting off" {
  var state = sample_railway()
  state.shifts.remove(("d", "d1"))
  expect gaps(state, transfer_rides()) == ["alighting at d: no_attendant"]
}

test "a closed elevator stops the transfers and the exits that need it" {
  var state = sample_railway()
  state.closures.put(("b", "1"), Closure { elevator: "west", starts: at("10:00"), ends: none })
  expect gaps(state, transfer_rides()) == ["boarding at b: no_step_free_route"]
  expect gaps(state, [ride("red-1", "a", "b")]) == []

  state.closures.put(("b", "1"), Closure { elevator: "east", starts: at("10:00"), ends: none })
  expect gaps(state, [ride("red-1", "a", "b")]) == ["alighting at b: no_step_free_route"]
  expect gaps(state, [ride("red-1", "a", "b"), ride("red-2", "b", "c")]) == []
}

test "a refusal names what the next ride lacks, and not the way out that its hold would need" {
  var state = sample_railway()
  state.closures.put(("b", "1"), Closure { elevator: "east", starts: at("10:00"), ends: none })
  state.shifts.remove(("c", "c1"))
  expect gaps(state, [ride("red-1", "a", "b"), ride("red-2", "b", "c")])
    == ["alighting at c: no_attendant"]
}

test "an attendant isn't booked twice, and a space isn't either" {
  var state = sample_railway()
  book(edit state, "first", [ride("red-1", "a", "c")])
  expect gaps(state, [ride("red-1", "a", "b")]) == ["boarding at a: no_attendant"]

  state.shifts.put(("a", "a2"), Shift { attendant: "a2", period: during("09:00", "12:00") })
  book(edit state, "second", [ride("red-1", "a", "b")])
  expect state.meeting(("second", 0)).space == Space { car: 7, door: 4 }
  expect gaps(state, [ride("red-1", "a", "b")]) == ["boarding at a: no_space"]

  // The second passenger's space is free again from b, but the staff at b and c are busy.
  expect gaps(state, [ride("red-1", "b", "c")])
    == ["boarding at b: no_attendant", "alighting at c: no_attendant"]
}

test "a canceled ride is the one gap, whatever else the journey lacks" {
  var state = sample_railway()
  expect state.trains.update("red-1", run => { run.canceled_from = "b" })
  expect gaps(state, transfer_rides()) == []
  expect gaps(state, [ride("red-1", "a", "c")]) == ["boarding at a: train_canceled"]

  expect state.trains.update("blue-1", run => { run.canceled_from = "b" })
  expect state.trains.update("red-1", run => { run.spaces = [] })
  expect gaps(state, transfer_rides()) == ["boarding at b: train_canceled"]
}

test "a train that's about to leave can't be booked" {
  state = sample_railway()
  expect gaps(state, transfer_rides(), "09:53") == []
  expect gaps(state, transfer_rides(), "09:54") == ["boarding at a: too_little_time"]
  expect gaps(state, transfer_rides(), "09:56")
    == ["boarding at a: too_little_time", "boarding at a: no_attendant"]
}

fn with_gate_minutes(gate_minutes: Minutes) -> State {
  var state = sample_railway()
  for id in ["a", "b"] {
    state.stations.put(id, Station { ..sample_station(), gate_minutes })
  }

  state
}

test "a route from or to the gate doesn't count if it's longer than the station allows" {
  // The gate is 4 minutes from platform 1.
  expect gaps(with_gate_minutes(4), [ride("red-1", "a", "b")]) == []
  expect gaps(with_gate_minutes(3), [ride("red-1", "a", "b")])
    == ["boarding at a: too_little_time", "alighting at b: too_little_time"]
}

test "a closure counts only within the station's time from or to the gate" {
  (gate_minutes, reopens, closes, expected) = each<(Minutes, Str, Str, List<Text>)>(
    (5, "09:52", "10:27", []),
    (5, "09:53", "10:27", ["boarding at a: no_step_free_route"]),
    (5, "09:52", "10:26", ["alighting at b: no_step_free_route"]),
    (40, "09:17", "11:02", []),
    (40, "09:18", "11:02", ["boarding at a: no_step_free_route"]),
    (40, "09:17", "11:01", ["alighting at b: no_step_free_route"]),
  )
  var state = with_gate_minutes(gate_minutes)
  state.closures.put(("a", "1"), Closure {
    elevator: "east",
    starts: at("08:00"),
    ends: at(reopens),
  })

  state.closures.put(("b", "1"), Closure { elevator: "east", starts: at(closes), ends: none })
  expect gaps(state, [ride("red-1", "a", "b")]) == expected
}

// Changing a journey's rides

// Ann has the first space on red-1 as far as b, and Bo has it from there.
fn with_shared_space() -> State {
  var state = sample_railway()
  for (station, attendant) in [("b", "b2"), ("c", "c2")] {
    state.shifts.put((station, attendant), Shift { attendant, period: during("09:00", "12:00") })
  }

  book(edit state, "ann", [ride("red-1", "a", "b")])
  book(edit state, "bo", [ride("red-1", "b", "c")])
  state
}

test "riding farther can move a passenger to another space, but not once they're aboard" {
  state = with_shared_space()
  expect state.meeting(("ann", 0)).space == state.meeting(("bo", 0)).space

  farther = Wish { journey: "ann", rides: [ride("red-1", "a", "c")] }
  :whole(meetings) = offer(state, farther, at("09:30")) else panic("the other space is free")
  expect meetings.all(it => it.space == Space { car: 7, door: 4 })
  expect offer(state, Wish { ..farther, begun: 1 }, at("10:05"))
    == :gaps([Gap { ride: 0, kind: :boarding, station: "a", problem: :no_space }])
}

test "a passenger keeps their space when an earlier one on the train has come free" {
  var state = with_shared_space()
  state.shifts.put(("a", "a2"), Shift { attendant: "a2", period: during("09:00", "12:00") })
  book(edit state, "cy", [ride("red-1", "a", "c")])
  for id in ["ann", "bo"] { state.remove_journey(id) }

  (begun, clock) = each<(Size, Str)>((0, "09:30"), (1, "10:05"))
  shorter = Wish { journey: "cy", rides: [ride("red-1", "a", "b")], begun }
  :whole(meetings) = offer(state, shorter, at(clock)) else panic("b has staff")
  expect meetings.all(it => it.space == Space { car: 7, door: 4 })
}

test "an uncovered alighting doesn't stop a change to the later rides, once the passenger is aboard" {
  var state = with_transfer()
  remove_shifts(edit state, [("b", "b1")], at("09:30"))
  add_shift(
    edit state,
    "b",
    "b2",
    Shift { attendant: "b2", period: during("10:30", "12:00") },
    at("09:30"),
  )
  rides = [ride("red-1", "a", "b"), ride("blue-2", "b", "d")]
  expect gaps_on_changing(state, rides, "09:56") == ["alighting at b: no_attendant"]
  expect gaps_on_changing(state, rides, "09:57") == []
}

test "a new train allows for a passenger who has set out for the old one" {
  var state = with_transfer()
  add_closure(edit state, "b", "1", closed("west"), at("10:28"))

  // They may be on platform 3 by now, and only that elevator leads back.
  expect gaps_on_changing(state, [ride("red-1", "a", "b"), ride("red-2", "b", "c")], "10:29")
    == ["boarding at b: no_step_free_route"]
}

test "a new first train allows for a passenger who has set out from the gate" {
  var state = railway_with([ride("blue-1", "b", "d")])
  state.trains.put("blue-3", sample_train([("b", "1", "10:36"), ("d", "1", "10:56")]))

  // Platform 1 is 4 minutes from the gate, and 7 from platform 3.
  expect gaps_on_changing(state, [ride("blue-3", "b", "d")], "10:26") == []
  expect gaps_on_changing(state, [ride("blue-3", "b", "d")], "10:27")
    == ["boarding at b: too_little_time"]
}

// Ending a journey between trains

fn gaps_on_ending(state: State, clock: Str) -> List<Text> {
  gaps_on_changing(state, [ride("red-1", "a", "b")], clock)
}

test "ending a journey needs the elevators for the station's time to the gate, counted from now" {
  var state = with_transfer()
  (starts, ends, expected) = each<(Str, Str, List<Text>)>(
    ("10:23", "10:30", []),
    ("10:23", "10:31", ["alighting at b: no_step_free_route"]),
    ("10:49", "11:00", ["alighting at b: no_step_free_route"]),
    ("10:50", "11:00", []),
  )
  closure = Closure { elevator: "east", starts: at(starts), ends: at(ends) }
  add_closure(edit state, "b", "1", closure, at("10:23"))
  expect gaps_on_ending(state, "10:30") == expected
}

test "the gate has to be near enough to every place that the passenger may have got to" {
  // It's 4 minutes from platform 1, where they're off at 10:22, and 5 from platform 3.
  var state = with_transfer()
  save_layout(edit state, "b", Station { ..sample_station(), gate_minutes: 4 }, at("09:30"))
  expect gaps_on_ending(state, "10:22") == []
  expect gaps_on_ending(state, "10:23") == ["alighting at b: too_little_time"]
}

test "a passenger who was never given a route still needs one from their platform" {
  var state = with_transfer()
  delay(edit state, "red-1", "b", 25, "09:30")
  add_closure(edit state, "b", "1", closed("east"), at("09:30"))
  expect gaps_on_ending(state, each("10:47", "12:00")) == ["alighting at b: no_step_free_route"]
}

test "sending the same rides again doesn't end a journey that's over already" {
  var state = railway_with([ride("red-1", "a", "b")])
  add_closure(edit state, "b", "1", closed("east"), at("11:00"))
  expect gaps_on_ending(state, "11:01") == []
}
