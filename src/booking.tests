import ./roster { Shift }
import ./samples { at, book, during, gaps_of, ride, sample_railway, sample_station, transfer_rides }
import ./station { Minutes, Station }
import ./step_free { Closure }

fn gaps(state: State, rides: [Ride], clock: Str = "09:00") -> List<Text> {
  gaps_of(state, Wish { journey: "new", rides }, clock)
}

test "rides have to be on the timetable, and to join up" {
  state = sample_railway()
  expect fault_in(state, transfer_rides()) is none
  expect fault_in(state, [ride("green", "a", "b")]) == :unknown_train
  expect fault_in(state, [ride("red-1", "b", "a")]) == :train_does_not_serve
  expect fault_in(state, [ride("red-1", "a", "c"), ride("blue-1", "b", "d")]) == :rides_do_not_join
}

test "a journey has an attendant at the right door at each end of each ride" {
  :whole(meetings) = offer(
    sample_railway(),
    Wish { journey: "new", rides: transfer_rides() },
    at("09:00"),
  ) else panic("it's free")
  expect meetings.map(
    it => (it.kind.name, it.station[..], it.platform[..], it.at, it.attendant else "")
  )
    == [
      ("boarding", "a", "1", at("10:00"), "a1"),
      ("alighting", "b", "1", at("10:20"), "b1"),
      ("boarding", "b", "3", at("10:35"), "b1"),
      ("alighting", "d", "1", at("10:55"), "d1"),
    ]
  expect meetings.all(it => it.space == Space { car: 2, door: 1 })
  expect meetings.map(it => it.walk?.to[..] else "") == ["1", "", "3", "gate"]
}

test "nothing is offered without help getting off" {
  var state = sample_railway()
  state.shifts.remove(("d", "d1"))
  expect gaps(state, transfer_rides()) == ["alighting at d: no_attendant"]
}

test "a closed elevator stops the transfers and the exits that need it" {
  var state = sample_railway()
  state.closures.put(("b", "1"), Closure { elevator: "west", starts: at("10:00"), ends: none })
  expect gaps(state, transfer_rides()) == ["boarding at b: no_step_free_route"]
  expect gaps(state, [ride("red-1", "a", "b")]) == []

  state.closures.put(("b", "1"), Closure { elevator: "east", starts: at("10:00"), ends: none })
  expect gaps(state, [ride("red-1", "a", "b")]) == ["alighting at b: no_step_free_route"]
  expect gaps(state, [ride("red-1", "a", "b"), ride("red-2", "b", "c")]) == []
}

test "a refusal names what the next ride lacks, and not the way out that its hold would need" {
  var state = sample_railway()
  state.closures.put(("b", "1"), Closure { elevator: "east", starts: at("10:00"), ends: none })
  state.shifts.remove(("c", "c1"))
  expect gaps(state, [ride("red-1", "a", "b"), ride("red-2", "b", "c")])
    == ["alighting at c: no_attendant"]
}

test "an attendant isn't booked twice, and a space isn't either" {
  var state = sample_railway()
  book(edit state, "first", [ride("red-1", "a", "c")])
  expect gaps(state, [ride("red-1", "a", "b")]) == ["boarding at a: no_attendant"]

  state.shifts.put(("a", "a2"), Shift { attendant: "a2", period: during("09:00", "12:00") })
  book(edit state, "second", [ride("red-1", "a", "b")])
  expect state.meeting(("second", 0)).space == Space { car: 7, door: 4 }
  expect gaps(state, [ride("red-1", "a", "b")]) == ["boarding at a: no_space"]

  // The second passenger's space is free again from b, but the staff at b and c are busy.
  expect gaps(state, [ride("red-1", "b", "c")])
    == ["boarding at b: no_attendant", "alighting at c: no_attendant"]
}

test "a canceled ride is the one gap, whatever else the journey lacks" {
  var state = sample_railway()
  expect state.trains.update("red-1", run => { run.canceled_from = "b" })
  expect gaps(state, transfer_rides()) == []
  expect gaps(state, [ride("red-1", "a", "c")]) == ["boarding at a: train_canceled"]

  expect state.trains.update("blue-1", run => { run.canceled_from = "b" })
  expect state.trains.update("red-1", run => { run.spaces = [] })
  expect gaps(state, transfer_rides()) == ["boarding at b: train_canceled"]
}

test "a train that's about to leave can't be booked" {
  state = sample_railway()
  expect gaps(state, transfer_rides(), "09:53") == []
  expect gaps(state, transfer_rides(), "09:54") == ["boarding at a: too_little_time"]
  expect gaps(state, transfer_rides(), "09:56")
    == ["boarding at a: too_little_time", "boarding at a: no_attendant"]
}

// Ann has the first space on red-1 as far as b, and Bo has it from there.
fn with_shared_space() -> State {
  var state = sample_railway()
  for (station, attendant) in [("b", "b2"), ("c", "c2")] {
    state.shifts.put((station, attendant), Shift { attendant, period: during("09:00", "12:00") })
  }

  book(edit state, "ann", [ride("red-1", "a", "b")])
  book(edit state, "bo", [ride("red-1", "b", "c")])
  state
}

test "riding farther can move a passenger to another space, but not once they're aboard" {
  state = with_shared_space()
  expect state.meeting(("ann", 0)).space == state.meeting(("bo", 0)).space

  farther = Wish { journey: "ann", rides: [ride("red-1", "a", "c")] }
  :whole(meetings) = offer(state, farther, at("09:30")) else panic("the other space is free")
  expect meetings.all(it => it.space == Space { car: 7, door: 4 })
  expect offer(state, Wish { ..farther, begun: 1 }, at("10:05"))
    == :gaps([Gap { ride: 0, kind: :boarding, station: "a", problem: :no_space }])
}

test "a passenger keeps their space when an earlier one on the train has come free" {
  var state = with_shared_space()
  state.shifts.put(("a", "a2"), Shift { attendant: "a2", period: during("09:00", "12:00") })
  book(edit state, "cy", [ride("red-1", "a", "c")])
  for id in ["ann", "bo"] { state.remove_journey(id) }

  (begun, clock) = each<(Size, Str)>((0, "09:30"), (1, "10:05"))
  shorter = Wish { journey: "cy", rides: [ride("red-1", "a", "b")], begun }
  :whole(meetings) = offer(state, shorter, at(clock)) else panic("b has staff")
  expect meetings.all(it => it.space == Space { car: 7, door: 4 })
}

fn with_gate_minutes(gate_minutes: Minutes) -> State {
  var state = sample_railway()
  for id in ["a", "b"] {
    state.stations.put(id, Station { ..sample_station(), gate_minutes })
  }

  state
}

test "a route from or to the gate doesn't count if it's longer than the station allows" {
  // The gate is 4 minutes from platform 1.
  expect gaps(with_gate_minutes(4), [ride("red-1", "a", "b")]) == []
  expect gaps(with_gate_minutes(3), [ride("red-1", "a", "b")])
    == ["boarding at a: too_little_time", "alighting at b: too_little_time"]
}

test "a closure counts only within the station's time from or to the gate" {
  (gate_minutes, reopens, closes, expected) = each<(Minutes, Str, Str, List<Text>)>(
    (5, "09:52", "10:27", []),
    (5, "09:53", "10:27", ["boarding at a: no_step_free_route"]),
    (5, "09:52", "10:26", ["alighting at b: no_step_free_route"]),
    (40, "09:17", "11:02", []),
    (40, "09:18", "11:02", ["boarding at a: no_step_free_route"]),
    (40, "09:17", "11:01", ["alighting at b: no_step_free_route"]),
  )
  var state = with_gate_minutes(gate_minutes)
  state.closures.put(("a", "1"), Closure {
    elevator: "east",
    starts: at("08:00"),
    ends: at(reopens),
  })

  state.closures.put(("b", "1"), Closure { elevator: "east", starts: at(closes), ends: none })
  expect gaps(state, [ride("red-1", "a", "b")]) == expected
}
