import ./changes
import ./roster { Shift }
import ./samples { at, book, during, lines, ride, sample_railway }
import ./step_free { Closure }
import ./train { DelayMinutes }

fn delay(edit state: State, id: Str, station: Str, minutes: DelayMinutes, clock: Str = "09:30") {
  run = state.train(id)
  first = run.position_of(station) else panic("it calls there")
  changes.update_train(edit state, id, run.delayed(first, :arrival, minutes), at(clock))
}

fn add_shift(edit state: State, station: Str, attendant: Str) {
  state.shifts.put((station, attendant), Shift { attendant, period: during("09:00", "13:00") })
}

// The attendant at b meets one passenger at 10:20, and another at 10:35.
fn two_passengers() -> State {
  var state = sample_railway()
  book(edit state, "red", [ride("red-1", "a", "b")])
  book(edit state, "blue", [ride("blue-1", "b", "d")])
  state
}

test "a delayed meeting keeps its attendant if they're still free" {
  var state = two_passengers()
  add_shift(edit state, "b", "b0")
  delay(edit state, "red-1", "a", 8)
  expect lines(state, "red") == ["10:08 a1 confirmed", "10:28 b1 confirmed"]
}

test "a delayed meeting that clashes goes to someone else" {
  var state = two_passengers()
  add_shift(edit state, "b", "b2")
  delay(edit state, "red-1", "a", 9)
  expect lines(state, "red") == ["10:09 a1 confirmed", "10:29 b2 confirmed"]
  expect lines(state, "blue") == ["10:35 b1 confirmed", "10:55 d1 confirmed"]
}

test "with nobody else it's uncovered, and its boarding is on hold until the clash is gone" {
  var state = two_passengers()
  delay(edit state, "red-1", "a", 9)
  expect lines(state, "red") == ["10:09 a1 on_hold", "10:29 nobody uncovered"]

  delay(edit state, "blue-1", "b", 5)
  expect lines(state, "red") == ["10:09 a1 confirmed", "10:29 b1 confirmed"]
}

test "a missed connection is uncovered, and the passenger gets a way out of the station" {
  var state = sample_railway()
  book(edit state, "both", [ride("red-1", "a", "b"), ride("blue-1", "b", "d")])
  delay(edit state, "red-1", "b", 3)
  expect state.meetings_of("both").all(each => each.is_covered())

  delay(edit state, "red-1", "b", 4)
  expect lines(state, "both")
    == ["10:00 a1 confirmed", "10:24 b1 confirmed", "10:35 b1 uncovered", "10:55 d1 confirmed"]
  expect state.meeting(("both", 2)).problems() == [:too_little_time]
  expect state.meeting(("both", 1)).walk?.to == "gate"

  // The connecting train is held for them.
  delay(edit state, "blue-1", "b", 1)
  expect state.meetings_of("both").all(each => each.is_covered())
}

test "a delay can run into an elevator's closure, or past the end of a shift" {
  var state = sample_railway()
  state.closures.put(("b", "1"), Closure {
    elevator: "east",
    starts: at("11:00"),
    ends: at("12:00"),
  })

  book(edit state, "red", [ride("red-1", "a", "b")])
  delay(edit state, "red-1", "a", 45)
  expect lines(state, "red") == ["10:45 a1 on_hold", "11:05 b1 uncovered"]
  delay(edit state, "red-1", "a", 159)
  expect lines(state, "red") == ["12:39 a1 on_hold", "12:59 nobody uncovered"]
}

test "a delay that's entered after the train was due brings its meetings back" {
  var state = two_passengers()
  delay(edit state, "red-1", "b", 40, "10:50")
  expect lines(state, "red") == ["10:00 a1 confirmed", "11:00 b1 confirmed"]
}

test "nobody is given a meeting that they haven't the time to reach" {
  var state = two_passengers()
  add_shift(edit state, "b", "b2")
  delay(edit state, "red-1", "b", 9, "10:25")
  expect lines(state, "red") == ["10:00 a1 on_hold", "10:29 nobody uncovered"]
}

test "a connection that's held late allows for a passenger who was sent to the gate" {
  var state = sample_railway()
  book(edit state, "both", [ride("red-1", "a", "b"), ride("red-2", "b", "c")])
  delay(edit state, "red-1", "b", 26)
  expect state.meeting(("both", 1)).walk?.to == "gate"

  // It's the same platform, but the gate is 4 minutes from it.
  delay(edit state, "red-2", "b", 5, "10:49")
  expect state.meeting(("both", 2)).problems() == [:too_little_time]
  delay(edit state, "red-2", "b", 6, "10:49")
  expect state.meeting(("both", 2)).problems() == []
}

test "an attendant helps a passenger off, and doesn't wait at the connection that they'll miss" {
  var state = sample_railway()
  book(edit state, "both", [ride("red-1", "a", "b"), ride("blue-1", "b", "d")])
  delay(edit state, "red-1", "b", 10, each("09:30", "10:26"))
  expect lines(state, "both")[..3]
    == ["10:00 a1 confirmed", "10:30 b1 confirmed", "10:35 nobody uncovered"]
}
