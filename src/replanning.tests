import ./booking { Wish }
import ./changes
import ./roster { Shift }
import ./samples {
  at, book, change_rides, delay, during, lines, ride, sample_railway, sample_train, shift,
  transfer_rides, with_transfer,
}
import ./step_free { Closure }
import ./train { DelayMinutes }

fn add_shift(edit state: State, station: Str, attendant: Str) {
  state.shifts.put((station, attendant), shift(attendant))
}

// The attendant at b meets one passenger at 10:20, and another at 10:35.
fn two_passengers() -> State {
  var state = sample_railway()
  book(edit state, "red", [ride("red-1", "a", "b")])
  book(edit state, "blue", [ride("blue-1", "b", "d")])
  state
}

// Following a delay

test "a delayed meeting keeps its attendant if they're still free" {
  var state = two_passengers()
  add_shift(edit state, "b", "b0")
  delay(edit state, "red-1", "a", 8)
  expect lines(state, "red") == ["10:08 a1 confirmed", "10:28 b1 confirmed"]
}

test "a delayed meeting that clashes goes to someone else" {
  var state = two_passengers()
  add_shift(edit state, "b", "b2")
  delay(edit state, "red-1", "a", 9)
  expect lines(state, "red") == ["10:09 a1 confirmed", "10:29 b2 confirmed"]
  expect lines(state, "blue") == ["10:35 b1 confirmed", "10:55 d1 confirmed"]
}

test "a delayed alighting that clashes and has nobody else puts its boarding on hold meanwhile" {
  var state = two_passengers()
  delay(edit state, "red-1", "a", 9)
  expect lines(state, "red") == ["10:09 a1 on_hold", "10:29 nobody uncovered"]

  delay(edit state, "blue-1", "b", 5)
  expect lines(state, "red") == ["10:09 a1 confirmed", "10:29 b1 confirmed"]
}

test "a missed connection is uncovered, and the passenger gets a way out of the station" {
  var state = with_transfer()
  delay(edit state, "red-1", "b", 3)
  expect state.meetings_of("ann").all(each => each.is_covered())

  delay(edit state, "red-1", "b", 4)
  expect lines(state, "ann")
    == ["10:00 a1 confirmed", "10:24 b1 confirmed", "10:35 b1 uncovered", "10:55 d1 confirmed"]
  expect state.meeting(("ann", 2)).problems() == [:too_little_time]
  expect state.meeting(("ann", 1)).walk?.to == "gate"

  // The connecting train is held for them.
  delay(edit state, "blue-1", "b", 1)
  expect state.meetings_of("ann").all(each => each.is_covered())
}

test "a delay can run into an elevator's closure, or past the end of a shift" {
  var state = sample_railway()
  state.closures.put(("b", "1"), Closure {
    elevator: "east",
    starts: at("11:00"),
    ends: at("12:00"),
  })

  book(edit state, "red", [ride("red-1", "a", "b")])
  delay(edit state, "red-1", "a", 45)
  expect lines(state, "red") == ["10:45 a1 on_hold", "11:05 b1 uncovered"]
  delay(edit state, "red-1", "a", 159)
  expect lines(state, "red") == ["12:39 a1 on_hold", "12:59 nobody uncovered"]
}

test "a delay that's entered after the train was due brings its meetings back" {
  var state = two_passengers()
  delay(edit state, "red-1", "b", 40, "10:50")
  expect lines(state, "red") == ["10:00 a1 confirmed", "11:00 b1 confirmed"]
}

test "nobody is given a meeting that they haven't the time to reach" {
  var state = two_passengers()
  add_shift(edit state, "b", "b2")
  delay(edit state, "red-1", "b", 9, "10:25")
  expect lines(state, "red") == ["10:00 a1 on_hold", "10:29 nobody uncovered"]
}

// An attendant who has left the platform

test "an attendant who has been to another platform since a train was due needs notice to go back" {
  // b1 was on platform 3 until 10:37, and it's 2 minutes from platform 1.
  var state = two_passengers()
  (clock, expected) = each(
    ("10:36", "10:42 b1 confirmed"),
    ("10:37", "10:42 b1 confirmed"),
    ("10:38", "10:42 nobody uncovered"),
    ("10:41", "10:42 nobody uncovered"),
  )
  delay(edit state, "red-1", "b", 22, clock)
  expect lines(state, "red")[1] == expected
}

test "an attendant has left once they're due to set out, even if that meeting is then put back" {
  // b1 is due to set out for platform 3 at 10:30.
  var state = two_passengers()
  (put_back, minutes, expected) = each<(Str, DelayMinutes, Str)>(
    ("10:29", 17, "10:37 b1 confirmed"),
    ("10:30", 17, "10:37 nobody uncovered"),
    ("10:33", 17, "10:37 nobody uncovered"),
    ("10:33", 18, "10:38 b1 confirmed"),
  )
  delay(edit state, "blue-1", "b", 30, put_back)
  delay(edit state, "red-1", "b", minutes, "10:33")
  expect lines(state, "red")[1] == expected
}

type Fate = canceled | rebooked | other_platform | other_attendant

test "an attendant has left, whatever becomes of the meeting that they set out for" {
  var state = two_passengers()
  (clock, expected) = each(("10:29", "10:37 b1 confirmed"), ("10:30", "10:37 nobody uncovered"))
  match each(Fate.all) {
    :canceled => changes.cancel_journey(edit state, "blue", at(clock))
    :rebooked =>
      change_rides(edit state, Wish { journey: "blue", rides: [ride("blue-2", "b", "d")] }, clock)
    :other_platform => {
      var run = state.train("blue-1").delayed(0, :arrival, 30)
      run.stops[0].platform = "1"
      changes.update_train(edit state, "blue-1", run, at(clock))
    }
    :other_attendant => {
      add_shift(edit state, "b", "b2")
      assign(edit state, ("blue", 0), "b2", at(clock))
    }
  }

  delay(edit state, "red-1", "b", 17, "10:33")
  expect lines(state, "red")[1] == expected
}

test "an attendant has left, even if a new layout then makes their walk shorter" {
  var state = two_passengers(), layout = state.layout("b")
  layout.passages[3].staff_minutes = 6
  changes.save_layout(edit state, "b", layout, at("09:30"))
  (clock, expected) = each(("10:24", "10:28 b1 confirmed"), ("10:25", "10:28 nobody uncovered"))
  changes.save_layout(edit state, "b", samples.sample_station(), at(clock))
  delay(edit state, "red-1", "b", 8, "10:26")
  expect lines(state, "red")[1] == expected
}

test "a new layout doesn't bring back an attendant whose other meeting is over" {
  var state = two_passengers(), layout = state.layout("b")
  layout.passages[3].staff_minutes = 6
  changes.save_layout(edit state, "b", layout, at("09:30"))
  changes.save_layout(edit state, "b", samples.sample_station(), at("10:40"))
  delay(edit state, "red-1", "b", 22, "10:41")
  expect lines(state, "red")[1] == "10:42 nobody uncovered"
}

test "an attendant who has set out for a connection needs notice to be taken back from it" {
  var state = with_transfer()
  (clock, expected) = each(("10:29", "10:32 b1 confirmed"), ("10:30", "10:32 nobody uncovered"))
  delay(edit state, "red-1", "b", 12, clock)
  expect lines(state, "ann")[1] == expected
}

test "a meeting that turns out to have been over by the time that its attendant left keeps them" {
  var state = two_passengers()
  delay(edit state, "blue-1", "b", 30, "10:33")
  (minutes, expected) =
    each<(DelayMinutes, Str)>((8, "10:28 b1 confirmed"), (9, "10:29 nobody uncovered"))
  delay(edit state, "red-1", "b", minutes, "10:33")
  expect lines(state, "red")[1] == expected

  // That doesn't bring them back.
  delay(edit state, "red-1", "b", 17, "10:33")
  expect lines(state, "red")[1] == "10:37 nobody uncovered"
}

test "an attendant who has been off shift since a train was due needs notice" {
  var state = sample_railway()
  state.shifts.put(("b", "b1"), Shift { attendant: "b1", period: during("09:00", "10:25") })
  state.shifts.put(("b", "late"), Shift { attendant: "b1", period: during("10:39", "13:00") })
  book(edit state, "red", [ride("red-1", "a", "b")])
  (clock, expected) = each(("10:37", "10:42 b1 confirmed"), ("10:38", "10:42 nobody uncovered"))
  delay(edit state, "red-1", "b", 22, clock)
  expect lines(state, "red")[1] == expected
}

test "an attendant who has had no reason to leave the platform needs no notice" {
  var state = sample_railway()
  state.trains.put("green", sample_train([("b", "1", "10:35"), ("d", "1", "10:55")]))
  book(edit state, "red", [ride("red-1", "a", "b")])
  if each(true, false) { book(edit state, "green", [ride("green", "b", "d")]) }
  delay(edit state, "red-1", "b", 22, "10:41")
  expect lines(state, "red")[1] == "10:42 b1 confirmed"
}

// A train that comes forward

test "a meeting that comes forward needs notice, even on the same platform" {
  var state = sample_railway()
  book(edit state, "red", [ride("red-1", "a", "b")])
  delay(edit state, "red-1", "b", 20)
  (clock, expected) = each(("10:24", "10:29 b1 confirmed"), ("10:25", "10:29 nobody uncovered"))
  delay(edit state, "red-1", "b", 9, clock)
  expect lines(state, "red")[1] == expected
}

test "a train that comes forward has to leave the passenger the time for their walk" {
  // They're off at 10:22, and have been told that they have until 11:02 for a walk of 7 minutes.
  var state = with_transfer()
  delay(edit state, "blue-1", "b", 30)
  (clock, expected) = each(("10:25", "10:35 b1 confirmed"), ("10:26", "10:35 b1 uncovered"))
  delay(edit state, "blue-1", "b", 0, clock)
  expect lines(state, "ann")[2] == expected

  delay(edit state, "blue-1", "b", 1, clock)
  expect lines(state, "ann")[2] == "10:36 b1 confirmed"
}

test "a first train that comes forward has to leave the time for the walk from the gate" {
  // They've been told that they have from 09:47 until 10:07 for a walk of 4 minutes.
  var state = sample_railway()
  book(edit state, "red", [ride("red-1", "a", "b")])
  delay(edit state, "red-1", "a", 10)
  (clock, expected) = each(("09:53", "10:00 a1 confirmed"), ("09:54", "10:00 a1 uncovered"))
  delay(edit state, "red-1", "a", 0, clock)
  expect lines(state, "red")[0] == expected
}

test "an arrival that's corrected afterward doesn't hurry the passenger out to the gate" {
  var state = sample_railway()
  book(edit state, "red", [ride("red-1", "a", "b")])
  delay(edit state, "red-1", "b", 10)
  delay(edit state, "red-1", "b", 5, "10:45")
  expect not state.meeting(("red", 1)).is_blocked()
}

// Taking an attendant from a boarding that can't be reached

test "an attendant helps a passenger off, and doesn't wait at the connection that they'll miss" {
  var state = with_transfer()
  delay(edit state, "red-1", "b", 10, each("09:30", "10:26"))
  expect lines(state, "ann")[..3]
    == ["10:00 a1 confirmed", "10:30 b1 confirmed", "10:35 nobody uncovered"]
}

test "an attendant who's taken from a missed connection needs notice" {
  var state = sample_railway()
  state.shifts.put(("b", "b1"), Shift { attendant: "b1", period: during("09:00", "10:22") })
  add_shift(edit state, "b", "b2")
  book(edit state, "ann", transfer_rides())
  (clock, expected) = each(("10:25", "10:30 b2 confirmed"), ("10:26", "10:30 nobody uncovered"))
  delay(edit state, "red-1", "b", 10, clock)
  expect lines(state, "ann")[1] == expected
}

test "a borrowed attendant needs notice, even if the alighting's own would only have had to wait" {
  var state = sample_railway()
  state.shifts.put(("b", "b1"), Shift { attendant: "b1", period: during("09:00", "10:22") })
  add_shift(edit state, "b", "b2")
  state.trains.put("green", sample_train([("b", "3", "10:32"), ("d", "1", "10:55")]))
  book(edit state, "ann", [ride("red-1", "a", "b"), ride("green", "b", "d")])
  (clock, expected) = each(("10:21", "10:26 b2 confirmed"), ("10:22", "10:26 nobody uncovered"))
  delay(edit state, "red-1", "b", 6, clock)
  expect lines(state, "ann")[1] == expected
}

test "only an alighting takes an attendant from a blocked meeting, and only from a boarding" {
  // One passenger is stuck on platform 3 at 10:35, and another's train is delayed to that time.
  var state = sample_railway()
  state.trains.put("green", sample_train([
    ("a", "1", "09:45"),
    ("b", "3", "10:35"),
    ("d", "1", "10:55"),
  ]))
  (stuck, late, is_taken) = each(
    (ride("green", "b", "d"), ride("red-1", "a", "b"), true),
    (ride("green", "a", "b"), ride("red-1", "a", "b"), false),
    (ride("green", "b", "d"), ride("red-1", "b", "c"), false),
  )
  book(edit state, "stuck", [stuck])
  book(edit state, "late", [late])
  closure = Closure { elevator: "west", starts: at("09:00"), ends: none }
  changes.add_closure(edit state, "b", "1", closure, at("09:10"))
  delay(edit state, "red-1", "b", 15)
  expect state.meetings_of("late").all(it => it.attendant is not none) == is_taken
  expect state.meetings_of("stuck").all(it => it.attendant is not none) != is_taken
}

// b1 meets Ann at 10:20, Bob at 10:30, and Ann again at 10:40. Ann's train is then 8 minutes late.
fn with_uncovered_alighting() -> State {
  var state = sample_railway()
  state.trains.put("green", sample_train([("b", "3", "10:40"), ("d", "1", "11:00")]))
  state.trains.put("white", sample_train([("b", "3", "10:30"), ("d", "1", "10:50")]))
  book(edit state, "ann", [ride("red-1", "a", "b"), ride("green", "b", "d")])
  book(edit state, "bob", [ride("white", "b", "d")])
  delay(edit state, "red-1", "b", 8)
  expect lines(state, "ann")[1] == "10:28 nobody uncovered"
  state
}

test "a delay that's entered in two steps still gets the passenger met" {
  var state = with_uncovered_alighting()
  delay(edit state, "red-1", "b", 18)
  expect lines(state, "ann")[..3]
    == ["10:00 a1 confirmed", "10:38 b1 confirmed", "10:40 nobody uncovered"]
  expect state.meeting(("ann", 2)).problems() == [:too_little_time, :no_attendant]
  expect lines(state, "bob")[0] == "10:30 b1 confirmed"
}

test "an alighting that had no attendant needs the usual notice to take one" {
  var state = with_uncovered_alighting()
  (clock, expected) = each(("10:33", "10:38 b1 confirmed"), ("10:34", "10:38 nobody uncovered"))
  delay(edit state, "red-1", "b", 18, clock)
  expect lines(state, "ann")[1] == expected
}

test "a boarding keeps the attendant whom a dispatcher picked, until it moves" {
  var state = with_uncovered_alighting()
  delay(edit state, "red-1", "b", 18)
  assign(edit state, ("ann", 2), "b1", at("09:30"))
  expect lines(state, "ann")[1..3] == ["10:38 nobody uncovered", "10:40 b1 uncovered"]
  delay(edit state, "red-1", "b", 19)
  expect lines(state, "ann")[1..3] == ["10:39 nobody uncovered", "10:40 b1 uncovered"]
  delay(edit state, "green", "b", 1)
  expect lines(state, "ann")[1..3] == ["10:39 b1 confirmed", "10:41 nobody uncovered"]
}

test "an alighting that has just lost its attendant can take one whom a dispatcher picked" {
  var state = with_transfer()
  assign(edit state, ("ann", 2), "b1", at("09:30"))
  delay(edit state, "red-1", "b", 10)
  expect lines(state, "ann")[1..3] == ["10:30 b1 confirmed", "10:35 nobody uncovered"]
}

fn close_west_elevator(edit state: State) {
  closure = Closure { elevator: "west", starts: at("09:00"), ends: none }
  changes.add_closure(edit state, "b", "1", closure, at("09:30"))
}

test "an alighting takes an attendant from the boardings in its way, once none can be reached" {
  var state = with_uncovered_alighting()
  book(edit state, "cy", [ride("blue-2", "b", "d")])
  delay(edit state, "red-1", "b", 15)
  expect lines(state, "ann")[1] == "10:35 nobody uncovered"

  close_west_elevator(edit state)
  expect lines(state, "ann")[1..3] == ["10:35 b1 confirmed", "10:40 nobody uncovered"]
  expect lines(state, "bob")[0] == "10:30 nobody uncovered"
  expect lines(state, "cy")[0] == "11:05 b1 uncovered"
}

test "a boarding that's out of reach keeps its attendant if it's not in the alighting's way" {
  // The gate is far from the platforms, but they're still 2 minutes apart.
  var state = with_uncovered_alighting(), layout = state.layout("b")
  layout.passages[0].staff_minutes = 15
  changes.save_layout(edit state, "b", layout, at("09:30"))
  close_west_elevator(edit state)
  expect lines(state, "ann")[1..3] == ["10:28 b1 confirmed", "10:40 b1 uncovered"]
}

// Who gets an attendant first

test "an attendant who comes free goes to an alighting that can take them, before any boarding" {
  var state = with_uncovered_alighting()
  state.shifts.put(("b", "b2"), Shift { attendant: "b2", period: during("10:00", "11:00") })
  state.trains.put("gray", sample_train([("b", "1", "10:31"), ("c", "1", "10:55")]))
  book(edit state, "cy", [ride("gray", "b", "c")])
  changes.remove_shifts(edit state, [("b", "b2")], at("09:30"))
  delay(edit state, "red-1", "b", 15)

  changes.cancel_journey(edit state, "bob", at("09:30"))
  expect lines(state, "ann")[1] == "10:35 b1 confirmed"
  expect lines(state, "cy")[0] == "10:31 nobody uncovered"
}

test "of two meetings that move into a clash, the alighting keeps their attendant" {
  var state = sample_railway()
  state.trains.put("red-1", state.train("red-1").delayed(1, :departure, 10))
  book(edit state, "first", [ride("red-1", "b", "c")])
  book(edit state, "second", [ride("red-1", "a", "b")])
  delay(edit state, "red-1", "b", 5)
  expect lines(state, "first")[0] == "10:25 nobody uncovered"
  expect lines(state, "second")[1] == "10:25 b1 confirmed"
}

test "an attendant who comes free goes to an alighting first, and then to the earliest" {
  var state = sample_railway()
  state.trains.put("green", sample_train([
    ("a", "1", "09:45"),
    ("b", "1", "10:18"),
    ("d", "1", "10:55"),
  ]))
  add_shift(edit state, "b", "b2")
  (green, winner) = each((ride("green", "b", "d"), "red"), (ride("green", "a", "b"), "green"))
  book(edit state, "red", [ride("red-1", "a", "b")])
  book(edit state, "green", [green])
  changes.remove_shifts(edit state, [("b", "b1"), ("b", "b2")], at("09:10"))
  changes.add_shift(edit state, "b", "b3", shift("b3"), at("09:20"))
  expect state.meetings_with("b3", "b", during("10:00", "11:00")).map(key => key.0) == [winner]
}

test "an attendant who's freed by a rebooking or by a dispatcher goes to a meeting that had none" {
  var state = two_passengers()
  delay(edit state, "red-1", "b", 9)
  expect lines(state, "red")[1] == "10:29 nobody uncovered"
  if each(true, false) {
    change_rides(edit state, Wish { journey: "blue", rides: [ride("blue-2", "b", "d")] }, "09:31")
  } else {
    state.shifts.put(("b", "b2"), Shift { attendant: "b2", period: during("10:30", "11:00") })
    assign(edit state, ("blue", 0), "b2", at("09:31"))
  }

  expect lines(state, "red")[1] == "10:29 b1 confirmed"
}
