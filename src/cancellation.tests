import ./booking { Ride, Wish }
import ./changes { set_cancellation }
import ./roster { Shift }
import ./samples { at, book, during, lines, ride, sample_railway }
import ./state { State }
import ./step_free { Closure }

fn with_transfer() -> State {
  var state = sample_railway()
  book(edit state, "ann", [ride("red-1", "a", "b"), ride("blue-1", "b", "d")])
  state
}

// Returns the problems that would stop Ann from changing to these rides.
fn problems_with(state: State, rides: [Ride], clock: Str) -> List<meeting.Problem> {
  reached = meeting.reached(state.meetings_of("ann"), at(clock))
  :gaps(gaps) =
    booking.offer(state, Wish { journey: "ann", rides, reached }, at(clock)) else return []
  gaps.map(gap => gap.problem)
}

test "a passenger whose connection is canceled needs a way out, until it's restored" {
  var state = with_transfer()
  before = state.meetings_of("ann")
  set_cancellation(edit state, "blue-1", "b", at("09:30"))
  expect lines(state, "ann") == [
    "10:00 a1 confirmed",
    "10:20 b1 confirmed",
    "10:35 nobody uncovered",
    "10:55 nobody uncovered",
  ]
  expect state.meeting(("ann", 1)).walk?.to == "gate"

  set_cancellation(edit state, "blue-1", none, at("09:30"))
  expect state.meetings_of("ann") == before
}

test "neither a canceled ride nor a later one counts as begun" {
  var state = with_transfer()
  set_cancellation(edit state, "red-1", "a", at(each("09:30", "12:00")))
  expect meeting.reached(state.meetings_of("ann"), at("12:00")) == 0
  expect lines(state, "ann")[2..] == ["10:35 b1 confirmed", "10:55 d1 confirmed"]
}

test "a canceled ride follows a delay, and takes no attendant who comes on shift" {
  var state = with_transfer()
  set_cancellation(edit state, "red-1", "a", at("09:30"))
  changes.update_train(
    edit state,
    "red-1",
    state.train("red-1").delayed(0, :arrival, 2),
    at("09:30"),
  )
  shift = Shift { attendant: "b2", period: during("09:00", "13:00") }
  changes.add_shift(edit state, "b", "b2", shift, at("09:30"))
  expect lines(state, "ann")[..2] == ["10:02 nobody uncovered", "10:22 nobody uncovered"]
}

test "a canceled ride's attendant goes to a meeting that had none" {
  var state = sample_railway()
  book(edit state, "red", [ride("red-1", "a", "b")])
  book(edit state, "blue", [ride("blue-1", "b", "d")])
  changes.update_train(
    edit state,
    "red-1",
    state.train("red-1").delayed(1, :arrival, 9),
    at("09:30"),
  )
  set_cancellation(edit state, "blue-1", "b", at("09:31"))
  expect lines(state, "red")[1] == "10:29 b1 confirmed"
}

test "another station replaces the first" {
  var state = with_transfer()
  before = state.meetings_of("ann")
  set_cancellation(edit state, "red-1", "a", at("09:30"))
  set_cancellation(edit state, "red-1", "b", at("09:30"))
  expect state.meetings_of("ann") == before
}

test "a canceled ride can be shortened to where its train still goes" {
  var state = sample_railway()
  book(edit state, "ann", [ride("red-1", "a", "c")])
  set_cancellation(edit state, "red-1", "b", at("09:30"))
  expect problems_with(state, [ride("red-1", "a", "b")], "09:31") == []
}

test "a passenger may be on the route to a canceled train only if they'd set out on it" {
  var state = with_transfer()
  (canceled, is_late, expected) = each<(Str, Bool, List<meeting.Problem>)>(
    ("10:22", false, []),
    ("10:23", false, [:no_step_free_route]),
    ("10:23", true, []),
  )
  set_cancellation(edit state, "blue-1", "b", at(canceled))
  if is_late {
    late = state.train("red-1").delayed(1, :arrival, 5)
    changes.update_train(edit state, "red-1", late, at("10:24"))
  }

  closure = Closure { elevator: "west", starts: at("10:26"), ends: none }
  changes.add_closure(edit state, "b", "1", closure, at("10:26"))
  expect problems_with(state, [ride("red-1", "a", "b"), ride("red-2", "b", "c")], "10:30")
    == expected
}

test "a walk to a restored ride has only the time that's left" {
  var state = with_transfer()
  set_cancellation(edit state, "blue-1", "b", at("10:23"))
  (clock, expected) = each<(Str, List<meeting.Problem>)>(
    ("10:25", []),
    ("10:26", [:too_little_time]),
    ("10:40", [:too_little_time, :no_attendant]),
  )
  set_cancellation(edit state, "blue-1", none, at(clock))
  expect state.meeting(("ann", 2)).problems() == expected
}
