import ./changes { add_closure, add_shift, lift_closure, remove_shifts, set_cancellation }
import ./meeting
import ./replanning
import ./samples {
  at, book, closed, delay, gaps_on_changing, lines, ride, sample_train, shift,
  with_change_on_platform, with_transfer,
}

test "a boarding that's confirmed again allows for a passenger who was sent to the gate" {
  var state = with_change_on_platform()
  remove_shifts(edit state, [("c", "c1")], at("09:30"))

  // By 10:47 they should be on the platform, which is 4 minutes from the gate. The train is then
  // late.
  (clock, is_confirmed) = each(("10:30", true), ("10:43", true), ("10:44", false), ("10:48", false))
  add_shift(edit state, "c", "c1", shift("c1"), at(clock))
  expect (state.meeting(("ann", 1)).walk is none) == is_confirmed
  expect lines(state, "ann")[2]
    == if is_confirmed { "10:50 b1 confirmed" } else { "10:50 b1 uncovered" }
  delay(edit state, "red-2", "b", 20, "10:48")
  add_closure(edit state, "b", "1", closed("east"), at("10:49"))
  expect state.meeting(("ann", 2)).problems() == [:no_step_free_route]
}

type Hold = no_shift | no_way_out | no_attendant | other_stop | mistaken_cancellation | second_hold

test "a passenger who was sent to the gate needs the time to come back, however the hold ends" {
  var state = with_change_on_platform()
  stops = sample_train([("b", "1", "10:50"), ("c", "1", "11:10"), ("d", "1", "11:30")])
  state.trains.put("red-2", stops)
  (clock, expected) =
    each<(Str, List<meeting.Problem>)>(("10:43", []), ("10:44", [:too_little_time]))
  hold = each(Hold.all)
  match hold {
    :no_way_out => add_closure(edit state, "c", "1", closed("east"), at("09:30"))
    :no_attendant => {
      remove_shifts(edit state, [("b", "b1")], at("09:30"))
      state.shifts.put(("b", "b1"), shift("b1"))
    }
    else => remove_shifts(edit state, [("c", "c1")], at("09:30"))
  }

  if hold is :mistaken_cancellation { set_cancellation(edit state, "red-1", "a", at("10:30")) }
  if hold is :second_hold {
    add_shift(edit state, "c", "c1", shift("c1"), at("10:30"))
    remove_shifts(edit state, [("c", "c1")], at("10:31"))
  }

  match hold {
    :no_way_out => lift_closure(edit state, "c", "1", at(clock))
    :no_attendant => replanning.assign(edit state, ("ann", 2), "b1", at(clock))
    :other_stop => {
      expect gaps_on_changing(state, [ride("red-1", "a", "b"), ride("red-2", "b", "d")], clock)
        == expected.map(problem => "boarding at b: {problem}")
      return
    }
    else => add_shift(edit state, "c", "c1", shift("c1"), at(clock))
  }

  expect state.meeting(("ann", 2)).problems() == expected
}

test "a connection that's held late allows for a passenger who was sent to the gate" {
  var state = with_change_on_platform()
  delay(edit state, "red-1", "b", 26)
  expect state.meeting(("ann", 1)).walk?.to == "gate"

  // It's the same platform, but the gate is 4 minutes from it.
  delay(edit state, "red-2", "b", 5, "10:49")
  expect state.meeting(("ann", 2)).problems() == [:too_little_time]
  delay(edit state, "red-2", "b", 6, "10:49")
  expect state.meeting(("ann", 2)).problems() == []
}

test "a new connection allows for a passenger who was sent to the gate" {
  var state = with_transfer()
  state.trains.put("blue-3", sample_train([("b", "1", "10:36"), ("d", "1", "10:56")]))
  delay(edit state, "red-1", "b", 4, "10:10")

  // It leaves from the platform where they got off, but the gate is 4 minutes from there.
  rides = [ride("red-1", "a", "b"), ride("blue-3", "b", "d")]
  expect gaps_on_changing(state, rides, "10:29") == []
  expect gaps_on_changing(state, rides, "10:30") == ["boarding at b: too_little_time"]
}

test "a passenger who had no way to the gate is still on their way to the train" {
  var state = with_change_on_platform()
  add_closure(edit state, "b", "1", closed("east"), at("09:30"))
  remove_shifts(edit state, [("c", "c1")], at("09:30"))
  add_shift(edit state, "c", "c1", shift("c1"), at("10:48"))
  expect lines(state, "ann")[2] == "10:50 b1 confirmed"
}

test "a passenger who came back from the gate and boarded doesn't have to come back again" {
  var state = with_change_on_platform()
  for (from, until) in [("09:30", "10:30"), ("10:47", "10:55")] {
    remove_shifts(edit state, [("c", "c1")], at(from))
    add_shift(edit state, "c", "c1", shift("c1"), at(until))
  }

  expect lines(state, "ann")[2] == "10:50 b1 confirmed"
}

test "if a passenger can't get back from the gate, their attendant goes to an alighting with none" {
  var state = with_change_on_platform()
  state.trains.put("green", sample_train([("a", "1", "10:10"), ("b", "1", "10:40")]))
  book(edit state, "other", [ride("green", "a", "b")])
  delay(edit state, "green", "b", 12, "09:30")
  add_closure(edit state, "c", "1", closed("east"), at("09:30"))
  lift_closure(edit state, "c", "1", at("10:44"))
  expect lines(state, "other")[1] == "10:52 b1 confirmed"
}
