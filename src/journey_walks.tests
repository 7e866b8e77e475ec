import ./changes { add_closure, add_shift, cancel_journey, remove_shifts }
import ./replanning
import ./roster { Shift }
import ./samples {
  at, book, change_platform, closed, delay, during, lines, ride, sample_railway, sample_train,
  shift, with_change_on_platform, with_transfer,
}

// Ways out, and the holds that come of them

test "a boarding is held if the passenger couldn't leave the platform at the other end" {
  var state = with_transfer()
  add_closure(edit state, "b", "1", closed("east"), at("09:30"))
  expect lines(state, "ann")
    == ["10:00 a1 on_hold", "10:20 b1 uncovered", "10:35 b1 uncovered", "10:55 d1 confirmed"]
}

test "a boarding is held if the next is too, and there's no way out in between" {
  var state = with_change_on_platform()
  add_closure(edit state, "b", "1", closed("east"), at("09:30"))
  expect state.meetings_of("ann").all(it => it.is_covered())

  remove_shifts(edit state, [("c", "c1")], at("09:30"))
  expect lines(state, "ann")
    == ["10:00 a1 on_hold", "10:20 b1 uncovered", "10:50 b1 on_hold", "11:10 nobody uncovered"]
  expect state.meeting(("ann", 1)).problems() == [:no_step_free_route]

  add_shift(edit state, "c", "c1", shift("c1"), at("09:30"))
  expect state.meetings_of("ann").all(it => it.is_covered())
  expect state.meeting(("ann", 1)).walk is none
}

test "a passenger gets a way out whenever their next boarding isn't confirmed" {
  var state = with_change_on_platform()
  if each(true, false) {
    remove_shifts(edit state, [("c", "c1")], at("09:30"))
  } else {
    remove_shifts(edit state, [("b", "b1")], at("09:30"))
    shorter = Shift { attendant: "b1", period: during("09:00", "10:30") }
    add_shift(edit state, "b", "b1", shorter, at("09:30"))
  }

  expect lines(state, "ann")[..2] == ["10:00 a1 confirmed", "10:20 b1 confirmed"]
  expect state.meeting(("ann", 1)).walk is some(out) and out.to == "gate" and out.way is :open(_)

  add_closure(edit state, "b", "1", closed("east"), at("09:31"))
  expect lines(state, "ann")[..2] == ["10:00 a1 on_hold", "10:20 b1 uncovered"]
}

test "a hold reaches back through several rides" {
  var state = sample_railway()
  state.trains.put("green", sample_train([("c", "1", "11:30"), ("d", "1", "11:50")]))
  rides = [ride("red-1", "a", "b"), ride("red-2", "b", "c"), ride("green", "c", "d")]
  book(edit state, "all", rides)
  for id in ["b", "c"] {
    add_closure(edit state, id, "1", closed("east"), at("09:30"))
  }

  remove_shifts(edit state, [("d", "d1")], at("09:30"))
  expect lines(state, "all").map(line => line.cut_last(' ').1 else "")
    == ["on_hold", "uncovered", "on_hold", "uncovered", "on_hold", "uncovered"]
  add_shift(edit state, "d", "d1", shift("d1"), at("09:30"))
  expect state.meetings_of("all").all(it => it.is_covered())
}

test "the need for a way out follows an attendant whom another journey takes or frees" {
  var state = with_change_on_platform()
  add_closure(edit state, "b", "1", closed("east"), at("09:30"))
  state.trains.put("green", sample_train([("c", "1", "11:00"), ("d", "1", "11:20")]))
  book(edit state, "other", [ride("green", "c", "d")])
  delay(edit state, "green", "c", 10, "09:30")
  replanning.assign(edit state, ("other", 0), "c1", at("09:30"))
  expect lines(state, "ann")[..2] == ["10:00 a1 on_hold", "10:20 b1 uncovered"]

  cancel_journey(edit state, "other", at("09:31"))
  expect state.meetings_of("ann").all(it => it.is_covered())
}

test "a passenger who has got off without a way out isn't given one" {
  var state = with_change_on_platform()
  (clock, has_way_out) = each(("10:21", true), ("10:22", false))
  remove_shifts(edit state, [("c", "c1")], at(clock))
  expect (state.meeting(("ann", 1)).walk is not none) == has_way_out
}

// Where a passenger may be

test "a way out allows for a passenger who has set out for the boarding that's on hold" {
  var state = with_transfer()
  remove_shifts(edit state, [("d", "d1")], at("09:30"))
  add_closure(edit state, "b", "1", closed("west"), at("10:30"))
  expect state.meeting(("ann", 1)).problems() == [:no_step_free_route]
}

test "a closure reaches a passenger who may be on a route that they no longer have" {
  var state = with_transfer()
  change_platform(edit state, "blue-1", "b", "2", "10:23")
  expect state.meeting(("ann", 2)).is_covered()

  // The new route has no elevator, but they may be on platform 3.
  add_closure(edit state, "b", "1", closed("west"), at("10:23"))
  expect state.meeting(("ann", 2)).problems() == [:no_step_free_route]
}

test "a passenger whose train turns out to be late hadn't set out after all" {
  var state = with_transfer()
  add_closure(edit state, "b", "1", closed("west"), at("10:23"))
  change_platform(edit state, "blue-1", "b", "2", "10:23")
  expect state.meeting(("ann", 2)).problems() == [:no_step_free_route]
  delay(edit state, "red-1", "b", 5, "10:23")
  expect state.meeting(("ann", 2)).is_covered()
}
