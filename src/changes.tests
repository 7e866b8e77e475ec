import ./samples { at, book, by_elevator, during, lines, ride, sample_railway, sample_station }

fn with_transfer() -> State {
  var state = sample_railway()
  book(edit state, "both", [ride("red-1", "a", "b"), ride("blue-1", "b", "d")])
  state
}

fn shift(attendant: Str) -> Shift { Shift { attendant, period: during("09:00", "13:00") } }

fn closed(elevator: station.Id) -> Closure { Closure { elevator, starts: at("09:30"), ends: none } }

test "a closure uncovers the transfer that needs it, until there's another way" {
  var state = with_transfer()
  add_closure(edit state, "b", "1", closed("west"), at("09:30"))
  expect state.meeting(("both", 2)).problems() == [:no_step_free_route]
  lift_closure(edit state, "b", "1", at("09:31"))
  expect state.meeting(("both", 2)).is_covered()

  add_closure(edit state, "b", "2", closed("west"), at("09:32"))
  var layout = sample_station()
  layout.passages.push(by_elevator("1", "3", "freight", 10))
  save_layout(edit state, "b", layout, at("09:33"))
  expect state.meeting(("both", 2)).is_covered()
}

test "a boarding is held if the passenger couldn't leave the platform at the other end" {
  var state = with_transfer()
  add_closure(edit state, "b", "1", closed("east"), at("09:30"))
  expect lines(state, "both")
    == ["10:00 a1 on_hold", "10:20 b1 uncovered", "10:35 b1 uncovered", "10:55 d1 confirmed"]
}

test "a closure reaches a passenger who has got off and is on the way out" {
  var state = with_transfer()
  add_closure(edit state, "d", "1", closed("east"), at("11:00"))
  expect state.meeting(("both", 3)).problems() == [:no_step_free_route]
}

test "when a shift is removed its meetings go to someone else, or wait for a new one" {
  var state = with_transfer()
  remove_shifts(edit state, [("d", "d1")], at("09:30"))
  expect lines(state, "both")[2..] == ["10:35 b1 on_hold", "10:55 nobody uncovered"]
  add_shift(edit state, "d", "d2", shift("d2"), at("09:31"))
  add_shift(edit state, "d", "d3", shift("d3"), at("09:31"))
  expect lines(state, "both")[3] == "10:55 d2 confirmed"
  remove_shifts(edit state, [("d", "d2")], at("09:32"))
  expect lines(state, "both")[3] == "10:55 d3 confirmed"
}

test "longer walks for staff can take a meeting from its attendant" {
  var state = with_transfer(), layout = sample_station()
  layout.passages[3].staff_minutes = 10
  add_shift(edit state, "b", "b2", shift("b2"), at("09:30"))
  save_layout(edit state, "b", layout, at("09:30"))
  expect lines(state, "both")[1..3] == ["10:20 b1 confirmed", "10:35 b2 confirmed"]
}

test "what's over stays as it was" {
  var state = with_transfer()
  before = state.meetings_of("both")
  remove_shifts(edit state, [("a", "a1")], at("10:05"))
  add_closure(edit state, "a", "1", closed("east"), at("10:05"))
  save_layout(edit state, "a", Station { ..sample_station(), gate_minutes: 1 }, at("10:05"))
  update_train(edit state, "red-1", state.train("red-1"), at("10:05"))
  expect state.meetings_of("both") == before
}

test "a canceled journey's attendant goes to a meeting that had none" {
  var state = sample_railway()
  book(edit state, "red", [ride("red-1", "a", "b")])
  book(edit state, "blue", [ride("blue-1", "b", "d")])
  update_train(edit state, "red-1", state.train("red-1").delayed(1, :arrival, 9), at("09:30"))
  expect lines(state, "red")[1] == "10:29 nobody uncovered"
  cancel_journey(edit state, "blue", at("09:31"))
  expect lines(state, "red")[1] == "10:29 b1 confirmed" and state.meetings.size() == 2
}
