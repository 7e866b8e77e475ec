import server/saved_state
import ./samples {
  at, book, by_elevator, closed, delay, lines, ride, sample_railway, sample_station, sample_train,
  shift, with_change_on_platform, with_transfer,
}

test "a closure uncovers the transfer that needs it, until there's another way" {
  var state = with_transfer()
  add_closure(edit state, "b", "1", closed("west"), at("09:30"))
  expect state.meeting(("ann", 2)).problems() == [:no_step_free_route]
  lift_closure(edit state, "b", "1", at("09:31"))
  expect state.meeting(("ann", 2)).is_covered()

  add_closure(edit state, "b", "2", closed("west"), at("09:32"))
  var layout = sample_station()
  layout.passages.push(by_elevator("1", "3", "freight", 10))
  save_layout(edit state, "b", layout, at("09:33"))
  expect state.meeting(("ann", 2)).is_covered()
}

test "a journey that an earlier release saved without a way out gets one" {
  var state = with_change_on_platform()
  add_closure(edit state, "b", "1", closed("east"), at("09:30"))
  state.shifts.remove(("c", "c1"))
  expect state.meetings.update(("ann", 3), it => { it.attendant = none })

  before = copy state
  add_missing_ways_out(edit state, at("09:40"))
  expect lines(state, "ann")[..2] == ["10:00 a1 on_hold", "10:20 b1 uncovered"]
  var tx = saved_state.fake_tx("", at("09:40"), 0)
  saved_state.run_rules(before, state, edit tx)
  expect tx.broken_rule is none

  mended = copy state
  add_missing_ways_out(edit state, at("10:30"))
  expect state.meetings_changed_since(mended) == []
}

test "a closure reaches a passenger who has got off and is on the way out" {
  var state = with_transfer()
  add_closure(edit state, "d", "1", closed("east"), at("11:00"))
  expect state.meeting(("ann", 3)).problems() == [:no_step_free_route]
}

test "a closure reaches a passenger until the end of the longest time to the gate" {
  var state = with_transfer()
  save_layout(edit state, "d", Station { ..sample_station(), gate_minutes: 120 }, at("09:30"))
  (clock, is_covered) = each<(Str, Bool)>(("12:56", false), ("12:57", true))
  add_closure(edit state, "d", "1", closed("east"), at(clock))
  expect state.meeting(("ann", 3)).is_covered() == is_covered
}

test "when a shift is removed its meetings go to someone else, or wait for a new one" {
  var state = with_transfer()
  remove_shifts(edit state, [("d", "d1")], at("09:30"))
  expect lines(state, "ann")[2..] == ["10:35 b1 on_hold", "10:55 nobody uncovered"]
  add_shift(edit state, "d", "d2", shift("d2"), at("09:31"))
  add_shift(edit state, "d", "d3", shift("d3"), at("09:31"))
  expect lines(state, "ann")[3] == "10:55 d2 confirmed"
  remove_shifts(edit state, [("d", "d2")], at("09:32"))
  expect lines(state, "ann")[3] == "10:55 d3 confirmed"
}

test "longer walks for staff can take a meeting from its attendant" {
  var state = with_transfer(), layout = sample_station()
  layout.passages[3].staff_minutes = 10
  add_shift(edit state, "b", "b2", shift("b2"), at("09:30"))
  save_layout(edit state, "b", layout, at("09:30"))
  expect lines(state, "ann")[1..3] == ["10:20 b1 confirmed", "10:35 b2 confirmed"]
}

test "what's over stays as it was" {
  var state = with_transfer()
  before = state.meetings_of("ann")
  remove_shifts(edit state, [("a", "a1")], at("10:05"))
  add_closure(edit state, "a", "1", closed("east"), at("10:05"))
  save_layout(edit state, "a", Station { ..sample_station(), gate_minutes: 1 }, at("10:05"))
  update_train(edit state, "red-1", state.train("red-1"), at("10:05"))
  expect state.meetings_of("ann") == before
}

test "a canceled journey's attendant goes to a meeting that had none" {
  var state = sample_railway()
  book(edit state, "red", [ride("red-1", "a", "b")])
  book(edit state, "blue", [ride("blue-1", "b", "d")])
  delay(edit state, "red-1", "b", 9, "09:30")
  expect lines(state, "red")[1] == "10:29 nobody uncovered"
  cancel_journey(edit state, "blue", at("09:31"))
  expect lines(state, "red")[1] == "10:29 b1 confirmed" and state.meetings.size() == 2
}

test "a journey that gains an attendant and loses them in the same change keeps its walks" {
  var state = sample_railway()
  spare: List<(Text, Text)> = [("b", "b2"), ("b", "b3"), ("d", "d2")]
  for key in spare { state.shifts.put(key, shift(key.1)) }
  for (id, from, departs, to, arrives) in [
    ("bob", "b", "11:05", "d", "11:15"),
    ("kim", "b", "10:55", "d", "11:15"),
    ("early", "a", "09:50", "b", "10:10"),
    ("jo", "b", "11:01", "c", "11:20"),
    ("zoe", "a", "10:40", "b", "10:58"),
  ] {
    state.trains.put(id, sample_train([(from, "1", departs), (to, "1", arrives)]))
  }

  book(edit state, "bob", [ride("bob", "b", "d")])
  book(edit state, "kim", [ride("red-1", "a", "b"), ride("kim", "b", "d")])
  book(edit state, "jo", [ride("early", "a", "b"), ride("jo", "b", "c")])
  book(edit state, "zoe", [ride("zoe", "a", "b")])
  remove_shifts(edit state, spare, at("09:30"))

  // Kim and Jo are sent to the gate, and can't get back. That shows once Bob has freed the staff
  // for their next rides, and Zoe's alighting then takes b1 from both.
  closure = Closure { elevator: "east", starts: at("10:43"), ends: at("10:44") }
  add_closure(edit state, "b", "1", closure, at("09:30"))
  before = copy state
  cancel_journey(edit state, "bob", at("10:30"))
  expect lines(state, "zoe")[1] == "10:58 b1 confirmed"
  expect state.meetings_of("jo") == before.meetings_of("jo")
}

test "a journey ends with its latest meeting, even if that isn't its last" {
  var state = with_transfer()
  expect state.journeys.get("ann")?.ends == at("10:57")
  delay(edit state, "red-1", "b", 60, "09:30")
  expect state.journeys.get("ann")?.ends == at("11:22")
}
