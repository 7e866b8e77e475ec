import server/saved_state
import ./meeting
import ./samples {
  at, book, by_elevator, change_platform, delay, during, gaps_on_changing, lines, railway_with,
  ride, sample_railway, sample_station, sample_train, shift, with_transfer,
}
import ./station

fn closed(elevator: station.Id) -> Closure { Closure { elevator, starts: at("09:30"), ends: none } }

test "a closure uncovers the transfer that needs it, until there's another way" {
  var state = with_transfer()
  add_closure(edit state, "b", "1", closed("west"), at("09:30"))
  expect state.meeting(("ann", 2)).problems() == [:no_step_free_route]
  lift_closure(edit state, "b", "1", at("09:31"))
  expect state.meeting(("ann", 2)).is_covered()

  add_closure(edit state, "b", "2", closed("west"), at("09:32"))
  var layout = sample_station()
  layout.passages.push(by_elevator("1", "3", "freight", 10))
  save_layout(edit state, "b", layout, at("09:33"))
  expect state.meeting(("ann", 2)).is_covered()
}

test "a boarding is held if the passenger couldn't leave the platform at the other end" {
  var state = with_transfer()
  add_closure(edit state, "b", "1", closed("east"), at("09:30"))
  expect lines(state, "ann")
    == ["10:00 a1 on_hold", "10:20 b1 uncovered", "10:35 b1 uncovered", "10:55 d1 confirmed"]
}

// Ann changes at b, without leaving platform 1.
fn with_change_on_platform() -> State {
  railway_with([ride("red-1", "a", "b"), ride("red-2", "b", "c")])
}

test "a boarding is held if the next is too, and there's no way out in between" {
  var state = with_change_on_platform()
  add_closure(edit state, "b", "1", closed("east"), at("09:30"))
  expect state.meetings_of("ann").all(it => it.is_covered())

  remove_shifts(edit state, [("c", "c1")], at("09:30"))
  expect lines(state, "ann")
    == ["10:00 a1 on_hold", "10:20 b1 uncovered", "10:50 b1 on_hold", "11:10 nobody uncovered"]
  expect state.meeting(("ann", 1)).problems() == [:no_step_free_route]

  add_shift(edit state, "c", "c1", shift("c1"), at("09:30"))
  expect state.meetings_of("ann").all(it => it.is_covered())
  expect state.meeting(("ann", 1)).walk is none
}

test "a passenger gets a way out whenever their next boarding isn't confirmed" {
  var state = with_change_on_platform()
  if each(true, false) {
    remove_shifts(edit state, [("c", "c1")], at("09:30"))
  } else {
    remove_shifts(edit state, [("b", "b1")], at("09:30"))
    shorter = Shift { attendant: "b1", period: during("09:00", "10:30") }
    add_shift(edit state, "b", "b1", shorter, at("09:30"))
  }

  expect lines(state, "ann")[..2] == ["10:00 a1 confirmed", "10:20 b1 confirmed"]
  expect state.meeting(("ann", 1)).walk is some(out) and out.to == "gate" and out.way is :open(_)

  add_closure(edit state, "b", "1", closed("east"), at("09:31"))
  expect lines(state, "ann")[..2] == ["10:00 a1 on_hold", "10:20 b1 uncovered"]
}

test "a hold reaches back through several rides" {
  var state = sample_railway()
  state.trains.put("green", sample_train([("c", "1", "11:30"), ("d", "1", "11:50")]))
  rides = [ride("red-1", "a", "b"), ride("red-2", "b", "c"), ride("green", "c", "d")]
  book(edit state, "all", rides)
  for id in ["b", "c"] {
    add_closure(edit state, id, "1", closed("east"), at("09:30"))
  }

  remove_shifts(edit state, [("d", "d1")], at("09:30"))
  expect lines(state, "all").map(line => line.cut_last(' ').1 else "")
    == ["on_hold", "uncovered", "on_hold", "uncovered", "on_hold", "uncovered"]
  add_shift(edit state, "d", "d1", shift("d1"), at("09:30"))
  expect state.meetings_of("all").all(it => it.is_covered())
}

test "the need for a way out follows an attendant whom another journey takes or frees" {
  var state = with_change_on_platform()
  add_closure(edit state, "b", "1", closed("east"), at("09:30"))
  state.trains.put("green", sample_train([("c", "1", "11:00"), ("d", "1", "11:20")]))
  book(edit state, "other", [ride("green", "c", "d")])
  delay(edit state, "green", "c", 10, "09:30")
  replanning.assign(edit state, ("other", 0), "c1", at("09:30"))
  expect lines(state, "ann")[..2] == ["10:00 a1 on_hold", "10:20 b1 uncovered"]

  cancel_journey(edit state, "other", at("09:31"))
  expect state.meetings_of("ann").all(it => it.is_covered())
}

test "a passenger who has got off without a way out isn't given one" {
  var state = with_change_on_platform()
  (clock, has_way_out) = each(("10:21", true), ("10:22", false))
  remove_shifts(edit state, [("c", "c1")], at(clock))
  expect (state.meeting(("ann", 1)).walk is not none) == has_way_out
}

test "a boarding that's confirmed again allows for a passenger who was sent to the gate" {
  var state = with_change_on_platform()
  remove_shifts(edit state, [("c", "c1")], at("09:30"))

  // By 10:47 they should be on the platform, which is 4 minutes from the gate. The train is then
  // late.
  (clock, is_confirmed) = each(("10:30", true), ("10:43", true), ("10:44", false), ("10:48", false))
  add_shift(edit state, "c", "c1", shift("c1"), at(clock))
  expect (state.meeting(("ann", 1)).walk is none) == is_confirmed
  expect lines(state, "ann")[2]
    == if is_confirmed { "10:50 b1 confirmed" } else { "10:50 b1 uncovered" }
  delay(edit state, "red-2", "b", 20, "10:48")
  add_closure(edit state, "b", "1", closed("east"), at("10:49"))
  expect state.meeting(("ann", 2)).problems() == [:no_step_free_route]
}

type Hold = no_shift | no_way_out | no_attendant | other_stop | mistaken_cancellation | second_hold

test "so it does however the hold ends" {
  var state = with_change_on_platform()
  stops = sample_train([("b", "1", "10:50"), ("c", "1", "11:10"), ("d", "1", "11:30")])
  state.trains.put("red-2", stops)
  (clock, expected) =
    each<(Str, List<meeting.Problem>)>(("10:43", []), ("10:44", [:too_little_time]))
  hold = each(Hold.all)
  match hold {
    :no_way_out => add_closure(edit state, "c", "1", closed("east"), at("09:30"))
    :no_attendant => {
      remove_shifts(edit state, [("b", "b1")], at("09:30"))
      state.shifts.put(("b", "b1"), shift("b1"))
    }
    else => remove_shifts(edit state, [("c", "c1")], at("09:30"))
  }

  if hold is :mistaken_cancellation { set_cancellation(edit state, "red-1", "a", at("10:30")) }
  if hold is :second_hold {
    add_shift(edit state, "c", "c1", shift("c1"), at("10:30"))
    remove_shifts(edit state, [("c", "c1")], at("10:31"))
  }

  match hold {
    :no_way_out => lift_closure(edit state, "c", "1", at(clock))
    :no_attendant => replanning.assign(edit state, ("ann", 2), "b1", at(clock))
    :other_stop => {
      expect gaps_on_changing(state, [ride("red-1", "a", "b"), ride("red-2", "b", "d")], clock)
        == expected.map(problem => "boarding at b: {problem}")
      return
    }
    else => add_shift(edit state, "c", "c1", shift("c1"), at(clock))
  }

  expect state.meeting(("ann", 2)).problems() == expected
}

test "a passenger who had no way to the gate is still on their way to the train" {
  var state = with_change_on_platform()
  add_closure(edit state, "b", "1", closed("east"), at("09:30"))
  remove_shifts(edit state, [("c", "c1")], at("09:30"))
  add_shift(edit state, "c", "c1", shift("c1"), at("10:48"))
  expect lines(state, "ann")[2] == "10:50 b1 confirmed"
}

test "one who came back and boarded doesn't have to do so again" {
  var state = with_change_on_platform()
  for (from, until) in [("09:30", "10:30"), ("10:47", "10:55")] {
    remove_shifts(edit state, [("c", "c1")], at(from))
    add_shift(edit state, "c", "c1", shift("c1"), at(until))
  }

  expect lines(state, "ann")[2] == "10:50 b1 confirmed"
}

test "the attendant of a boarding that they can't get back to goes to an alighting that has none" {
  var state = with_change_on_platform()
  state.trains.put("green", sample_train([("a", "1", "10:10"), ("b", "1", "10:40")]))
  book(edit state, "other", [ride("green", "a", "b")])
  delay(edit state, "green", "b", 12, "09:30")
  add_closure(edit state, "c", "1", closed("east"), at("09:30"))
  lift_closure(edit state, "c", "1", at("10:44"))
  expect lines(state, "other")[1] == "10:52 b1 confirmed"
}

test "a way out allows for a passenger who has set out for the boarding that's on hold" {
  var state = with_transfer()
  remove_shifts(edit state, [("d", "d1")], at("09:30"))
  add_closure(edit state, "b", "1", closed("west"), at("10:30"))
  expect state.meeting(("ann", 1)).problems() == [:no_step_free_route]
}

test "a journey that an earlier release saved without a way out gets one" {
  var state = with_change_on_platform()
  add_closure(edit state, "b", "1", closed("east"), at("09:30"))
  state.shifts.remove(("c", "c1"))
  expect state.meetings.update(("ann", 3), it => { it.attendant = none })

  before = copy state
  add_missing_ways_out(edit state, at("09:40"))
  expect lines(state, "ann")[..2] == ["10:00 a1 on_hold", "10:20 b1 uncovered"]
  var tx = saved_state.fake_tx("", at("09:40"), 0)
  saved_state.run_rules(before, state, edit tx)
  expect tx.broken_rule is none

  mended = copy state
  add_missing_ways_out(edit state, at("10:30"))
  expect state.meetings_changed_since(mended) == []
}

test "a closure reaches a passenger who has got off and is on the way out" {
  var state = with_transfer()
  add_closure(edit state, "d", "1", closed("east"), at("11:00"))
  expect state.meeting(("ann", 3)).problems() == [:no_step_free_route]
}

test "a closure reaches a passenger until the end of the longest time to the gate" {
  var state = with_transfer()
  save_layout(edit state, "d", Station { ..sample_station(), gate_minutes: 120 }, at("09:30"))
  (clock, is_covered) = each<(Str, Bool)>(("12:56", false), ("12:57", true))
  add_closure(edit state, "d", "1", closed("east"), at(clock))
  expect state.meeting(("ann", 3)).is_covered() == is_covered
}

test "when a shift is removed its meetings go to someone else, or wait for a new one" {
  var state = with_transfer()
  remove_shifts(edit state, [("d", "d1")], at("09:30"))
  expect lines(state, "ann")[2..] == ["10:35 b1 on_hold", "10:55 nobody uncovered"]
  add_shift(edit state, "d", "d2", shift("d2"), at("09:31"))
  add_shift(edit state, "d", "d3", shift("d3"), at("09:31"))
  expect lines(state, "ann")[3] == "10:55 d2 confirmed"
  remove_shifts(edit state, [("d", "d2")], at("09:32"))
  expect lines(state, "ann")[3] == "10:55 d3 confirmed"
}

test "longer walks for staff can take a meeting from its attendant" {
  var state = with_transfer(), layout = sample_station()
  layout.passages[3].staff_minutes = 10
  add_shift(edit state, "b", "b2", shift("b2"), at("09:30"))
  save_layout(edit state, "b", layout, at("09:30"))
  expect lines(state, "ann")[1..3] == ["10:20 b1 confirmed", "10:35 b2 confirmed"]
}

test "what's over stays as it was" {
  var state = with_transfer()
  before = state.meetings_of("ann")
  remove_shifts(edit state, [("a", "a1")], at("10:05"))
  add_closure(edit state, "a", "1", closed("east"), at("10:05"))
  save_layout(edit state, "a", Station { ..sample_station(), gate_minutes: 1 }, at("10:05"))
  update_train(edit state, "red-1", state.train("red-1"), at("10:05"))
  expect state.meetings_of("ann") == before
}

test "a canceled journey's attendant goes to a meeting that had none" {
  var state = sample_railway()
  book(edit state, "red", [ride("red-1", "a", "b")])
  book(edit state, "blue", [ride("blue-1", "b", "d")])
  delay(edit state, "red-1", "b", 9, "09:30")
  expect lines(state, "red")[1] == "10:29 nobody uncovered"
  cancel_journey(edit state, "blue", at("09:31"))
  expect lines(state, "red")[1] == "10:29 b1 confirmed" and state.meetings.size() == 2
}

test "a journey that gains an attendant and loses them in the same change keeps its walks" {
  var state = sample_railway()
  spare: List<(Text, Text)> = [("b", "b2"), ("b", "b3"), ("d", "d2")]
  for key in spare { state.shifts.put(key, shift(key.1)) }
  for (id, from, departs, to, arrives) in [
    ("bob", "b", "11:05", "d", "11:15"),
    ("kim", "b", "10:55", "d", "11:15"),
    ("early", "a", "09:50", "b", "10:10"),
    ("jo", "b", "11:01", "c", "11:20"),
    ("zoe", "a", "10:40", "b", "10:58"),
  ] {
    state.trains.put(id, sample_train([(from, "1", departs), (to, "1", arrives)]))
  }

  book(edit state, "bob", [ride("bob", "b", "d")])
  book(edit state, "kim", [ride("red-1", "a", "b"), ride("kim", "b", "d")])
  book(edit state, "jo", [ride("early", "a", "b"), ride("jo", "b", "c")])
  book(edit state, "zoe", [ride("zoe", "a", "b")])
  remove_shifts(edit state, spare, at("09:30"))

  // Kim and Jo are sent to the gate, and can't get back. That shows once Bob has freed the staff
  // for their next rides, and Zoe's alighting then takes b1 from both.
  closure = Closure { elevator: "east", starts: at("10:43"), ends: at("10:44") }
  add_closure(edit state, "b", "1", closure, at("09:30"))
  before = copy state
  cancel_journey(edit state, "bob", at("10:30"))
  expect lines(state, "zoe")[1] == "10:58 b1 confirmed"
  expect state.meetings_of("jo") == before.meetings_of("jo")
}

test "a closure reaches a passenger who may be on a route that they no longer have" {
  var state = with_transfer()
  change_platform(edit state, "blue-1", "b", "2", "10:23")
  expect state.meeting(("ann", 2)).is_covered()

  // The new route has no elevator, but they may be on platform 3.
  add_closure(edit state, "b", "1", closed("west"), at("10:23"))
  expect state.meeting(("ann", 2)).problems() == [:no_step_free_route]
}

test "a passenger whose train turns out to be late hadn't set out after all" {
  var state = with_transfer()
  add_closure(edit state, "b", "1", closed("west"), at("10:23"))
  change_platform(edit state, "blue-1", "b", "2", "10:23")
  expect state.meeting(("ann", 2)).problems() == [:no_step_free_route]
  delay(edit state, "red-1", "b", 5, "10:23")
  expect state.meeting(("ann", 2)).is_covered()
}

test "an uncovered alighting doesn't stop a change to the later rides, once the passenger is aboard" {
  var state = with_transfer()
  remove_shifts(edit state, [("b", "b1")], at("09:30"))
  add_shift(
    edit state,
    "b",
    "b2",
    Shift { attendant: "b2", period: during("10:30", "12:00") },
    at("09:30"),
  )
  rides = [ride("red-1", "a", "b"), ride("blue-2", "b", "d")]
  expect gaps_on_changing(state, rides, "09:56") == ["alighting at b: no_attendant"]
  expect gaps_on_changing(state, rides, "09:57") == []
}

test "a journey ends with its latest meeting, even if that isn't its last" {
  var state = with_transfer()
  expect state.journeys.get("ann")?.ends == at("10:57")
  delay(edit state, "red-1", "b", 60, "09:30")
  expect state.journeys.get("ann")?.ends == at("11:22")
}

test "a new connection allows for a passenger who was sent to the gate" {
  var state = with_transfer()
  state.trains.put("blue-3", sample_train([("b", "1", "10:36"), ("d", "1", "10:56")]))
  delay(edit state, "red-1", "b", 4, "10:10")

  // It leaves from the platform where they got off, but the gate is 4 minutes from there.
  rides = [ride("red-1", "a", "b"), ride("blue-3", "b", "d")]
  expect gaps_on_changing(state, rides, "10:29") == []
  expect gaps_on_changing(state, rides, "10:30") == ["boarding at b: too_little_time"]
}

test "a new train allows for a passenger who has set out for the old one" {
  var state = with_transfer()
  add_closure(edit state, "b", "1", closed("west"), at("10:28"))

  // They may be on platform 3 by now, and only that elevator leads back.
  expect gaps_on_changing(state, [ride("red-1", "a", "b"), ride("red-2", "b", "c")], "10:29")
    == ["boarding at b: no_step_free_route"]
}

test "a new first train allows for a passenger who has set out from the gate" {
  var state = railway_with([ride("blue-1", "b", "d")])
  state.trains.put("blue-3", sample_train([("b", "1", "10:36"), ("d", "1", "10:56")]))

  // Platform 1 is 4 minutes from the gate, and 7 from platform 3.
  expect gaps_on_changing(state, [ride("blue-3", "b", "d")], "10:26") == []
  expect gaps_on_changing(state, [ride("blue-3", "b", "d")], "10:27")
    == ["boarding at b: too_little_time"]
}

fn gaps_on_ending(state: State, clock: Str) -> List<Text> {
  gaps_on_changing(state, [ride("red-1", "a", "b")], clock)
}

test "ending a journey needs the elevators for the station's time to the gate, counted from now" {
  var state = with_transfer()
  (starts, ends, expected) = each<(Str, Str, List<Text>)>(
    ("10:23", "10:30", []),
    ("10:23", "10:31", ["alighting at b: no_step_free_route"]),
    ("10:49", "11:00", ["alighting at b: no_step_free_route"]),
    ("10:50", "11:00", []),
  )
  closure = Closure { elevator: "east", starts: at(starts), ends: at(ends) }
  add_closure(edit state, "b", "1", closure, at("10:23"))
  expect gaps_on_ending(state, "10:30") == expected
}

test "the gate has to be near enough to every place that the passenger may have got to" {
  // It's 4 minutes from platform 1, where they're off at 10:22, and 5 from platform 3.
  var state = with_transfer()
  save_layout(edit state, "b", Station { ..sample_station(), gate_minutes: 4 }, at("09:30"))
  expect gaps_on_ending(state, "10:22") == []
  expect gaps_on_ending(state, "10:23") == ["alighting at b: too_little_time"]
}

test "a passenger who was never given a route still needs one from their platform" {
  var state = with_transfer()
  delay(edit state, "red-1", "b", 25, "09:30")
  add_closure(edit state, "b", "1", closed("east"), at("09:30"))
  expect gaps_on_ending(state, each("10:47", "12:00")) == ["alighting at b: no_step_free_route"]
}

test "sending the same rides again doesn't end a journey that's over already" {
  var state = railway_with([ride("red-1", "a", "b")])
  add_closure(edit state, "b", "1", closed("east"), at("11:00"))
  expect gaps_on_ending(state, "11:01") == []
}
