import ./changes { add_closure, set_cancellation }
import ./roster { Shift }
import ./samples {
  at, book, delay, during, lines, railway_with, ride, sample_railway, sample_train, split_at_b,
  with_one_ride, with_transfer,
}
import ./state { Journey }
import ./step_free { Closure }

fn trains(state: State, journey: Str) -> List<Text> {
  booking.rides_of(state.meetings_of(journey)).map(each => Text(each.train))
}

fn rebook_at(edit state: State, clock: Str, until: Str = "12:00") -> (List<Text>, List<Text>) {
  outcome = rebook_stranded(edit state, at(until), at(clock))
  (outcome.rebooked, outcome.left)
}

test "a passenger who's split off their train goes on by the next, and stays there" {
  var state = with_one_ride()
  set_cancellation(edit state, "red-1", "b", at("10:10"))
  expect rebook_at(edit state, "10:11") == (["ann"], [])
  expect booking.rides_of(state.meetings_of("ann"))
    == [ride("red-1", "a", "b"), ride("red-2", "b", "c")]
  expect lines(state, "ann")
    == ["10:00 a1 confirmed", "10:20 b1 confirmed", "10:50 b1 confirmed", "11:10 c1 confirmed"]
  expect state.journey("ann").rebooked_from == split_at_b()
  expect rebook_at(edit state, "10:11") == ([], [])

  before = copy state
  set_cancellation(edit state, "red-1", none, at("10:12"))
  expect state.meetings_changed_since(before) == []
    and state.journey("ann") == before.journey("ann")
}

test "a rebooking takes those who are on their way first, and then those who board first" {
  var state = with_transfer()
  state.trains.put("white", sample_train([("b", "3", "10:27"), ("d", "1", "10:47")]))
  book(edit state, "bob", [ride("white", "b", "d")])
  for id in ["white", "blue-1"] { set_cancellation(edit state, id, "b", at("09:30")) }
  before = copy state
  (clock, first, second) = each(("09:30", "bob", "ann"), ("10:05", "ann", "bob"))
  expect rebook_at(edit state, clock) == ([first], [second])
  expect trains(state, first).last() == "blue-2"
  expect state.meetings_of(second) == before.meetings_of(second)
  expect state.journey(second) == before.journey(second)
}

test "of two who board at the same time, the first by id goes first" {
  var state = sample_railway()
  state.shifts.put(("a", "a2"), Shift { attendant: "a2", period: during("09:00", "10:05") })
  book(edit state, "zoe", [ride("red-1", "a", "b")])
  book(edit state, "ann", [ride("red-1", "a", "c")])
  set_cancellation(edit state, "red-1", "a", at("09:30"))
  expect rebook_at(edit state, "09:30") == (["ann"], ["zoe"])
}

test "a canceled first ride takes the connection with it" {
  var state = with_transfer()
  set_cancellation(edit state, "red-1", "a", at("09:30"))
  expect rebook_at(edit state, "09:30") == (["ann"], [])
  expect trains(state, "ann") == ["red-2", "blue-2"]
}

test "nobody is moved to a train that leaves before they're ready" {
  var state = railway_with([ride("red-2", "a", "c")])
  set_cancellation(edit state, "red-2", "a", at("09:30"))
  expect rebook_at(edit state, "09:30") == ([], ["ann"])
}

test "a passenger who may be stuck on the canceled train's platform is left" {
  var state = with_transfer()
  state.trains.put("yellow", sample_train([("b", "1", "10:50"), ("d", "1", "11:10")]))
  set_cancellation(edit state, "blue-1", "b", at("10:25"))
  if each(true, false) {
    closure = Closure { elevator: "west", starts: at("10:26"), ends: none }
    add_closure(edit state, "b", "1", closure, at("10:26"))
    expect rebook_at(edit state, "10:27") == ([], ["ann"])
  } else {
    expect rebook_at(edit state, "10:27") == (["ann"], [])
    expect trains(state, "ann") == ["red-1", "yellow"]
  }
}

test "the first stranded boarding has to be from 3 hours ago through the time that's given" {
  var state = with_transfer()
  for (id, from) in [("red-1", "a"), ("blue-1", "b")] {
    set_cancellation(edit state, id, from, at("09:30"))
  }

  (clock, until, is_taken) =
    each(("13:00", "10:00", true), ("13:00", "09:59", false), ("13:01", "12:00", false))
  expect rebook_at(edit state, clock, until).1.has("ann") == is_taken
}

test "a journey that only lacks an attendant isn't stranded, and one before its stranded ride stops it" {
  var state = with_transfer()
  changes.remove_shifts(edit state, [("a", "a1")], at("09:30"))
  expect rebook_at(edit state, "09:30") == ([], [])
  set_cancellation(edit state, "blue-1", "b", at("09:30"))
  expect rebook_at(edit state, "09:30") == ([], ["ann"])
}

test "a passenger who's left is tried again when a later move frees their attendant" {
  // Bob will miss blue-2, but b1 is held for it, and so can't put Ann on green.
  var state = sample_railway()
  state.trains.put("green", sample_train([("b", "3", "11:04"), ("c", "1", "11:30")]))
  state.trains.put("blue-3", sample_train([("b", "3", "11:35"), ("d", "1", "11:55")]))
  book(edit state, "ann", [ride("red-1", "b", "c")])
  book(edit state, "bob", [ride("red-2", "a", "b"), ride("blue-2", "b", "d")])
  delay(edit state, "red-2", "b", 5, "09:30")
  set_cancellation(edit state, "red-1", "b", at("09:30"))
  expect rebook_at(edit state, "09:30") == (["ann", "bob"], [])
  expect trains(state, "ann") == ["green"] and trains(state, "bob") == ["red-2", "blue-3"]
}

test "a journey that has ended isn't revived past its account's limit" {
  var state = sample_railway()
  state.trains.put("red-3", sample_train([("a", "1", "11:00"), ("b", "1", "11:20")]))
  book(edit state, "ann", [ride("red-1", "a", "b")])
  set_cancellation(edit state, "red-1", "a", at("09:30"))
  (others, is_moved) = each((49, true), (50, false))
  for number in 0..others {
    state.journeys.put("{number}", Journey { ..state.journey("ann"), ends: at("15:00") })
  }

  expect rebook_at(edit state, "10:30").0.has("ann") == is_moved
}

type Meanwhile = nothing | train_taken | train_canceled | journey_changed | journey_canceled

test "what was found in a rehearsal is used only while it's still right for the journey" {
  var state = sample_railway()
  state.trains.put("red-3", sample_train([
    ("a", "1", "11:00"),
    ("b", "1", "11:20"),
    ("c", "1", "11:40"),
  ]))
  book(edit state, "ann", [ride("red-1", "a", "c")])
  set_cancellation(edit state, "red-1", "a", at("09:30"))
  answers = rehearse(state, at("12:00"), at("09:30"))
  expect trains(state, "ann") == ["red-1"]

  expected: List<booking.Ride> = match each(Meanwhile.all) {
    :nothing => [ride("red-2", "a", "c")]
    :train_taken => {
      book(edit state, "bob", [ride("red-2", "a", "b")])
      [ride("red-3", "a", "c")]
    }
    :train_canceled => {
      set_cancellation(edit state, "red-2", "b", at("09:30"))
      [ride("red-3", "a", "c")]
    }
    :journey_changed => {
      set_cancellation(edit state, "red-1", none, at("09:30"))
      book(edit state, "ann", [ride("red-1", "a", "b")])
      set_cancellation(edit state, "red-1", "a", at("09:30"))
      [ride("red-2", "a", "b")]
    }
    :journey_canceled => {
      changes.cancel_journey(edit state, "ann", at("09:30"))
      []
    }
  }

  _ = rebook_stranded(edit state, at("12:00"), at("09:30"), answers)
  expect booking.rides_of(state.meetings_of("ann")) == expected
}
