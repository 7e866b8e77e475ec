import ./aboard
import ./booking { Ride }
import ./changes { set_cancellation }
import ./rebooking
import ./samples {
  at, book, change_platform, delay, gaps_on_changing, lines, railway_with, ride, sample_railway,
  shift, split_at_b, with_one_ride, with_transfer,
}
import ./state { State }
import ./step_free { Closure }
import ./train { DelayMinutes }
import ./waiting

// Rides that are canceled whole

test "a passenger whose connection is canceled needs a way out, until it's restored" {
  var state = with_transfer()
  before = state.meetings_of("ann")
  set_cancellation(edit state, "blue-1", "b", at("09:30"))
  expect lines(state, "ann") == [
    "10:00 a1 confirmed",
    "10:20 b1 confirmed",
    "10:35 nobody uncovered",
    "10:55 nobody uncovered",
  ]
  expect state.meeting(("ann", 1)).walk?.to == "gate"

  set_cancellation(edit state, "blue-1", none, at("09:30"))
  expect state.meetings_of("ann") == before
}

test "neither a canceled ride nor a later one counts as begun" {
  var state = with_transfer()
  set_cancellation(edit state, "red-1", "a", at(each("09:30", "12:00")))
  expect aboard.meetings_begun(state.meetings_of("ann"), at("12:00")) == 0
  expect lines(state, "ann")[2..] == ["10:35 b1 confirmed", "10:55 d1 confirmed"]
}

test "a canceled ride follows a delay, and takes no attendant who comes on shift" {
  var state = with_transfer()
  set_cancellation(edit state, "red-1", "a", at("09:30"))
  delay(edit state, "red-1", "a", 2, "09:30")
  changes.add_shift(edit state, "b", "b2", shift("b2"), at("09:30"))
  expect lines(state, "ann")[..2] == ["10:02 nobody uncovered", "10:22 nobody uncovered"]
}

test "a canceled ride's attendant goes to a meeting that had none" {
  var state = sample_railway()
  book(edit state, "red", [ride("red-1", "a", "b")])
  book(edit state, "blue", [ride("blue-1", "b", "d")])
  delay(edit state, "red-1", "b", 9, "09:30")
  set_cancellation(edit state, "blue-1", "b", at("09:31"))
  expect lines(state, "red")[1] == "10:29 b1 confirmed"
}

test "canceling a train from another station replaces the first cancellation" {
  var state = with_transfer()
  before = state.meetings_of("ann")
  set_cancellation(edit state, "red-1", "a", at("09:30"))
  set_cancellation(edit state, "red-1", "b", at("09:30"))
  expect state.meetings_of("ann") == before
}

test "a canceled ride can be shortened to where its train still goes" {
  var state = with_one_ride()
  set_cancellation(edit state, "red-1", "b", at("09:30"))
  expect gaps_on_changing(state, [ride("red-1", "a", "b")], "09:31") == []
}

test "a passenger may be on the route to a canceled train only if they'd set out on it" {
  var state = with_transfer()
  (canceled, is_late, expected) = each<(Str, Bool, List<Text>)>(
    ("10:22", false, []),
    ("10:23", false, ["boarding at b: no_step_free_route"]),
    ("10:23", true, []),
  )
  set_cancellation(edit state, "blue-1", "b", at(canceled))
  if is_late { delay(edit state, "red-1", "b", 5, "10:24") }
  closure = Closure { elevator: "west", starts: at("10:26"), ends: none }
  changes.add_closure(edit state, "b", "1", closure, at("10:26"))
  expect gaps_on_changing(state, [ride("red-1", "a", "b"), ride("red-2", "b", "c")], "10:30")
    == expected
}

test "a way out that a passenger may have taken is remembered through a mistaken cancellation" {
  var state = railway_with([ride("red-1", "a", "b"), ride("red-2", "b", "c")])
  delay(edit state, "red-1", "b", 26, "09:30")
  set_cancellation(edit state, "red-1", "a", at("10:49"))
  set_cancellation(edit state, "red-1", none, at("10:49"))

  // It's the same platform, but the gate is 4 minutes from it.
  delay(edit state, "red-2", "b", 5, "10:49")
  expect state.meeting(("ann", 2)).problems() == [:too_little_time]
}

fn rides(state: State) -> List<Ride> { booking.rides_of(state.meetings_of("ann")) }

test "a walk to a restored ride has only the time that's left" {
  var state = with_transfer()
  set_cancellation(edit state, "blue-1", "b", at("10:23"))
  (clock, expected) = each<(Str, List<meeting.Problem>)>(
    ("10:25", []),
    ("10:26", [:too_little_time]),
    ("10:40", [:too_little_time, :no_attendant]),
  )
  set_cancellation(edit state, "blue-1", none, at(clock))
  expect state.meeting(("ann", 2)).problems() == expected
}

// Splitting a ride, and joining it again

test "a ride is split once it has begun, however late the cancellation comes" {
  var state = with_one_ride()
  (clock, expected) = each<(Str, Str)>(
    ("09:56", "10:40 nobody uncovered"),
    ("09:57", "10:20 b1 confirmed"),
    ("10:16", "10:20 nobody uncovered"),
    ("12:00", "10:20 nobody uncovered"),
  )
  set_cancellation(edit state, "red-1", "b", at(clock))
  expect lines(state, "ann")[1] == expected
  expect rides(state) == if clock == "09:56" { [ride("red-1", "a", "c")] } else { split_at_b() }
  if clock == "10:16" {
    expect state.meeting(("ann", 1)).problems() == [:no_attendant]
  }
}

test "a split ride is joined again, unless its alighting has ended with an attendant" {
  var state = with_one_ride()
  (canceled, lifted_at, is_joined) =
    each(("10:10", "10:21", true), ("10:10", "10:22", false), ("10:16", "10:22", true))
  set_cancellation(edit state, "red-1", "b", at(canceled))
  set_cancellation(edit state, "red-1", none, at(lifted_at))
  expect rides(state) == if is_joined { [ride("red-1", "a", "c")] } else { split_at_b() }
  expect lines(state, "ann").last() == "10:40 c1 confirmed"
}

test "two rides that were booked on one train aren't joined" {
  var state = sample_railway()
  state.trains.put("red-1", state.train("red-1").delayed(1, :departure, 10))
  book(edit state, "ann", split_at_b())
  set_cancellation(edit state, "red-1", "b", at("10:10"))
  set_cancellation(edit state, "red-1", none, at("10:11"))
  expect rides(state) == split_at_b()
}

test "canceling from another station moves a split, or cancels the whole ride if it never left" {
  var state = sample_railway()
  state.trains.put("long", samples.sample_train([
    ("a", "1", "10:00"),
    ("b", "1", "10:20"),
    ("c", "1", "10:40"),
    ("d", "1", "11:00"),
  ]))
  book(edit state, "ann", [ride("long", "a", "d")])
  set_cancellation(edit state, "long", "b", at("10:05"))
  set_cancellation(edit state, "long", "c", at("10:06"))
  expect rides(state) == [ride("long", "a", "c"), ride("long", "c", "d")]
  expect lines(state, "ann")[..2] == ["10:00 a1 confirmed", "10:40 c1 confirmed"]

  set_cancellation(edit state, "long", "a", at("10:07"))
  expect lines(state, "ann") == ["10:00 nobody uncovered", "11:00 nobody uncovered"]
}

test "canceling from the same station again doesn't split a ride that was canceled whole" {
  var state = with_one_ride()
  for clock in ["09:30", "10:10"] { set_cancellation(edit state, "red-1", "b", at(clock)) }
  expect rides(state) == [ride("red-1", "a", "c")]
}

// Deciding again after a delay

test "a delay splits a ride that was canceled whole just if it had begun by then" {
  var state = with_one_ride()
  delay(edit state, "red-1", "a", 15, "10:05")
  set_cancellation(edit state, "red-1", "b", at("10:08"))
  (minutes, is_split) = each<(DelayMinutes, Bool)>((11, true), (12, false))
  delay(edit state, "red-1", "a", minutes, each("10:09", "10:20"))
  expect rides(state) == if is_split { split_at_b() } else { [ride("red-1", "a", "c")] }
}

test "a delay cancels a split ride whole just if it still hasn't begun" {
  var state = with_one_ride()
  set_cancellation(edit state, "red-1", "b", at("09:58"))
  (minutes, is_split) = each<(DelayMinutes, Bool)>((6, true), (7, false))
  delay(edit state, "red-1", "a", minutes, "10:03")
  expect rides(state) == if is_split { split_at_b() } else { [ride("red-1", "a", "c")] }

  delay(edit state, "red-1", "a", 0, "10:04")
  expect rides(state) == split_at_b() and lines(state, "ann")[1] == "10:20 b1 confirmed"
}

test "a delay leaves a split ride alone once its rest has been rebooked" {
  var state = with_one_ride()
  set_cancellation(edit state, "red-1", "b", at("09:58"))
  expect rebooking.rebook_stranded(edit state, at("12:00"), at("09:58")).rebooked == ["ann"]
  delay(edit state, "red-1", "a", 10, "09:58")
  expect rides(state) == [ride("red-1", "a", "b"), ride("red-2", "b", "c")]
  expect state.meetings_of("ann").all(it => it.is_covered())
}

// Green leaves platform 3 at b at 10:35, and calls at c on its way to d.
fn with_green_connection() -> State {
  var state = sample_railway()
  stops = samples.sample_train([("b", "3", "10:35"), ("c", "1", "10:55"), ("d", "1", "11:15")])
  state.trains.put("green", stops)
  book(edit state, "ann", [ride("red-1", "a", "b"), ride("green", "b", "d")])
  state
}

test "a canceled connection is split once it turns out that the earlier train got there" {
  var state = with_green_connection()
  if each(true, false) {
    delay(edit state, "red-1", "b", 20, "10:10")
    set_cancellation(edit state, "green", "c", at("10:45"))
    delay(edit state, "red-1", "b", 0, "10:46")
  } else {
    set_cancellation(edit state, "red-1", "a", at("10:10"))
    set_cancellation(edit state, "green", "c", at("10:45"))
    set_cancellation(edit state, "red-1", none, at("10:46"))
  }

  expect lines(state, "ann")[3] == "10:55 c1 confirmed"
}

test "a split connection is canceled whole if it turns out to have been missed" {
  var state = with_green_connection()
  set_cancellation(edit state, "green", "c", at("10:36"))
  delay(edit state, "red-1", "b", 22, "10:41")
  expect rides(state) == [ride("red-1", "a", "b"), ride("green", "b", "d")]

  // b1 still went to platform 3 for it, and needs notice to come back.
  expect lines(state, "ann")[1] == "10:42 nobody uncovered"
}

test "a new platform doesn't decide again who's aboard, but the same one counts as a delay" {
  var state = with_green_connection()
  set_cancellation(edit state, "green", "c", at("10:36"))
  set_cancellation(edit state, "red-1", "a", at("10:37"))
  (platform, ride_count) = each<(station.Id, Size)>(("2", 3), ("3", 2))
  change_platform(edit state, "green", "b", platform, "10:38")
  expect rides(state).size == ride_count
}

test "a cancellation that an earlier release saved is taken to be as late as it can have been" {
  var state = with_one_ride()
  delay(edit state, "red-1", "a", 15, "10:05")
  set_cancellation(edit state, "red-1", "b", at("10:08"))
  expect state.trains.update("red-1", run => { run.canceled_at = none })
  (minutes, clock, is_split) =
    each<(DelayMinutes, Str, Bool)>((0, "10:09", true), (14, "10:09", false), (15, "10:20", false))
  delay(edit state, "red-1", "a", minutes, clock)
  expect rides(state) == if is_split { split_at_b() } else { [ride("red-1", "a", "c")] }
}

test "a reported connection is split once its time has come, whatever is said of the earlier train" {
  var state = with_green_connection()
  waiting.report(edit state, ("ann", 2), at("10:28"))
  if each(true, false) {
    delay(edit state, "red-1", "b", 20, "10:30")
  } else {
    set_cancellation(edit state, "red-1", "a", at("10:30"))
  }

  (clock, expected) = each(("10:31", "11:15 nobody uncovered"), ("10:32", "10:55 c1 confirmed"))
  set_cancellation(edit state, "green", "c", at(clock))
  expect lines(state, "ann")[3] == expected
  delay(edit state, "red-1", "b", 25, "10:40")
  expect lines(state, "ann")[3] == expected
}

// A passenger who has been helped off

// Ann is helped off at b at 10:25.
fn helped_off_at_b() -> State {
  var state = with_one_ride()
  delay(edit state, "red-1", "b", 5, "10:05")
  set_cancellation(edit state, "red-1", "b", at("10:05"))
  state
}

test "an alighting that ended with an attendant counts through any corrections that leave it ended" {
  var state = helped_off_at_b()
  match each(0..3) {
    0 => change_platform(edit state, "red-1", "b", "3", "10:28")
    1 => {
      delay(edit state, "red-1", "b", 4, "10:28")
      delay(edit state, "red-1", "b", 12, "10:35")
    }
    else => {
      delay(edit state, "red-1", "b", 15, "10:28")
      delay(edit state, "red-1", "b", 4, "10:29")
    }
  }

  set_cancellation(edit state, "red-1", none, at("10:36"))
  expect rides(state) == split_at_b()
}

test "a split ride is joined if its train wasn't in after all, and nobody met it when it was" {
  var state = helped_off_at_b()
  changes.remove_shifts(edit state, [("b", "b1")], at("10:28"))
  delay(edit state, "red-1", "b", 15, "10:28")
  set_cancellation(edit state, "red-1", none, at("10:38"))
  expect rides(state) == [ride("red-1", "a", "c")]
}

test "late news of an earlier train doesn't join a ride that the passenger was helped off" {
  var state = with_green_connection()
  set_cancellation(edit state, "green", "c", at("10:36"))
  delay(edit state, "green", "c", 2, "10:36")
  delay(edit state, "green", "c", 1, "11:00")
  delay(edit state, "red-1", "b", 20, "11:00")
  expect rides(state).size == 3
}
