import ./period { Period }
import ./roster { Shift }
import ./samples { at, book, ride, sample_railway, sample_station, sample_train, transfer_rides }
import ./step_free { Closure }
import ./train { Times }

fn suggested(state: State, rides: List<Ride>, clock: Str = "09:00") -> List<Text>? {
  found = try suggest(state, Wish { journey: "new", rides }, at(clock))
  found.map(each => Text(each.train))
}

test "only the connection changes if the first train will do" {
  var state = sample_railway()
  book(edit state, "other", [ride("blue-1", "b", "d")])
  expect suggested(state, transfer_rides()) == ["red-1", "blue-2"]
}

test "a later first train gets a connection that it can make" {
  var state = sample_railway()
  book(edit state, "other", [ride("red-1", "a", "c")])
  expect suggested(state, transfer_rides()) == ["red-2", "blue-2"]
  expect suggested(sample_railway(), transfer_rides(), "10:05") == ["red-2", "blue-2"]
}

test "the nearest train is suggested, and the later of two that are as near" {
  var state = sample_railway()
  book(edit state, "other", [ride("red-2", "a", "c")])
  expect suggested(state, [ride("red-2", "a", "b")]) == ["red-1"]
  state.trains.put("red-3", sample_train([("a", "1", "11:00"), ("b", "1", "11:20")]))
  expect suggested(state, [ride("red-2", "a", "b")]) == ["red-3"]
}

test "a canceled ride isn't suggested" {
  var state = sample_railway()
  expect state.trains.update("blue-1", run => { run.canceled_from = "b" })
  expect suggested(state, transfer_rides()) == ["red-1", "blue-2"]
  expect state.trains.update("blue-2", run => { run.canceled_from = "b" })
  expect suggested(state, transfer_rides()) is none
}

test "a suggestion waits for an elevator to reopen, and there's none if it won't" {
  var state = sample_railway()
  state.closures.put(("b", "1"), Closure {
    elevator: "west",
    starts: at("09:00"),
    ends: at("10:45"),
  })

  expect suggested(state, transfer_rides()) == ["red-2", "blue-2"]
  state.closures.put(("b", "1"), Closure { elevator: "west", starts: at("09:00"), ends: none })
  expect suggested(state, transfer_rides()) is none
}

test "a transfer that needs no elevator is suggested even if there's no way out there" {
  var state = sample_railway()
  state.closures.put(("b", "1"), Closure { elevator: "east", starts: at("09:00"), ends: none })
  state.trains.put("blue-3", sample_train([("b", "2", "11:30"), ("d", "1", "11:50")]))
  expect suggested(state, transfer_rides()) == ["red-1", "blue-3"]
}

test "an earlier train is suggested if it gives a lone attendant the time to cross" {
  // The stairs take 11 minutes from platform 1 to 3, where the elevators take 7.
  var state = sample_railway(), layout = sample_station()
  layout.passages[3].staff_minutes = 10
  state.stations.put("b", layout)
  state.trains.remove("blue-2")
  state.trains.put("red-0", sample_train([("a", "1", "09:50"), ("b", "1", "10:10")]))
  expect suggested(state, transfer_rides()) == ["red-0", "blue-1"]
}

// Adds a copy of a train that runs this much later, with a shift at each of its stops.
fn add_copy(edit state: State, id: Str, original: Str, later_by: Duration) {
  var run = state.train(original)
  for edit stop in run.stops {
    time = stop.scheduled.departs + later_by
    stop.scheduled = Times { arrives: time, departs: time }
    stop.expected = stop.scheduled
    period = Period { starts: time - 3m, ends: time + 2m }
    state.shifts.put((stop.station, id), Shift { attendant: "{stop.station}-{id}", period })
  }

  state.trains.put(id, run)
}

test "a first train is suggested up to a day before or after the wish" {
  (later_by, is_suggested) = each((-24h - 1m, false), (-24h, true), (24h, true), (24h + 1m, false))
  var state = sample_railway()
  state.shifts.remove(("a", "a1"))
  add_copy(edit state, "other", "red-1", later_by)
  wish = Wish { journey: "new", rides: [ride("red-1", "a", "b")] }
  expect (suggest(state, wish, at("09:00") - 48h) == [ride("other", "a", "b")]) == is_suggested
}

test "a new connection leaves within 3 hours of the arrival" {
  // red-1 gets in at 10:20, and blue-1 leaves at 10:35.
  (later_by, is_suggested) = each((165m, true), (166m, false))
  var state = sample_railway()
  state.shifts.remove(("d", "d1"))
  state.trains.remove("red-2")
  add_copy(edit state, "other", "blue-1", later_by)
  expect (suggested(state, transfer_rides()) == ["red-1", "other"]) == is_suggested
}

test "the search stops after 1,000 tries" {
  set_time_limit(120s)
  (full_trains, is_suggested) = each((998, true), (999, false))
  var state = sample_railway(), full = state.train("red-1")
  full.spaces = []
  state.trains.put("red-1", full)
  for number in 0..full_trains { state.trains.put("full-{number}", full) }
  expect (suggested(state, [ride("red-1", "a", "b")]) == ["red-2"]) == is_suggested
  expect (replaced(state, [ride("red-1", "a", "b")], 0) == ["red-2"]) == is_suggested
}

test "an earlier connection is suggested if it gets the passenger across before a closure" {
  var state = sample_railway()
  state.closures.put(("b", "1"), Closure { elevator: "west", starts: at("10:40"), ends: none })
  expect suggested(state, [ride("red-1", "a", "b"), ride("blue-2", "b", "d")])
    == ["red-1", "blue-1"]
}

fn replaced(state: State, rides: List<Ride>, stranded: Size, clock: Str = "09:00") -> List<Text>? {
  found = try replace_from(state, Wish { journey: "new", rides }, stranded, at(clock))
  found.map(each => Text(each.train))
}

test "a replacement leaves the earlier rides alone, even if others would do" {
  var state = sample_railway()
  book(edit state, "other", [ride("red-1", "a", "c")])
  expect replaced(state, transfer_rides(), 0) == ["red-2", "blue-2"]
  expect replaced(state, transfer_rides(), 1) is none
}

test "a later ride keeps its train, though an earlier one would do" {
  var state = sample_railway()
  add_copy(edit state, "blue-3", "blue-2", 30m)
  expect state.trains.update("red-1", run => { run.canceled_from = "a" })
  expect replaced(state, [ride("red-1", "a", "b"), ride("blue-3", "b", "d")], 0)
    == ["red-2", "blue-3"]
}

test "a first train is replaced within 3 hours of its timetabled departure, or of now" {
  (clock, later_by, is_found) = each(
    ("09:00", -1m, false),
    ("09:00", 0m, true),
    ("09:00", 180m, true),
    ("09:00", 181m, false),
    ("10:10", 190m, true),
    ("10:10", 191m, false),
  )
  var state = sample_railway()
  state.trains.remove("red-2")
  add_copy(edit state, "other", "red-1", later_by)
  var late = state.train("red-1").delayed(0, :arrival, 60)
  late.canceled_from = "a"
  state.trains.put("red-1", late)
  expect (replaced(state, [ride("red-1", "a", "b")], 0, clock) == ["other"]) == is_found
}
