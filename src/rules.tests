// These tests break each rule in rules.stet on purpose. The routes never do, so nothing else
// would notice if a rule were weakened.
import ./changes
import ./roster { Shift }
import ./samples {
  at, book, delay, during, ride, sample_railway, sample_station, shift, transfer_rides,
}
import ./state { Employee }
import ./station { Station }
import ./train { Space }
import ./waiting
import ./walk { Walk }

// Returns the rule that the edit breaks, or "" if it's allowed.
fn broken_by(before: State, user_id: Str, make_edit: fn(edit State)) -> Text {
  broken_at("09:00", before, user_id, make_edit)
}

fn broken_at(clock: Str, before: State, user_id: Str, make_edit: fn(edit State)) -> Text {
  role = if user_id == "admin" { access.admin_role } else { 0 }
  var after = copy before, tx = saved_state.fake_tx(user_id, at(clock), role)
  make_edit(edit after)
  saved_state.run_rules(before, after, edit tx)
  tx.broken_rule?.text() else ""
}

fn with_dispatcher() -> State {
  var state = State {}
  state.employees.put("dai", Employee { name: "dai", job: :dispatcher })
  state
}

test "only the admin changes who's employed" {
  expect broken_by(with_dispatcher(), "admin", state => state.employees.remove("dai")) == ""
  expect broken_by(with_dispatcher(), "dai", state => state.employees.remove("dai"))
    == "only the admin changes who's employed"
}

test "only a dispatcher changes the railway" {
  layout = sample_station()
  expect broken_by(with_dispatcher(), "dai", state => state.stations.put("ueno", layout)) == ""
  expect broken_by(with_dispatcher(), "ann", state => state.stations.put("ueno", layout))
    == "only a dispatcher changes the railway"
  closure = Closure { elevator: "east", starts: Moment.epoch(), ends: none }
  expect broken_by(with_dispatcher(), "ann", state => state.closures.put(("ueno", "1"), closure))
    == "only a dispatcher changes the railway"
}

fn with_journey() -> State {
  var state = sample_railway()
  book(edit state, "first", transfer_rides())
  state
}

test "a passenger changes only their own journeys" {
  expect broken_by(sample_railway(), "ann", state => book(edit state, "first", [
    ride("red-1", "a", "b"),
  ])) == ""
  expect broken_by(with_journey(), "bo", state => {
    _ = state.journeys.update("first", row => { row.passenger = "bo" })
  }) == "a passenger changes only their own journeys"
}

test "a train that's booked keeps its timetable" {
  expect broken_by(with_journey(), "admin", state => state.trains.remove("red-2")) == ""
  expect broken_by(with_journey(), "admin", state => state.trains.remove("red-1"))
    == "a train that's booked keeps its timetable"

  var run = with_journey().train("red-1")
  if each(true, false) { run.spaces.remove(0) } else { run.stops[2].scheduled.arrives -= 1m }
  expect broken_by(with_journey(), "admin", state => state.trains.put("red-1", run))
    == "a train that's booked keeps its timetable"
}

test "a station keeps its platforms" {
  smaller = Station { ..sample_station(), platforms: ["1", "2"] }
  expect broken_by(sample_railway(), "admin", state => state.stations.put("a", smaller))
    == "a station keeps its platforms"
}

fn set_attendant(edit state: State, attendant: Text?) {
  expect state.meetings.update(("first", 3), each => { each.attendant = attendant })
}

test "a passenger can give another's meeting an attendant, and can't take one away" {
  var unstaffed = with_journey()
  set_attendant(edit unstaffed, none)
  expect broken_by(unstaffed, "bo", state => set_attendant(edit state, "d1")) == ""
  expect broken_by(with_journey(), "bo", state => set_attendant(edit state, none))
    == "a passenger changes only their own journeys"
}

test "a passenger's change takes another's attendant only from a blocked boarding, for an alighting" {
  rule = "a passenger changes only their own journeys"
  (is_blocked, is_needed, expected) =
    each<(Bool, Bool, Str)>((true, true, ""), (true, false, rule), (false, true, rule))
  var before = sample_railway()
  book(edit before, "first", [ride("red-1", "a", "b")])
  book(edit before, "second", [ride("blue-1", "b", "d")])
  delay(edit before, "red-1", "b", 12, "09:00")
  expect before.meetings.update(("second", 0), it => {
    if is_blocked and edit it.walk is some(given) { given.way = :blocked(:too_little_time) }
  })

  expect broken_by(before, "bo", state => {
    expect state.meetings.update(("second", 0), it => { it.attendant = none })
    if is_needed {
      expect state.meetings.update(("first", 1), it => { it.attendant = "b1" })
    }
  }) == expected
}

// It's still a walk that suits its trains, but the passenger is given a minute less for it.
fn shorten_way_in(edit state: State) { edit_walk(edit state, 0, it => it.period.starts += 1m) }

test "a passenger alters another's walks only along with that journey's attendants" {
  rule = "a passenger changes only their own journeys"
  expect broken_by(with_journey(), "ann", state => shorten_way_in(edit state)) == ""
  expect broken_by(with_journey(), each("bo", ""), state => shorten_way_in(edit state)) == rule

  var before = with_journey()
  book(edit before, "second", [ride("red-2", "a", "b")])
  (restaffed, index, attendant, expected) =
    each<(Str, Int, Str, Str)>(("first", 3, "d1", ""), ("second", 1, "b1", rule))
  expect before.meetings.update((restaffed, index), it => { it.attendant = none })
  expect broken_by(before, "bo", state => {
    expect state.meetings.update((restaffed, index), it => { it.attendant = attendant })
    shorten_way_in(edit state)
  }) == expected
}

test "a way out that an earlier release left out is added by the server, and not by a passenger" {
  var before = with_journey()
  before.shifts.remove(("d", "d1"))
  set_attendant(edit before, none)
  (user_id, expected) = each(("", ""), ("bo", "a passenger changes only their own journeys"))
  expect broken_by(before, user_id, state => changes.add_missing_ways_out(edit state, at("09:00")))
    == expected
}

test "every boarding has its alighting" {
  expect broken_by(with_journey(), "ann", state => state.remove_journey("first")) == ""
  expect broken_by(with_journey(), "ann", state => state.meetings.remove(("first", 3)))
    == "every boarding has its alighting"
  expect broken_by(with_journey(), "ann", state => state.journeys.remove("first"))
    == "every boarding has its alighting"
}

test "a new journey is covered from end to end" {
  broken = broken_by(sample_railway(), "ann", state => {
    book(edit state, "first", transfer_rides())
    set_attendant(edit state, none)
  })

  expect broken == "a new journey is covered from end to end"
}

test "a delay or a closure can't be saved without replanning" {
  late = with_journey().train("red-1").delayed(1, :arrival, 1)
  expect broken_by(with_journey(), "admin", state => state.trains.put("red-1", late))
    == "a meeting is where its train is expected"

  closure = Closure { elevator: "west", starts: at("10:00"), ends: none }
  expect broken_by(with_journey(), "admin", state => state.closures.put(("a", "1"), closure)) == ""
  expect broken_by(with_journey(), "admin", state => state.closures.put(("b", "1"), closure))
    == "no route takes a closed elevator"
}

test "a cancellation can't be saved or lifted without its rides, and they can't be staffed" {
  rule = "a ride is canceled just if its train won't finish it"
  expect broken_by(with_journey(), "admin", state => {
    expect state.trains.update("red-1", run => { run.canceled_from = "b" })
  }) == ""

  expect broken_by(with_journey(), "admin", state => {
    expect state.trains.update("red-1", run => { run.canceled_from = "a" })
  }) == rule

  var canceled = with_journey()
  changes.set_cancellation(edit canceled, "blue-1", "b", at("09:00"))
  expect broken_by(canceled, "admin", state => match each(0..3) {
    0 => expect state.trains.update("blue-1", run => { run.canceled_from = none })
    1 => expect state.meetings.update(("first", 2), it => { it.is_canceled = false })
    else => set_attendant(edit state, "d1")
  }) == rule
}

test "a ride can't be canceled whole once it has begun, unless its train never left" {
  rule = "a passenger who's aboard gets off where their train stops short"
  (from, clock, expected) =
    each<(station.Id, Str, Str)>(("b", "09:56", ""), ("b", "09:57", rule), ("a", "09:57", ""))
  var before = sample_railway()
  book(edit before, "first", [ride("red-1", "a", "c")])
  expect broken_at(clock, before, "admin", state => {
    changes.set_cancellation(edit state, "red-1", from, at("09:56"))
  }) == expected
}

test "a ride can't stay canceled whole once a delay shows that it had begun" {
  var before = sample_railway()
  book(edit before, "first", [ride("red-1", "a", "c")])
  delay(edit before, "red-1", "a", 15, "10:05")
  changes.set_cancellation(edit before, "red-1", "b", at("10:08"))
  expect broken_at("10:09", before, "admin", state => {
    canceled = state.train("red-1")
    expect state.trains.update("red-1", run => { run.canceled_at = at("09:00") })
    delay(edit state, "red-1", "a", 0, "10:09")
    state.trains.put("red-1", canceled.delayed(0, :arrival, 0))
  }) == "a passenger who's aboard gets off where their train stops short"
}

test "a meeting that's over can be renumbered, though its attendant's shift is gone" {
  var before = sample_railway()
  before.trains.put("green", samples.sample_train([("c", "1", "11:00"), ("d", "1", "11:20")]))
  book(edit before, "first", [ride("red-1", "a", "c"), ride("green", "c", "d")])
  changes.remove_shifts(edit before, [("d", "d1")], at("12:00"))
  expect broken_at("12:00", before, "admin", state => {
    changes.set_cancellation(edit state, "red-1", "b", at("12:00"))
    expect state.meeting(("first", 5)).attendant == "d1"
  }) == ""
}

test "nobody but a dispatcher removes another's journey before it's a month old" {
  expect broken_by(with_journey(), "", state => state.remove_journey("first"))
    == "a passenger changes only their own journeys"
  expect broken_by(with_journey(), "", state => state.trains.remove("red-2"))
    == "only a dispatcher changes the railway"
}

fn move_ride(edit state: State, journey: Str, ride: Int, space: Space) {
  for index in [2 * ride, 2 * ride + 1] {
    expect state.meetings.update((journey, index), each => { each.space = space })
  }
}

test "a meeting whose time has come stays at its door, unless a dispatcher moves it" {
  rule = "a meeting whose time has come stays at its door"
  other = Space { car: 7, door: 4 }
  (clock, user_id, ride, expected) = each<(Str, Str, Int, Str)>(
    ("09:56", "ann", 0, ""),
    ("09:57", "ann", 0, rule),
    ("09:57", "ann", 1, ""),
    ("09:57", "admin", 0, ""),
  )
  expect broken_at(clock, with_journey(), user_id, state => {
    move_ride(edit state, "first", ride, other)
  }) == expected

  expect broken_at("09:57", with_journey(), "ann", state => state.remove_journey("first")) == rule
}

// Each station has a second attendant, such as a2.
fn with_spare_staff(take state: State) -> State {
  for id in samples.sample_stations { state.shifts.put((id, "{id}2"), shift("{id}2")) }

  state
}

test "no space is booked twice, though a door can have two and one can be handed on" {
  (from, spaces_at_door, target, expected) = each<(station.Id, Size, Space, Str)>(
    ("a", 1, Space { car: 2, door: 1 }, "no space is booked twice"),
    ("a", 2, Space { car: 2, door: 1 }, ""),
    ("b", 1, Space { car: 2, door: 1 }, ""),
    ("b", 1, Space { car: 2, door: 2 }, "no space is booked twice"),
  )
  var before = with_spare_staff(with_journey()), run = before.train("red-1")
  if spaces_at_door == 2 { run.spaces.push(target) }
  before.trains.put("red-1", run)
  expect broken_by(before, "ann", state => {
    book(edit state, "second", [ride("red-1", from, "c")])
    move_ride(edit state, "second", 0, target)
  }) == expected
}

test "a ride can't be made longer into a space that's booked" {
  var before = with_spare_staff(sample_railway())
  book(edit before, "first", [ride("red-1", "a", "c")])
  longer = before.meetings_of("first")
  before.remove_journey("first")
  book(edit before, "first", [ride("red-1", "a", "b")])
  book(edit before, "second", [ride("red-1", "b", "c")])
  expect broken_by(before, "ann", state => state.save_meetings("first", longer))
    == "no space is booked twice"
}

test "a journey's rides join up" {
  var before = sample_railway()
  book(edit before, "first", [ride("red-1", "a", "b"), ride("red-2", "b", "c")])
  book(edit before, "other", [ride("blue-1", "b", "d")])
  broken = broken_by(before, "ann", state => {
    state.save_meetings("first", state.meetings_of("other") + state.meetings_of("first")[2..])
    state.remove_journey("other")
  })

  expect broken == "a journey's rides join up"
}

const walk_rule = "every walk suits its trains and its station"

fn edit_walk(edit state: State, index: Int, change: fn(edit Walk)) {
  var each = state.meeting(("first", index))
  if edit each.walk is some(given) { change(edit given) }
  state.meetings.put(("first", index), each)
}

type Slip =
  | none_at_all
  | other_start
  | other_end
  | starts_early
  | ends_late
  | no_time
  | no_steps
  | gap

test "a walk in, between trains or out can't differ from what its trains call for" {
  (index, slip) = (each(0, 2, 3), each(Slip.all))
  broken = broken_by(with_journey(), "admin", state => match slip {
    :none_at_all => expect state.meetings.update(("first", index), it => { it.walk = none })
    :other_start =>
      edit_walk(edit state, index, it => it = Walk { ..it, from: it.to, way: :open([]) })
    :other_end =>
      edit_walk(edit state, index, it => it = Walk { ..it, to: it.from, way: :open([]) })
    :starts_early => edit_walk(edit state, index, it => it.period.starts -= 1m)
    :ends_late => edit_walk(edit state, index, it => it.period.ends += 1m)
    :no_time => edit_walk(edit state, index, it => it.period.starts = it.period.ends - 3m)
    :no_steps => edit_walk(edit state, index, it => it.way = :open([]))
    :gap => edit_walk(edit state, index, it => if edit it.way is :open(route) { route.remove(0) })
  })

  expect broken == walk_rule
}

test "a walk can be done only on its boarding's platform, and a way out never is" {
  (index, to, expected) =
    each<(Int, Text, Str)>((2, "3", ""), (2, "1", walk_rule), (3, "gate", walk_rule))
  expect broken_by(with_journey(), "admin", state => edit_walk(edit state, index, it => {
    it.way = :done
    it.to = to
  })) == expected
}

test "a transfer can't be left as it was when the train before it is late" {
  broken = broken_by(with_journey(), "admin", state => {
    state.trains.put("red-1", state.train("red-1").delayed(1, :arrival, 1))
    expect state.meetings.update(("first", 1), it => { it.at += 1m })
  })

  expect broken == walk_rule
}

test "a transfer can't fail or be dropped without a way out, until the passenger has gone" {
  (clock, expected) = each<(Str, Str)>(("10:21", walk_rule), ("10:22", ""))
  expect broken_at(clock, with_journey(), "admin", state => {
    edit_walk(edit state, 2, it => it.way = :blocked(:too_little_time))
  }) == expected

  expect broken_at(clock, with_journey(), "admin", state => {
    state.save_meetings("first", state.meetings_of("first")[..2])
  }) == expected
}

test "the next ride can't lose an attendant without a way out, until the passenger has gone" {
  (clock, expected) = each<(Str, Str)>(("10:21", walk_rule), ("10:22", ""))
  index = each(2, 3)
  expect broken_at(clock, with_journey(), "admin", state => {
    expect state.meetings.update(("first", index), it => { it.attendant = none })
  }) == expected
}

test "a layout can't be saved without replanning the walks that aren't over" {
  var layout = sample_station()
  match each(0..4) {
    0 => layout.gate_minutes = 19
    1 => layout.passages[1].step_free_minutes = none
    2 => layout.passages[1].elevator = "north"
    else => layout.passages[1].to = "2"
  }

  (clock, expected) = each<(Str, Str)>(("09:56", walk_rule), ("09:57", ""))
  expect broken_at(clock, with_journey(), "admin", state => state.stations.put("a", layout))
    == expected
}

const attendant_rule = "an attendant can make each of their meetings"

test "a meeting can't be given to someone without a shift there for all of it" {
  (station, starts, ends, expected) = each<(Str, Str, Str, Str)>(
    ("d", "10:52", "10:57", ""),
    ("d", "10:53", "10:57", attendant_rule),
    ("d", "10:52", "10:56", attendant_rule),
    ("c", "10:52", "10:57", attendant_rule),
  )
  var before = with_journey()
  before.shifts.put((station, "new"), Shift { attendant: "new", period: during(starts, ends) })
  expect broken_by(before, "admin", state => set_attendant(edit state, "new")) == expected
}

test "a meeting can't be given to someone who can't walk to it or from it in time" {
  // b1 is on platform 3 at 10:35, which is 2 minutes from platform 1.
  (clock, expected) = each<(Str, Str)>(
    ("10:28", ""),
    ("10:29", attendant_rule),
    ("10:41", attendant_rule),
    ("10:42", ""),
  )
  var before = with_spare_staff(with_journey())
  before.trains.put("green", samples.sample_train([("b", "1", clock), ("c", "1", "11:00")]))
  book(edit before, "second", [ride("green", "b", "c")])
  expect before.meetings.update(("second", 0), it => { it.attendant = "b2" })
  expect broken_by(before, "admin", state => {
    expect state.meetings.update(("second", 0), it => { it.attendant = "b1" })
  }) == expected
}

test "a meeting can't move out of its attendant's shift, and keep them" {
  var before = with_journey()
  before.shifts.put(("d", "d1"), Shift { attendant: "d1", period: during("09:00", "10:57") })
  broken = broken_by(before, "admin", state => {
    delay(edit state, "blue-1", "d", 1, "09:00")
    set_attendant(edit state, "d1")
  })

  expect broken == attendant_rule
}

test "a shift or a layout can't change without replanning the meetings that are still to end" {
  (clock, expected) = each<(Str, Str)>(("10:36", attendant_rule), ("10:37", ""))
  expect broken_at(clock, with_journey(), "admin", state => state.shifts.remove(("b", "b1")))
    == expected

  var layout = sample_station()
  layout.passages[3].staff_minutes = 10
  expect broken_at(clock, with_journey(), "admin", state => state.stations.put("b", layout))
    == expected
}

test "a meeting can't be saved at another door, time or platform than its ride's" {
  var moved = with_journey().meeting(("first", 3))
  var expected = "a meeting is where its train is expected"
  match each(0..3) {
    0 => moved.at += 1m
    1 => moved.platform = "2"
    else => {
      moved.space = Space { car: 7, door: 4 }
      expected = "every boarding has its alighting"
    }
  }

  expect broken_by(with_journey(), "admin", state => state.meetings.put(("first", 3), moved))
    == expected
}

test "a journey can't be saved with a route through an elevator that's closed already" {
  var before = sample_railway()
  before.closures.put(("b", "1"), Closure { elevator: "west", starts: at("10:00"), ends: none })
  planned = with_journey()
  broken = broken_by(before, "ann", state => {
    state.journeys.put("first", planned.journeys.get("first") else panic("it's booked"))
    state.save_meetings("first", planned.meetings_of("first"))
  })

  expect broken == "no route takes a closed elevator"
}

const report_rule = "only a dispatcher reports a passenger or takes that back"

test "only a dispatcher reports a passenger on the platform, or takes that back" {
  (user_id, expected) = each<(Str, Str)>(("admin", ""), ("ann", report_rule))
  (index, clock) = each((0, "09:45"), (2, "10:21"))
  var reported = with_journey()
  waiting.report(edit reported, ("first", index), at(clock))
  expect broken_at(clock, with_journey(), user_id, state => { state = copy reported }) == expected
  expect broken_at(clock, reported, user_id, state => {
    waiting.take_back(edit state, ("first", index), at(clock))
  }) == expected
}

test "a passenger can cancel a journey that has a report, but can't take it to another train" {
  var before = sample_railway()
  book(edit before, "first", [ride("red-1", "a", "b")])
  waiting.report(edit before, ("first", 0), at("09:00"))
  expect broken_by(before, "ann", state => state.remove_journey("first")) == ""
  expect broken_by(before, "ann", state => book(edit state, "first", [ride("red-2", "a", "b")]))
    == ""
  expect broken_by(before, "ann", state => {
    book(edit state, "first", [ride("red-2", "a", "b")])
    edit_walk(edit state, 0, it => it.way = :done)
  }) == report_rule
}
