// These tests break each rule in rules.stet on purpose. The routes never do, so nothing else
// would notice if a rule were weakened.
import ./roster { Shift }
import ./samples { at, book, during, ride, sample_railway, sample_station }
import ./state { Employee }
import ./station { Station }
import ./train { Space }

// Returns the rule that the edit breaks, or "" if it's allowed.
fn broken_by(before: State, user_id: Str, make_edit: fn(edit State)) -> Text {
  broken_at("09:00", before, user_id, make_edit)
}

fn broken_at(clock: Str, before: State, user_id: Str, make_edit: fn(edit State)) -> Text {
  role = if user_id == "admin" { access.admin_role } else { 0 }
  var after = copy before, tx = saved_state.fake_tx(user_id, at(clock), role)
  make_edit(edit after)
  saved_state.run_rules(before, after, edit tx)
  tx.broken_rule?.text() else ""
}

fn with_dispatcher() -> State {
  var state = State {}
  state.employees.put("dai", Employee { name: "dai", job: :dispatcher })
  state
}

test "only the admin changes who's employed" {
  expect broken_by(with_dispatcher(), "admin", state => state.employees.remove("dai")) == ""
  expect broken_by(with_dispatcher(), "dai", state => state.employees.remove("dai"))
    == "only the admin changes who's employed"
}

test "only a dispatcher changes the railway" {
  layout = sample_station()
  expect broken_by(with_dispatcher(), "dai", state => state.stations.put("ueno", layout)) == ""
  expect broken_by(with_dispatcher(), "ann", state => state.stations.put("ueno", layout))
    == "only a dispatcher changes the railway"
  closure = Closure { elevator: "east", starts: Moment.epoch(), ends: none }
  expect broken_by(with_dispatcher(), "ann", state => state.closures.put(("ueno", "1"), closure))
    == "only a dispatcher changes the railway"
}

fn with_journey() -> State {
  var state = sample_railway()
  book(edit state, "first", [ride("red-1", "a", "b"), ride("blue-1", "b", "d")])
  state
}

test "a passenger changes only their own journeys" {
  expect broken_by(sample_railway(), "ann", state => book(edit state, "first", [
    ride("red-1", "a", "b"),
  ])) == ""
  expect broken_by(with_journey(), "bo", state => {
    _ = state.journeys.update("first", row => { row.passenger = "bo" })
  }) == "a passenger changes only their own journeys"
}

test "a train that's booked keeps its timetable" {
  expect broken_by(with_journey(), "admin", state => state.trains.remove("red-2")) == ""
  expect broken_by(with_journey(), "admin", state => state.trains.remove("red-1"))
    == "a train that's booked keeps its timetable"
}

test "a station keeps its platforms" {
  smaller = Station { ..sample_station(), platforms: ["1", "2"] }
  expect broken_by(sample_railway(), "admin", state => state.stations.put("a", smaller))
    == "a station keeps its platforms"
}

fn set_attendant(edit state: State, attendant: Text?) {
  expect state.meetings.update(("first", 3), each => { each.attendant = attendant })
}

test "a passenger can give another's meeting an attendant, and can't take one away" {
  var unstaffed = with_journey()
  set_attendant(edit unstaffed, none)
  expect broken_by(unstaffed, "bo", state => set_attendant(edit state, "d1")) == ""
  expect broken_by(with_journey(), "bo", state => set_attendant(edit state, none))
    == "a passenger changes only their own journeys"
}

test "every boarding has its alighting" {
  expect broken_by(with_journey(), "ann", state => state.remove_journey("first")) == ""
  expect broken_by(with_journey(), "ann", state => state.meetings.remove(("first", 3)))
    == "every boarding has its alighting"
  expect broken_by(with_journey(), "ann", state => state.journeys.remove("first"))
    == "every boarding has its alighting"
}

test "a new journey is covered from end to end" {
  broken = broken_by(sample_railway(), "ann", state => {
    book(edit state, "first", [ride("red-1", "a", "b"), ride("blue-1", "b", "d")])
    set_attendant(edit state, none)
  })

  expect broken == "a new journey is covered from end to end"
}

test "a delay or a closure can't be saved without replanning" {
  late = with_journey().train("red-1").delayed(1, :arrival, 1)
  expect broken_by(with_journey(), "admin", state => state.trains.put("red-1", late))
    == "a meeting is where its train is expected"

  closure = Closure { elevator: "west", starts: at("10:00"), ends: none }
  expect broken_by(with_journey(), "admin", state => state.closures.put(("a", "1"), closure)) == ""
  expect broken_by(with_journey(), "admin", state => state.closures.put(("b", "1"), closure))
    == "no route takes a closed elevator"
}

test "nobody but a dispatcher removes another's journey before it's a month old" {
  expect broken_by(with_journey(), "", state => state.remove_journey("first"))
    == "a passenger changes only their own journeys"
  expect broken_by(with_journey(), "", state => state.trains.remove("red-2"))
    == "only a dispatcher changes the railway"
}

fn move_ride(edit state: State, journey: Str, ride: Int, space: Space) {
  for index in [2 * ride, 2 * ride + 1] {
    expect state.meetings.update((journey, index), each => { each.space = space })
  }
}

test "a meeting whose time has come stays at its door, unless a dispatcher moves it" {
  rule = "a meeting whose time has come stays at its door"
  other = Space { car: 7, door: 4 }
  (clock, user_id, ride, expected) = each<(Str, Str, Int, Str)>(
    ("09:56", "ann", 0, ""),
    ("09:57", "ann", 0, rule),
    ("09:57", "ann", 1, ""),
    ("09:57", "admin", 0, ""),
  )
  expect broken_at(clock, with_journey(), user_id, state => {
    move_ride(edit state, "first", ride, other)
  }) == expected

  expect broken_at("09:57", with_journey(), "ann", state => state.remove_journey("first")) == rule
}

// Each station has a second attendant, such as a2.
fn with_spare_staff(take state: State) -> State {
  for id in samples.sample_stations {
    state.shifts.put((id, "{id}2"), Shift { attendant: "{id}2", period: during("09:00", "13:00") })
  }

  state
}

test "no space is booked twice, though a door can have two and one can be handed on" {
  (from, spaces_at_door, target, expected) = each<(station.Id, Size, Space, Str)>(
    ("a", 1, Space { car: 2, door: 1 }, "no space is booked twice"),
    ("a", 2, Space { car: 2, door: 1 }, ""),
    ("b", 1, Space { car: 2, door: 1 }, ""),
    ("b", 1, Space { car: 2, door: 2 }, "no space is booked twice"),
  )
  var before = with_spare_staff(with_journey()), run = before.train("red-1")
  if spaces_at_door == 2 { run.spaces.push(target) }
  before.trains.put("red-1", run)
  expect broken_by(before, "ann", state => {
    book(edit state, "second", [ride("red-1", from, "c")])
    move_ride(edit state, "second", 0, target)
  }) == expected
}

test "a ride can't be made longer into a space that's booked" {
  var before = with_spare_staff(sample_railway())
  book(edit before, "first", [ride("red-1", "a", "c")])
  longer = before.meetings_of("first")
  before.remove_journey("first")
  book(edit before, "first", [ride("red-1", "a", "b")])
  book(edit before, "second", [ride("red-1", "b", "c")])
  expect broken_by(before, "ann", state => state.save_meetings("first", longer))
    == "no space is booked twice"
}
