import json
import random
import server/saved_state
import ./aboard
import ./access
import ./audit { Absences, Picks, Whereabouts, audit, audit_notice, free_shifts }
import ./booking { Ride, Wish }
import ./meeting
import ./period { Period }
import ./plain_booking { World }
import ./plain_cancellation { Splits }
import ./plain_rebooking
import ./plain_waiting { Reports }
import ./rebooking
import ./routes/views
import ./samples {
  at, book, by_elevator, change_platform, delay, during, gaps_on_changing, lines, railway_with,
  ride, sample_railway, sample_station, sample_stations, sample_train, with_transfer,
}
import ./station { Minutes }
import ./suggestion
import ./train { DelayStart, Times }
import ./waiting

fn shift(attendant: Str) -> Shift { Shift { attendant, period: during("09:00", "13:00") } }

fn closed(elevator: station.Id) -> Closure { Closure { elevator, starts: at("09:30"), ends: none } }

test "a closure uncovers the transfer that needs it, until there's another way" {
  var state = with_transfer()
  add_closure(edit state, "b", "1", closed("west"), at("09:30"))
  expect state.meeting(("ann", 2)).problems() == [:no_step_free_route]
  lift_closure(edit state, "b", "1", at("09:31"))
  expect state.meeting(("ann", 2)).is_covered()

  add_closure(edit state, "b", "2", closed("west"), at("09:32"))
  var layout = sample_station()
  layout.passages.push(by_elevator("1", "3", "freight", 10))
  save_layout(edit state, "b", layout, at("09:33"))
  expect state.meeting(("ann", 2)).is_covered()
}

test "a boarding is held if the passenger couldn't leave the platform at the other end" {
  var state = with_transfer()
  add_closure(edit state, "b", "1", closed("east"), at("09:30"))
  expect lines(state, "ann")
    == ["10:00 a1 on_hold", "10:20 b1 uncovered", "10:35 b1 uncovered", "10:55 d1 confirmed"]
}

// Ann changes at b, without leaving platform 1.
fn with_change_on_platform() -> State {
  railway_with([ride("red-1", "a", "b"), ride("red-2", "b", "c")])
}

test "a boarding is held if the next is too, and there's no way out in between" {
  var state = with_change_on_platform()
  add_closure(edit state, "b", "1", closed("east"), at("09:30"))
  expect state.meetings_of("ann").all(it => it.is_covered())

  remove_shifts(edit state, [("c", "c1")], at("09:30"))
  expect lines(state, "ann")
    == ["10:00 a1 on_hold", "10:20 b1 uncovered", "10:50 b1 on_hold", "11:10 nobody uncovered"]
  expect state.meeting(("ann", 1)).problems() == [:no_step_free_route]

  add_shift(edit state, "c", "c1", shift("c1"), at("09:30"))
  expect state.meetings_of("ann").all(it => it.is_covered())
  expect state.meeting(("ann", 1)).walk is none
}

test "a passenger gets a way out whenever their next boarding isn't confirmed" {
  var state = with_change_on_platform()
  if each(true, false) {
    remove_shifts(edit state, [("c", "c1")], at("09:30"))
  } else {
    remove_shifts(edit state, [("b", "b1")], at("09:30"))
    shorter = Shift { attendant: "b1", period: during("09:00", "10:30") }
    add_shift(edit state, "b", "b1", shorter, at("09:30"))
  }

  expect lines(state, "ann")[..2] == ["10:00 a1 confirmed", "10:20 b1 confirmed"]
  expect state.meeting(("ann", 1)).walk is some(out) and out.to == "gate" and out.way is :open(_)

  add_closure(edit state, "b", "1", closed("east"), at("09:31"))
  expect lines(state, "ann")[..2] == ["10:00 a1 on_hold", "10:20 b1 uncovered"]
}

test "a hold reaches back through several rides" {
  var state = sample_railway()
  state.trains.put("green", sample_train([("c", "1", "11:30"), ("d", "1", "11:50")]))
  rides = [ride("red-1", "a", "b"), ride("red-2", "b", "c"), ride("green", "c", "d")]
  book(edit state, "all", rides)
  for id in ["b", "c"] {
    add_closure(edit state, id, "1", closed("east"), at("09:30"))
  }

  remove_shifts(edit state, [("d", "d1")], at("09:30"))
  expect lines(state, "all").map(line => line.cut_last(' ').1 else "")
    == ["on_hold", "uncovered", "on_hold", "uncovered", "on_hold", "uncovered"]
  add_shift(edit state, "d", "d1", shift("d1"), at("09:30"))
  expect state.meetings_of("all").all(it => it.is_covered())
}

test "the need for a way out follows an attendant whom another journey takes or frees" {
  var state = with_change_on_platform()
  add_closure(edit state, "b", "1", closed("east"), at("09:30"))
  state.trains.put("green", sample_train([("c", "1", "11:00"), ("d", "1", "11:20")]))
  book(edit state, "other", [ride("green", "c", "d")])
  delay(edit state, "green", "c", 10, "09:30")
  replanning.assign(edit state, ("other", 0), "c1", at("09:30"))
  expect lines(state, "ann")[..2] == ["10:00 a1 on_hold", "10:20 b1 uncovered"]

  cancel_journey(edit state, "other", at("09:31"))
  expect state.meetings_of("ann").all(it => it.is_covered())
}

test "a passenger who has got off without a way out isn't given one" {
  var state = with_change_on_platform()
  (clock, has_way_out) = each(("10:21", true), ("10:22", false))
  remove_shifts(edit state, [("c", "c1")], at(clock))
  expect (state.meeting(("ann", 1)).walk is not none) == has_way_out
}

test "a boarding that's confirmed again allows for a passenger who was sent to the gate" {
  var state = with_change_on_platform()
  remove_shifts(edit state, [("c", "c1")], at("09:30"))

  // By 10:47 they should be on the platform, which is 4 minutes from the gate. The train is then
  // late.
  (clock, is_confirmed) = each(("10:30", true), ("10:43", true), ("10:44", false), ("10:48", false))
  add_shift(edit state, "c", "c1", shift("c1"), at(clock))
  expect (state.meeting(("ann", 1)).walk is none) == is_confirmed
  expect lines(state, "ann")[2]
    == if is_confirmed { "10:50 b1 confirmed" } else { "10:50 b1 uncovered" }
  delay(edit state, "red-2", "b", 20, "10:48")
  add_closure(edit state, "b", "1", closed("east"), at("10:49"))
  expect state.meeting(("ann", 2)).problems() == [:no_step_free_route]
}

type Hold = no_shift | no_way_out | no_attendant | other_stop | mistaken_cancellation | second_hold

test "so it does however the hold ends" {
  var state = with_change_on_platform()
  stops = sample_train([("b", "1", "10:50"), ("c", "1", "11:10"), ("d", "1", "11:30")])
  state.trains.put("red-2", stops)
  (clock, expected) =
    each<(Str, List<meeting.Problem>)>(("10:43", []), ("10:44", [:too_little_time]))
  hold = each(Hold.all)
  match hold {
    :no_way_out => add_closure(edit state, "c", "1", closed("east"), at("09:30"))
    :no_attendant => {
      remove_shifts(edit state, [("b", "b1")], at("09:30"))
      state.shifts.put(("b", "b1"), shift("b1"))
    }
    else => remove_shifts(edit state, [("c", "c1")], at("09:30"))
  }

  if hold is :mistaken_cancellation { set_cancellation(edit state, "red-1", "a", at("10:30")) }
  if hold is :second_hold {
    add_shift(edit state, "c", "c1", shift("c1"), at("10:30"))
    remove_shifts(edit state, [("c", "c1")], at("10:31"))
  }

  match hold {
    :no_way_out => lift_closure(edit state, "c", "1", at(clock))
    :no_attendant => replanning.assign(edit state, ("ann", 2), "b1", at(clock))
    :other_stop => {
      expect gaps_on_changing(state, [ride("red-1", "a", "b"), ride("red-2", "b", "d")], clock)
        == expected.map(problem => "boarding at b: {problem}")
      return
    }
    else => add_shift(edit state, "c", "c1", shift("c1"), at(clock))
  }

  expect state.meeting(("ann", 2)).problems() == expected
}

test "a passenger who had no way to the gate is still on their way to the train" {
  var state = with_change_on_platform()
  add_closure(edit state, "b", "1", closed("east"), at("09:30"))
  remove_shifts(edit state, [("c", "c1")], at("09:30"))
  add_shift(edit state, "c", "c1", shift("c1"), at("10:48"))
  expect lines(state, "ann")[2] == "10:50 b1 confirmed"
}

test "one who came back and boarded doesn't have to do so again" {
  var state = with_change_on_platform()
  for (from, until) in [("09:30", "10:30"), ("10:47", "10:55")] {
    remove_shifts(edit state, [("c", "c1")], at(from))
    add_shift(edit state, "c", "c1", shift("c1"), at(until))
  }

  expect lines(state, "ann")[2] == "10:50 b1 confirmed"
}

test "the attendant of a boarding that they can't get back to goes to an alighting that has none" {
  var state = with_change_on_platform()
  state.trains.put("green", sample_train([("a", "1", "10:10"), ("b", "1", "10:40")]))
  book(edit state, "other", [ride("green", "a", "b")])
  delay(edit state, "green", "b", 12, "09:30")
  add_closure(edit state, "c", "1", closed("east"), at("09:30"))
  lift_closure(edit state, "c", "1", at("10:44"))
  expect lines(state, "other")[1] == "10:52 b1 confirmed"
}

test "a way out allows for a passenger who has set out for the boarding that's on hold" {
  var state = with_transfer()
  remove_shifts(edit state, [("d", "d1")], at("09:30"))
  add_closure(edit state, "b", "1", closed("west"), at("10:30"))
  expect state.meeting(("ann", 1)).problems() == [:no_step_free_route]
}

test "a journey that an earlier release saved without a way out gets one" {
  var state = with_change_on_platform()
  add_closure(edit state, "b", "1", closed("east"), at("09:30"))
  state.shifts.remove(("c", "c1"))
  expect state.meetings.update(("ann", 3), it => { it.attendant = none })

  before = copy state
  add_missing_ways_out(edit state, at("09:40"))
  expect lines(state, "ann")[..2] == ["10:00 a1 on_hold", "10:20 b1 uncovered"]
  var tx = saved_state.fake_tx("", at("09:40"), 0)
  saved_state.run_rules(before, state, edit tx)
  expect tx.broken_rule is none

  mended = copy state
  add_missing_ways_out(edit state, at("10:30"))
  expect state.meetings_changed_since(mended) == []
}

test "a closure reaches a passenger who has got off and is on the way out" {
  var state = with_transfer()
  add_closure(edit state, "d", "1", closed("east"), at("11:00"))
  expect state.meeting(("ann", 3)).problems() == [:no_step_free_route]
}

test "a closure reaches a passenger until the end of the longest time to the gate" {
  var state = with_transfer()
  save_layout(edit state, "d", Station { ..sample_station(), gate_minutes: 120 }, at("09:30"))
  (clock, is_covered) = each<(Str, Bool)>(("12:56", false), ("12:57", true))
  add_closure(edit state, "d", "1", closed("east"), at(clock))
  expect state.meeting(("ann", 3)).is_covered() == is_covered
}

test "when a shift is removed its meetings go to someone else, or wait for a new one" {
  var state = with_transfer()
  remove_shifts(edit state, [("d", "d1")], at("09:30"))
  expect lines(state, "ann")[2..] == ["10:35 b1 on_hold", "10:55 nobody uncovered"]
  add_shift(edit state, "d", "d2", shift("d2"), at("09:31"))
  add_shift(edit state, "d", "d3", shift("d3"), at("09:31"))
  expect lines(state, "ann")[3] == "10:55 d2 confirmed"
  remove_shifts(edit state, [("d", "d2")], at("09:32"))
  expect lines(state, "ann")[3] == "10:55 d3 confirmed"
}

test "longer walks for staff can take a meeting from its attendant" {
  var state = with_transfer(), layout = sample_station()
  layout.passages[3].staff_minutes = 10
  add_shift(edit state, "b", "b2", shift("b2"), at("09:30"))
  save_layout(edit state, "b", layout, at("09:30"))
  expect lines(state, "ann")[1..3] == ["10:20 b1 confirmed", "10:35 b2 confirmed"]
}

test "what's over stays as it was" {
  var state = with_transfer()
  before = state.meetings_of("ann")
  remove_shifts(edit state, [("a", "a1")], at("10:05"))
  add_closure(edit state, "a", "1", closed("east"), at("10:05"))
  save_layout(edit state, "a", Station { ..sample_station(), gate_minutes: 1 }, at("10:05"))
  update_train(edit state, "red-1", state.train("red-1"), at("10:05"))
  expect state.meetings_of("ann") == before
}

test "a canceled journey's attendant goes to a meeting that had none" {
  var state = sample_railway()
  book(edit state, "red", [ride("red-1", "a", "b")])
  book(edit state, "blue", [ride("blue-1", "b", "d")])
  delay(edit state, "red-1", "b", 9, "09:30")
  expect lines(state, "red")[1] == "10:29 nobody uncovered"
  cancel_journey(edit state, "blue", at("09:31"))
  expect lines(state, "red")[1] == "10:29 b1 confirmed" and state.meetings.size() == 2
}

test "a journey that gains an attendant and loses them in the same change keeps its walks" {
  var state = sample_railway()
  spare: List<(Text, Text)> = [("b", "b2"), ("b", "b3"), ("d", "d2")]
  for key in spare { state.shifts.put(key, shift(key.1)) }
  for (id, from, departs, to, arrives) in [
    ("bob", "b", "11:05", "d", "11:15"),
    ("kim", "b", "10:55", "d", "11:15"),
    ("early", "a", "09:50", "b", "10:10"),
    ("jo", "b", "11:01", "c", "11:20"),
    ("zoe", "a", "10:40", "b", "10:58"),
  ] {
    state.trains.put(id, sample_train([(from, "1", departs), (to, "1", arrives)]))
  }

  book(edit state, "bob", [ride("bob", "b", "d")])
  book(edit state, "kim", [ride("red-1", "a", "b"), ride("kim", "b", "d")])
  book(edit state, "jo", [ride("early", "a", "b"), ride("jo", "b", "c")])
  book(edit state, "zoe", [ride("zoe", "a", "b")])
  remove_shifts(edit state, spare, at("09:30"))

  // Kim and Jo are sent to the gate, and can't get back. That shows once Bob has freed the staff
  // for their next rides, and Zoe's alighting then takes b1 from both.
  closure = Closure { elevator: "east", starts: at("10:43"), ends: at("10:44") }
  add_closure(edit state, "b", "1", closure, at("09:30"))
  before = copy state
  cancel_journey(edit state, "bob", at("10:30"))
  expect lines(state, "zoe")[1] == "10:58 b1 confirmed"
  expect state.meetings_of("jo") == before.meetings_of("jo")
}

test "a closure reaches a passenger who may be on a route that they no longer have" {
  var state = with_transfer()
  change_platform(edit state, "blue-1", "b", "2", "10:23")
  expect state.meeting(("ann", 2)).is_covered()

  // The new route has no elevator, but they may be on platform 3.
  add_closure(edit state, "b", "1", closed("west"), at("10:23"))
  expect state.meeting(("ann", 2)).problems() == [:no_step_free_route]
}

test "a passenger whose train turns out to be late hadn't set out after all" {
  var state = with_transfer()
  add_closure(edit state, "b", "1", closed("west"), at("10:23"))
  change_platform(edit state, "blue-1", "b", "2", "10:23")
  expect state.meeting(("ann", 2)).problems() == [:no_step_free_route]
  delay(edit state, "red-1", "b", 5, "10:23")
  expect state.meeting(("ann", 2)).is_covered()
}

test "an uncovered alighting doesn't stop a change to the later rides, once the passenger is aboard" {
  var state = with_transfer()
  remove_shifts(edit state, [("b", "b1")], at("09:30"))
  add_shift(
    edit state,
    "b",
    "b2",
    Shift { attendant: "b2", period: during("10:30", "12:00") },
    at("09:30"),
  )
  rides = [ride("red-1", "a", "b"), ride("blue-2", "b", "d")]
  expect gaps_on_changing(state, rides, "09:56") == ["alighting at b: no_attendant"]
  expect gaps_on_changing(state, rides, "09:57") == []
}

test "a journey ends with its latest meeting, even if that isn't its last" {
  var state = with_transfer()
  expect state.journeys.get("ann")?.ends == at("10:57")
  delay(edit state, "red-1", "b", 60, "09:30")
  expect state.journeys.get("ann")?.ends == at("11:22")
}

test "a new connection allows for a passenger who was sent to the gate" {
  var state = with_transfer()
  state.trains.put("blue-3", sample_train([("b", "1", "10:36"), ("d", "1", "10:56")]))
  delay(edit state, "red-1", "b", 4, "10:10")

  // It leaves from the platform where they got off, but the gate is 4 minutes from there.
  rides = [ride("red-1", "a", "b"), ride("blue-3", "b", "d")]
  expect gaps_on_changing(state, rides, "10:29") == []
  expect gaps_on_changing(state, rides, "10:30") == ["boarding at b: too_little_time"]
}

test "a new train allows for a passenger who has set out for the old one" {
  var state = with_transfer()
  add_closure(edit state, "b", "1", closed("west"), at("10:28"))

  // They may be on platform 3 by now, and only that elevator leads back.
  expect gaps_on_changing(state, [ride("red-1", "a", "b"), ride("red-2", "b", "c")], "10:29")
    == ["boarding at b: no_step_free_route"]
}

test "a new first train allows for a passenger who has set out from the gate" {
  var state = railway_with([ride("blue-1", "b", "d")])
  state.trains.put("blue-3", sample_train([("b", "1", "10:36"), ("d", "1", "10:56")]))

  // Platform 1 is 4 minutes from the gate, and 7 from platform 3.
  expect gaps_on_changing(state, [ride("blue-3", "b", "d")], "10:26") == []
  expect gaps_on_changing(state, [ride("blue-3", "b", "d")], "10:27")
    == ["boarding at b: too_little_time"]
}

fn gaps_on_ending(state: State, clock: Str) -> List<Text> {
  gaps_on_changing(state, [ride("red-1", "a", "b")], clock)
}

test "ending a journey needs the elevators for the station's time to the gate, counted from now" {
  var state = with_transfer()
  (starts, ends, expected) = each<(Str, Str, List<Text>)>(
    ("10:23", "10:30", []),
    ("10:23", "10:31", ["alighting at b: no_step_free_route"]),
    ("10:49", "11:00", ["alighting at b: no_step_free_route"]),
    ("10:50", "11:00", []),
  )
  closure = Closure { elevator: "east", starts: at(starts), ends: at(ends) }
  add_closure(edit state, "b", "1", closure, at("10:23"))
  expect gaps_on_ending(state, "10:30") == expected
}

test "the gate has to be near enough to every place that the passenger may have got to" {
  // It's 4 minutes from platform 1, where they're off at 10:22, and 5 from platform 3.
  var state = with_transfer()
  save_layout(edit state, "b", Station { ..sample_station(), gate_minutes: 4 }, at("09:30"))
  expect gaps_on_ending(state, "10:22") == []
  expect gaps_on_ending(state, "10:23") == ["alighting at b: too_little_time"]
}

test "a passenger who was never given a route still needs one from their platform" {
  var state = with_transfer()
  delay(edit state, "red-1", "b", 25, "09:30")
  add_closure(edit state, "b", "1", closed("east"), at("09:30"))
  expect gaps_on_ending(state, each("10:47", "12:00")) == ["alighting at b: no_step_free_route"]
}

test "sending the same rides again doesn't end a journey that's over already" {
  var state = railway_with([ride("red-1", "a", "b")])
  add_closure(edit state, "b", "1", closed("east"), at("11:00"))
  expect gaps_on_ending(state, "11:01") == []
}

// A morning of random events on a railway that's short of staff. Each journey's passenger is named
// after it, and `passenger` is the one who made the latest change, if a dispatcher didn't.
// `chosen` is the meeting whose attendant it chose, if it did, `canceled` is the train whose
// cancellation it set or lifted, and `delayed` is the one that it gave a delay.
type Morning {
  state: State,
  now: Moment,
  rng: random.Rng,
  ids: Int = 0,
  passenger: Text? = none,
  chosen: MeetingKey? = none,
  canceled: Text? = none,
  delayed: Text? = none,
  splits: Splits = Splits {},
  reports: Reports = Reports(),
  whereabouts: Whereabouts = Whereabouts {},
  absences: Absences = Absences {},
  picks: Picks = Picks {},
}

fn Morning.new(seed: u32) -> Morning {
  var morning = Morning { state: sample_railway(), now: at("09:00"), rng: random.new(seed) }
  for id in sample_stations { morning.state.stations.put(id, morning.layout()) }

  for number in 0..6 {
    var run = sample_train(sample_stations.map(id => (id, "1", "09:30")))
    var time = at("09:30") + 1m * morning.rng.below(90)
    for edit stop in run.stops {
      stop.platform = morning.pick(sample_station().platforms)
      stop.scheduled = Times { arrives: time, departs: time + 1m * morning.rng.below(3) }
      stop.expected = stop.scheduled
      time = stop.scheduled.departs + 1m * (1 + morning.rng.below(15))
    }

    morning.state.trains.put("t{number}", run)
  }

  morning
}

fn Morning.pick<T: Copy + Owned>(edit self, choices: [T]) -> T { choices[@rng.below(choices.size)] }

// The gate is 4 minutes from platform 1, and 5 from the others. In some, the stairs are slower than
// the elevators.
fn Morning.layout(edit self) -> Station {
  var layout = Station { ..sample_station(), gate_minutes: @pick<Minutes>([4, 5, 10, 20, 40]) }
  if @rng.below(2) == 0 {
    layout.passages.push(by_elevator("2", "3", "freight", 1 + @rng.below(12)))
  }

  slowest = @pick([1, 4, 12])
  for edit passage in layout.passages { passage.staff_minutes = 1 + @rng.below(slowest) }
  layout
}

fn Morning.new_id(edit self) -> Text {
  @ids += 1
  "{@ids}"
}

fn Morning.period(edit self) -> Period {
  starts = @now + 1m * (@rng.below(60) - 20)
  Period { starts, ends: starts + 1m * (1 + @rng.below(120)) }
}

// Adds rides from the station at `first`, on trains that may or may not connect.
fn Morning.rides(edit self, first: Size) -> List<Ride> {
  var rides = List<Ride>(), from = first
  while from < 3 and (rides.is_empty() or @rng.below(3) > 0) {
    to = from + 1 + @rng.below(3 - from)
    rides.push(ride("t{@rng.below(6)}", sample_stations[from], sample_stations[to]))
    from = to
  }

  rides
}

// Takes the wish or else its suggestion. Both answers have to be the plain version's.
fn Morning.accepted(self, wish: Wish) -> List<Meeting>? {
  world = World { state: @state, whereabouts: @whereabouts, now: @now }
  match booking.offer(@state, wish, @now) {
    :whole(meetings) => {
      expect world.gaps(wish) == []
      return meetings
    }
    :gaps(gaps) => expect gaps == world.gaps(wish) and not gaps.is_empty()
  }

  suggested = suggestion.suggest(@state, wish, @now)
  expect suggested == world.suggestion(wish)
  rides = try suggested
  expect rides.map(it => (it.from, it.to)) == wish.rides.map(it => (it.from, it.to))
  other = Wish { ..wish, rides }
  expect other.keeps_begun(@state.meetings_of(wish.journey))
  :whole(meetings) = booking.offer(@state, other, @now) else panic("a suggestion can be booked")
  meetings
}

fn Morning.book(edit self) {
  wish = Wish { journey: @new_id(), rides: @rides(@rng.below(3)) }
  meetings = @accepted(wish) else return
  @passenger = wish.journey
  journey = Journey { passenger: wish.journey, name: "Ann", note: "", ends: @now }
  @state.journeys.put(wish.journey, journey)
  @state.save_meetings(wish.journey, meetings)
}

fn Morning.change_journey(edit self) {
  id = @rng.choice(@state.journeys.all().keys()) else return
  booked = @state.meetings_of(id)
  begun = aboard.meetings_begun(booked, @now)
  @passenger = id
  match @rng.below(4) {
    0 => if begun == 0 { cancel_journey(edit @state, id, @now) }
    1 => @assign((id, @rng.below(booked.size)))
    else => {
      var rides = booking.rides_of(booked)
      last = @rng.below(rides.size)
      kept = rides.split_off(last)[0]
      rides.append(@rides(sample_stations.find(kept.from) else panic("it's a sample")))
      if @rng.below(2) == 0 and @state.train(kept.train).serves(kept.from, rides[last].to) {
        rides[last].train = kept.train
      }

      // Now and then it's a dispatcher, who may know that they missed that ride.
      var wish = Wish { journey: id, rides, begun }
      caller = @rng.below(4)
      if caller <= 1 {
        wish.by_dispatcher = true
        @passenger = none
      }

      if caller == 0 {
        wish.begun = min(begun, 2 * last)
        wish.has_missed = true
      }

      if wish.keeps_begun(booked) and @accepted(wish) is some(meetings) {
        rebook_journey(edit @state, id, meetings, @now)
      }
    }
  }
}

// A dispatcher tries each attendant for each uncovered meeting, and then assigns one to this one.
fn Morning.assign(edit self, key: MeetingKey) {
  for (uncovered, each) in @state.uncovered_from(@now).to_list() {
    for number in 1..=3 { _ = @with_attendant(uncovered, "{each.station}{number}") }
  }

  attendant = "{@state.meeting(key).station}{1 + @rng.below(3)}"
  @state = @with_attendant(key, attendant) else return
  @passenger = none
  @chosen = key
}

// A dispatcher's choice stands, unless the ride is canceled, or the attendant is off shift or can't
// get there from a meeting that's over.
fn Morning.with_attendant(self, key: MeetingKey, attendant: Str) -> State? {
  over = @state.meetings.all()
    .to_list()
    .filter(((other_key, other)) => other_key != key and other.at + 2m <= @now)
    .map(row => row.1)
  is_able = not @state.meeting(key).is_canceled
    and free_shifts(@state, @state.meeting(key), over).any(shift => shift.attendant == attendant)

  var assigned = copy @state
  replanning.assign(edit assigned, key, attendant, @now) catch _ {
    expect not is_able
    return none
  }

  expect is_able and assigned.meeting(key).attendant == attendant
  assigned
}

fn Morning.change_train(edit self) {
  id = "t{@rng.below(6)}"
  var run = @state.train(id)
  stop = @rng.below(run.stops.size)
  if @rng.below(3) == 0 {
    run.stops[stop].platform = @pick(sample_station().platforms)
  } else {
    run = run.delayed(stop, @pick(DelayStart.all), @rng.below(30))
  }

  @update(id, run)
}

fn Morning.update(edit self, id: Str, run: Train) {
  if not run.runs_forward() { return }
  if run.stops.map(it => it.platform) == @state.train(id).stops.map(it => it.platform) {
    @delayed = id
  }

  update_train(edit @state, id, run, @now)
}

// A train that was due some time ago turns out to be only now coming in.
fn Morning.enter_late_delay(edit self) {
  overdue = @rng.choice(@state.meetings.all().values().filter(it => it.at < @now)) else return
  run = @state.train(overdue.train)
  stop = run.position_of(overdue.station) else panic("it calls there")
  minutes = (@now - run.stops[stop].scheduled.arrives).seconds() / 60 + @rng.below(8)
  @update(overdue.train, run.delayed(stop, :arrival, minutes))
}

fn Morning.change_station(edit self) {
  id = @pick(sample_stations)
  period = @period()
  match @rng.below(8) {
    0 => {
      ends = if @rng.below(3) == 0 { none } else { some(period.ends) }
      closure = Closure { elevator: @pick(["east", "west"]), starts: period.starts, ends }
      add_closure(edit @state, id, @new_id(), closure, @now)
    }
    1 | 2 => if @rng.choice(@state.closures.all().keys()) is some((station, key)) {
      lift_closure(edit @state, station, key, @now)
    }
    3 => if @rng.choice(@state.shifts.all().keys()) is some(key) {
      remove_shifts(edit @state, [key], @now)
    }
    4 => save_layout(edit @state, id, @layout(), @now)
    else => add_shift(
      edit @state,
      id,
      @new_id(),
      Shift { attendant: "{id}{1 + @rng.below(3)}", period },
      @now,
    )
  }
}

// A dispatcher who's told of a change is told of each meeting that no longer looks as it did.
fn audit_reply(before: State, after: State) {
  listed = views.shown_as_changed(before, after)
  for id in after.journeys.all().keys() {
    if after.meetings_of(id) == before.meetings_of(id) { continue }
    for key in after.meetings.all().under(id).keys() {
      looks_the_same = before.meetings.has(key)
        and json.encode(views.work_item(before, key)) == json.encode(views.work_item(after, key))
      expect looks_the_same or listed.has(key)
    }
  }
}

// Lets a little time pass, makes the change, and checks every rule.
fn Morning.step(edit self, change: fn(edit Morning)) {
  before = copy @state
  @passenger = none
  @chosen = none
  @canceled = none
  @delayed = none
  @now += 30s * @rng.below(6)
  @whereabouts.follow_routes(@state, @now)
  @absences.follow_lists(@state, @now)
  change(edit self)

  audit(@state, @now)
  for id in @state.journeys.all().keys() {
    booked = @state.meetings_of(id)
    expect aboard.meetings_begun(booked, @now).ceil_div(2)
      == plain_cancellation.rides_begun(@state, id, booking.rides_of(booked), @now)
  }

  audit_reply(before, @state)
  audit_notice(before, @state, @chosen, @now)
  @reports.audit(@state, @passenger is none, @now, edit @whereabouts)
  @whereabouts.audit(@state, @now)
  @whereabouts.audit_returns(before, @state, @now)
  @splits.audit(before, @state, @canceled, @delayed, @now)
  renumbered = if @canceled is none and @delayed is none {
    copy before
  } else {
    audit.renumber(before, @state, edit @absences, edit @picks)
  }

  @absences.audit(renumbered, @state, @chosen, @now)
  @picks.audit(renumbered, @state, @chosen, @now)
  role = if @passenger is none { access.admin_role } else { 0 }
  var tx = saved_state.fake_tx(@passenger else "admin", @now, role)
  saved_state.run_rules(before, @state, edit tx)
  expect tx.broken_rule is none
}

test "whatever happens in a morning, every rule holds after each change" (seed: u32) {
  set_time_limit(120s)
  var morning = Morning(seed)
  for _ in 0..100 {
    morning.step(it => match it.rng.below(11) {
      0..=2 => it.book()
      3 | 4 => it.change_journey()
      5..=7 => it.change_train()
      8 => it.enter_late_delay()
      else => it.change_station()
    })
  }
}

fn delayed_until(state: State, due: Meeting, expected: Moment) -> Train {
  run = state.train(due.train)
  stop = run.position_of(due.station) else panic("it calls there")
  run.delayed(stop, :arrival, (expected - run.stops[stop].scheduled.arrives).seconds() / 60)
}

fn Morning.meetings_about_now(self) -> List<Meeting> {
  @state.meetings.all().values().filter(it => (it.at - @now).abs() < 30m)
}

// A train that's due about now, or is overdue, turns out to be somewhat later.
fn Morning.enter_last_minute_delay(edit self) {
  due = @rng.choice(@meetings_about_now()) else return
  expected = max(due.at, @now) + 1m * @rng.below(@pick([8, 30]))
  @update(due.train, delayed_until(@state, due, expected))
}

// Checks what would happen if each overdue train turned out to be only now coming in.
fn Morning.try_overdue_trains(self) {
  for due in @meetings_about_now().filter(it => it.at < @now and it.attendant is not none) {
    late = delayed_until(@state, due, @now + 1m)
    if not late.runs_forward() { continue }
    var state = copy @state, absences = copy @absences, picks = Picks {}
    absences.follow_lists(@state, @now)
    update_train(edit state, due.train, late, @now)
    renumbered = audit.renumber(@state, state, edit absences, edit picks)
    absences.audit(renumbered, state, none, @now)
  }
}

// Each passenger who's between trains asks to end their journey there, and so does a dispatcher.
// Returns the wishes that would be accepted.
fn Morning.try_ending_journeys(self) -> List<(Wish, List<Meeting>)> {
  var accepted = List<(Wish, List<Meeting>)>()
  for journey in @state.journeys.all().keys() {
    booked = @state.meetings_of(journey)
    begun = aboard.meetings_begun(booked, @now)
    if begun % 2 == 1 or not 0 < begun < booked.size { continue }
    for by_dispatcher in [false, true] {
      wish = Wish { journey, rides: booking.rides_of(booked[..begun]), begun, by_dispatcher }

      if @accepted(wish) is some(meetings) { accepted.push((wish, meetings)) }
    }
  }

  accepted
}

fn Morning.end_journey(edit self) {
  (wish, meetings) = @rng.choice(@try_ending_journeys()) else return
  if not wish.by_dispatcher { @passenger = wish.journey }
  rebook_journey(edit @state, wish.journey, meetings, @now)
}

test "so it does when the trains are fully booked, and the news comes late" (seed: u32) {
  set_time_limit(120s)
  var morning = Morning(seed)
  for _ in 0..15 { morning.book() }
  morning.now = at("09:50")
  for _ in 0..60 {
    morning.step(it => match it.rng.below(9) {
      0 | 1 => it.change_journey()
      2 => it.change_train()
      3..=5 => it.enter_last_minute_delay()
      6 => it.end_journey()
      else => it.change_station()
    })

    morning.try_overdue_trains()
    _ = morning.try_ending_journeys()
  }
}

// Cancels a train, which is often one that a passenger is about to meet, or lifts a cancellation.
fn Morning.change_cancellation(edit self) {
  var id: Text = "t{@rng.below(6)}"
  if @rng.below(2) == 0 and @rng.choice(@meetings_about_now()) is some(due) { id = due.train }
  run = @state.train(id)
  var from: Id? = run.stops[@rng.below(run.stops.size - 1)].station
  if run.canceled_from is not none and @rng.below(4) > 0 { from = none }
  set_cancellation(edit @state, id, from, @now)
  @canceled = id
}

// The outcome has to be the plain version's, and a second call has to move nobody.
fn Morning.rebook_stranded(edit self) {
  until = @now + 1m * @rng.below(120)
  before = copy @state
  var plain = copy @state
  answers = rebooking.rehearse(@state, until, @now)
  outcome = rebooking.rebook_stranded(edit @state, until, @now, answers)
  expect outcome == plain_rebooking.rebook_all(edit plain, @whereabouts, until, @now)
  expect @state.meetings_changed_since(plain) == []
  expect @state.journeys.all().to_list() == plain.journeys.all().to_list()
  plain_rebooking.audit_moves(before, @state, outcome.rebooked, @now)
  expect rebooking.rebook_stranded(edit plain, until, @now).rebooked == []
}

test "so it does when trains are canceled, and stranded passengers are rebooked" (seed: u32) {
  set_time_limit(120s)
  var morning = Morning(seed)
  for _ in 0..10 { morning.book() }
  morning.now = at("09:30")
  for _ in 0..80 {
    morning.step(it => match it.rng.below(14) {
      0 => it.book()
      1 | 2 => it.change_journey()
      3 => it.change_train()
      4 => it.enter_last_minute_delay()
      5 => it.end_journey()
      6..=9 => it.change_cancellation()
      10 | 11 => it.rebook_stranded()
      else => it.change_station()
    })

    morning.try_overdue_trains()
    _ = morning.try_ending_journeys()
  }
}

// A dispatcher tries a report for each meeting, and then makes one of those that are taken.
fn Morning.report_waiting(edit self) {
  var taken = List<MeetingKey>()
  for key in @state.meetings.all().keys() {
    var state = copy @state, is_taken = true
    waiting.report(edit state, key, @now) catch _ { is_taken = false }
    expect is_taken == plain_waiting.is_taken(@state, key, @now)
    if is_taken { taken.push(key) }
  }

  transfers = taken.filter(key => key.1 > 0)
  key = @rng.choice(transfers + transfers + taken) else return
  waiting.report(edit @state, key, @now)
  @reports.add(@state, key, edit @whereabouts)
}

fn Morning.take_back_report(edit self) {
  reported = @state.meetings.all().keys().filter(key => @state.meeting(key).is_waiting())
  key = @rng.choice(reported) else return
  waiting.take_back(edit @state, key, @now)
  @reports.take_back(@state, key, edit @whereabouts)

  // A canceled ride's walk is planned only when it's restored.
  here = @state.meeting(key)
  expect here.is_canceled or (here.walk is some(given) and @now <= given.period.starts)
}

test "so it does when passengers are reported on their platforms" (seed: u32) {
  set_time_limit(120s)
  var morning = Morning(seed)
  for _ in 0..15 { morning.book() }
  morning.now = at("09:30")
  for _ in 0..80 {
    morning.step(it => match it.rng.below(18) {
      0..=2 => it.change_journey()
      3..=5 => it.change_train()
      6 => it.enter_last_minute_delay()
      7 => it.end_journey()
      8 => it.change_cancellation()
      9 => it.rebook_stranded()
      10..=14 => it.report_waiting()
      15 => it.take_back_report()
      else => it.change_station()
    })

    _ = morning.try_ending_journeys()
  }
}

// A train that's canceled, or that a passenger on one is to take, gets a delay, or has it put
// right.
fn Morning.correct_delay(edit self) {
  canceled = @state.meetings.all().keys().filter(key => @state.meeting(key).is_canceled)
  (journey, _) = @rng.choice(canceled) else return
  due = @pick(@state.meetings_of(journey))
  run = @state.train(due.train)
  stop = @pick([0, run.position_of(due.station) else panic("it calls there")])
  @update(due.train, run.delayed(stop, :arrival, @rng.below(@pick([1, 5, 40]))))
}

test "so it does when the delays of canceled trains are put right" (seed: u32) {
  set_time_limit(120s)
  var morning = Morning(seed)
  for _ in 0..10 { morning.book() }
  morning.now = at("09:50")
  for _ in 0..60 {
    morning.step(it => match it.rng.below(12) {
      0..=2 => it.change_cancellation()
      3..=7 => it.correct_delay()
      8 => it.enter_last_minute_delay()
      9 | 10 => it.report_waiting()
      else => it.rebook_stranded()
    })
  }
}

// The next ride of a passenger who's about to change trains loses its staff, or gets some back.
fn Morning.change_hold(edit self) {
  changing = @state.meetings.all().keys().filter(key => {
    key.1 > 0 and key.1 % 2 == 0 and (@state.meeting(key).at - @now).abs() < 30m
  })

  (journey, index) = @rng.choice(changing) else return
  each = @state.meeting((journey, index + @pick([0, 1, 1])))
  if each.attendant is some(attendant) {
    keys = @state.shifts.all_with_key(it => it.attendant, attendant).keys()
    remove_shifts(edit @state, keys, @now)
  } else {
    add_shift(edit @state, each.station, @new_id(), shift("{each.station}1"), @now)
  }
}

test "so it does when connections go on hold, and come off it" (seed: u32) {
  set_time_limit(120s)
  var morning = Morning(seed)
  for _ in 0..10 { morning.book() }
  morning.now = at("09:50")
  for _ in 0..60 {
    morning.step(it => match it.rng.below(12) {
      0..=5 => it.change_hold()
      6 => it.change_journey()
      7 => it.enter_last_minute_delay()
      8 => it.change_cancellation()
      9 => it.report_waiting()
      10 => it.rebook_stranded()
      else => it.change_station()
    })
  }
}

// A train that a passenger is on is canceled from one of the stops on their way.
fn Morning.stop_short(edit self) {
  rides = @state.meetings.all().values().chunks(2).map(ends => (ends[0], ends[1]))
  (on, off) = @rng.choice(
    rides.filter(((on, off)) => not on.is_canceled and on.at <= @now < off.at)
  ) else return
  run = @state.train(on.train)
  stop = @rng.choice(run.stops.filter(it => on.station < it.station < off.station)) else return
  if run.canceled_from is not none { return }
  set_cancellation(edit @state, on.train, stop.station, @now)
  @canceled = on.train
}

// A train that has stopped short gets another time or platform there, or goes on after all.
fn Morning.correct_last_stop(edit self) {
  stopped = @state.meetings.all().values().filter(it => it.is_split_off and it.at < @now)
  rest = @rng.choice(stopped) else return
  var run = @state.train(rest.train)
  stop = run.position_of(rest.station) else panic("it calls there")
  match @rng.below(4) {
    0 => {
      set_cancellation(edit @state, rest.train, none, @now)
      @canceled = rest.train
    }
    1 => {
      run.stops[stop].platform = @pick(sample_station().platforms)
      @update(rest.train, run)
    }
    else => @update(rest.train, run.delayed(stop, :arrival, @rng.below(8)))
  }
}

test "so it does when trains stop short, and their arrivals are corrected" (seed: u32) {
  set_time_limit(120s)
  var morning = Morning(seed)
  for _ in 0..15 { morning.book() }
  morning.now = at("09:50")
  for _ in 0..60 {
    morning.step(it => match it.rng.below(8) {
      0..=3 => it.stop_short()
      4..=6 => it.correct_last_stop()
      else => it.change_station()
    })
  }
}
