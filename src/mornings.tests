// Mornings of random events. After each event, the state is checked against audit.tests, the plain
// versions of the rules, and the rules that every saved change has to pass.
import json
import random
import server/saved_state
import ./aboard
import ./access
import ./audit { Absences, Picks, Whereabouts, audit, audit_notice, free_shifts }
import ./booking { Ride, Wish }
import ./changes {
  add_closure, add_shift, cancel_journey, lift_closure, rebook_journey, remove_shifts, save_layout,
  set_cancellation, update_train,
}
import ./meeting { Meeting }
import ./period { Period }
import ./plain_booking { World }
import ./plain_cancellation { Splits }
import ./plain_rebooking
import ./plain_waiting { Reports }
import ./rebooking
import ./replanning
import ./roster { Shift }
import ./routes/views
import ./samples {
  at, by_elevator, ride, sample_railway, sample_station, sample_stations, sample_train, shift,
}
import ./state { Journey, MeetingKey, State }
import ./station { Id, Minutes, Station }
import ./step_free { Closure }
import ./suggestion
import ./train { DelayStart, Times, Train }
import ./waiting

test "whatever happens in a morning, every rule holds after each change" (seed: u32) {
  set_time_limit(120s)
  plan = Plan { bookings: 0, starts: "09:00", steps: 100 }
  run_morning(seed, plan, it => match it.rng.below(11) {
    0..=2 => it.book()
    3 | 4 => it.change_journey()
    5..=7 => it.change_train()
    8 => it.enter_late_delay()
    else => it.change_station()
  })
}

test "every rule holds in a morning when the trains are fully booked, and the news comes late" (
  seed: u32,
) {
  set_time_limit(120s)
  plan = Plan {
    bookings: 15,
    starts: "09:50",
    steps: 60,
    tries_overdue_trains: true,
    tries_endings: true,
  }

  run_morning(seed, plan, it => match it.rng.below(9) {
    0 | 1 => it.change_journey()
    2 => it.change_train()
    3..=5 => it.enter_last_minute_delay()
    6 => it.end_journey()
    else => it.change_station()
  })
}

test "every rule holds in a morning when trains are canceled, and stranded passengers are rebooked" (
  seed: u32,
) {
  set_time_limit(120s)
  plan = Plan {
    bookings: 10,
    starts: "09:30",
    steps: 80,
    tries_overdue_trains: true,
    tries_endings: true,
  }

  run_morning(seed, plan, it => match it.rng.below(14) {
    0 => it.book()
    1 | 2 => it.change_journey()
    3 => it.change_train()
    4 => it.enter_last_minute_delay()
    5 => it.end_journey()
    6..=9 => it.change_cancellation()
    10 | 11 => it.rebook_stranded()
    else => it.change_station()
  })
}

test "every rule holds in a morning when passengers are reported on their platforms" (seed: u32) {
  set_time_limit(120s)
  plan = Plan { bookings: 15, starts: "09:30", steps: 80, tries_endings: true }
  run_morning(seed, plan, it => match it.rng.below(18) {
    0..=2 => it.change_journey()
    3..=5 => it.change_train()
    6 => it.enter_last_minute_delay()
    7 => it.end_journey()
    8 => it.change_cancellation()
    9 => it.rebook_stranded()
    10..=14 => it.report_waiting()
    15 => it.take_back_report()
    else => it.change_station()
  })
}

test "every rule holds in a morning when the delays of canceled trains are put right" (seed: u32) {
  set_time_limit(120s)
  plan = Plan { bookings: 10, starts: "09:50", steps: 60 }
  run_morning(seed, plan, it => match it.rng.below(12) {
    0..=2 => it.change_cancellation()
    3..=7 => it.correct_delay()
    8 => it.enter_last_minute_delay()
    9 | 10 => it.report_waiting()
    else => it.rebook_stranded()
  })
}

test "every rule holds in a morning when connections go on hold, and come off it" (seed: u32) {
  set_time_limit(120s)
  plan = Plan { bookings: 10, starts: "09:50", steps: 60 }
  run_morning(seed, plan, it => match it.rng.below(12) {
    0..=5 => it.change_hold()
    6 => it.change_journey()
    7 => it.enter_last_minute_delay()
    8 => it.change_cancellation()
    9 => it.report_waiting()
    10 => it.rebook_stranded()
    else => it.change_station()
  })
}

test "every rule holds in a morning when trains stop short, and their arrivals are corrected" (
  seed: u32,
) {
  set_time_limit(120s)
  plan = Plan { bookings: 15, starts: "09:50", steps: 60 }
  run_morning(seed, plan, it => match it.rng.below(8) {
    0..=3 => it.stop_short()
    4..=6 => it.correct_last_stop()
    else => it.change_station()
  })
}

// A morning tries this many bookings at 09:00, and takes its steps from `starts` on. After each, it
// can also check what would happen if a train were overdue, or a journey were ended early.
data Plan {
  bookings: Size,
  starts: Text,
  steps: Size,
  tries_overdue_trains: Bool = false,
  tries_endings: Bool = false,
}

fn run_morning(seed: u32, plan: Plan, change: fn(edit Morning)) {
  var morning = Morning(seed)
  for _ in 0..plan.bookings { morning.book() }
  morning.now = at(plan.starts)
  for _ in 0..plan.steps {
    morning.step(change)
    if plan.tries_overdue_trains { morning.try_overdue_trains() }
    if plan.tries_endings { _ = morning.try_ending_journeys() }
  }
}

// A morning of random events on a railway that's short of staff. Each journey's passenger is named
// after it, and `passenger` is the one who made the latest change, if a dispatcher didn't.
// `chosen` is the meeting whose attendant it chose, if it did, `canceled` is the train whose
// cancellation it set or lifted, and `delayed` is the one that it gave a delay.
type Morning {
  state: State,
  now: Moment,
  rng: random.Rng,
  ids: Int = 0,
  passenger: Text? = none,
  chosen: MeetingKey? = none,
  canceled: Text? = none,
  delayed: Text? = none,
  splits: Splits = Splits {},
  reports: Reports = Reports(),
  whereabouts: Whereabouts = Whereabouts {},
  absences: Absences = Absences {},
  picks: Picks = Picks {},
}

fn Morning.new(seed: u32) -> Morning {
  var morning = Morning { state: sample_railway(), now: at("09:00"), rng: random.new(seed) }
  for id in sample_stations { morning.state.stations.put(id, morning.layout()) }

  for number in 0..6 {
    var run = sample_train(sample_stations.map(id => (id, "1", "09:30")))
    var time = at("09:30") + 1m * morning.rng.below(90)
    for edit stop in run.stops {
      stop.platform = morning.pick(sample_station().platforms)
      stop.scheduled = Times { arrives: time, departs: time + 1m * morning.rng.below(3) }
      stop.expected = stop.scheduled
      time = stop.scheduled.departs + 1m * (1 + morning.rng.below(15))
    }

    morning.state.trains.put("t{number}", run)
  }

  morning
}

// Lets a little time pass, makes the change, and checks every rule.
fn Morning.step(edit self, change: fn(edit Morning)) {
  before = copy @state
  @passenger = none
  @chosen = none
  @canceled = none
  @delayed = none
  @now += 30s * @rng.below(6)
  @whereabouts.follow_routes(@state, @now)
  @absences.follow_lists(@state, @now)
  change(edit self)

  audit(@state, @now)
  for id in @state.journeys.all().keys() {
    booked = @state.meetings_of(id)
    expect aboard.meetings_begun(booked, @now).ceil_div(2)
      == plain_cancellation.rides_begun(@state, id, booking.rides_of(booked), @now)
  }

  audit_reply(before, @state)
  audit_notice(before, @state, @chosen, @now)
  @reports.audit(@state, @passenger is none, @now, edit @whereabouts)
  @whereabouts.audit(@state, @now)
  @whereabouts.audit_returns(before, @state, @now)
  @splits.audit(before, @state, @canceled, @delayed, @now)
  renumbered = if @canceled is none and @delayed is none {
    copy before
  } else {
    audit.renumber(before, @state, edit @absences, edit @picks)
  }

  @absences.audit(renumbered, @state, @chosen, @now)
  @picks.audit(renumbered, @state, @chosen, @now)
  role = if @passenger is none { access.admin_role } else { 0 }
  var tx = saved_state.fake_tx(@passenger else "admin", @now, role)
  saved_state.run_rules(before, @state, edit tx)
  expect tx.broken_rule is none
}

// A dispatcher who's told of a change is told of each meeting that no longer looks as it did.
fn audit_reply(before: State, after: State) {
  listed = views.shown_as_changed(before, after)
  for id in after.journeys.all().keys() {
    if after.meetings_of(id) == before.meetings_of(id) { continue }
    for key in after.meetings.all().under(id).keys() {
      looks_the_same = before.meetings.has(key)
        and json.encode(views.work_item(before, key)) == json.encode(views.work_item(after, key))
      expect looks_the_same or listed.has(key)
    }
  }
}

// Random values

fn Morning.pick<T: Copy + Owned>(edit self, choices: [T]) -> T { choices[@rng.below(choices.size)] }

// The gate is 4 minutes from platform 1, and 5 from the others. In some, the stairs are slower than
// the elevators.
fn Morning.layout(edit self) -> Station {
  var layout = Station { ..sample_station(), gate_minutes: @pick<Minutes>([4, 5, 10, 20, 40]) }
  if @rng.below(2) == 0 {
    layout.passages.push(by_elevator("2", "3", "freight", 1 + @rng.below(12)))
  }

  slowest = @pick([1, 4, 12])
  for edit passage in layout.passages { passage.staff_minutes = 1 + @rng.below(slowest) }
  layout
}

fn Morning.new_id(edit self) -> Text {
  @ids += 1
  "{@ids}"
}

fn Morning.period(edit self) -> Period {
  starts = @now + 1m * (@rng.below(60) - 20)
  Period { starts, ends: starts + 1m * (1 + @rng.below(120)) }
}

// Adds rides from the station at `first`, on trains that may or may not connect.
fn Morning.rides(edit self, first: Size) -> List<Ride> {
  var rides = List<Ride>(), from = first
  while from < 3 and (rides.is_empty() or @rng.below(3) > 0) {
    to = from + 1 + @rng.below(3 - from)
    rides.push(ride("t{@rng.below(6)}", sample_stations[from], sample_stations[to]))
    from = to
  }

  rides
}

// What passengers do

fn Morning.book(edit self) {
  wish = Wish { journey: @new_id(), rides: @rides(@rng.below(3)) }
  meetings = @accepted(wish) else return
  @passenger = wish.journey
  journey = Journey { passenger: wish.journey, name: "Ann", note: "", ends: @now }
  @state.journeys.put(wish.journey, journey)
  @state.save_meetings(wish.journey, meetings)
}

fn Morning.change_journey(edit self) {
  id = @rng.choice(@state.journeys.all().keys()) else return
  booked = @state.meetings_of(id)
  begun = aboard.meetings_begun(booked, @now)
  @passenger = id
  match @rng.below(4) {
    0 => if begun == 0 { cancel_journey(edit @state, id, @now) }
    1 => @assign((id, @rng.below(booked.size)))
    else => {
      var rides = booking.rides_of(booked)
      last = @rng.below(rides.size)
      kept = rides.split_off(last)[0]
      rides.append(@rides(sample_stations.find(kept.from) else panic("it's a sample")))
      if @rng.below(2) == 0 and @state.train(kept.train).serves(kept.from, rides[last].to) {
        rides[last].train = kept.train
      }

      // Now and then it's a dispatcher, who may know that they missed that ride.
      var wish = Wish { journey: id, rides, begun }
      caller = @rng.below(4)
      if caller <= 1 {
        wish.by_dispatcher = true
        @passenger = none
      }

      if caller == 0 {
        wish.begun = min(begun, 2 * last)
        wish.has_missed = true
      }

      if wish.keeps_begun(booked) and @accepted(wish) is some(meetings) {
        rebook_journey(edit @state, id, meetings, @now)
      }
    }
  }
}

fn Morning.end_journey(edit self) {
  (wish, meetings) = @rng.choice(@try_ending_journeys()) else return
  if not wish.by_dispatcher { @passenger = wish.journey }
  rebook_journey(edit @state, wish.journey, meetings, @now)
}

// Each passenger who's between trains asks to end their journey there, and so does a dispatcher.
// Returns the wishes that would be accepted.
fn Morning.try_ending_journeys(self) -> List<(Wish, List<Meeting>)> {
  var accepted = List<(Wish, List<Meeting>)>()
  for journey in @state.journeys.all().keys() {
    booked = @state.meetings_of(journey)
    begun = aboard.meetings_begun(booked, @now)
    if begun % 2 == 1 or not 0 < begun < booked.size { continue }
    for by_dispatcher in [false, true] {
      wish = Wish { journey, rides: booking.rides_of(booked[..begun]), begun, by_dispatcher }

      if @accepted(wish) is some(meetings) { accepted.push((wish, meetings)) }
    }
  }

  accepted
}

// Takes the wish or else its suggestion. Both answers have to be the plain version's.
fn Morning.accepted(self, wish: Wish) -> List<Meeting>? {
  world = World { state: @state, whereabouts: @whereabouts, now: @now }
  match booking.offer(@state, wish, @now) {
    :whole(meetings) => {
      expect world.gaps(wish) == []
      return meetings
    }
    :gaps(gaps) => expect gaps == world.gaps(wish) and not gaps.is_empty()
  }

  suggested = suggestion.suggest(@state, wish, @now)
  expect suggested == world.suggestion(wish)
  rides = try suggested
  expect rides.map(it => (it.from, it.to)) == wish.rides.map(it => (it.from, it.to))
  other = Wish { ..wish, rides }
  expect other.keeps_begun(@state.meetings_of(wish.journey))
  :whole(meetings) = booking.offer(@state, other, @now) else panic("a suggestion can be booked")
  meetings
}

// Delays and platform changes

fn Morning.change_train(edit self) {
  id = "t{@rng.below(6)}"
  var run = @state.train(id)
  stop = @rng.below(run.stops.size)
  if @rng.below(3) == 0 {
    run.stops[stop].platform = @pick(sample_station().platforms)
  } else {
    run = run.delayed(stop, @pick(DelayStart.all), @rng.below(30))
  }

  @update(id, run)
}

// A train that was due some time ago turns out to be only now coming in.
fn Morning.enter_late_delay(edit self) {
  overdue = @rng.choice(@state.meetings.all().values().filter(it => it.at < @now)) else return
  run = @state.train(overdue.train)
  stop = run.position_of(overdue.station) else panic("it calls there")
  minutes = (@now - run.stops[stop].scheduled.arrives).seconds() / 60 + @rng.below(8)
  @update(overdue.train, run.delayed(stop, :arrival, minutes))
}

// A train that's due about now, or is overdue, turns out to be somewhat later.
fn Morning.enter_last_minute_delay(edit self) {
  due = @rng.choice(@meetings_about_now()) else return
  expected = max(due.at, @now) + 1m * @rng.below(@pick([8, 30]))
  @update(due.train, delayed_until(@state, due, expected))
}

// Checks what would happen if each overdue train turned out to be only now coming in.
fn Morning.try_overdue_trains(self) {
  for due in @meetings_about_now().filter(it => it.at < @now and it.attendant is not none) {
    late = delayed_until(@state, due, @now + 1m)
    if not late.runs_forward() { continue }
    var state = copy @state, absences = copy @absences, picks = Picks {}
    absences.follow_lists(@state, @now)
    update_train(edit state, due.train, late, @now)
    renumbered = audit.renumber(@state, state, edit absences, edit picks)
    absences.audit(renumbered, state, none, @now)
  }
}

fn Morning.update(edit self, id: Str, run: Train) {
  if not run.runs_forward() { return }
  if run.stops.map(it => it.platform) == @state.train(id).stops.map(it => it.platform) {
    @delayed = id
  }

  update_train(edit @state, id, run, @now)
}

fn delayed_until(state: State, due: Meeting, expected: Moment) -> Train {
  run = state.train(due.train)
  stop = run.position_of(due.station) else panic("it calls there")
  run.delayed(stop, :arrival, (expected - run.stops[stop].scheduled.arrives).seconds() / 60)
}

fn Morning.meetings_about_now(self) -> List<Meeting> {
  @state.meetings.all().values().filter(it => (it.at - @now).abs() < 30m)
}

// Stations and staff

fn Morning.change_station(edit self) {
  id = @pick(sample_stations)
  period = @period()
  match @rng.below(8) {
    0 => {
      ends = if @rng.below(3) == 0 { none } else { some(period.ends) }
      closure = Closure { elevator: @pick(["east", "west"]), starts: period.starts, ends }
      add_closure(edit @state, id, @new_id(), closure, @now)
    }
    1 | 2 => if @rng.choice(@state.closures.all().keys()) is some((station, key)) {
      lift_closure(edit @state, station, key, @now)
    }
    3 => if @rng.choice(@state.shifts.all().keys()) is some(key) {
      remove_shifts(edit @state, [key], @now)
    }
    4 => save_layout(edit @state, id, @layout(), @now)
    else => add_shift(
      edit @state,
      id,
      @new_id(),
      Shift { attendant: "{id}{1 + @rng.below(3)}", period },
      @now,
    )
  }
}

// The next ride of a passenger who's about to change trains loses its staff, or gets some back.
fn Morning.change_hold(edit self) {
  changing = @state.meetings.all().keys().filter(key => {
    key.1 > 0 and key.1 % 2 == 0 and (@state.meeting(key).at - @now).abs() < 30m
  })

  (journey, index) = @rng.choice(changing) else return
  each = @state.meeting((journey, index + @pick([0, 1, 1])))
  if each.attendant is some(attendant) {
    keys = @state.shifts.all_with_key(it => it.attendant, attendant).keys()
    remove_shifts(edit @state, keys, @now)
  } else {
    add_shift(edit @state, each.station, @new_id(), shift("{each.station}1"), @now)
  }
}

// A dispatcher tries each attendant for each uncovered meeting, and then assigns one to this one.
fn Morning.assign(edit self, key: MeetingKey) {
  for (uncovered, each) in @state.uncovered_from(@now).to_list() {
    for number in 1..=3 { _ = @with_attendant(uncovered, "{each.station}{number}") }
  }

  attendant = "{@state.meeting(key).station}{1 + @rng.below(3)}"
  @state = @with_attendant(key, attendant) else return
  @passenger = none
  @chosen = key
}

// A dispatcher's choice stands, unless the ride is canceled, or the attendant is off shift or can't
// get there from a meeting that's over.
fn Morning.with_attendant(self, key: MeetingKey, attendant: Str) -> State? {
  over = @state.meetings.all()
    .to_list()
    .filter(((other_key, other)) => other_key != key and other.at + 2m <= @now)
    .map(row => row.1)
  is_able = not @state.meeting(key).is_canceled
    and free_shifts(@state, @state.meeting(key), over).any(shift => shift.attendant == attendant)

  var assigned = copy @state
  replanning.assign(edit assigned, key, attendant, @now) catch _ {
    expect not is_able
    return none
  }

  expect is_able and assigned.meeting(key).attendant == attendant
  assigned
}

// Cancellations and rebooking

// Cancels a train, which is often one that a passenger is about to meet, or lifts a cancellation.
fn Morning.change_cancellation(edit self) {
  var id: Text = "t{@rng.below(6)}"
  if @rng.below(2) == 0 and @rng.choice(@meetings_about_now()) is some(due) { id = due.train }
  run = @state.train(id)
  var from: Id? = run.stops[@rng.below(run.stops.size - 1)].station
  if run.canceled_from is not none and @rng.below(4) > 0 { from = none }
  set_cancellation(edit @state, id, from, @now)
  @canceled = id
}

// A train that a passenger is on is canceled from one of the stops on their way.
fn Morning.stop_short(edit self) {
  rides = @state.meetings.all().values().chunks(2).map(ends => (ends[0], ends[1]))
  (on, off) = @rng.choice(
    rides.filter(((on, off)) => not on.is_canceled and on.at <= @now < off.at)
  ) else return
  run = @state.train(on.train)
  stop = @rng.choice(run.stops.filter(it => on.station < it.station < off.station)) else return
  if run.canceled_from is not none { return }
  set_cancellation(edit @state, on.train, stop.station, @now)
  @canceled = on.train
}

// A train that's canceled, or that a passenger on one is to take, gets a delay, or has it put
// right.
fn Morning.correct_delay(edit self) {
  canceled = @state.meetings.all().keys().filter(key => @state.meeting(key).is_canceled)
  (journey, _) = @rng.choice(canceled) else return
  due = @pick(@state.meetings_of(journey))
  run = @state.train(due.train)
  stop = @pick([0, run.position_of(due.station) else panic("it calls there")])
  @update(due.train, run.delayed(stop, :arrival, @rng.below(@pick([1, 5, 40]))))
}

// A train that has stopped short gets another time or platform there, or goes on after all.
fn Morning.correct_last_stop(edit self) {
  stopped = @state.meetings.all().values().filter(it => it.is_split_off and it.at < @now)
  rest = @rng.choice(stopped) else return
  var run = @state.train(rest.train)
  stop = run.position_of(rest.station) else panic("it calls there")
  match @rng.below(4) {
    0 => {
      set_cancellation(edit @state, rest.train, none, @now)
      @canceled = rest.train
    }
    1 => {
      run.stops[stop].platform = @pick(sample_station().platforms)
      @update(rest.train, run)
    }
    else => @update(rest.train, run.delayed(stop, :arrival, @rng.below(8)))
  }
}

// The outcome has to be the plain version's, and a second call has to move nobody.
fn Morning.rebook_stranded(edit self) {
  until = @now + 1m * @rng.below(120)
  before = copy @state
  var plain = copy @state
  answers = rebooking.rehearse(@state, until, @now)
  outcome = rebooking.rebook_stranded(edit @state, until, @now, answers)
  expect outcome == plain_rebooking.rebook_all(edit plain, @whereabouts, until, @now)
  expect @state.meetings_changed_since(plain) == []
  expect @state.journeys.all().to_list() == plain.journeys.all().to_list()
  plain_rebooking.audit_moves(before, @state, outcome.rebooked, @now)
  expect rebooking.rebook_stranded(edit plain, until, @now).rebooked == []
}

// Reports of waiting passengers

// A dispatcher tries a report for each meeting, and then makes one of those that are taken.
fn Morning.report_waiting(edit self) {
  var taken = List<MeetingKey>()
  for key in @state.meetings.all().keys() {
    var state = copy @state, is_taken = true
    waiting.report(edit state, key, @now) catch _ { is_taken = false }
    expect is_taken == plain_waiting.is_taken(@state, key, @now)
    if is_taken { taken.push(key) }
  }

  transfers = taken.filter(key => key.1 > 0)
  key = @rng.choice(transfers + transfers + taken) else return
  waiting.report(edit @state, key, @now)
  @reports.add(@state, key, edit @whereabouts)
}

fn Morning.take_back_report(edit self) {
  reported = @state.meetings.all().keys().filter(key => @state.meeting(key).is_waiting())
  key = @rng.choice(reported) else return
  waiting.take_back(edit @state, key, @now)
  @reports.take_back(@state, key, edit @whereabouts)

  // A canceled ride's walk is planned only when it's restored.
  here = @state.meeting(key)
  expect here.is_canceled or (here.walk is some(given) and @now <= given.period.starts)
}
