// Checks a whole State against the rules in NOTES.md, slowly and plainly. It shares no logic with
// the planner, so that a mistake there isn't repeated here.
import ./meeting { Kind, Meeting }
import ./roster { Shift }
import ./state { MeetingKey, State }
import ./station { Id, Passage }
import ./walk { Walk }

pub fn audit(state: State, now: Moment) {
  all = state.meetings.all().to_list()
  for (key, each) in all {
    stop = state.train(each.train).stops.first_where(it => it.station == each.station)
      else panic("it calls there")
    expect each.platform == stop.platform
    expect each.at == if key.1 % 2 == 0 { stop.expected.departs } else { stop.expected.arrives }
    off = state.meeting((key.0, key.1 / 2 * 2 + 1))
    expect each.is_canceled
      == (state.train(each.train).canceled_from is some(last) and last < off.station)
    if each.is_canceled {
      expect each.attendant is none and each.walk?.way is not some(:open(_))
      continue
    }

    if each.at + 2m > now { audit_attendant(state, all, key, each, now) }
    audit_walk(state, key, each, now)
  }

  lacking = all.filter(((_, each)) => each.attendant is none or each.walk?.way is some(:blocked(_)))
  expect state.meetings.all_by(it => it.uncovered).keys().sorted() == lacking.map(((key, _)) => key)
  audit_spaces(all)
}

fn audit_attendant(
  state: State,
  all: [(MeetingKey, Meeting)],
  key: MeetingKey,
  each: Meeting,
  now: Moment,
) {
  free = free_shifts(state, each, all.filter(row => row.0 != key).map(row => row.1))
  if each.attendant is some(attendant) {
    expect free.any(shift => shift.attendant == attendant)
  } else if has_notice(state, each, now) {
    expect free.is_empty()  // Nobody's left without an attendant while one is free.
  }
}

// An attendant who's told of a meeting by this change has the time to get there from anywhere,
// unless they're on its platform or on their way to it. `chosen` is one that a dispatcher assigned.
pub fn audit_notice(before: State, after: State, chosen: MeetingKey?, now: Moment) {
  for (key, each) in after.meetings.all().to_list() {
    attendant = each.attendant else continue
    if key == chosen or each.at + 2m <= now or has_notice(after, each, now) { continue }
    known = before.meetings.all().values().filter(it => it.attendant == attendant)
    if known.any(it => it.platform == each.platform and now < it.at + 2m and it.at <= each.at) {
      continue
    }

    last = known.filter(it => it.at + 2m <= now).max_by(it => it.at) else panic("they had none")
    expect last.platform == each.platform
    expect after.shifts.all().values().any(shift => {
      shift.attendant == attendant and shift.period.starts <= last.at and now < shift.period.ends
    })
  }
}

// When each overdue meeting's attendant left its platform. It's worked out by watching the
// stations' lists as time passes, and not from anything that the planner has kept.
// `redrawn` has the meetings whose station got a new layout after that.
pub data Absences {
  left: Map<MeetingKey, Moment> = Map(),
  picked: Set<MeetingKey> = Set(),
  redrawn: Set<MeetingKey> = Set(),
}

// Call this when time has passed, and before the next change.
pub fn Absences.follow_lists(edit self, state: State, now: Moment) {
  all = state.meetings.all().to_list()
  for (key, each) in all {
    if each.attendant is none or each.at + 2m > now { continue }
    walks = staff_times(state, each)
    for (_, other) in all {
      if other.attendant != each.attendant or other.at <= each.at { continue }
      walk = walks.get(other.platform) else panic("staff can reach it")
      sets_out = max(other.at - 3m - walk, each.at + 2m)
      if other.platform != each.platform and sets_out <= now {
        @left[key] = min(sets_out, @left.get(key) else sets_out)
      }
    }
  }
}

// When a meeting moves later on its platform, an attendant who had left before it ended keeps it
// only with notice. One who hadn't keeps it if they're free.
pub fn Absences.audit(edit self, before: State, after: State, chosen: MeetingKey?, now: Moment) {
  if chosen is some(key) { @picked.add(key) }
  for (key, was) in before.meetings.all().to_list() {
    each = after.meetings.get(key) else continue
    is_same = each.is_at_door_of(was) and each.platform == was.platform and not each.is_canceled
    if is_same and was.attendant is some(attendant) and each.at > was.at {
      others = (before.meetings.all().to_list() + after.meetings.all().to_list())
        .filter(row => row.0 != key)
        .map(row => row.1)
      can_stay = free_shifts(after, each, others)
        .any(shift => shift.attendant == attendant and shift.period.starts <= was.at)
      if @left.get(key) is some(time) and time < each.at + 2m {
        // Whether they were at a meeting that's over may be judged by today's walking times.
        is_in_doubt = each.at + 2m <= now and @redrawn.has(key)
        expect each.attendant != attendant or has_notice(after, each, now) or is_in_doubt
      } else if can_stay and not @picked.has(key) {
        expect each.attendant == attendant
      }
    }

    is_redrawn = before.layout(was.station) != after.layout(was.station)
    if is_redrawn and @left.has(key) { @redrawn.add(key) }
    is_back = @left.get(key) is some(time) and time < each.at + 2m
    if not is_same or each.attendant != was.attendant or is_back { @left.swap_remove(key) }
  }

  @left.retain((key, _) => after.meetings.has(key))
}

// Each meeting whose attendant a dispatcher picked, as it was then, until it moves.
pub data Picks { meetings: Map<MeetingKey, Meeting> = Map() }

// No alighting goes without an attendant for the sake of boardings that can't be reached.
pub fn Picks.audit(edit self, before: State, after: State, chosen: MeetingKey?, now: Moment) {
  if chosen is some(key) { @meetings[key] = after.meeting(key) }
  @meetings.retain((key, was) => after.meetings.get(key) is some(each) and is_unmoved(was, each))

  all = after.meetings.all().to_list()
  needed =
    all.filter(((key, each)) => not is_out_of_reach(each, now) or @has(key, each)).map(row => row.1)
  for (_, each) in all {
    if each.is_canceled { continue }
    if each.kind is :alighting and each.attendant is none and has_notice(after, each, now) {
      expect free_shifts(after, each, needed).is_empty()
    }
  }

  has_same_staffing = before.shifts.all().to_list() == after.shifts.all().to_list()
    and before.stations.all().to_list() == after.stations.all().to_list()
  if has_same_staffing and chosen is none { @audit_losses(before, after, now) }
}

// Nor does a meeting that stays put lose its attendant, except to an alighting that needs them.
fn Picks.audit_losses(self, before: State, after: State, now: Moment) {
  for (key, was) in before.meetings.all().to_list() {
    each = after.meetings.get(key) else continue
    if was.attendant is none or was.attendant == each.attendant { continue }
    if not is_unmoved(was, each) { continue }
    expect is_out_of_reach(was, now) or is_out_of_reach(each, now)
    expect after.meetings.all().to_list().any(((taker_key, taker)) => {
      taker.kind is :alighting
        and taker.attendant == was.attendant
        and not free_shifts(after, was, [taker]).any(shift => shift.attendant == was.attendant)
        and (not @has(key, was) or before.meetings.get(taker_key)?.attendant is not none)
    })
  }
}

fn Picks.has(self, key: MeetingKey, each: Meeting) -> Bool {
  @meetings.get(key) is some(picked) and picked.attendant == each.attendant
}

fn is_unmoved(was: Meeting, each: Meeting) -> Bool {
  (was.train, was.station, was.platform, was.at, was.is_canceled)
    == (each.train, each.station, each.platform, each.at, each.is_canceled)
}

fn is_out_of_reach(each: Meeting, now: Moment) -> Bool {
  each.kind is :boarding and each.walk?.way is some(:blocked(_)) and now < each.at + 2m
}

// Splitting or joining a ride renumbers meetings. This moves what's known of each to its new
// number, and returns the earlier state with its meetings moved too.
pub fn renumber(before: State, after: State, edit absences: Absences, edit picks: Picks) -> State {
  var moved = copy before, known = Absences {}, chosen = Picks {}
  for key in before.meetings.all().keys() { moved.meetings.remove(key) }
  for (key, was) in before.meetings.all().to_list() {
    number = after.meetings_of(key.0)
        .find_where(it => (it.kind, it.station) == (was.kind, was.station))
      else continue
    new: MeetingKey = (key.0, number)
    moved.meetings.put(new, was)
    if absences.left.get(key) is some(time) { known.left[new] = time }
    if absences.picked.has(key) { known.picked.add(new) }
    if absences.redrawn.has(key) { known.redrawn.add(new) }
    if picks.meetings.get(key) is some(picked) { chosen.meetings[new] = picked }
  }

  absences = known
  picks = chosen
  moved
}

// Returns the shifts whose attendants could take this meeting as well as the others.
pub fn free_shifts(state: State, each: Meeting, others: [Meeting]) -> List<Shift> {
  walks = staff_times(state, each)
  state.shifts.all().under(each.station).values().filter(shift => {
    shift.period.starts <= each.at - 3m
      and each.at + 2m <= shift.period.ends
      and others.all(other => {
        if other.station != each.station or other.attendant != shift.attendant { return true }
        (other.at - each.at).abs()
          >= 5m + (walks.get(other.platform) else panic("staff can reach it"))
      })
  })
}

pub fn has_notice(state: State, each: Meeting, now: Moment) -> Bool {
  staff_times(state, each).all((_, walk) => now + walk <= each.at - 3m)
}

fn staff_times(state: State, each: Meeting) -> Map<Text, Duration> {
  times_from(each.platform, state.layout(each.station).passages, passage => passage.staff_minutes)
}

fn audit_walk(state: State, key: MeetingKey, each: Meeting, now: Moment) {
  layout = state.layout(each.station)
  gate_time = 1m * layout.gate_minutes
  (from, to, starts, ends): (Text, Text, Moment, Moment) = if key.1 == 0 {
    ("gate", each.platform, each.at - 3m - gate_time, each.at - 3m)
  } else if key.1 % 2 == 0 {
    arrival = state.meeting((key.0, key.1 - 1))
    (arrival.platform, each.platform, arrival.at + 2m, each.at - 3m)
  } else {
    // Nobody gets off a train with nowhere to go.
    goes_on = [1, 2].all(ahead => {
      state.meetings.get((key.0, key.1 + ahead)) is some(next)
        and next.attendant is not none
        and next.walk?.way is not some(:blocked(_))
    })

    if goes_on { expect each.walk is none }
    if goes_on or (each.walk is none and each.at + 2m <= now) { return }
    (each.platform, "gate", each.at + 2m, each.at + 2m + gate_time)
  }

  walk = each.walk else panic("it needs a walk")
  if walk.way is :done { return }  // plain_waiting.tests says who's waiting.
  expect (walk.from, walk.to) == (from, to)

  // A way out that's over doesn't begin again if the station then allows longer.
  if ends <= now or (to == "gate" and walk.period.ends <= now) { return }
  expect starts <= walk.period.starts <= max(starts, now) and walk.period.ends == ends
  usable = usable_passages(state, each.station, max(starts, now), ends)
  match walk.way {
    :open(route) => {
      var (place, time) = (from, starts)
      for step in route {
        expect step.from == place and usable.any(it => {
          ((it.from, it.to) == (step.from, step.to) or (it.to, it.from) == (step.from, step.to))
            and (it.elevator, it.step_free_minutes) == (step.elevator, step.minutes)
        })

        place = step.to
        time += 1m * step.minutes
      }

      expect place == to and time <= ends
    }

    // Before the passenger sets out, a walk is blocked only if there's really no way.
    :blocked(obstacle) => {
      if now <= starts and walk.passed.is_empty() {
        expect step_free_times(from, usable).get(to) is not some(time) or starts + time > ends
      }

      // More time is of use only if there's a route from everywhere that they may be. A closure may
      // have ended since the walk was planned.
      if obstacle is :too_little_time {
        expect has_routes(walk, usable)
      } else {
        expect not has_routes(walk, usable_passages(state, each.station, walk.period.starts, ends))
      }
    }

    :done => {}
  }
}

fn has_routes(walk: Walk, usable: [Passage]) -> Bool {
  times = step_free_times(walk.to, usable)
  times.has(walk.from) and walk.passed.all(place => times.has(place))
}

// Returns the passages that a wheelchair can take for the whole of this time.
pub fn usable_passages(state: State, station: Str, starts: Moment, ends: Moment) -> List<Passage> {
  closed = state.closures.all()
    .under(station)
    .values()
    .filter(it => it.starts < ends and (it.ends is not some(reopens) or reopens > starts))
    .map(it => it.elevator)
  state.layout(station).passages
    .filter(it => it.step_free_minutes is not none and not closed.any(id => it.elevator == id))
}

pub fn step_free_times(start: Str, usable: [Passage]) -> Map<Text, Duration> {
  times_from(start, usable, passage => passage.step_free_minutes else panic("it's usable"))
}

// Where each passenger may be in a station, by journey, station and the kind of meeting whose route
// led there. It's worked out from the routes that they were shown, and not from what the planner
// has kept in `Walk.passed`. `left` has each journey, station and train that a report shows they've
// got off.
pub data Whereabouts {
  places: Map<(Text, Text, Kind), Set<Text>> = Map(),
  left: Set<(Text, Text, Text)> = Set(),
}

pub fn Whereabouts.of(self, journey: Str, station: Str, kinds: [Kind] = Kind.all) -> List<Text> {
  kinds.flat_map(kind => @places.get((journey, station, kind))?.keys() else [])
}

// Call this when time has passed, and before the next change.
pub fn Whereabouts.follow_routes(edit self, state: State, now: Moment) {
  for (key, each) in state.meetings.all().to_list() {
    walk = each.walk else continue
    if walk.way is :open(route) and walk.period.starts < now {
      edit places = @places.get_or_insert((key.0, each.station, each.kind), Set())
      places.add(walk.from)
      for step in route { places.add(step.to) }
    }
  }
}

// Wherever they may be, they can get to the end of the walk that they're shown. While they're shown
// both a way out and a transfer that isn't confirmed, they can finish the one that they took.
pub fn Whereabouts.audit(edit self, state: State, now: Moment) {
  @left.retain(((journey, station, train)) => {
    state.meetings_of(journey)
      .any(it => (it.kind, it.station, it.train) == (:alighting, station, train))
  })

  @places.retain(((journey, station, _), _) => {
    here = state.meetings_of(journey).filter(it => it.station == station)
    is_aboard = here.any(it => {
      it.kind is :alighting and now <= it.at + 2m and not @left.has((journey, station, it.train))
    })

    not is_aboard and here.any(it => it.walk is not none)
  })

  for (key, each) in state.meetings.all().to_list() {
    walk = each.walk else continue
    if walk.way is not :open(_) or walk.period.ends <= now { continue }
    usable = usable_passages(state, each.station, max(walk.period.starts, now), walk.period.ends)
    times = step_free_times(walk.to, usable)
    routes = state.meetings_of(key.0)
      .count(it => it.station == each.station and it.walk?.way is some(:open(_)))
    kinds: List<Kind> = if routes == 2 { [each.kind] } else { [:boarding, :alighting] }
    for place in @of(key.0, each.station, kinds) {
      expect times.get(place) is some(time) and walk.period.starts + time <= walk.period.ends
    }
  }
}

// Whether they may have set out for the gate from the transfer to this boarding, which isn't
// confirmed.
pub fn Whereabouts.may_have_given_up(self, state: State, journey: Str, index: Size) -> Bool {
  booked = state.meetings_of(journey)
  index > 0
    and meeting.status(booked, index) is not :confirmed
    and not @of(journey, booked[index].station, [:alighting]).is_empty()
}

// The harm: nobody who may have set out for the gate is confirmed with no time to come back. Call
// this after `audit`.
pub fn Whereabouts.audit_returns(self, before: State, after: State, now: Moment) {
  for ((journey, index), each) in after.meetings.all().to_list() {
    if each.kind is :alighting or index == 0 or each.is_waiting() { continue }
    if meeting.status(after.meetings_of(journey), index) is not :confirmed { continue }
    booked = before.meetings_of(journey)
    was = booked.find_where(it => it.kind is :boarding and it.station == each.station) else continue
    if not @may_have_given_up(before, journey, was) { continue }

    // With no way out still shown, they may have come back and boarded before this hold began.
    if booked[was - 1].walk is none and each.at - 3m <= now { continue }
    times = step_free_times(each.platform, usable_passages(after, each.station, now, each.at - 3m))
    for place in @of(journey, each.station) {
      expect times.get(place) is some(time) and now + time <= each.at - 3m
    }
  }
}

// Every train in the tests has one space at each door, and its stations are in alphabetical order.
fn audit_spaces(all: [(MeetingKey, Meeting)]) {
  rides = all.chunks(2).map(ends => (ends[0].1, ends[1].1.station))
  for i, (boarding, to) in rides {
    for (other, other_to) in rides[..i] {
      if (boarding.train, boarding.space) == (other.train, other.space) {
        expect to <= other.station or other_to <= boarding.station
      }
    }
  }
}

fn times_from(start: Str, passages: [Passage], minutes: fn(Passage) -> Int) -> Map<Text, Duration> {
  var best = Map<Text, Duration>()
  best[start] = 0s
  for _ in passages {
    for passage in passages {
      for (from, to) in [(passage.from, passage.to), (passage.to, passage.from)] {
        total = (best.get(from) else continue) + 1m * minutes(passage)
        best[to] = min(total, best.get(to) else total)
      }
    }
  }

  best
}
