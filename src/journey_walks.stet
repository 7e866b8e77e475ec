// Fits one journey's walks to the stored railway. Booking and replanning both use this.
import ./detours
import ./meeting { Meeting, goes_on, has_help_for_ride }
import ./period { Period }
import ./state { State }
import ./station { Id, Station, gate }
import ./walk { Errand, Obstacle, Walk }

// Gives each boarding the walk that it needs, from the meetings' times and platforms. `booked` is
// the journey's meetings as they're saved.
pub fn plan_ways_in(state: State, edit meetings: List<Meeting>, booked: [Meeting], now: Moment) {
  claim differ_only_in_walks_and_detours(meetings, old meetings)

  // **Each walk is the one that its trains call for.**
  claim has_ways_in(state, meetings, now)

  // **A passenger is waiting just if they were reported on that platform,** whatever the time.
  claim every index, each in meetings {
    each.kind is :alighting
      or each.is_waiting() == was_seen_on((old meetings)[index], each.platform)
  }

  for index in 0..meetings.size {
    invariant every other, each in meetings {
      if other < index {
        each.kind is :alighting
          or each.is_waiting() == was_seen_on((old meetings)[other], each.platform)
      } else {
        each == (old meetings)[other]
      }
    }

    invariant every done in 0..index {
      meetings[done].kind is :alighting or has_its_walk(state, meetings, done, now)
    }

    here = meetings[index]
    if here.kind is :alighting { continue }

    // A report says that they're on one platform, so it goes if the train moves to another.
    if edit meetings[index].walk is some(done) and done.way is :done and done.to == here.platform {
      // Its way out may be about to go, and the report may yet be taken back.
      done.add_passed(places_toward_gate(booked, index, here.station, now))
      continue
    }

    layout = state.layout(here.station)
    errand = way_in(meetings, index, layout)
    follows_canceled = meetings.get(index - 1)?.is_canceled == true
    if here.is_canceled {
      elsewhere = places_toward_gate(booked, index, here.station, now)
      meetings[index].walk = walk.withdraw(errand, here.walk, now, elsewhere)
      continue
    }

    if edit meetings[index].walk is some(earlier) and earlier.is_history(errand, now) {
      // Its way out may be about to go, and the train may yet turn out to be late.
      if earlier.way is :open(_) or follows_canceled {
        earlier.add_passed(places_toward_gate(booked, index, here.station, now))
      }

      continue
    }

    // They may have set out for a train that they no longer take, or for the gate.
    elsewhere = places_toward_train(booked, index, here.station, now)
      + places_toward_gate(booked, index, here.station, now)
    closures = state.closures_at(here.station)
    meetings[index].walk = walk.plan(errand, here.walk, layout.passages, closures, now, elsewhere)
  }
}

// Returns the walk of a boarding whose passenger has just been reported on its platform.
pub fn finished_walk(state: State, booked: [Meeting], index: Size, now: Moment) -> Walk {
  require index < booked.size

  here = booked[index]
  errand = way_in(booked, index, state.layout(here.station))
  walk.finish(errand, here.walk, now, places_toward_gate(booked, index, here.station, now))
}

// Returns the walk of a boarding whose report was a mistake. It starts now at the earliest, from
// wherever their routes had taken the passenger.
pub fn resumed_walk(state: State, booked: [Meeting], index: Size, now: Moment) -> Walk {
  require index < booked.size

  here = booked[index]
  done = here.walk else panic("a boarding has a walk")
  layout = state.layout(here.station)
  closures = state.closures_at(here.station)
  walk.plan(way_in(booked, index, layout), none, layout.passages, closures, now, done.passed)
}

// Gives each alighting the walk to the gate that it needs. That depends on whether the next
// boarding is confirmed, so call this once the ways in are planned and the meetings are staffed. If
// the passenger may have set out for the gate already, it also plans their way back to that
// boarding, which can put it out of reach.
pub fn plan_ways_out_and_back(
  state: State,
  edit meetings: List<Meeting>,
  booked: [Meeting],
  now: Moment,
) {
  claim differ_only_in_walks_and_detours(meetings, old meetings)

  // **Nobody is put on a train to a platform that they can't leave.**
  claim every index, each in meetings {
    each.kind is :boarding or has_its_walk(state, meetings, index, now)
  }

  // **Nobody who may have set out for the gate is confirmed on time that has gone by.**
  claim every index in 0..meetings.size {
    detours.is_called_back_in_time(old meetings, meetings, index, now)
  }

  claim every index, each in meetings {
    each.kind is :alighting or each.is_waiting() == (old meetings)[index].is_waiting()
  }

  claim if has_ways_in(state, old meetings, now) {
    every index in 0..meetings.size { has_its_walk(state, meetings, index, now) }
  }

  // This goes backward, since one with no way out puts its own boarding on hold.
  for index in reverse 0..meetings.size {
    invariant every done in index..meetings.size {
      meetings[done].kind is :boarding or has_its_walk(state, meetings, done, now)
    }

    invariant every other, each in meetings {
      each.kind is :alighting or each.is_waiting() == (old meetings)[other].is_waiting()
    }

    invariant if has_ways_in(state, old meetings, now) { has_ways_in(state, meetings, now) }
    invariant differ_only_in_walks_and_detours(meetings, old meetings)
    invariant every other in 0..index { meetings[other].walk == (old meetings)[other].walk }
    invariant every done in index..meetings.size {
      detours.is_called_back_in_time(old meetings, meetings, done, now)
    }

    if meetings[index].kind is :boarding { continue }
    detours.follow(state, edit meetings, booked, index, now)
    here = meetings[index]
    layout = state.layout(here.station)
    if not needs_way_out(meetings, index, now) {
      meetings[index].walk = none
      continue
    }

    errand = Errand { ..way_out(here.platform, here.period().ends, layout), is_off: here.is_off }
    if here.walk is some(earlier) and earlier.is_history(errand, now) { continue }

    // They may have set out for the next boarding, though it isn't confirmed. A report that stands
    // is left out, so that it leaves no trace if it's taken back.
    elsewhere = if meetings.get(index + 1)?.walk is some(done) and done.way is :done {
      copy done.passed
    } else {
      places_toward_train(booked, index + 1, here.station, now)
    }

    closures = state.closures_at(here.station)
    meetings[index].walk = walk.plan(errand, here.walk, layout.passages, closures, now, elsewhere)
  }
}

fn needs_way_out(meetings: [Meeting], index: Size, now: Moment) -> Bool {
  here = meetings[index]
  has_left = here.walk is none and here.period().ends <= now
  not here.is_canceled and not goes_on(meetings, index) and not has_left
}

// Returns whether an alighting lacks a way out that it needs, or has one that it doesn't, or has a
// detour that doesn't suit the next boarding.
pub fn has_outdated_way_out_or_back(meetings: [Meeting], now: Moment) -> Bool {
  for index, each in meetings {
    if each.kind is :boarding { continue }
    if detours.is_outdated(meetings, index, now) { return true }
    if needs_way_out(meetings, index, now) == (each.walk is none) { return true }
  }

  false
}

pub spec fn has_ways_in(state: State, meetings: [Meeting], now: Moment) -> Bool {
  every index, each in meetings {
    each.kind is :alighting or has_its_walk(state, meetings, index, now)
  }
}

// A dispatcher has reported the passenger of this boarding on the platform.
pub spec fn was_seen_on(boarding: Meeting, platform: Id) -> Bool {
  boarding.walk is some(given) and given.way is :done and given.to == platform
}

pub spec fn differ_only_in_walks_and_detours(these: [Meeting], those: [Meeting]) -> Bool {
  these.size == those.size and every index, each in these {
    each == Meeting { ..those[index], walk: each.walk, detour: each.detour }
  }
}

// The passenger is on the platform 3 minutes before a train leaves, and is free to go 2 minutes
// after one arrives. They need no way out from a canceled ride, or if their next boarding is
// confirmed, or once they've gone without one. They need no way in once they're on the platform.
pub spec fn has_its_walk(state: State, meetings: [Meeting], index: Int, now: Moment) -> Bool {
  here = meetings.get(index) else return false
  if here.kind is :boarding and was_seen_on(here, here.platform) { return true }
  layout = state.stations.row(here.station) else return false
  gate_time = 1m * layout.gate_minutes
  if here.kind is :alighting {
    if here.is_canceled or has_help_for_ride(meetings, index + 1) { return here.walk is none }
    if here.walk is none { return here.at + 2m <= now }

    return walks_between(
      state,
      here,
      here.platform,
      gate,
      here.at + 2m,
      here.at + 2m + gate_time,
      now,
    )
  }

  if meetings.get(index - 1) is some(arrival) {
    walks_between(state, here, arrival.platform, here.platform, arrival.at + 2m, here.at - 3m, now)
  } else {
    walks_between(state, here, gate, here.platform, here.at - 3m - gate_time, here.at - 3m, now)
  }
}

// The meeting's walk joins these places, and keeps within its trains' times. Unless it's over, it
// takes in all that's left of the time, and any route that it has works.
spec fn walks_between(
  state: State,
  here: Meeting,
  from: Id,
  to: Id,
  starts: Moment,
  ends: Moment,
  now: Moment,
) -> Bool {
  given = here.walk else return false
  layout = state.stations.row(here.station) else return false
  if given.from != from or given.to != to or given.way is :done { return false }
  if given.period.ends <= now {
    return (from == gate or starts <= given.period.starts)
      and (to == gate or given.period.ends == ends)
  }

  starts <= given.period.starts <= max(starts, now)
    and given.period.ends == ends
    and given.works(layout.passages, state.closures_at(here.station))
}

// Returns the places to which the walk to this boarding may have taken the passenger.
fn places_toward_train(booked: [Meeting], boarding: Size, station: Id, now: Moment) -> List<Id> {
  on = booked.get(boarding) else return []
  places_on_walk(on, station, now)
}

// The same, for the way out from the alighting before it. A first boarding has none.
pub fn places_toward_gate(booked: [Meeting], boarding: Size, station: Id, now: Moment) -> List<Id> {
  if boarding == 0 { return [] }
  off = booked.get(boarding - 1) else return []
  places_on_walk(off, station, now)
}

// A journey that's being changed may have had this meeting in another station.
fn places_on_walk(each: Meeting, station: Id, now: Moment) -> List<Id> {
  if each.station == station and each.walk is some(given) { given.whereabouts(now) } else { [] }
}

pub fn way_in(meetings: [Meeting], index: Size, layout: Station) -> Errand {
  here = meetings[index]
  starts = here.period().starts
  if index == 0 {
    return Errand {
      from: gate,
      to: here.platform,
      period: Period { starts: starts - 1m * layout.gate_minutes, ends: starts },
    }
  }

  arrival = meetings[index - 1]
  Errand {
    from: arrival.platform,
    to: here.platform,
    period: Period { starts: arrival.period().ends, ends: starts },
    is_off: arrival.is_off,
  }
}

fn way_out(from: Id, starts: Moment, layout: Station) -> Errand {
  Errand { from, to: gate, period: Period { starts, ends: starts + 1m * layout.gate_minutes } }
}

// Returns what would keep a passenger who has got off here from reaching the gate, if they set out
// now from wherever they may be.
pub fn obstacle_to_leaving(
  state: State,
  meetings: [Meeting],
  index: Size,
  now: Moment,
) -> Obstacle? {
  require index < meetings.size
  claim if result is none { can_leave(state, meetings, index, now) }

  here = meetings[index]
  layout = state.layout(here.station)
  closures = state.closures_at(here.station)
  places = [here.platform]
    + places_toward_gate(meetings, index + 1, here.station, now)
    + places_toward_train(meetings, index + 1, here.station, now)
  var found: Obstacle? = none
  for done, place in places {
    invariant found is not none
      or every i in 0..done { reaches_gate(state, here.station, places[i], now) }

    out = walk.plan(way_out(place, now, layout), none, layout.passages, closures, now)
    if out.way is :blocked(obstacle) and found != :no_step_free_route { found = obstacle }
  }

  found
}

// A passenger who has got off here can reach the gate from the platform, and from wherever their
// way out or their transfer may have taken them.
pub spec fn can_leave(state: State, meetings: [Meeting], index: Int, now: Moment) -> Bool {
  here = meetings.get(index) else return false
  reaches_gate(state, here.station, here.platform, now) and every position in index..index + 2 {
    if meetings.get(position) is some(each)
        and each.station == here.station
        and each.walk is some(given) {
      every place in given.whereabouts(now) { reaches_gate(state, here.station, place, now) }
    }
  }
}

spec fn reaches_gate(state: State, station: Id, from: Id, now: Moment) -> Bool {
  layout = state.stations.row(station) else return false
  any out: Walk {
    (out.from, out.to) == (from, gate)
      and (out.period.starts, out.period.ends) == (now, now + 1m * layout.gate_minutes)
      and out.way is :open(_)
      and out.works(layout.passages, state.closures_at(station))
  }
}
