// The rules that every change to the State has to pass, whichever route makes it. The routes refuse
// with their own errors first, so these are for the day that one has a bug. `State.rules` calls
// them, and names the ones that are proved for every route too.
import server/saved_state { Tx }
import ./aboard
import ./access
import ./booking
import ./journey_walks
import ./meeting { Meeting }
import ./replanning
import ./retention
import ./rules/attendants
import ./rules/cancellations
import ./rules/reports
import ./rules/spaces
import ./rules/walks
import ./state { MeetingKey, State, journey_ids }
import ./step_free { Closure }

pub fn guard(before: State, after: State, edit tx: Tx) {
  // A new table won't compile until it's listed here.
  State {
    employees: _,
    stations: _,
    closures: _,
    trains: _,
    shifts: _,
    journeys: _,
    meetings: _,
    outings: _,
  } = after

  guard_passengers(before, after, edit tx)
  guard_meetings(before, after, edit tx)
}

pub fn has_same_staff(before: State, after: State) -> Bool {
  after.employees.all_changes(before.employees, (_, _, _) => false)
}

// Anyone may remove what has been over for a month, as the background job does.
pub fn has_same_railway(before: State, after: State, now: Moment) -> Bool {
  after.stations.all_changes(before.stations, (_, _, _) => false)
    and after.closures.all_changes(
      before.closures,
      (_, earlier, later) => later is none
        and earlier is some(was)
        and retention.is_old_closure(was, now),
    )
    and after.trains.all_changes(
      before.trains,
      (_, earlier, later) => later is none
        and earlier is some(was)
        and retention.is_old_train(was, now),
    )
    and after.shifts.all_changes(
      before.shifts,
      (_, earlier, later) => later is none
        and earlier is some(was)
        and retention.is_old_shift(was, now),
    )
}

fn guard_passengers(before: State, after: State, edit tx: Tx) {
  if access.is_dispatcher(before, tx.user_id, tx.role) { return }

  now: Moment = tx.now
  own_journeys = after.journeys.all_changes(before.journeys, (_, earlier, later) => {
    [earlier, later].all(row => row is none or row?.passenger == tx.user_id)
      or (later is none and earlier is some(was) and retention.is_old_journey(was, now))
  })

  // A journey's meetings go when it does, and a passenger who cancels can free an attendant for
  // someone else.
  own_meetings = after.meetings.all_changes(before.meetings, ((id, _), earlier, later) => {
    (later is none and not after.journeys.has(id))
      or after.journeys.get(id)?.passenger == tx.user_id
      or (earlier is some(was)
        and later is some(each)
        and is_only_restaffed(after, was, each)
        and ((each.walk, each.detour) == (was.walk, was.detour)
          or may_alter_walks(before, after, id, tx)))
  })

  tx.guard_rule("a passenger changes only their own journeys", own_journeys and own_meetings)

  // Only a dispatcher can know that a passenger missed a ride.
  begun_stays = after.meetings.all_changes(before.meetings, (key, earlier, later) => {
    was = earlier else return true
    (later is some(each) and each.is_at_door_of(was))
      or (before.journeys.get(key.0) is some(journey) and retention.is_old_journey(journey, now))
      or key.1 >= aboard.meetings_begun(before.meetings_of(key.0), now)
  })

  tx.guard_rule("a meeting whose time has come stays at its door", begun_stays)
  tx.guard_rule(
    "only a dispatcher reports a passenger or takes that back",
    reports.are_left_alone(before, after),
  )
}

// Someone else's walks change only along with their attendants, or when the server starts and mends
// a journey that an earlier release saved.
fn may_alter_walks(before: State, after: State, journey: Str, tx: Tx) -> Bool {
  before.attendants_of(journey) != after.attendants_of(journey)
    or (tx.user_id == ""
      and journey_walks.has_outdated_way_out_or_back(before.meetings_of(journey), tx.now))
}

// Apart from its walk, it may only gain an attendant. It loses one only if it can't be reached, and
// to an alighting.
fn is_only_restaffed(after: State, was: Meeting, each: Meeting) -> Bool {
  Meeting { walk, detour, .. } = each
  if each != Meeting { ..was, attendant: each.attendant, walk, detour } { return false }
  attendant = was.attendant else return true
  if each.attendant == attendant { return true }
  (was.is_out_of_reach() or each.is_out_of_reach())
    and replanning.clashing_with(after, was)
      .any(((_, other)) => other.kind is :alighting and other.attendant == attendant)
}

pub fn keeps_ridden_trains(before: State, after: State) -> Bool {
  after.trains.all_changes(before.trains, (id, earlier, later) => {
    after.meetings.count_by(it => it.train, id) == 0
      or (earlier is some(was) and later is some(now) and now.has_timetable_of(was))
  })
}

pub fn keeps_platforms(before: State, after: State) -> Bool {
  after.stations.all_changes(before.stations, (_, earlier, later) => {
    was = earlier else return true
    later is some(now) and now.has_platforms_of(was)
  })
}

fn guard_meetings(before: State, after: State, edit tx: Tx) {
  changed = after.meetings_changed_since(before)
  journeys = journey_ids(changed)
  has_both_ends = journeys.all(id => is_whole(after, id))
    and after.journeys.all_changes(before.journeys, (id, _, _) => is_whole(after, id))
  tx.guard_rule("every boarding has its alighting", has_both_ends)
  tx.guard_rule("a journey's rides join up", journeys.all(id => joins_up(after, id)))

  booked_whole = after.journeys.all_changes(before.journeys, (id, earlier, _) => {
    earlier is not none or after.meetings_of(id).all(each => each.is_covered())
  })

  tx.guard_rule("a new journey is covered from end to end", booked_whole)

  on_time = changed.all(key => follows_train(after, key))
    and after.trains.all_changes(
      before.trains,
      (id, _, _) => after.meetings_on(id).all(key => follows_train(after, key)),
    )
  tx.guard_rule("a meeting is where its train is expected", on_time)
  tx.guard_rule(
    "a ride is canceled just if its train won't finish it",
    cancellations.are_marked(before, after, journeys),
  )
  tx.guard_rule("no space is booked twice", spaces.are_kept(before, after))

  now: Moment = tx.now
  tx.guard_rule(
    "a passenger who's aboard gets off where their train stops short",
    cancellations.leave_nobody_aboard(before, after, now),
  )

  routes_are_open = after.meetings.all_changes(before.meetings, (_, _, later) => {
    later is not some(each)
      or after.closures_at(each.station).all(closure => avoids(each, closure, now))
  })
    and after.closures.all_changes(before.closures, ((station, _), _, later) => {
      later is not some(closure)
        or after.live_meetings_at(station, now).all(((_, each)) => avoids(each, closure, now))
    })

  tx.guard_rule("no route takes a closed elevator", routes_are_open)
  tx.guard_rule("every walk suits its trains and its station", walks.are_kept(before, after, now))
  tx.guard_rule(
    "an attendant can make each of their meetings",
    attendants.are_kept(before, after, now),
  )
}

fn is_whole(state: State, journey: Str) -> Bool {
  meetings = state.meetings_of(journey)
  state.journeys.has(journey) == not meetings.is_empty() and meetings.chunks(2).all(ride => {
    ride is [on, off]
      and (on.kind, off.kind) == (:boarding, :alighting)
      and (on.train, on.space) == (off.train, off.space)
  })
}

fn joins_up(state: State, journey: Str) -> Bool {
  booking.fault_in(state, booking.rides_of(state.meetings_of(journey))) is none
}

fn follows_train(state: State, key: MeetingKey) -> Bool {
  each = state.meetings.get(key) else return true
  state.trains.read(each.train, run => meeting.place_and_time(each.kind, run, each.station))
    == (each.platform, each.at)
}

fn avoids(each: Meeting, closure: Closure, now: Moment) -> Bool {
  walk = each.walk else return true
  :open(route) = walk.way else return true
  walk.period.ends <= now
    or not closure.touches(walk.period)
    or route.all(step => step.elevator != closure.elevator)
}
