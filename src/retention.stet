// Removes what has been over for a month. The store is in memory and gains a timetable every day,
// and a passenger's name and needs shouldn't be kept for longer than they're of use.
import ./roster { Shift }
import ./state { Journey, State }
import ./step_free { Closure }
import ./train { Train }

const kept_for = 30 * 24h

// Other changes wait for this one, so it takes at most this many rows from a table at a time.
const batch = 2_000

fn cutoff(now: Moment) -> Moment { now - kept_for }

pub fn is_old_journey(journey: Journey, now: Moment) -> Bool { journey.ends < cutoff(now) }
pub fn is_old_train(run: Train, now: Moment) -> Bool { run.ends() < cutoff(now) }
pub fn is_old_shift(shift: Shift, now: Moment) -> Bool { shift.period.ends < cutoff(now) }

pub fn is_old_closure(closure: Closure, now: Moment) -> Bool {
  closure.ends is some(ends) and ends < cutoff(now)
}

pub fn remove_old(edit state: State, now: Moment) {
  for id in state.journeys.all_by(it => it.end).before(cutoff(now)).limit(batch).keys() {
    state.remove_journey(id)
  }

  remove_old_trains(edit state, now)
  remove_old_shifts(edit state, now)
  remove_old_closures(edit state, now)
  for key in state.outings.all_by(it => it.time).before(cutoff(now)).limit(batch).keys() {
    state.outings.remove(key)
  }
}

fn remove_old_shifts(edit state: State, now: Moment) {
  claim identical(state, State { ..old state, shifts: state.shifts })
  claim every key: (Text, Text) {
    state.shifts.row(key) == (old state).shifts.row(key)
      or (state.shifts.row(key) is none
        and (old state).shifts.row(key) is some(was)
        and is_old_shift(was, now))
  }

  for key in state.shifts.all_by(it => it.end).before(cutoff(now)).limit(batch).keys() {
    state.shifts.remove(key)
  }
}

fn remove_old_closures(edit state: State, now: Moment) {
  claim identical(state, State { ..old state, closures: state.closures })
  claim every key: (Text, Text) {
    state.closures.row(key) == (old state).closures.row(key)
      or (state.closures.row(key) is none
        and (old state).closures.row(key) is some(was)
        and is_old_closure(was, now))
  }

  for key in state.closures.all_by(it => it.end).before(cutoff(now)).limit(batch).keys() {
    state.closures.remove(key)
  }
}

fn remove_old_trains(edit state: State, now: Moment) {
  claim lost_only_unused_trains(old state, state, now)

  for id in state.trains.all_by(it => it.end).before(cutoff(now)).limit(batch).keys() {
    // A proof doesn't know what this table's indexes hold.
    if not is_old_train(state.train(id), now) { panic("it was found by its end") }
    if state.meetings.count_by(it => it.train, id) == 0 { state.trains.remove(id) }
  }
}

spec fn lost_only_unused_trains(before: State, after: State, now: Moment) -> Bool {
  identical(after, State { ..before, trains: after.trains }) and every id: Text {
    identical(after.trains.row(id), before.trains.row(id))
      or (after.trains.row(id) is none
        and before.trains.row(id) is some(run)
        and is_old_train(run, now)
        and before.meetings.count_by(it => it.train, id) == 0)
  }
}
