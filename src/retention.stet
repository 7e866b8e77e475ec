// Removes what has been over for a month. The store is in memory and gains a timetable every day,
// and a passenger's name and needs shouldn't be kept for longer than they're of use.
import ./roster { Shift }
import ./state { Journey, State }
import ./step_free { Closure }
import ./train { Train }

const kept_for = 30 * 24h

// Other changes wait for this one, so it takes at most this many rows from a table at a time.
const batch = 2_000

fn cutoff(now: Moment) -> Moment { now - kept_for }

pub fn is_old_journey(journey: Journey, now: Moment) -> Bool { journey.ends < cutoff(now) }
pub fn is_old_train(run: Train, now: Moment) -> Bool { run.ends() < cutoff(now) }
pub fn is_old_shift(shift: Shift, now: Moment) -> Bool { shift.period.ends < cutoff(now) }

pub fn is_old_closure(closure: Closure, now: Moment) -> Bool {
  closure.ends is some(ends) and ends < cutoff(now)
}

pub fn remove_old(edit state: State, now: Moment) {
  for id in state.journeys.all_by(it => it.end).before(cutoff(now)).limit(batch).keys() {
    state.remove_journey(id)
  }

  for id in state.trains.all_by(it => it.end).before(cutoff(now)).limit(batch).keys() {
    if state.meetings.count_by(it => it.train, id) == 0 { state.trains.remove(id) }
  }

  _ = state.shifts.remove_range_by(it => it.end, :before(cutoff(now)), batch)
  _ = state.closures.remove_range_by(it => it.end, :before(cutoff(now)), batch)
}
