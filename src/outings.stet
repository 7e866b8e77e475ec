// Whether the attendant of an overdue train is still waiting on its platform.
//
// Nobody tells us where an attendant is, so they're taken to set out for a meeting on another
// platform just in time. That outing is saved if the meeting changes, since nothing else would then
// show it.
import ./meeting { Meeting }
import ./period { Period }
import ./state { MeetingKey, Outing, State }

// Saves the outings that have begun for these meetings, as they were `before` a change.
pub fn remember(edit state: State, before: State, keys: [MeetingKey], now: Moment) {
  for (_, each) in before.meetings.get_all(keys) {
    attendant = each.attendant else continue
    if outing_for(before, attendant, each, now) is some(time) {
      state.outings.put((each.station, attendant, time), Outing {})
    }
  }
}

// An attendant waits for an overdue train until their shift ends, or they set out for another
// platform. Leaving doesn't count if the meeting, as it has `moved`, was over by then.
pub fn has_left(state: State, attendant: Str, was: Meeting, moved: Meeting, now: Moment) -> Bool {
  was_due = was.period().ends
  if now < was_due { return false }
  wait = Period { starts: was.at, ends: min(now, moved.at) }
  is_on_shift = state.shifts_through(was.station, wait).any(shift => shift.attendant == attendant)
  if was_due < wait.ends and not is_on_shift { return true }

  saved = state.outings.all()
    .from((was.station, attendant, was_due))
    .before((was.station, attendant, moved.period().ends))
  saved.count() > 0
    or (next_outing(state, attendant, was, now) is some(time) and time < moved.period().ends)
}

// Returns when they left this meeting's platform for one that they still have, if they did.
fn next_outing(state: State, attendant: Str, was: Meeting, now: Moment) -> Moment? {
  for row in state.duties_of(attendant, was.station).after((was.station, attendant, was.at)) {
    next = row.value()
    if next.platform != was.platform { return outing_for(state, attendant, next, now) }
    if now < next.period().ends { break }
  }

  none
}

// Returns when the attendant set out for this meeting, if they have, and their last one was on
// another platform.
fn outing_for(state: State, attendant: Str, each: Meeting, now: Moment) -> Moment? {
  earlier = state.duties_of(attendant, each.station).before((each.station, attendant, each.at))
  [last] = earlier.reversed().limit(1).values() else return none
  if last.platform == each.platform or now < last.period().ends { return none }
  walk = state.layout(each.station).staff_walks_from(each.platform).get(last.platform)
    else panic("staff can reach every platform")
  time = max(each.period().starts - walk, last.period().ends)
  if time <= now { time } else { none }
}
