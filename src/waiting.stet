// A dispatcher's report that a passenger is already on a boarding's platform.
import ./journey_walks
import ./meeting { Meeting }
import ./replanning { replan }
import ./state { MeetingKey, State }

const earliest_report = 60m

pub type Refusal = not_a_boarding | train_canceled | too_early | too_late | earlier_train_not_in

// Marks the boarding's walk as done, and replans its journey.
pub fn report(edit state: State, key: MeetingKey, now: Moment) {
  (journey, index) = key
  var meetings = state.meetings_of(journey)
  if refusal_of(meetings, index, now) is some(refusal) { fail refusal }
  if meetings[index].is_waiting() { return }

  before = copy state
  meetings[index].walk = journey_walks.finished_walk(state, meetings, index, now)
  if index > 0 { meetings[index - 1].is_off = true }
  state.save_meetings(journey, meetings)
  replan(edit state, before, [key], now)
}

// Gives the boarding a walk again, and replans its journey.
pub fn take_back(edit state: State, key: MeetingKey, now: Moment) {
  (journey, index) = key
  before = copy state
  var meetings = state.meetings_of(journey)
  if index > 0 { meetings[index - 1].is_off = false }
  meetings[index].walk = journey_walks.resumed_walk(state, meetings, index, now)
  state.save_meetings(journey, meetings)
  replan(edit state, before, [key], now)
}

// Returns why a report for this meeting wouldn't be taken now, if it wouldn't.
pub fn refusal_of(meetings: [Meeting], index: Size, now: Moment) -> Refusal? {
  require index < meetings.size

  // **A report is taken just when the passenger could be waiting for that train.**
  claim (result is none)
    == (meetings[index].kind == :boarding
      and not meetings[index].is_canceled
      and meetings[index].at - 60m <= now < meetings[index].at + 2m
      and (meetings.get(index - 1) is not some(off) or (not off.is_canceled and off.at <= now)))

  here = meetings[index]
  if here.kind is :alighting { return :not_a_boarding }
  if here.is_canceled { return :train_canceled }
  if now < here.at - earliest_report { return :too_early }
  if here.period().ends <= now { return :too_late }
  arrival = try meetings.get(index - 1)
  if arrival.is_canceled or now < arrival.at { :earlier_train_not_in } else { none }
}
