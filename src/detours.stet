// Coming back from the gate. A passenger whose next boarding isn't confirmed is shown a way out,
// and may have set out on it by the time that the boarding is confirmed again.
import ./journey_walks { differ_only_in_walks_and_detours, has_ways_in, places_toward_gate, way_in }
import ./meeting { Detour, Meeting, goes_on, has_help_for_ride }
import ./state { State }
import ./walk { Errand }

// Returns what's known of the passenger of this alighting, until their transfer is planned again.
pub fn detour_at(meetings: [Meeting], index: Size, now: Moment) -> Detour {
  here = meetings[index]
  is_still_on_train = now <= here.period().ends and not here.is_off
  if is_still_on_train or index + 1 == meetings.size { return :not_taken }
  has_set_out = here.walk is some(out) and out.way is :open(_) and out.period.starts < now
  if has_set_out or is_let_down(meetings, index, now) { :taken } else { here.detour }
}

// Returns whether this alighting's saved detour no longer suits the next boarding.
pub fn is_outdated(meetings: [Meeting], index: Size, now: Moment) -> Bool {
  is_to_turn_back = meetings[index].detour is :taken and goes_on(meetings, index)
  is_to_turn_back or is_let_down(meetings, index, now)
}

// They were called back, and that boarding has stopped being confirmed before they could board.
fn is_let_down(meetings: [Meeting], index: Size, now: Moment) -> Bool {
  meetings[index].detour is :called_back
    and not goes_on(meetings, index)
    and meetings.get(index + 1) is some(next)
    and now < next.period().starts
}

// Brings this alighting's detour up to date. A passenger who may have set out for the gate turns
// back only when their next boarding is confirmed. So its walk then has to fit in the time that's
// left.
pub fn follow(
  state: State,
  edit meetings: List<Meeting>,
  booked: [Meeting],
  index: Size,
  now: Moment,
) {
  claim differ_only_in_walks_and_detours(meetings, old meetings)
  claim if has_ways_in(state, old meetings, now) { has_ways_in(state, meetings, now) }
  claim every other, each in meetings {
    was = (old meetings)[other]
    each.is_waiting() == was.is_waiting()
      and (each.walk == was.walk or (other == index + 1 and each.kind is :boarding))
  }

  claim is_called_back_in_time(old meetings, meetings, index, now)

  meetings[index].detour = detour_at(meetings, index, now)
  if meetings[index].detour is not :taken or not goes_on(meetings, index) { return }

  next = meetings[index + 1]
  if next.kind is :alighting { panic("a boarding follows an alighting") }
  if not next.is_waiting() {
    layout = state.layout(next.station)
    transfer = way_in(meetings, index + 1, layout)
    errand = Errand { ..transfer, period: transfer.period.not_before(now), is_off: true }
    elsewhere = places_toward_gate(booked, index + 1, next.station, now)
    closures = state.closures_at(next.station)
    back = walk.plan(errand, next.walk, layout.passages, closures, now, elsewhere)
    meetings[index + 1].walk = back
  }

  if goes_on(meetings, index) { meetings[index].detour = :called_back }
}

// If the way out from this alighting had begun, and the next ride has help, the passenger is on its
// platform or has a walk that starts no earlier than now.
pub spec fn is_called_back_in_time(
  before: [Meeting],
  after: [Meeting],
  index: Int,
  now: Moment,
) -> Bool {
  off = before.get(index) else return true
  on = after.get(index + 1) else return true
  has_set_out =
    off.at + 2m < now and off.walk is some(out) and out.way is :open(_) and out.period.starts < now
  if off.kind is :alighting and has_set_out and has_help_for_ride(after, index + 1) {
    on.walk is some(back) and (back.way is :done or now <= back.period.starts)
  }
}
