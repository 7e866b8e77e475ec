// How far a passenger is taken to have got, since nobody tells us when they board.
//
// To find what can no longer be changed or rebooked, call `meetings_begun`. To find whether they
// have to be met where a train stops short, call `needs_help_off`. Both go by the times in the
// meetings that they're given.
import ./meeting { Meeting }

// Returns how many of a journey's meetings the passenger may have come to. A canceled ride isn't
// among them, nor a train that leaves before theirs gets in, nor any after those. But a report
// shows that they got to a boarding, however late the trains before it are said to be.
pub fn meetings_begun(meetings: [Meeting], now: Moment) -> Size {
  // **Nobody is held to a train that they can't be on.**
  claim result <= meetings.size and every index in 0..result { may_have_met(meetings, index, now) }

  // **Nor is a meeting left out that they may have come to.**
  claim result == meetings.size or not may_have_met(meetings, result, now)

  for index, each in meetings {
    is_missed = index > 0 and each.at <= meetings[index - 1].at
    is_in_doubt = is_missed or each.period().starts > now
    if each.is_canceled or (is_in_doubt and not is_seen_from(meetings, index, now)) { return index }
  }

  meetings.size
}

fn is_seen_from(meetings: [Meeting], first: Size, now: Moment) -> Bool {
  for index in first..meetings.size {
    each = meetings[index]
    if each.is_canceled { return false }
    if each.is_waiting() and each.period().starts <= now { return true }
  }

  false
}

// Returns whether the passenger may have got on at the boarding that these meetings end with.
// That's so if it has begun. It's also so for one who was reported, even if a ride before the
// report is said to be canceled, which `meetings_begun` stops at.
pub fn needs_help_off(meetings: [Meeting], now: Moment) -> Bool {
  claim if have_all_begun(meetings, now) { result }

  if meetings_begun(meetings, now) == meetings.size { return true }
  for first, each in meetings {
    if each.is_waiting() and first + meetings_begun(meetings[first..], now) == meetings.size {
      return true
    }
  }

  false
}

pub spec fn have_all_begun(meetings: [Meeting], now: Moment) -> Bool {
  every index in 0..meetings.size { may_have_met(meetings, index, now) }
}

// Its ride isn't canceled, its time has come, and getting there from the meeting before doesn't
// mean going back in time. Or else the passenger was reported at this or a later one whose time has
// come, with no canceled ride on the way.
spec fn may_have_met(meetings: [Meeting], index: Int, now: Moment) -> Bool {
  here = meetings.get(index) else return false
  is_in_time =
    here.at - 3m <= now and (meetings.get(index - 1) is not some(previous) or previous.at < here.at)
  (is_in_time and not here.is_canceled) or any seen in index..meetings.size {
    meetings[seen].is_waiting()
      and meetings[seen].at - 3m <= now
      and every between in index..seen + 1 { not meetings[between].is_canceled }
  }
}
