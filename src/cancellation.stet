// What canceling a train, or lifting that, does to one journey's rides. Replanning then sees to the
// walks and the attendants.
import ./meeting { Meeting }
import ./train { Train }

// Cancels each ride on this train that it won't finish. One that began before the train's last stop
// is split there, and only the rest of it is canceled.
pub fn cut_short(booked: [Meeting], train: Str, run: Train, now: Moment) -> List<Meeting> {
  last_stop = run.canceled_from else return copy booked
  var meetings = List<Meeting>()
  for ride in 0..booked.size / 2 {
    (on, off) = (booked[2 * ride], booked[2 * ride + 1])
    if on.train != train or run.reaches(off.station) {
      meetings.extend([on, off])
    } else if run.serves(on.station, last_stop) and has_begun(meetings, on, now) {
      early = Meeting(:alighting, on.train, run, on.space, last_stop)
      rest = canceled(Meeting(:boarding, on.train, run, on.space, last_stop))
      meetings.extend([on, early, Meeting { ..rest, is_split_off: true }, canceled(off)])
    } else {
      meetings.extend([canceled(on), canceled(off)])
    }
  }

  meetings
}

fn has_begun(earlier: [Meeting], boarding: Meeting, now: Moment) -> Bool {
  meeting.reached(earlier + [boarding], now) > earlier.size
}

fn canceled(each: Meeting) -> Meeting {
  Meeting { ..each, is_canceled: true, attendant: none, picked: none }
}

// Restores the canceled rides on this train. A split ride is joined again, unless the passenger has
// been helped off in between.
pub fn lifted(booked: [Meeting], train: Str, now: Moment) -> List<Meeting> {
  var meetings = List<Meeting>()
  for each in booked {
    if each.train != train {
      meetings.push(each)
    } else if each.is_split_off and meetings.last() is some(off) and not was_met(off, now) {
      _ = meetings.pop()
    } else {
      meetings.push(each.restored())
    }
  }

  meetings
}

fn was_met(off: Meeting, now: Moment) -> Bool {
  off.attendant is not none and off.period().ends <= now
}
