// What canceling a train, lifting that, or a later delay does to one journey's rides. Replanning
// then sees to the times, the walks and the attendants.
import ./aboard
import ./meeting { Meeting }
import ./state { State }
import ./station { Id }
import ./train { Train }

// Cancels each ride on this train that it won't finish. One that began before the train's last stop
// is split there, and only the rest of it is canceled.
pub fn cut_short(booked: [Meeting], train: Str, run: Train, now: Moment) -> List<Meeting> {
  // **No ride is left standing on a train that won't reach its stop.**
  claim if run.canceled_from is not none { are_canceled_or_reached(result, train, run) }

  // **A passenger who's aboard gets off where it stops.**
  claim every ride in 0..booked.size / 2 {
    if is_carried_short(booked, ride, train, run, now) { ends_early(booked, result, ride, run) }
  }

  last_stop = run.canceled_from else return copy booked
  var meetings = List<Meeting>()
  for ride in 0..booked.size / 2 {
    invariant meetings.size % 2 == 0 and are_canceled_or_reached(meetings, train, run)
    invariant if is_first_on(booked, ride, train) { meetings == booked[..2 * ride] }
    invariant every done in 0..ride {
      if is_carried_short(booked, done, train, run, now) { ends_early(booked, meetings, done, run) }
    }

    (on, off) = (booked[2 * ride], booked[2 * ride + 1])
    if on.train != train or run.reaches(off.station) {
      meetings.extend([on, off])
    } else if run.serves(on.station, last_stop)
        and aboard.needs_help_off(copy meetings + [on], now) {
      meetings.extend(split(on, off, run, last_stop))
    } else {
      meetings.extend([canceled(on), canceled(off)])
    }
  }

  meetings
}

fn split(on: Meeting, off: Meeting, run: Train, last_stop: Id) -> [Meeting; 4] {
  early = Meeting(:alighting, on.train, run, on.space, last_stop)
  rest = canceled(Meeting(:boarding, on.train, run, on.space, last_stop))
  [on, early, Meeting { ..rest, is_split_off: true }, canceled(off)]
}

// Each ride on the train ends where it gets to, or has both ends canceled, with no attendant.
spec fn are_canceled_or_reached(meetings: [Meeting], train: Str, run: Train) -> Bool {
  every index, on in meetings {
    if index % 2 == 0 and on.train == train {
      meetings.get(index + 1) is some(off)
        and (run.gets_to(off.station)
          or (on.is_canceled
            and off.is_canceled
            and on.attendant is none
            and off.attendant is none))
    }
  }
}

// The journey's first ride on the train has begun, before the train's last stop, and goes past
// that.
spec fn is_carried_short(
  booked: [Meeting],
  ride: Int,
  train: Str,
  run: Train,
  now: Moment,
) -> Bool {
  is_first_on(booked, ride, train)
    and booked.get(2 * ride) is some(on)
    and booked.get(2 * ride + 1) is some(off)
    and on.train == train
    and run.canceled_from is some(last_stop)
    and run.serves(on.station, last_stop)
    and not run.gets_to(off.station)
    and every index in 0..2 * ride + 1 { aboard.may_have_met(booked[..2 * ride + 1], index, now) }
}

spec fn is_first_on(booked: [Meeting], ride: Int, train: Str) -> Bool {
  every earlier in 0..ride { booked.get(2 * earlier)?.train != train }
}

// The boarding is as it was, and next is an alighting at the same door, at the train's last stop.
spec fn ends_early(booked: [Meeting], meetings: [Meeting], ride: Int, run: Train) -> Bool {
  booked.get(2 * ride) is some(on)
    and meetings.get(2 * ride) == on
    and meetings.get(2 * ride + 1) is some(off)
    and (off.kind, off.train, off.space) == (:alighting, on.train, on.space)
    and off.station == run.canceled_from
    and not off.is_canceled
}

fn canceled(each: Meeting) -> Meeting {
  Meeting { ..each, is_canceled: true, attendant: none, picked: none }
}

// Splits each ride that was canceled whole, on any train, if it turns out to have begun by then.
pub fn split_if_begun(state: State, booked: [Meeting], now: Moment) -> List<Meeting> {
  var meetings = List<Meeting>()
  for ride in 0..booked.size / 2 {
    (on, off) = (booked[2 * ride], booked[2 * ride + 1])
    if on.is_canceled {
      run = state.train(on.train)
      last_stop = run.canceled_from else panic("a canceled ride's train is canceled")

      // If that time wasn't saved, take the latest that it can have been, so that nobody is missed.
      time = run.canceled_at else min(now, on.period().starts - 1ms)
      if run.serves(on.station, last_stop) and had_boarded(state, meetings, on, time) {
        meetings.extend(split(on.restored(), off, run, last_stop))
        continue
      }
    }

    meetings.extend([on, off])
  }

  meetings
}

// Cancels the whole of each split ride that turns out not to have begun, unless the passenger has
// been helped off it.
pub fn join_if_not_begun(state: State, booked: [Meeting], now: Moment) -> List<Meeting> {
  var meetings = List<Meeting>()
  for each in booked {
    if each.is_split_off
        and meetings is [.., on, off]
        and not had_boarded(state, meetings[..meetings.size - 2], on, now)
        and not as_expected(state, off, now).was_met(now) {
      meetings[meetings.size - 2] = canceled(on)
      _ = meetings.pop()
    } else {
      meetings.push(each)
    }
  }

  meetings
}

// This goes by the trains' expected times, which the meetings may not have followed yet.
fn had_boarded(state: State, earlier: [Meeting], boarding: Meeting, time: Moment) -> Bool {
  moved = earlier.map(each => as_expected(state, each, time))
  aboard.needs_help_off(moved + [as_expected(state, boarding.restored(), time)], time)
}

fn as_expected(state: State, each: Meeting, now: Moment) -> Meeting {
  (platform, at) = state.place_and_time(each)
  each.moved_to(platform, at, now)
}

// Restores the canceled rides on this train. A split ride is joined again, unless the passenger has
// been helped off in between.
pub fn lifted(booked: [Meeting], train: Str, now: Moment) -> List<Meeting> {
  var meetings = List<Meeting>()
  for each in booked {
    if each.train != train {
      meetings.push(each)
    } else if each.is_split_off and meetings.last() is some(off) and not off.was_met(now) {
      _ = meetings.pop()
    } else {
      meetings.push(each.restored())
    }
  }

  meetings
}
