// What canceling a train, lifting that, or a later delay does to one journey's rides. Replanning
// then sees to the times, the walks and the attendants.
import ./aboard
import ./meeting { Meeting }
import ./state { State, follows_train }
import ./station { Id }
import ./train { Train }

// What a dispatcher has just entered: a delay to one of the journey's trains, or that this train's
// cancellation is set, replaced or lifted.
pub type News = delay | cancellation(Text)

// Returns the journey's meetings as they should be after the news, which the state's trains already
// show. It undoes what the news overturns, and then cuts the rides short afresh.
pub fn follow(state: State, booked: [Meeting], news: News, now: Moment) -> List<Meeting> {
  cut_short(state, undo_cuts(state, booked, news, now), now)
}

// Joins the split rides that the news overturns. News of a cancellation also restores that train's
// rides.
fn undo_cuts(state: State, booked: [Meeting], news: News, now: Moment) -> List<Meeting> {
  var meetings = List<Meeting>()
  for each in booked {
    if each.is_split_off and is_to_join(as_expected(state, meetings, now), news, now) {
      // This drops both meetings at the split. A delay leaves the rest canceled, so all of it is.
      _ = meetings.pop()
      if news is :delay {
        meetings[meetings.size - 1] = canceled(meetings[meetings.size - 1])
      }
    } else if news is :cancellation(train) and each.train == train {
      meetings.push(each.restored())
    } else {
      meetings.push(each)
    }
  }

  meetings
}

// `so_far` ends with the alighting at a split. A passenger who was helped off there stays off.
fn is_to_join(so_far: [Meeting], news: News, now: Moment) -> Bool {
  off = so_far.last() else panic("a split comes after a ride")
  not off.was_met(now) and match news {
    :delay => not aboard.needs_help_off(so_far[..so_far.size - 1], now)
    :cancellation(train) => off.train == train
  }
}

// Cancels each ride that its train won't finish. One that had begun by the time of the
// cancellation, before the train's last stop, is split there, and only the rest of it is canceled.
fn cut_short(state: State, booked: [Meeting], now: Moment) -> List<Meeting> {
  // **No ride is left standing on a train that won't reach its stop.**
  claim are_canceled_or_reached(state, result)

  // **A passenger who's aboard gets off where it stops.**
  claim every ride in 0..booked.size / 2 {
    if is_carried_short(state, booked, ride) { ends_early(state, booked, result, ride) }
  }

  var meetings = List<Meeting>()
  for ride in 0..booked.size / 2 {
    invariant meetings.size % 2 == 0 and are_canceled_or_reached(state, meetings)
    invariant if are_finished_before(state, booked, ride) { meetings == booked[..2 * ride] }

    (on, off) = (booked[2 * ride], booked[2 * ride + 1])
    if state.trains.read(on.train, run => run.reaches(off.station)) == true {
      meetings.extend([on, off])
      continue
    }

    run = state.train(on.train)
    last_stop = run.canceled_from else panic("a train that stops short is canceled")

    // If that time wasn't saved, take the latest that it can have been, so that nobody is missed.
    time = run.canceled_at else min(now, on.period().starts - 1ms)
    if run.serves(on.station, last_stop)
        and aboard.needs_help_off(as_expected(state, copy meetings + [on.restored()], time), time) {
      meetings.extend(split(on.restored(), off, run, last_stop))
    } else {
      meetings.extend([canceled(on), canceled(off)])
    }
  }

  meetings
}

fn split(on: Meeting, off: Meeting, run: Train, last_stop: Id) -> [Meeting; 4] {
  early = Meeting(:alighting, on.train, run, on.space, last_stop)
  rest = canceled(Meeting(:boarding, on.train, run, on.space, last_stop))
  [on, early, Meeting { ..rest, is_split_off: true }, canceled(off)]
}

fn canceled(each: Meeting) -> Meeting {
  Meeting { ..each, is_canceled: true, attendant: none, picked: none }
}

// Who's aboard goes by the trains' expected times, which the meetings follow only when they're
// replanned.
fn as_expected(state: State, meetings: [Meeting], now: Moment) -> List<Meeting> {
  claim result.size == meetings.size and every index, each in result {
    was = meetings[index]
    follows_train(state, each)
      and each.is_at_door_of(was)
      and (each.kind, each.is_canceled, each.walk) == (was.kind, was.is_canceled, was.walk)
  }

  meetings.map(each => {
    (platform, at) = state.place_and_time(each)
    each.moved_to(platform, at, now)
  })
}

// Each ride ends where its train gets to, or has both ends canceled, with no attendant.
spec fn are_canceled_or_reached(state: State, meetings: [Meeting]) -> Bool {
  every index, on in meetings {
    if index % 2 == 0 {
      meetings.get(index + 1) is some(off)
        and (gets_to(state, on.train, off.station)
          or (on.is_canceled
            and off.is_canceled
            and on.attendant is none
            and off.attendant is none))
    }
  }
}

// This is the journey's first ride that its train won't finish. It boards before the train's last
// stop, and had begun when the train was canceled, by the times that are now expected.
spec fn is_carried_short(state: State, booked: [Meeting], ride: Int) -> Bool {
  are_finished_before(state, booked, ride)
    and booked.get(2 * ride) is some(on)
    and booked.get(2 * ride + 1) is some(off)
    and state.trains.row(on.train) is some(run)
    and run.canceled_from is some(last_stop)
    and run.canceled_at is some(time)
    and run.serves(on.station, last_stop)
    and not run.gets_to(off.station)
    and aboard.have_all_begun(as_expected(state, booked[..2 * ride] + [on.restored()], time), time)
}

spec fn are_finished_before(state: State, booked: [Meeting], ride: Int) -> Bool {
  every earlier in 0..ride {
    booked.get(2 * earlier) is some(on)
      and booked.get(2 * earlier + 1) is some(off)
      and gets_to(state, on.train, off.station)
  }
}

spec fn gets_to(state: State, train: Str, station: Str) -> Bool {
  state.trains.row(train) is some(run) and run.gets_to(station)
}

// The boarding stands, and next is an alighting at the same door, at the train's last stop.
spec fn ends_early(state: State, booked: [Meeting], meetings: [Meeting], ride: Int) -> Bool {
  booked.get(2 * ride) is some(on)
    and meetings.get(2 * ride) == on.restored()
    and meetings.get(2 * ride + 1) is some(off)
    and (off.kind, off.train, off.space) == (:alighting, on.train, on.space)
    and state.trains.row(on.train) is some(run)
    and off.station == run.canceled_from
    and not off.is_canceled
}
