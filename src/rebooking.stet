// Moves passengers whose train is canceled, or who can't get to it, onto the next trains that work.
import ./booking { Wish }
import ./changes
import ./meeting { Meeting }
import ./period { Period }
import ./state { State }
import ./suggestion

// A passenger who was stranded longer ago than this is taken to have found another way.
const longest_ago = 3h

// A stranded journey's place in the queue. `boarding` is when its stranded boarding is expected.
data Turn { is_yet_to_begin: Bool, boarding: Moment, journey: Text }
Turn is Ordered

// The journeys' ids, each in the order of their turns.
pub data Outcome { rebooked: List<Text>, left: List<Text> }

pub fn rebook_stranded(edit state: State, until: Moment, now: Moment) -> Outcome {
  window = Period { starts: now - longest_ago, ends: until }
  var moved = Map<Text, Turn>(), stuck = Set<Text>()

  // A move frees attendants and spaces, so those who were stuck before it are tried again. It can
  // also change who's stranded.
  loop {
    queue = turns(state, window, now).filter(turn => not moved.has(turn.journey))
    if queue.all(turn => stuck.has(turn.journey)) {
      rebooked = moved.values().sorted().map(turn => turn.journey)
      return Outcome { rebooked, left: queue.map(turn => turn.journey) }
    }

    for turn in queue {
      if stuck.has(turn.journey) { continue }
      if move(edit state, turn.journey, window, now) {
        moved[turn.journey] = turn
        stuck.clear()
      } else {
        stuck.add(turn.journey)
      }
    }
  }
}

// A stranded boarding is always on the dispatchers' list.
fn turns(state: State, window: Period, now: Moment) -> List<Turn> {
  uncovered = state.uncovered_from(window.starts).through(window.ends).keys()
  Set.of(uncovered.map(key => key.0))
    .filter_map(journey => {
      booked = state.meetings_of(journey)
      ride = try stranded_ride(booked, window, now)
      is_yet_to_begin = meeting.reached(booked, now) == 0
      Turn { is_yet_to_begin, boarding: booked[2 * ride].at, journey }
    })
    .sorted()
}

// Returns the ride at which the journey is stranded, if its boarding is expected in the window, of
// which both ends count.
fn stranded_ride(booked: [Meeting], window: Period, now: Moment) -> Size? {
  for ride in meeting.reached(booked, now).ceil_div(2)..booked.size / 2 {
    boarding = booked[2 * ride]
    if boarding.is_canceled or boarding.is_out_of_reach() {
      return if window.starts <= boarding.at <= window.ends { ride } else { none }
    }
  }

  none
}

// Rebooks the journey as a dispatcher could by hand. Returns false if it's left alone.
fn move(edit state: State, id: Str, window: Period, now: Moment) -> Bool {
  booked = state.meetings_of(id)
  stranded = stranded_ride(booked, window, now) else return false
  journey = state.journey(id)
  if journey.ends <= now and booking.is_at_quota(state, journey.passenger, now) { return false }

  former = booking.rides_of(booked)
  reached = meeting.reached(booked, now)
  wish = Wish { journey: id, rides: former, reached, by_dispatcher: true }
  rides = suggestion.replace_from(state, wish, stranded, now) else return false
  :whole(meetings) = booking.offer(state, Wish { ..wish, rides }, now)
    else panic("the search has just tried these rides")
  changes.rebook_journey(edit state, id, meetings, now, rebooked_from: former)
  true
}
