// Moves passengers whose train is canceled, or who can't get to it, onto the next trains that work.
import ./aboard
import ./booking { Ride, Wish }
import ./changes
import ./meeting { Meeting }
import ./period { Period }
import ./state { State, journey_ids }
import ./suggestion

// A passenger who was stranded longer ago than this is taken to have found another way.
const longest_ago = 3h

// A stranded journey's place in the queue. `boarding` is when its stranded boarding is expected.
data Turn { is_yet_to_begin: Bool, boarding: Moment, journey: Text }
Turn is Ordered

// The journeys' ids, each in the order of their turns.
pub data Outcome { rebooked: List<Text>, left: List<Text> }

// A search for one journey's new rides, after this many others have been moved.
data Question { journey: Text, rides: List<Ride>, stranded: Size, moves: Size }

// What each search has found, so that it needn't be made again.
pub type Answers { found: Map<Question, List<Ride>?> = Map() }

// Makes the searches that a rebooking would, and saves nothing. They can be long, so this runs
// before the change, where it doesn't hold up other dispatchers.
pub fn rehearse(state: State, until: Moment, now: Moment) -> Answers {
  var draft = copy state, answers = Answers {}

  // allow(lost-edit): only the answers are wanted.
  _ = move_all(edit draft, edit answers, until, now)
  answers
}

// The state may have changed since it was `rehearsed`. So rides that were found then are taken only
// if they can still be booked, and otherwise the search is made again.
pub fn rebook_stranded(
  edit state: State,
  until: Moment,
  now: Moment,
  take rehearsed: Answers = Answers {},
) -> Outcome {
  move_all(edit state, edit rehearsed, until, now)
}

fn move_all(edit state: State, edit answers: Answers, until: Moment, now: Moment) -> Outcome {
  window = Period { starts: now - longest_ago, ends: until }
  var moved = Map<Text, Turn>()

  // A move frees attendants and spaces, so those who were left before it are tried again. It can
  // also change who's stranded.
  loop {
    queue = turns(state, window, now).filter(turn => not moved.has(turn.journey))
    for turn in queue {
      if move(edit state, edit answers, turn.journey, moved.size, window, now) {
        moved[turn.journey] = turn
      }
    }

    if not queue.any(turn => moved.has(turn.journey)) {
      rebooked = moved.values().sorted().map(turn => turn.journey)
      return Outcome { rebooked, left: queue.map(turn => turn.journey) }
    }
  }
}

// A stranded boarding is always on the dispatchers' list.
fn turns(state: State, window: Period, now: Moment) -> List<Turn> {
  uncovered = state.uncovered_from(window.starts).through(window.ends).keys()
  journey_ids(uncovered)
    .filter_map(journey => {
      booked = state.meetings_of(journey)
      ride = try stranded_ride(booked, window, now)
      is_yet_to_begin = aboard.meetings_begun(booked, now) == 0
      Turn { is_yet_to_begin, boarding: booked[2 * ride].at, journey }
    })
    .sorted()
}

// Returns the ride at which the journey is stranded, if its boarding is expected in the window, of
// which both ends count.
fn stranded_ride(booked: [Meeting], window: Period, now: Moment) -> Size? {
  // **Nobody who's on the platform is stranded there, unless their train is canceled.**
  claim if result is some(ride) {
    booked.get(2 * ride) is some(boarding) and (boarding.is_canceled or not boarding.is_waiting())
  }

  for ride in aboard.meetings_begun(booked, now).ceil_div(2)..booked.size / 2 {
    boarding = booked[2 * ride]
    if boarding.is_canceled or boarding.is_out_of_reach() {
      return if window.starts <= boarding.at <= window.ends { ride } else { none }
    }
  }

  none
}

// Rebooks the journey as a dispatcher could by hand. Returns false if it's left alone.
fn move(
  edit state: State,
  edit answers: Answers,
  id: Str,
  moves: Size,
  window: Period,
  now: Moment,
) -> Bool {
  claim result or identical(state, old state)

  booked = state.meetings_of(id)
  stranded = stranded_ride(booked, window, now) else return false
  journey = state.journey(id)
  if journey.ends <= now and booking.is_at_quota(state, journey.passenger, now) { return false }

  former = booking.rides_of(booked)
  begun = aboard.meetings_begun(booked, now)
  wish = Wish { journey: id, rides: former, begun, by_dispatcher: true }
  meetings = answers.replacement(state, wish, stranded, moves, now) else return false
  changes.rebook_journey(edit state, id, meetings, now, rebooked_from: former)
  true
}

fn Answers.replacement(
  edit self,
  state: State,
  wish: Wish,
  stranded: Size,
  moves: Size,
  now: Moment,
) -> List<Meeting>? {
  // **A journey is moved whole,** even by an answer that's out of date.
  claim if result is some(meetings) {
    every index, each in meetings { index / 2 * 2 < wish.begun or meeting.has_help(each) }
  }

  question = Question { journey: wish.journey, rides: wish.rides, stranded, moves }
  if @found.get(question) is some(known) {
    rides = try known
    if booking.offer(state, Wish { ..wish, rides }, now) is :whole(meetings) { return meetings }
  }

  found = suggestion.replace_from(state, wish, stranded, now)
  @found[question] = found
  :whole(meetings) = booking.offer(state, Wish { ..wish, rides: try found }, now)
    else panic("the search has just tried these rides")
  meetings
}
