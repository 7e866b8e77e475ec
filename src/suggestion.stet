// Looks for other trains between the same stations, when a wish can't be booked or a passenger is
// stranded.
import ./booking { Gap, Ride, Wish }
import ./meeting
import ./state { State }
import ./station { Id }
import ./train { Stop }

const farthest_from_wish = 24h
const longest_wait = 3h

// Each try plans a journey, so this bounds the work that one refusal can cause.
const max_tries = 1_000

// `dead_ends` has each ride number and train that leads nowhere, however the passenger gets to it.
type Search {
  wish: Wish,
  first_train: FirstTrain,
  now: Moment,
  tries: Int = 0,
  dead_ends: Set<(Int, Text)> = Set(),
}

// Someone who's choosing a journey may set out earlier than they wished. Someone who's stranded is
// ready only when their old train should have left.
type FirstTrain = nearest | next

// Returns rides that can be booked whole, with the first as near as it can be to the wish's.
pub fn suggest(state: State, wish: Wish, now: Moment) -> List<Ride>? {
  rides_begun = wish.begun.ceil_div(2)
  if rides_begun == wish.rides.size { return none }
  var search = Search { wish, first_train: :nearest, now }
  search.complete(state, wish.rides[..rides_begun])
}

// Returns rides that can be booked whole, and that differ from the wish's only from ride `stranded`
// on. Each keeps its train if it can, and otherwise has the earliest that works.
pub fn replace_from(state: State, wish: Wish, stranded: Size, now: Moment) -> List<Ride>? {
  require stranded < wish.rides.size

  var search = Search { wish, first_train: :next, now }
  search.complete(state, wish.rides[..stranded])
}

fn Search.complete(edit self, state: State, chosen: [Ride]) -> List<Ride>? {
  number = chosen.size
  wanted = @wish.rides.get(number) else return copy chosen

  // A longer wait takes in the same closures, so these are cut off for every later train too,
  // except one that the passenger is waiting for already.
  var cut_off_platforms = Set<Id>()
  booked = state.meetings.get((@wish.journey, 2 * number))
  awaited = if booked?.is_waiting() == true { booked?.train } else { none }
  for (id, stop) in @candidates(state, wanted, chosen.last()) {
    if @dead_ends.has((number, id)) { continue }
    if cut_off_platforms.has(stop.platform) and id != awaited { continue }
    if @tries == max_tries { return none }
    @tries += 1

    rides = chosen + [Ride { ..wanted, train: id }]
    gaps = @gaps_so_far(state, rides)
    if gaps.first_where(gap => number > 0 and is_on_way_to(number, gap)) is some(transfer) {
      is_cut_off = transfer.problem is :no_step_free_route and id != wanted.train
      if is_cut_off { cut_off_platforms.add(stop.platform) }
      continue
    }

    // An earlier train in might give one attendant the time for both ends of the transfer.
    lacks_staff = gaps.any(gap => gap.station == wanted.from and gap.problem is :no_attendant)
    if lacks_staff and chosen.last() is some(previous) and needs_two(state, previous, stop) {
      continue
    }

    // allow(may-not-terminate): each call chooses one more of the wish's rides.
    if gaps.is_empty() and @complete(state, rides) is some(whole) { return whole }
    @dead_ends.add((number, id))
  }

  none
}

fn is_on_way_to(number: Int, gap: Gap) -> Bool {
  gap.ride == number and gap.kind is :boarding and gap.is_about_walk()
}

// Returns whether the transfer is too short for one attendant to meet both trains.
fn needs_two(state: State, previous: Ride, departure: Stop) -> Bool {
  arrival = stop_of(state, previous.train, previous.to)
  walk = state.layout(previous.to).staff_walks_from(arrival.platform).get(departure.platform)
    else panic("staff can reach every platform")
  departure.expected.departs - arrival.expected.arrives < meeting.length + walk
}

// Until the last ride is chosen, the passenger doesn't need a way out to the gate.
fn Search.gaps_so_far(self, state: State, rides: [Ride]) -> List<Gap> {
  :gaps(gaps) = booking.offer(state, Wish { ..@wish, rides }, @now) else return []
  is_partial = rides.size < @wish.rides.size
  gaps.filter(gap => not (is_partial and gap.kind is :alighting and gap.is_about_walk()))
}

// Returns the trains to try for a ride, and where each leaves from. The wish's own comes first.
fn Search.candidates(self, state: State, wanted: Ride, previous: Ride?) -> List<(Id, Stop)> {
  wished = stop_of(state, wanted.train, wanted.from)
  (aim, earliest, latest) = if previous is some(ride) {
    ready = max(stop_of(state, ride.train, ride.to).expected.arrives, @now)
    (ready, ready, ready + longest_wait)
  } else if @first_train is :next {
    ready = max(wished.scheduled.departs, @now)
    (ready, ready, ready + longest_wait)
  } else {
    departs = max(wished.expected.departs, @now)
    (departs, max(departs - farthest_from_wish, @now), departs + farthest_from_wish)
  }

  var others = List<(Id, Stop)>()
  rows = state.trains
    .all_by(it => it.departure)
    .from((wanted.from, earliest))
    .through((wanted.from, latest))
  for id in rows.keys() {
    carries = state.trains.read(id, run => run.carries(wanted.from, wanted.to)) == true
    if carries and id != wanted.train { others.push((id, stop_of(state, id, wanted.from))) }
  }

  // Of two that are as near, the later is easier to catch.
  others.sort_by(((_, stop)) => ((stop.expected.departs - aim).abs(), stop.expected.departs < aim))
  [(wanted.train, wished)] + others
}

pub fn stop_of(state: State, train: Str, station: Str) -> Stop {
  found = state.trains.read(train, run => run.stop_at(station)) else panic("a ride's train exists")
  found else panic("a ride's train calls at its ends")
}
