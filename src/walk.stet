// A passenger's own way through a station: from the gate, between two trains, or out to the gate.
import ./period { Period }
import ./station { Id, Passage }
import ./step_free { Closure, Step, is_step_free, leads, stays_open }

// Where a passenger has to get to, and the time that they have for it. `is_off` says that they're
// known to have left their train, whatever the clock says.
pub data Errand { from: Id, to: Id, period: Period, is_off: Bool = false }

pub type Obstacle = no_step_free_route | too_little_time | train_canceled

// A walk is `done` once a dispatcher has reported the passenger at its end.
pub type Way = open(List<Step>) | blocked(Obstacle) | done

// The period is the errand's, without any part that was over when the route was chosen. `passed`
// has the places to which earlier routes may have taken the passenger.
pub data Walk { from: Id, to: Id, period: Period, way: Way, passed: List<Id> }

// A walk that's over by the clock isn't planned again, unless its trains turn out to have been
// different, or it was withdrawn.
pub fn Walk.is_history(self, errand: Errand, now: Moment) -> Bool {
  @period.ends <= now
    and @way is not :blocked(:train_canceled) | :done
    and (@from, @to) == (errand.from, errand.to)
    and (@from == station.gate or errand.period.starts <= @period.starts)
    and (@to == station.gate or errand.period.ends == @period.ends)
}

// Returns false if this closure can make no difference to the walk.
pub fn Walk.may_need(self, closure: Closure, now: Moment) -> Bool {
  if @way is :blocked(:too_little_time) { return closure.touches(@period) }
  :open(route) = @way else return false
  has_set_out = now > @period.starts or not @passed.is_empty()
  closure.touches(@period) and (has_set_out or route.any(step => step.elevator == closure.elevator))
}

// Any route that it has joins its ends in its time, by step-free passages whose elevators stay
// open.
pub spec fn Walk.works(self, passages: [Passage], closures: [Closure]) -> Bool {
  :open(route) = @way else return true
  leads(route, @from, @to)
    and 1m * route.sum(step => Int(step.minutes)) <= @period.ends - @period.starts
    and every step in route {
      is_step_free(step, passages) and stays_open(step, closures, @period)
    }
}

// Keeps the route of the `previous` walk while that still works, and otherwise finds the quickest.
// `elsewhere` has the places to which their other walks in this station may have taken the
// passenger.
pub fn plan(
  errand: Errand,
  previous: Walk?,
  passages: [Passage],
  closures: [Closure],
  now: Moment,
  elsewhere: [Id] = [],
) -> Walk {
  claim result.from == errand.from and result.to == errand.to
  claim result.period.ends == errand.period.ends and result.way is not :done
  claim errand.period.starts <= result.period.starts <= max(errand.period.starts, now)

  // **Step-free, in time, and by no closed elevator.**
  claim result.works(passages, closures)

  // **No train is caught on time that has gone by,** unless the passenger already had that route
  // then, and was due no later than they are now.
  claim if result.period.starts < now and errand.to != station.gate {
    previous is some(earlier)
      and earlier.way == result.way
      and earlier.period.starts <= result.period.starts
      and earlier.period.ends <= result.period.ends
  }

  Errand { from, to, .. } = errand
  passed = places_passed(errand, previous, elsewhere, now)
  if previous is some(earlier) and earlier.way is :open(route) {
    // They may have been taking their time for a train that now leaves sooner.
    is_hurried = to != station.gate and errand.period.ends < earlier.period.ends
    period =
      errand.period.not_before(if is_hurried { now } else { min(earlier.period.starts, now) })
    open = step_free.open_steps(passages, closures, period)
    still_works = step_free.is_route(route, open, from, to)
      and time_for(route) <= period.length()
      and obstacle_from(passed, open, to, period.length()) is none
    if still_works { return Walk { from, to, period, way: :open(route), passed } }
  }

  period = errand.period.not_before(now)
  open = step_free.open_steps(passages, closures, period)
  Walk { from, to, period, way: find_way(open, from, to, passed, period.length()), passed }
}

// The walk to a canceled ride has no route, and isn't shown. It's kept for the places that the
// passenger may have got to already.
pub fn withdraw(errand: Errand, previous: Walk?, now: Moment, elsewhere: [Id]) -> Walk {
  Errand { from, to, period, .. } = errand
  passed = places_passed(errand, previous, elsewhere, now)
  Walk { from, to, period, way: :blocked(:train_canceled), passed }
}

// Nor is a walk that's done. It keeps those places too, since the report may be a mistake.
pub fn finish(errand: Errand, previous: Walk?, now: Moment, elsewhere: [Id]) -> Walk {
  Errand { from, to, .. } = errand
  passed = places_passed(errand, previous, elsewhere, now)
  Walk { from, to, period: Period { starts: now, ends: now }, way: :done, passed }
}

fn places_passed(errand: Errand, previous: Walk?, elsewhere: [Id], now: Moment) -> List<Id> {
  is_still_on_train = errand.from != station.gate and now <= errand.period.starts
  if is_still_on_train and not errand.is_off { return [] }
  var places = previous?.whereabouts(now) else []
  for place in elsewhere { places.push_unique(place) }
  places
}

// Once a passenger has set out, they may be anywhere on any route that they were given, or on a
// platform where they were reported.
pub fn Walk.whereabouts(self, now: Moment) -> List<Id> {
  var places = copy @passed
  if @way is :done { places.push_unique(@to) }
  if now > @period.starts and @way is :open(route) {
    places.push_unique(@from)
    for step in route { places.push_unique(step.to) }
  }

  places
}

pub fn Walk.add_passed(edit self, places: [Id]) {
  for place in places { @passed.push_unique(place) }
}

fn find_way(open: [Step], from: Id, to: Id, passed: [Id], time: Duration) -> Way {
  route = step_free.find_route(open, from, to) else return :blocked(:no_step_free_route)
  if obstacle_from(passed, open, to, time) is some(obstacle) { return :blocked(obstacle) }
  if time_for(route) > time { :blocked(:too_little_time) } else { :open(route) }
}

// Returns what would keep a passenger at one of these places from reaching `to` in time. The lack
// of a route comes first, since more time wouldn't help then.
fn obstacle_from(places: [Id], open: [Step], to: Id, time: Duration) -> Obstacle? {
  if places.is_empty() { return none }
  ways = step_free.paths_from(to, open)
  var found: Obstacle? = none
  for place in places {
    needed = ways.time_to(place) else return :no_step_free_route
    if needed > time { found = :too_little_time }
  }

  found
}

fn time_for(route: [Step]) -> Duration { 1m * route.sum(step => Int(step.minutes)) }
