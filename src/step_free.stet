// The routes that a wheelchair can take through a station while some of its elevators are closed.
import json { Json }
import ./paths { Link, Paths }
import ./period { Period }
import ./station { Id, Minutes, Passage }

// A closure with no end lasts until a dispatcher lifts it.
pub data Closure { elevator: Id, starts: Moment, ends: Moment? }

// A passage, in the direction that it's taken.
pub data Step is Json { from: Id, to: Id, minutes: Minutes, elevator: Id? }

// Returns every step that's open for the whole of `period`, in one direction each.
pub fn open_steps(passages: [Passage], closures: [Closure], period: Period) -> List<Step> {
  claim every step in result {
    is_step_free(step, passages) and stays_open(step, closures, period)
  }

  var steps = List<Step>()
  for passage in passages {
    minutes = passage.step_free_minutes else continue
    is_closed =
      closures.any(closure => passage.elevator == closure.elevator and closure.touches(period))
    if is_closed { continue }
    steps.push(Step { from: passage.from, to: passage.to, minutes, elevator: passage.elevator })
  }

  steps
}

pub fn Closure.touches(self, period: Period) -> Bool {
  @starts < period.ends and (@ends is not some(ends) or period.starts < ends)
}

fn Step.reversed(self) -> Step { Step { ..self, from: @to, to: @from } }

// Returns whether `route` leads from one place to the other by open steps alone.
pub fn is_route(route: [Step], open: [Step], from: Id, to: Id) -> Bool {
  claim if result { leads(route, from, to) }
  claim if result {
    every step in route { open.has(step) or open.has(step.reversed()) }
  }

  if route.is_empty() { return from == to }
  for i in 1..route.size {
    if route[i - 1].to != route[i].from { return false }
  }

  route[0].from == from
    and route[route.size - 1].to == to
    and route.all(step => open.has(step) or open.has(step.reversed()))
}

pub fn paths_from(start: Id, open: [Step]) -> Paths {
  Paths(start, open.map(step => Link { from: step.from, to: step.to, minutes: u32(step.minutes) }))
}

// Returns the quickest route, or none if there isn't one.
pub fn find_route(open: [Step], from: Id, to: Id) -> List<Step>? {
  claim if result is some(route) { is_route(route, open, from, to) }

  var route = List<Step>()
  for index in try paths_from(from, open).links_to(to) {
    step = open[index]
    is_forward = step.from == (route.last()?.to else from)
    route.push(if is_forward { step } else { step.reversed() })
  }

  if not is_route(route, open, from, to) { panic("a shortest path joins its ends") }
  route
}

// The station has this passage, and a wheelchair takes this long on it.
pub spec fn is_step_free(step: Step, passages: [Passage]) -> Bool {
  any passage in passages {
    passage.step_free_minutes == step.minutes
      and passage.elevator == step.elevator
      and ((passage.from == step.from and passage.to == step.to)
        or (passage.from == step.to and passage.to == step.from))
  }
}

// Each closure of the step's elevator is over before the period, or begins after it.
pub spec fn stays_open(step: Step, closures: [Closure], period: Period) -> Bool {
  every closure in closures {
    if step.elevator == closure.elevator {
      closure.starts >= period.ends or (closure.ends is some(ends) and ends <= period.starts)
    }
  }
}

pub spec fn leads(route: [Step], from: Id, to: Id) -> Bool {
  if route.size == 0 { return from == to }
  route[0].from == from
    and route[route.size - 1].to == to
    and every i in 1..route.size { route[i - 1].to == route[i].from }
}
