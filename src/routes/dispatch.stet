// The routes by which dispatchers enter what's happening to the trains and their passengers, and
// move staff and stranded passengers around.
import error
import json { Json }
import server/http { Request, Response, SignedIn }
import server/verbs { Verbs }
import /src/access
import /src/changes
import /src/period { Time }
import /src/rebooking
import /src/replanning
import /src/state { database, State }
import /src/station { Id, Name }
import /src/train { DelayMinutes, DelayStart }
import /src/waiting
import ./views { JourneyView, WorkItem, journey_view, shown_as_changed, work_item }

pub fn add_routes(edit router: http.Router<Text>) {
  router.write("PUT /trains/:id/stops/:station/delay", enter_delay)
  router.write("PUT /trains/:id/stops/:station/platform", change_platform)
  router.write("PUT /trains/:id/cancellation", cancel_train)
  router.write("DELETE /trains/:id/cancellation", lift_cancellation)
  router.write("PUT /journeys/:id/meetings/:number/attendant", assign)
  router.write("PUT /journeys/:id/meetings/:number/waiting", report_waiting)
  router.write("DELETE /journeys/:id/meetings/:number/waiting", take_back_report)

  // Its searches take as long as there are stranded passengers.
  router.with(http.Options { time_limit: forever }, group => {
    group.write("POST /rebookings", rebook_stranded)
  })
}

data Delay is Json { minutes: DelayMinutes, from: DelayStart = :arrival }

fn enter_delay(
  caller: SignedIn<Text>,
  request: Request,
  id: Id,
  station: Id,
  delay: Delay,
) -> Response {
  database.write(request, caller, (state, tx) => {
    access.permit_dispatchers_change(state, tx)
    run = error.found(state.trains.get(id))
    late = run.delayed(error.found(run.position_of(station)), delay.from, delay.minutes)
    if not late.runs_forward() {
      fail error.conflict(
        "the train would be here before its earlier times, so lower the delay from an earlier point",
        code: "times_out_of_order",
      )
    }

    reply_with_changes(edit state, it => changes.update_train(edit it, id, late, tx.now))
  })
}

data NewPlatform is Json { platform: Id }

fn change_platform(
  caller: SignedIn<Text>,
  request: Request,
  id: Id,
  station: Id,
  new: NewPlatform,
) -> Response {
  database.write(request, caller, (state, tx) => {
    access.permit_dispatchers_change(state, tx)
    var run = error.found(state.trains.get(id))
    position = error.found(run.position_of(station))
    if not state.layout(station).platforms.has(new.platform) {
      fail error.bad_request("the station has no such platform", code: "unknown_platform")
    }

    run.stops[position].platform = new.platform
    reply_with_changes(edit state, it => changes.update_train(edit it, id, run, tx.now))
  })
}

data Cancellation is Json { from: Id }

fn cancel_train(caller: SignedIn<Text>, request: Request, id: Id, new: Cancellation) -> Response {
  database.write(request, caller, (state, tx) => {
    access.permit_dispatchers_change(state, tx)
    if not error.found(state.trains.get(id)).leaves(new.from) {
      fail error.bad_request("the train doesn't leave that station", code: "train_does_not_leave")
    }

    reply_with_changes(edit state, it => changes.set_cancellation(edit it, id, new.from, tx.now))
  })
}

fn lift_cancellation(caller: SignedIn<Text>, request: Request, id: Id) -> Response {
  database.write(request, caller, (state, tx) => {
    access.permit_dispatchers_change(state, tx)
    if error.found(state.trains.get(id)).canceled_from is none { fail error.not_found() }
    reply_with_changes(edit state, it => changes.set_cancellation(edit it, id, none, tx.now))
  })
}

data Assignment is Json { attendant: Name }

fn assign(
  caller: SignedIn<Text>,
  request: Request,
  id: Id,
  number: Int,
  wanted: Assignment,
) -> Response {
  database.write(request, caller, (state, tx) => {
    access.permit_dispatchers_change(state, tx)
    if not state.meetings.has((id, number)) { fail error.not_found() }
    member = tx.members.by_name(wanted.attendant)
      else fail error.bad_request("nobody has that name", code: "unknown_attendant")
    reply_with_changes(edit state, it => {
      replanning.assign(edit it, (id, number), member.id, tx.now) catch refusal {
        fail assignment_error(refusal)
      }
    })
  })
}

fn assignment_error(refusal: replanning.Refusal) -> error.Error {
  match refusal {
    :unavailable => error.conflict(
      "they aren't on shift there, or can't get there from a meeting that's over",
      code: "unavailable",
    )
    :train_canceled => error.conflict("that ride is canceled", code: "train_canceled")
  }
}

fn report_waiting(caller: SignedIn<Text>, request: Request, id: Id, number: Int) -> Response {
  database.write(request, caller, (state, tx) => {
    access.permit_dispatchers_change(state, tx)
    if not state.meetings.has((id, number)) { fail error.not_found() }
    reply_with_changes(edit state, it => {
      waiting.report(edit it, (id, number), tx.now) catch refusal { fail report_error(refusal) }
    })
  })
}

fn report_error(refusal: waiting.Refusal) -> error.Error {
  match refusal {
    :not_a_boarding => error.bad_request("that's an alighting", code: "not_a_boarding")
    :train_canceled => error.conflict("that ride is canceled", code: "train_canceled")
    :too_early => error.conflict("the train leaves in over 60 minutes", code: "too_early")
    :too_late => error.conflict("that meeting has ended", code: "too_late")
    :earlier_train_not_in => error.conflict(
      "the passenger's earlier train isn't in, by its expected time",
      code: "earlier_train_not_in",
    )
  }
}

fn take_back_report(caller: SignedIn<Text>, request: Request, id: Id, number: Int) -> Response {
  database.write(request, caller, (state, tx) => {
    access.permit_dispatchers_change(state, tx)
    if not error.found(state.meetings.get((id, number))).is_waiting() { fail error.not_found() }
    reply_with_changes(edit state, it => waiting.take_back(edit it, (id, number), tx.now))
  })
}

data NewRebooking is Json { until: Time }
data Rebooking is Json { rebooked: List<JourneyView>, left: List<JourneyView> }

fn rebook_stranded(caller: SignedIn<Text>, request: Request, new: NewRebooking) -> Response {
  now = Clock.now()
  answers = database.read(request, state => {
    access.permit_dispatching(state, caller)
    rebooking.rehearse(state, new.until, now)
  })

  database.write(request, caller, (state, tx) => {
    access.permit_dispatchers_change(state, tx)
    outcome = rebooking.rebook_stranded(edit state, new.until, tx.now, answers)
    http.json_of(200, Rebooking {
      rebooked: outcome.rebooked.map(id => journey_view(state, id, state.journey(id))),
      left: outcome.left.map(id => journey_view(state, id, state.journey(id))),
    })
  })
}

data Changes is Json { changed: List<WorkItem> }

// Makes a change, and replies with the meetings that it changed.
fn reply_with_changes<E>(edit state: State, change: fn(edit State) fails E) -> Response {
  before = copy state
  change(edit state)
  changed = shown_as_changed(before, state).map(key => work_item(state, key))
  http.json_of(200, Changes { changed })
}
