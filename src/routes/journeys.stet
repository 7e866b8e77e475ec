// The routes by which passengers book journeys and follow them.
import error
import json { Json }
import server/http { Created, Reply, Request, Response, SignedIn }
import server/verbs { Verbs }
import /src/aboard
import /src/access
import /src/booking { Ride, Wish }
import /src/changes
import /src/meeting
import /src/state { database, Journey, Note, State }
import /src/station { Id, Name }
import ./paging { Page, Wanted }
import ./refusals { cannot_book, explain }
import ./views { JourneyView, journey_view }

pub fn add_routes(edit router: http.Router<Text>) {
  router.read("GET /journeys", list)
  router.read("GET /journeys/:id", show)
  router.write("POST /journeys", book)
  router.write("PUT /journeys/:id/rides", rebook)
  router.write("DELETE /journeys/:id", cancel)
}

// Lists the caller's journeys, with the last to end first.
fn list(caller: SignedIn<Text>, request: Request, wanted: Wanted) -> Page<JourneyView> {
  database.read(request, state => {
    rows = state.journeys_of(caller.id).reversed()
    Page(rows.page(wanted.cursor, wanted.limit, (id, journey) => journey_view(state, id, journey)))
  })
}

fn show(caller: SignedIn<Text>, request: Request, id: Id) -> JourneyView {
  database.read(request, state => reply_to_show(state, caller, id))
}

// privacy.stet's proof is about this, so put any new logic here and not in `show`.
pub fn reply_to_show(state: State, caller: SignedIn<Text>, id: Str) -> JourneyView {
  journey_view(state, id, access.journey(state, caller, id))
}

const max_rides = 8
type Rides = List<Ride> where 1 <= it.size <= max_rides
data NewJourney is Json { name: Name, note: Note = "", rides: Rides }

fn book(caller: SignedIn<Text>, request: Request, new: NewJourney) -> Response {
  database.write(request, caller, (state, tx) => {
    wish = wish_for(state, tx.new_id(), new.rides, 0)
    check_quota(state, tx.user_id, tx.now)
    :whole(meetings) = booking.offer(state, wish, tx.now) else fail cannot_book()
    ends = meeting.end_of(meetings)
    journey = Journey { passenger: tx.user_id, name: new.name, note: new.note, ends }
    state.journeys.insert(wish.journey, journey)
    state.save_meetings(wish.journey, meetings)
    Created(journey_view(state, wish.journey, journey)).respond()
  }) catch failure {
    explain(request, failure, (state, _) => wish_for(state, "", new.rides, 0))
  }
}

fn wish_for(state: State, journey: Str, rides: [Ride], begun: Size) -> Wish {
  if booking.fault_in(state, rides) is some(fault) { fail error.bad_request(code: "{fault}") }
  wish = Wish { journey, rides, begun }
  if not wish.keeps_begun(state.meetings_of(journey)) { fail already_begun() }
  wish
}

fn check_quota(state: State, passenger: Str, now: Moment) {
  if booking.is_at_quota(state, passenger, now) {
    fail error.conflict(
      "an account can have {booking.max_unfinished_journeys} journeys ahead of it",
      code: "too_many_journeys",
    )
  }
}

// Once a boarding's time has come, the passenger is taken to be aboard, unless a dispatcher says
// that they missed that ride.
data Progress is http.Query { missed_ride: Int? = none }

// A cancellation can split a ride, and so take a journey past the usual limit.
fn most_rides(state: State, id: Str) -> Size { max(max_rides, state.meetings_of(id).size / 2) }

fn meetings_begun(
  state: State,
  caller: SignedIn<Text>,
  id: Str,
  progress: Progress,
  now: Moment,
) -> Size {
  by_the_clock = aboard.meetings_begun(state.meetings_of(id), now)
  number = progress.missed_ride else return by_the_clock
  missed = error.check_field(
    "missed_ride",
    if 0 <= number < most_rides(state, id) { Size.of(number) } else { none },
    "it must be 0 to 7, or the number of one of the journey's rides",
  )
  access.permit_dispatching(state, caller)
  min(by_the_clock, 2 * missed)
}

fn already_begun() -> error.Error {
  error.conflict("a meeting whose time has come can't be dropped", code: "already_begun")
}

data NewRides is Json { rides: List<Ride> }

fn rebook(
  caller: SignedIn<Text>,
  request: Request,
  id: Id,
  progress: Progress,
  new: NewRides,
) -> Response {
  database.write(request, caller, (state, tx) => {
    journey = access.journey(state, caller, id)
    wish = wish_to_rebook(state, caller, id, new.rides, progress, tx.now)
    if journey.ends <= tx.now { check_quota(state, journey.passenger, tx.now) }
    :whole(meetings) = booking.offer(state, wish, tx.now) else fail cannot_book()
    changes.rebook_journey(edit state, id, meetings, tx.now)
    http.json_of(200, journey_view(state, id, state.journey(id)))
  }) catch failure {
    explain(request, failure, (state, now) => {
      _ = access.journey(state, caller, id)
      wish_to_rebook(state, caller, id, new.rides, progress, now)
    })
  }
}

fn wish_to_rebook(
  state: State,
  caller: SignedIn<Text>,
  id: Str,
  rides: [Ride],
  progress: Progress,
  now: Moment,
) -> Wish {
  _ = error.check_field(
    "rides",
    if 1 <= rides.size <= most_rides(state, id) { some(rides) } else { none },
    "must have 1 to 8 items, or up to as many as the journey has",
  )
  wish = wish_for(state, id, rides, meetings_begun(state, caller, id, progress, now))
  Wish {
    ..wish,
    by_dispatcher: access.is_dispatcher(state, caller.id, caller.role),
    has_missed: progress.missed_ride is not none,
  }
}

fn cancel(caller: SignedIn<Text>, request: Request, id: Id, progress: Progress) -> Response {
  database.write(request, caller, (state, tx) => {
    _ = access.journey(state, caller, id)
    if meetings_begun(state, caller, id, progress, tx.now) > 0 { fail already_begun() }
    changes.cancel_journey(edit state, id, tx.now)
    http.empty(204)
  })
}
