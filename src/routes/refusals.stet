// The reply to a journey that can't be booked: what's missing, and other trains that would do.
import error
import json { Json }
import server/http { Request, Response }
import /src/booking { Gap, Ride, Wish }
import /src/state { database, State }
import /src/suggestion { stop_of }

pub fn cannot_book() -> error.Error {
  error.conflict("help can't be arranged for the whole journey", code: "cannot_book")
}

data Suggestion { rides: List<Ride>, departs: Moment, arrives: Moment }
data Refusal { error: Text, message: Text, gaps: List<Gap>, suggestion: Suggestion? }
Refusal is Json { writes_null = true }

// Passes on any failure but `cannot_book`. The search can be long, so it's a read after the change
// and doesn't hold up a dispatcher. If the gaps have closed by then, it suggests the same trains.
pub fn explain(
  request: Request,
  failure: error.Error,
  wish_in: pure fn(State, Moment) -> Wish fails error.Error,
) -> Response {
  if failure.code != cannot_book().code { fail failure }
  now = Clock.now()
  refusal = database.read(request, state => {
    wish = wish_in(state, now)
    Refusal {
      error: failure.code,
      message: failure.public_message(),
      gaps: if booking.offer(state, wish, now) is :gaps(gaps) { gaps } else { [] },
      suggestion: suggestion.suggest(state, wish, now).map(rides => with_times(state, rides)),
    }
  })

  http.json(409, json.encode(refusal))
}

fn with_times(state: State, rides: [Ride]) -> Suggestion {
  (first, last) = (rides[0], rides[rides.size - 1])
  Suggestion {
    rides,
    departs: stop_of(state, first.train, first.from).expected.departs,
    arrives: stop_of(state, last.train, last.to).expected.arrives,
  }
}
