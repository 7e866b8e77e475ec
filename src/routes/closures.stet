// The routes that close and reopen elevators.
import error
import json { Json }
import server/http { Created, Reply, Request, Response, SignedIn }
import server/verbs { Verbs }
import /src/access
import /src/changes
import /src/period { Time }
import /src/state { database }
import /src/station { Id }
import /src/step_free { Closure }
import ./paging { Page, Wanted }

pub fn add_routes(edit router: http.Router<Text>) {
  router.read("GET /stations/:id/closures", list)
  router.write("POST /stations/:id/closures", close)
  router.write("DELETE /stations/:id/closures/:closure", lift)
}

data NewClosure is Json { elevator: Id, starts: Time? = none, ends: Time? = none }
data ClosureView is Json { id: Text, elevator: Text, starts: Moment, ends: Moment? }

fn view(id: Str, closure: Closure) -> ClosureView {
  ClosureView { id, elevator: closure.elevator, starts: closure.starts, ends: closure.ends }
}

fn list(_: SignedIn<Text>, request: Request, id: Id, wanted: Wanted) -> Page<ClosureView> {
  database.read(request, state => {
    if not state.stations.has(id) { fail error.not_found() }
    rows = state.closures.all().under(id)
    Page(rows.page(wanted.cursor, wanted.limit, ((_, key), closure) => view(key, closure)))
  })
}

fn close(caller: SignedIn<Text>, request: Request, id: Id, new: NewClosure) -> Response {
  database.write(request, caller, (state, tx) => {
    access.permit_dispatchers_change(state, tx)
    layout = error.found(state.stations.get(id))
    if not layout.passages.any(passage => passage.elevator == new.elevator) {
      fail error.bad_request("the station has no such elevator", code: "unknown_elevator")
    }

    closure = Closure { elevator: new.elevator, starts: new.starts else tx.now, ends: new.ends }
    if closure.ends is some(ends) and ends <= closure.starts {
      fail error.bad_request("a closure has to end after it starts", code: "bad_period")
    }

    key = tx.new_id()
    changes.add_closure(edit state, id, key, closure, tx.now)
    Created(view(key, closure)).respond()
  })
}

fn lift(caller: SignedIn<Text>, request: Request, id: Id, closure: Id) -> Response {
  database.write(request, caller, (state, tx) => {
    access.permit_dispatchers_change(state, tx)
    if not state.closures.has((id, closure)) { fail error.not_found() }
    changes.lift_closure(edit state, id, closure, tx.now)
    http.empty(204)
  })
}
