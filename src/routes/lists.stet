// Each station's list of meetings, and the dispatchers' list of those that are uncovered.
import error
import server/http { Request, SignedIn }
import server/verbs { Verbs }
import /src/access
import /src/period { Time }
import /src/state { database }
import /src/station { Id }
import ./paging { Page, PageSize }
import ./views { WorkItem, work_item }

pub fn add_routes(edit router: http.Router<Text>) {
  router.read("GET /stations/:id/meetings", at_station)
  router.read("GET /uncovered", uncovered)
}

data Since is http.Query { from: Time? = none, cursor: Text = "", limit: PageSize = 100 }

// Both lists reach back by default, since a train may be later than anyone has entered.
fn at_station(caller: SignedIn<Text>, request: Request, id: Id, wanted: Since) -> Page<WorkItem> {
  from: Moment = wanted.from else (Clock.now() - 1h)
  database.read(request, state => {
    access.permit_working_at(state, caller, id)
    if not state.stations.has(id) { fail error.not_found() }
    rows = state.meetings.all_by(it => it.station).under(id).from((id, from))
    Page(rows.page(wanted.cursor, wanted.limit, (key, _) => work_item(state, key)))
  })
}

fn uncovered(caller: SignedIn<Text>, request: Request, wanted: Since) -> Page<WorkItem> {
  from: Moment = wanted.from else (Clock.now() - 24h)
  database.read(request, state => {
    access.permit_dispatching(state, caller)
    rows = state.uncovered_from(from)
    Page(rows.page(wanted.cursor, wanted.limit, (key, _) => work_item(state, key)))
  })
}
