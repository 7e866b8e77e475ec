// The routes for stations' layouts.
import error
import json { Json }
import server/http { Request, Response, SignedIn }
import server/verbs { Verbs }
import /src/access
import /src/changes
import /src/state { database }
import /src/station { Id, Station }
import ./paging { Page, Wanted }

pub fn add_routes(edit router: http.Router<Text>) {
  router.read("GET /stations", list)
  router.read("GET /stations/:id", show)

  // allow(mass-assignment): the sender gives the whole layout.
  router.write("PUT /stations/:id", save)
}

data Summary is Json { id: Text, name: Text }

fn list(_: SignedIn<Text>, request: Request, wanted: Wanted) -> Page<Summary> {
  database.read(request, state => {
    rows = state.stations.all()
    Page(rows.page(wanted.cursor, wanted.limit, (id, layout) => Summary { id, name: layout.name }))
  })
}

fn show(_: SignedIn<Text>, id: Id) -> Station { error.found(database.state().stations.get(id)) }

fn save(caller: SignedIn<Text>, request: Request, id: Id, layout: Station) -> Response {
  database.write(request, caller, (state, tx) => {
    access.permit_dispatchers_change(state, tx)
    if layout.fault() is some(fault) { fail error.bad_request(code: "{fault}") }
    if state.stations.get(id) is some(earlier) and not layout.has_platforms_of(earlier) {
      fail error.conflict(
        "a new layout has to keep the station's platforms",
        code: "platform_removed",
      )
    }

    changes.save_layout(edit state, id, layout, tx.now)
    http.json_of(200, layout)
  })
}
