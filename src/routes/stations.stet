// The routes for stations' layouts.
import error
import server/http { Request, Response, Staff }
import server/verbs { Verbs }
import /src/state { database }
import /src/station { Id, Station }

pub fn add_routes(edit router: http.Router<Text>) {
  // allow(mass-assignment): the sender gives the whole layout.
  router.write("PUT /stations/:id", save)
}

fn save(caller: Staff<Text>, request: Request, id: Id, layout: Station) -> Response {
  database.write(request, caller, (state, _) => {
    if layout.fault() is some(fault) { fail error.bad_request(code: "{fault}") }
    state.stations.put(id, layout)
    http.json_of(200, layout)
  })
}
