// The routes for the timetable.
import error
import json { Json }
import server/http { Request, Response, SignedIn }
import server/verbs { Verbs }
import /src/access
import /src/period { Time }
import /src/state { database, State }
import /src/station { Id, Name }
import /src/train { Ordinal, Space, Stop, Times, Train }
import ./paging { Page, PageSize }

pub fn add_routes(edit router: http.Router<Text>) {
  router.read("GET /trains", search)
  router.read("GET /trains/:id", show)
  router.write("PUT /trains/:id", save)
  router.write("DELETE /trains/:id", remove)
}

pub data TrainView is Json {
  id: Text,
  name: Text,
  spaces: List<Space>,
  stops: List<Stop>,
  canceled_from: Id?,
}

pub fn view(id: Str, run: Train) -> TrainView {
  Train { name, spaces, stops, canceled_from, .. } = run
  TrainView { id, name, spaces, stops, canceled_from }
}

fn show(_: SignedIn<Text>, id: Id) -> TrainView {
  view(id, error.found(database.state().trains.get(id)))
}

data Search is http.Query {
  from: Id,
  to: Id,
  after: Time? = none,
  cursor: Text = "",
  limit: PageSize = 100,
}

data Departure is Json { train: Text, name: Text, departs: Moment, arrives: Moment }

fn search(_: SignedIn<Text>, request: Request, wanted: Search) -> Page<Departure> {
  after: Moment = wanted.after else Clock.now()
  database.read(request, state => {
    rows = state.trains.all_by(it => it.departure).under(wanted.from).from((wanted.from, after))
    Page(rows.page(wanted.cursor, wanted.limit, (id, run) => {
      if not run.carries(wanted.from, wanted.to) { return none }
      departs = (try run.stop_at(wanted.from)).expected.departs
      arrives = (try run.stop_at(wanted.to)).expected.arrives
      Departure { train: id, name: run.name, departs, arrives }
    }))
  })
}

// If one of the two times is left out, it's the same as the other.
data NewStop is Json { station: Id, platform: Id, arrives: Time? = none, departs: Time? = none }
data NewSpace is Json { car: Ordinal, door: Ordinal }
type NewStops = List<NewStop> where 2 <= it.size <= 200
type NewSpaces = List<NewSpace> where it.size <= 64
data NewTrain is Json { name: Name, spaces: NewSpaces, stops: NewStops }

fn read_stop(state: State, new: NewStop) -> Stop {
  if state.stations.read(new.station, layout => layout.platforms.has(new.platform)) != true {
    fail error.bad_request("each stop needs a known station and platform", code: "unknown_platform")
  }

  arrives = new.arrives
    else new.departs
    else fail error.bad_request("each stop needs a time", code: "missing_time")
  times = Times { arrives, departs: new.departs else arrives }
  Stop { station: new.station, platform: new.platform, scheduled: times, expected: times }
}

fn save(caller: SignedIn<Text>, request: Request, id: Id, new: NewTrain) -> Response {
  database.write(request, caller, (state, tx) => {
    access.permit_dispatchers_change(state, tx)
    refuse_if_booked(state, id)
    run = Train {
      name: new.name,
      spaces: new.spaces.map(space => Space { car: space.car, door: space.door }),
      stops: new.stops.map(stop => read_stop(state, stop)),
    }

    if run.fault() is some(fault) { fail error.bad_request(code: "{fault}") }
    state.trains.put(id, run)
    http.json_of(200, view(id, run))
  })
}

fn remove(caller: SignedIn<Text>, request: Request, id: Id) -> Response {
  database.write(request, caller, (state, tx) => {
    access.permit_dispatchers_change(state, tx)
    if not state.trains.has(id) { fail error.not_found() }
    refuse_if_booked(state, id)
    state.trains.remove(id)
    http.empty(204)
  })
}

fn refuse_if_booked(state: State, id: Str) {
  if state.meetings.count_by(it => it.train, id) > 0 {
    fail error.conflict("passengers are booked on this train", code: "train_is_booked")
  }
}
