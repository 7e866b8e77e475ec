// Appointing and dismissing employees. Each has signed up first, so only they know their password.
import error
import json { Json }
import server/http { Request, Response, SignedIn, Staff }
import server/verbs { Verbs }
import /src/access
import /src/changes
import /src/state { database, Employee, Job, State }
import /src/station { Id }
import ./paging { Page, Wanted }

pub fn add_routes(edit router: http.Router<Text>) {
  router.read("GET /staff", list)
  router.write("PUT /staff/:name", appoint)
  router.write("DELETE /staff/:name", dismiss)
}

type Title = attendant | dispatcher
data Appointment is Json { job: Title, station: Id? = none }
data EmployeeView is Json { name: Text, job: Title, station: Text? }

fn view(employee: Employee) -> EmployeeView {
  match employee.job {
    :attendant(station) => EmployeeView { name: employee.name, job: :attendant, station }
    :dispatcher => EmployeeView { name: employee.name, job: :dispatcher, station: none }
  }
}

fn list(caller: SignedIn<Text>, request: Request, wanted: Wanted) -> Page<EmployeeView> {
  database.read(request, state => {
    access.permit_dispatching(state, caller)
    Page(state.employees.all().page(wanted.cursor, wanted.limit, (_, employee) => view(employee)))
  })
}

fn appoint(caller: Staff<Text>, request: Request, name: Str, wanted: Appointment) -> Response {
  database.write(request, caller, (state, tx) => {
    member = error.found(tx.members.by_name(name))
    job: Job = match (wanted.job, wanted.station) {
      (:dispatcher, none) => :dispatcher
      (:attendant, some(station)) if state.stations.has(station) => :attendant(station)
      else => fail error.bad_request(
        "an attendant needs a known station, and a dispatcher has none",
        code: "bad_station",
      )
    }

    employee = Employee { name: member.name, job }
    if state.employees.get(member.id)?.job != job { end_shifts(edit state, member.id, tx.now) }
    state.employees.put(member.id, employee)
    tx.withhold_stored_responses(member.id)
    http.json_of(200, view(employee))
  })
}

fn dismiss(caller: Staff<Text>, request: Request, name: Str) -> Response {
  database.write(request, caller, (state, tx) => {
    member = error.found(tx.members.by_name(name))
    if not state.employees.has(member.id) { fail error.not_found() }
    end_shifts(edit state, member.id, tx.now)
    state.employees.remove(member.id)
    tx.withhold_stored_responses(member.id)
    http.empty(204)
  })
}

fn end_shifts(edit state: State, attendant: Str, now: Moment) {
  changes.remove_shifts(
    edit state,
    state.shifts.all_with_key(it => it.attendant, attendant).keys(),
    now,
  )
}
