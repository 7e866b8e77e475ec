// The routes for attendants' shifts.
import error
import json { Json }
import server/http { Created, Reply, Request, Response, SignedIn }
import server/verbs { Verbs }
import /src/access
import /src/changes
import /src/period { Period, Time }
import /src/roster { Shift, longest_shift }
import /src/state { database, State }
import /src/station { Id, Name }
import ./paging { Page, Wanted }

pub fn add_routes(edit router: http.Router<Text>) {
  router.read("GET /stations/:id/shifts", list)
  router.write("POST /stations/:id/shifts", add)
  router.write("DELETE /stations/:id/shifts/:shift", remove)
}

data NewShift is Json { attendant: Name, starts: Time, ends: Time }
data ShiftView is Json { id: Text, attendant: Text?, starts: Moment, ends: Moment }

fn view(state: State, id: Str, shift: Shift) -> ShiftView {
  attendant = state.name_of(shift.attendant)
  ShiftView { id, attendant, starts: shift.period.starts, ends: shift.period.ends }
}

// Lists the shifts that haven't ended, with the first to end first.
fn list(caller: SignedIn<Text>, request: Request, id: Id, wanted: Wanted) -> Page<ShiftView> {
  now = Clock.now()
  database.read(request, state => {
    access.permit_working_at(state, caller, id)
    if not state.stations.has(id) { fail error.not_found() }
    rows = state.shifts.all_by(it => it.station).under(id).after((id, now))
    Page(rows.page(wanted.cursor, wanted.limit, ((_, key), shift) => view(state, key, shift)))
  })
}

fn add(caller: SignedIn<Text>, request: Request, id: Id, new: NewShift) -> Response {
  database.write(request, caller, (state, tx) => {
    access.permit_dispatchers_change(state, tx)
    if not state.stations.has(id) { fail error.not_found() }
    attendant = tx.members.by_name(new.attendant)?.id else ""
    if not state.is_attendant_at(attendant, id) {
      fail error.bad_request("they aren't an attendant at this station", code: "unknown_attendant")
    }

    if not 0s < new.ends - new.starts <= longest_shift {
      fail error.bad_request(
        "a shift has to end in the 48 hours after it starts",
        code: "bad_period",
      )
    }

    key = tx.new_id()
    shift = Shift { attendant, period: Period { starts: new.starts, ends: new.ends } }
    changes.add_shift(edit state, id, key, shift, tx.now)
    Created(view(state, key, shift)).respond()
  })
}

fn remove(caller: SignedIn<Text>, request: Request, id: Id, shift: Id) -> Response {
  database.write(request, caller, (state, tx) => {
    access.permit_dispatchers_change(state, tx)
    if not state.shifts.has((id, shift)) { fail error.not_found() }
    changes.remove_shifts(edit state, [(id, shift)], tx.now)
    http.empty(204)
  })
}
