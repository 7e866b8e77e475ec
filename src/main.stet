// A service that books station staff to meet passengers with a ramp at each end of every ride.
// NOTES.md lists what must never happen, and README.md says what stops it.

import cores
import settings
import system
import server/auth
import server/config
import server/http
import server/jobs
import server/members
import server/rules
import server/saved_state
import ./changes
import ./retention
import ./routes/accounts
import ./access
import ./routes/closures
import ./routes/dispatch
import ./routes/journeys
import ./routes/lists
import ./routes/privacy
import ./routes/shifts
import ./routes/staff
import ./routes/stations
import ./routes/trains
import ./state { database }

fn add_routes(edit router: http.Router<Text>) {
  accounts.add_routes(edit router)
  journeys.add_routes(edit router)
  lists.add_routes(edit router)
  trains.add_routes(edit router)

  // One of these can replan every journey through a station, and has to be saved even then.
  router.with(http.Options { cpu: 20s }, group => {
    closures.add_routes(edit group)
    dispatch.add_routes(edit group)
    shifts.add_routes(edit group)
    staff.add_routes(edit group)
    stations.add_routes(edit group)
  })

  router.health("/healthz", () => true)
  router.background(
    () => jobs.every(
      database,
      "remove old rows",
      1h,
      (state, tx) => retention.remove_old(edit state, tx.now),
    )
  )
}

fn sign_in(request: http.SignInRequest) -> auth.SignIn<Text> {
  members.identify_caller(request, database.members())
}

fn main() {
  system.private_file_modes()  // so that this machine's other users can't read what it saves
  host = settings.host("HOST") else "127.0.0.1"
  port = settings.port("PORT") else 8080
  http_config = http.Config {
    max_body: 131_072,
    staff_role: access.admin_role,
    logged_params: ["id"],
  }

  // Check the settings first, since opening the data may upgrade it, and that can't be undone.
  http_config.validate(host)
  with saved_state.Store = database.open() {
    members.add_admin_from_env("ADMIN_NAME", "ADMIN_PASSWORD", database, access.admin_role)
    database.change(
      rules.no_caller(),
      (state, tx) => changes.add_missing_ways_out(edit state, tx.now),
    ) catch failure {
      // A full disk mustn't stop the lists from being served.
      Log.line("couldn't add missing ways out: {failure}")
    }

    cores.each(config.core_count(port), _ => {
      http.serve(
        host,
        port,
        http_config,
        sign_in,
        http.coded_errors,
        add_routes,
        store: database.upkeep(),
      )
    })
  }
}
