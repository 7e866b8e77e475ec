// Runs the largest station, train and journey through the built server, and kills it partway.
//
// This starts in an empty folder, with the program's path in PROGRAM and its address in URL.
import exec
import json
import settings
import web

const ride_count = 8
const stop_count = 200

fn start() -> exec.Child {
  program = settings.program("PROGRAM") else panic("PROGRAM isn't set")
  options = exec.Start {
    output: :pipe,
    error: :inherit,
    settings: [
      exec.EnvVar { name: "ADMIN_NAME", value: "admin" },
      exec.EnvVar { name: "ADMIN_PASSWORD", value: "a long password" },
    ],
    overrides: exec.any_environment(),
  }

  :started(server) = exec.start(program, options) else panic("the server didn't start")
  if Exec.stream(server, :output)?.next() is none { panic("the server didn't start") }
  server
}

// Fails unless the reply is a 2xx.
fn send(api: web.Client, method: Str, path: Url, body: Str) -> json.Doc {
  json.parse(api.request(path, web.Request { method, body: :bytes("application/json", body) }).body)
}

fn long_id(kind: Str, number: Int) -> Text { "{kind}-{number}".pad_end(40, '_') }

fn array(items: [Text]) -> json.RawJson { json.decode<json.RawJson>("[{items.join(",")}]") }

// It has 64 platforms, each with four elevators from the gate.
fn layout() -> Text {
  passages = List.filled_by(256, number => {
    json.object()
      .put("from", "gate")
      .put("to", long_id("platform", number % 64))
      .put("staff_minutes", 1)
      .put("step_free_minutes", 2 + number / 64)
      .put("elevator", long_id("elevator", number))
      .finish()
  })

  platforms = List.filled_by(64, number => long_id("platform", number))
  json.object()
    .put("name", "n".repeat(200))
    .put("platforms", platforms)
    .put("passages", array(passages))
    .finish()
}

// Each train runs 30 minutes behind the one before, from a platform of its own.
fn train(number: Int, first_departure: Moment) -> Text {
  stops = List.filled_by(stop_count, stop => {
    json.object()
      .put("station", long_id("station", stop))
      .put("platform", long_id("platform", number))
      .put("departs", first_departure + 30m * number + 2m * stop)
      .finish()
  })

  spaces = List.filled_by(64, car => json.object().put("car", car + 1).put("door", 1).finish())
  json.object()
    .put("name", "n".repeat(200))
    .put("spaces", array(spaces))
    .put("stops", array(stops))
    .finish()
}

fn journey() -> Text {
  rides = List.filled_by(ride_count, number => {
    json.object()
      .put("train", long_id("train", number))
      .put("from", long_id("station", 24 * number))
      .put("to", long_id("station", 24 * (number + 1)))
      .finish()
  })

  json.object()
    .put("name", "n".repeat(200))
    .put("note", "n".repeat(1_000))
    .put("rides", array(rides))
    .finish()
}

fn credentials(name: Str) -> Text {
  json.object().put("name", name).put("password", "a long password").finish()
}

fn hire(api: web.Client, name: Str, station: Str, now: Moment) {
  _ = send(api, "POST", "/join", credentials(name))
  _ = send(
    api,
    "PUT",
    "/staff/{name}",
    json.object().put("job", "attendant").put("station", station).finish(),
  )
  shift = json.object().put("attendant", name).put("starts", now).put("ends", now + 48h).finish()
  _ = send(api, "POST", "/stations/{station}/shifts", shift)
}

fn main() {
  url = settings.url("URL") else panic("URL isn't set")
  var api = web.Client { site: web.site(url) }, server = start()
  api.auth = web.bearer_from_secret(
    send(api, "POST", "/login", credentials("admin")).at("token").text(),
    url,
  )

  now = Clock.now()
  for stop in 0..stop_count {
    _ = send(api, "PUT", "/stations/{long_id("station", stop)}", layout())
  }

  for number in 0..=ride_count {
    _ = send(api, "PUT", "/trains/{long_id("train", number)}", train(number, now + 1h))
  }

  for number in 0..=ride_count {
    hire(api, "attendant{number}", long_id("station", 24 * number), now)
  }

  id = send(api, "POST", "/journeys", journey()).at("id").text()
  _ = send(api, "PUT", "/journeys/{id}/meetings/0/waiting", "")
  first_stop = long_id("station", 0)
  _ = send(api, "PUT", "/trains/{long_id("train", 0)}/stops/{first_stop}/delay", `{"minutes":1440}`)

  // The journey, its report and its missed connection are really on the disk.
  _ = exec.stop(server, :kill, 0s)
  server = start()
  saved = json.parse(api.get("/journeys/{id}").body)
  if saved.at("meetings").item(15).at("status").text() != "confirmed" {
    panic("the journey is lost")
  }

  if not saved.at("meetings").item(0).at("waiting").bool() { panic("the report is lost") }
  resumed = send(api, "DELETE", "/journeys/{id}/meetings/0/waiting", "").at("changed").item(0)
  if resumed.at("walk").at("from").text() != "gate" { panic("the walk isn't planned again") }

  missed = json.parse(api.get("/uncovered").body).at("items").item(0)
  if missed.at("number").int() != 2 { panic("the missed connection isn't shown") }

  // With its first train canceled, each ride moves to the train after its own.
  cancellation = json.object().put("from", first_stop).finish()
  _ = send(api, "PUT", "/trains/{long_id("train", 0)}/cancellation", cancellation)
  reply = send(api, "POST", "/rebookings", json.object().put("until", now + 48h).finish())
  last_ride = reply.at("rebooked").item(0).at("rides").item(ride_count - 1)
  if last_ride.at("train").text() != long_id("train", ride_count) {
    panic("the journey isn't rebooked")
  }

  if exec.stop(server, :term, 10s) is not :exited(0) { panic("the server didn't stop cleanly") }
}
