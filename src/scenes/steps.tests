// The steps that scenes share.
import json
import server/scenarios { Reply, TestClient, anonymous, as_user, wait }
import /src/booking { Ride }
import /src/main { with_server }
import /src/samples { at, sample_station, sample_stations, sample_trains, train_json }

// Setting a scene

pub fn sign_up(name: Str) -> TestClient {
  as_user(name).with_login(anonymous().post("/join", "name={name}&password={name}+password", :form))
}

pub fn log_in(name: Str) -> TestClient {
  as_user(name)
    .with_login(anonymous().post("/login", "name={name}&password={name}+password", :form))
}

pub fn hire(admin: TestClient, name: Str, station: Str) -> TestClient {
  attendant = sign_up(name)
  job = json.object().put("job", "attendant").put("station", station).finish()
  expect admin.put("/staff/{name}", job).status() == 200
  attendant
}

// Enters the sample railway, and returns the admin.
pub fn set_up_railway() -> TestClient {
  admin = log_in("admin")
  for id in sample_stations {
    expect admin.put("/stations/{id}", json.encode(sample_station())).status() == 200
    _ = hire(admin, "staff-{id}", id)
    expect admin.post("/stations/{id}/shifts", shift_json("staff-{id}", "09:00", "13:00")).status()
      == 201
  }

  for (id, stops) in sample_trains() {
    expect admin.put("/trains/{id}", train_json(stops)).status() == 200
  }

  admin
}

// Runs a scene with the admin, Ann and the path of her journey.
pub fn with_journey(rides: List<Ride>, scene: fn(TestClient, TestClient, Str)) {
  with_server(() => {
    (admin, ann) = (set_up_railway(), sign_up("ann"))
    scene(admin, ann, book_journey(ann, rides))
  })
}

pub fn shift_json(attendant: Str, starts: Str, ends: Str) -> Text {
  json.object().put("attendant", attendant).put("starts", at(starts)).put("ends", at(ends)).finish()
}

// It waits at b from 10:20 until 10:25.
pub const green_train = """
  \{"name":"Green","spaces":[\{"car":7,"door":4}],"stops":[
    \{"station":"a","platform":"2","departs":"2027-03-01T10:00:00Z"},
    \{"station":"b","platform":"3","arrives":"2027-03-01T10:20:00Z","departs":"2027-03-01T10:25:00Z"},
    \{"station":"c","platform":"1","arrives":"2027-03-01T10:40:00Z"}]}
  """

// A long wait is made in jumps, and can end a millisecond short.
pub fn wait_until(clock: Str) { wait(at(clock) + 10ms - Clock.now()) }

// Kills the server, and starts it again on the same data.
pub fn restart() {
  scenarios.kill()
  scenarios.start([])
}

// Requests

pub fn book(passenger: TestClient, rides: List<Ride>, name: Str = "Ann") -> Reply {
  passenger.post("/journeys", json.object().put("name", name).put("rides", rides).finish())
}

// Books rides that have to be accepted, and returns the journey's path.
pub fn book_journey(passenger: TestClient, rides: List<Ride>, name: Str = "Ann") -> Text {
  booked = book(passenger, rides, name)
  expect booked.status() == 201
  "/journeys/{booked.text_at("id")}"
}

pub fn rebook(client: TestClient, journey: Str, rides: List<Ride>, query: Str = "") -> Reply {
  client.put("{journey}/rides{query}", json.object().put("rides", rides).finish())
}

pub fn delay(client: TestClient, train: Str, station: Str, minutes: Int) -> Reply {
  client.put(
    "/trains/{train}/stops/{station}/delay",
    json.object().put("minutes", minutes).finish(),
  )
}

pub fn change_platform(client: TestClient, train: Str, station: Str, platform: Str) -> Reply {
  body = json.object().put("platform", platform).finish()
  client.put("/trains/{train}/stops/{station}/platform", body)
}

// Closes it from now on, with no end.
pub fn close_elevator(client: TestClient, station: Str, elevator: Str) -> Reply {
  client.post("/stations/{station}/closures", json.object().put("elevator", elevator).finish())
}

pub fn cancel_train(client: TestClient, train: Str, from: Str) -> Reply {
  client.put("/trains/{train}/cancellation", json.object().put("from", from).finish())
}

pub fn rebook_stranded(client: TestClient, until: Str = "12:00") -> Reply {
  client.post("/rebookings", json.object().put("until", at(until)).finish())
}

pub fn report_waiting(client: TestClient, journey: Str, number: Int = 0) -> Reply {
  client.put("{journey}/meetings/{number}/waiting", "")
}

pub fn take_back_report(client: TestClient, journey: Str, number: Int = 0) -> Reply {
  client.delete("{journey}/meetings/{number}/waiting")
}

// Reading replies

pub const nothing_changed = `{"changed":[]}`

pub const nobody_stranded = `{"rebooked":[],"left":[]}`

pub fn has_rides(journey: Reply, rides: List<Ride>) -> Bool {
  journey.json_at("rides") == json.encode(rides)
}

// Returns a line for each meeting in a list, as in "10:35 blue-1 platform 3 staff-b confirmed".
pub fn lines(list: Reply, field: Str = "items") -> List<Text> {
  doc = json.parse(list.body)
  var found = List<Text>()
  for item in doc.at(field).items() {
    (clock, train) = (item.at("at").text()[11..16], item.at("train").text())
    (platform, status) = (item.at("platform").text(), item.at("status").text())
    attendant = item.at("attendant").opt_text() else "nobody"
    found.push("{clock} {train} platform {platform} {attendant} {status}")
  }

  found
}

// Describes the meeting at this path in the reply, as in "uncovered staff-a walk too_little_time".
pub fn summary(reply: Reply, path: Str) -> Text {
  doc = json.parse(reply.json_at(path))
  var words: List<Text> = [doc.at("status").text(), doc.at("attendant").opt_text() else "nobody"]
  for field in ["walk", "waiting"] {
    if reply.json_at(path).contains("\"{field}\":") { words.push(field) }
  }

  if words.has("waiting") { expect doc.at("waiting").bool() }
  for problem in doc.at("problems").items() { words.push(problem.text()) }
  words.join(" ")
}

// Returns whether the meeting at this path in the reply is shown as part of a canceled ride.
pub fn is_canceled(reply: Reply, path: Str) -> Bool {
  shown = reply.json_at(path)
  reply.text_at("{path}.status") == "uncovered"
    and reply.json_at("{path}.problems") == `["train_canceled"]`
    and not shown.contains(`"attendant"`)
    and not shown.contains(`"walk"`)
}
