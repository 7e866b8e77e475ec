// These tests run the real server on a simulated network, disk and clock. They're about the whole
// of it: races, crashes, privacy and old data. Those about one feature are in scenes/.
import json
import tasks
import server/access_test { Customer }
import server/request_search
import server/scenarios { anonymous, wait }
import server/two_worlds
import ./booking { Ride }
import ./samples { at, ride, sample_stations, sample_trains, train_json, transfer_rides }
import ./scenes/steps {
  book, book_journey, cancel_train, change_platform, close_elevator, delay, green_train, hire,
  lines, log_in, rebook, rebook_stranded, report_waiting, set_up_railway, shift_json, sign_up,
  take_back_report, with_journey,
}

with scenarios

pub fn with_server(scene: fn()) {
  scenarios.run(main, settings: ["ADMIN_NAME=admin", "ADMIN_PASSWORD=admin password"], scene)
}

test "bookings, a delay and a closure that race leave nothing confirmed that shouldn't be" {
  with_server(() => {
    admin = set_up_railway()
    ann = sign_up("ann")
    statuses = simulate(only: [], () => tasks.map_index(3, i => match i {
      0 => book(ann, transfer_rides()).status()
      1 => delay(admin, "red-1", "a", 10).status()
      else => close_elevator(admin, "b", "west").status()
    }))

    expect statuses[1..] == [200, 201] and statuses[0] is 201 | 409
    expect lines(admin.get("/stations/b/meetings"))
      == if statuses[0] == 409 {
        []
      } else {
        ["10:30 red-1 platform 1 staff-b confirmed", "10:35 blue-1 platform 3 nobody uncovered"]
      }
  })
}

test "whatever fails, a journey and a delay are each saved whole, and a retry books only once" {
  set_time_limit(5m)
  with_server(() => {
    admin = set_up_railway()
    ann = sign_up("ann").with_header("idempotency-key", "trip")
    (booked, delayed) = simulate(() => {
      (book(ann, transfer_rides()), delay(admin, "blue-1", "b", 7))
    })

    is_saved = ann.get("/journeys").int_at("items.size") == 1
    if booked.end is :status(201) { expect is_saved }
    expect lines(admin.get("/stations/b/meetings")).size == if is_saved { 2 } else { 0 }

    expect book(ann, transfer_rides()).status() == 201
    journeys = ann.get("/journeys")
    arrives = admin.get("/trains/blue-1").text_at("stops.1.expected.arrives")
    expect journeys.int_at("items.size") == 1
      and journeys.text_at("items.0.meetings.3.at") == arrives
    if delayed.end is :status(200) { expect arrives == "{at("11:02")}" }
  })
}

// Each train and station has room for `room` passengers at once, so that a search can repeat a
// booking.
fn with_railway(room: Int, scene: fn()) {
  with_server(() => {
    admin = set_up_railway()
    for id in sample_stations {
      for number in 1..room {
        _ = hire(admin, "spare-{id}{number}", id)
        shift = shift_json("spare-{id}{number}", "09:00", "13:00")
        expect admin.post("/stations/{id}/shifts", shift).status() == 201
      }
    }

    for (id, stops) in sample_trains() {
      expect admin.put("/trains/{id}", train_json(stops, room)).status() == 200
    }

    scenarios.move_clock(30m)  // so that both red trains take reports
    scene()
  })
}

// Each passenger rides different trains, so that there are staff for all of them.
fn set_up_passenger(name: Str) -> Customer {
  (passenger, spare, admin) = (sign_up(name), log_in(name), log_in("admin"))
  turn = if name == access_test.names[0] { 1 } else { 2 }
  rides: List<Ride> = [ride("red-{turn}", "a", "b"), ride("blue-{turn}", "b", "d")]
  dropped = book_journey(passenger, rides, name)
  expect passenger.delete(dropped).status() == 204
  journey = book_journey(passenger, rides, name)
  expect rebook(passenger, journey, rides).status() == 200

  // These give the searches a working request for each of the dispatchers' routes.
  expect admin.put("{journey}/meetings/0/attendant", `{"attendant":"staff-a"}`).status() == 200
  expect report_waiting(admin, journey).status() == 200
  expect take_back_report(admin, journey).status() == 200
  expect report_waiting(admin, journey).status() == 200
  expect delay(admin, "red-1", "b", 2).status() == 200
  expect change_platform(admin, "blue-1", "b", "2").status() == 200
  expect close_elevator(admin, "c", "west").status() == 201
  expect admin.put("/trains/extra-{name}", train_json([("c", "1", "11:00"), ("d", "2", "11:09")]))
      .status()
    == 200
  expect admin.put("/trains/green", green_train).status() == 200
  expect cancel_train(admin, "red-{turn}", "b").status() == 200
  expect admin.delete("/trains/red-{turn}/cancellation").status() == 200
  expect cancel_train(admin, "red-{turn}", "b").status() == 200
  expect rebook_stranded(admin).status() == 200
  expect admin.put("/staff/spare-a1", `{"job":"dispatcher"}`).status() == 200
  expect admin.put("/staff/spare-a1", `{"job":"attendant","station":"a"}`).status() == 200
  expect passenger.get("/trains?from=a&to=b").status() == 200
  Customer {
    people: [passenger],
    leavers: [(spare, spare.new_request("POST", "/logout", ""))],
    staff: [admin],
    staff_only: [
      "/staff/*",
      "/uncovered",
      "/rebookings",
      "/stations/:id/meetings",
      "/stations/:id/shifts/*",
      "/journeys/:id/meetings/*",
      "PUT POST DELETE /stations/*",
      "PUT DELETE /trains/*",
    ],
  }
}

test "each route keeps passengers apart, and out of the staff's work" {
  set_time_limit(5m)

  // The timetable and the closures are the same for every passenger, and anyone may book any train.
  access_test.run(scene => with_railway(6, scene), set_up_passenger, [
    :shared("GET /trains"),
    :shared("GET /trains/:id"),
    :shared_input("/journeys/*", "train"),
    :shared_reply("GET /stations/:id/closures"),
  ])
}

// Ann's journey doesn't call at c, so its attendant is an outsider too.
test "no outsider can tell that a journey was booked, except by booking" {
  set_time_limit(5m)
  two_worlds.run(
    with_server,
    worlds => {
      _ = set_up_railway()
      (ann, bo) = (sign_up("ann"), sign_up("bo"))
      expect book(bo, [ride("red-2", "a", "c")], "Bo").status() == 201
      outsiders = [bo, log_in("staff-c"), anonymous()]
      _ = worlds.secretly(owner: ann, outsiders, () => book(ann, transfer_rides()))
      worlds.also_get(["/journeys?limit=1"])
    },
    except: ["POST /journeys", "PUT /journeys/:id/rides"],
  )
}

test "a passenger who's refused can't tell whose journey is in the way" {
  set_time_limit(5m)
  two_worlds.run(with_server, worlds => {
    _ = set_up_railway()
    (ann, bo) = (sign_up("ann"), sign_up("bo"))
    journey = json.object().put("rides", transfer_rides())
    _ = worlds.secretly_either(
      owner: ann,
      outsiders: [bo, log_in("staff-c"), anonymous()],
      () => ann.post("/journeys", journey.put("name", "Ann").put("note", "A power chair").finish()),
      () => ann.post("/journeys", journey.put("name", "Ann's mother").finish()),
    )

    expect book(bo, transfer_rides(), "Bo").status() == 409
    own = book_journey(bo, [ride("red-2", "a", "b")], "Bo")
    expect rebook(bo, own, transfer_rides()).status() == 409
  })
}

test "no sequence of requests breaks a rule" (seed: request_search.Seed) {
  set_time_limit(5m)
  request_search.run(scene => with_railway(2, scene), seed, set_up_passenger)
}

test "what has been over for 30 days is removed, but not a closure that still lasts" {
  with_journey(transfer_rides(), (admin, _, journey) => {
    _ = admin.post("/stations/c/closures", `{"elevator":"east","ends":"2027-03-01T12:00:00Z"}`)
    _ = close_elevator(admin, "c", "west")
    wait(30 * 24h)
    later = log_in("admin")
    expect later.get(journey).status() == 200 and later.get("/trains/red-1").status() == 200

    wait(6h)
    expect later.get(journey).status() == 404 and later.get("/trains/red-1").status() == 404
    expect later.get("/stations/b/meetings?from=2027-01-01T00:00:00Z").int_at("items.size") == 0
    closures = later.get("/stations/c/closures")
    expect closures.int_at("items.size") == 1 and closures.text_at("items.0.elevator") == "west"
  })
}
