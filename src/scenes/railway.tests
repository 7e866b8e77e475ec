// Entering the railway and its staff, and the lists that the staff work from.
import json
import server/scenarios { wait }
import /src/booking { Ride }
import /src/main { with_server }
import /src/samples { at, ride, sample_station, train_json, transfer_rides }
import /src/station { Id }
import ./steps {
  book, cancel_train, close_elevator, delay, green_train, hire, lines, log_in, rebook,
  set_up_railway, shift_json, sign_up, with_journey,
}

with scenarios

// Stations, staff and trains

test "a station's layout is checked, and a new one has to keep its platforms" {
  with_server(() => {
    admin = log_in("admin")
    var layout = sample_station()
    expect sign_up("ann").put("/stations/ueno", json.encode(layout)).status() == 403
    expect admin.put("/stations/ueno", json.encode(layout)).status() == 200

    layout.platforms = ["1", "2"]
    expect admin.put("/stations/ueno", json.encode(layout)).status() == 409
    layout.platforms = ["1", "2", "3", "4"]
    refusal = admin.put("/stations/ueno", json.encode(layout))
    expect refusal.status() == 400 and refusal.text_at("error") == "platform_is_cut_off"
  })
}

test "the admin appoints and dismisses a dispatcher" {
  with_server(() => {
    (admin, dai) = (log_in("admin"), sign_up("dai"))
    layout = json.encode(sample_station())
    expect dai.put("/staff/dai", `{"job":"dispatcher"}`).status() == 403
    expect admin.put("/staff/nobody", `{"job":"dispatcher"}`).status() == 404
    expect admin.put("/staff/dai", `{"job":"attendant","station":"ueno"}`).status() == 400
    expect admin.put("/staff/dai", `{"job":"dispatcher"}`).status() == 200

    expect dai.put("/stations/ueno", layout).status() == 200
    expect dai.get("/staff").json_at("items") == `[{"name":"dai","job":"dispatcher"}]`

    expect admin.delete("/staff/dai").status() == 204
    expect dai.put("/stations/ueno", layout).status() == 403
    expect dai.get("/stations/ueno").body == layout
    expect dai.get("/stations").json_at("items") == `[{"id":"ueno","name":"Sample"}]`
  })
}

test "a dispatcher who has lost the job can't read passengers' names by repeating a request" {
  with_server(() => {
    admin = set_up_railway()
    dai = sign_up("dai").with_header("idempotency-key", "delay")
    expect admin.put("/staff/dai", `{"job":"dispatcher"}`).status() == 200
    expect book(sign_up("ann"), transfer_rides(), "Ann's mother").status() == 201
    for _ in 0..2 { expect delay(dai, "red-1", "b", 1).contains("Ann's mother") }

    if each(true, false) {
      expect admin.delete("/staff/dai").status() == 204
    } else {
      expect admin.put("/staff/dai", `{"job":"attendant","station":"c"}`).status() == 200
    }

    expect not delay(dai, "red-1", "b", 1).contains("Ann's mother")
  })
}

test "a dispatcher closes an elevator, and opens it again" {
  with_server(() => {
    (admin, ann) = (log_in("admin"), sign_up("ann"))
    expect admin.put("/stations/ueno", json.encode(sample_station())).status() == 200
    path = "/stations/ueno/closures"
    expect ann.post(path, `{"elevator":"east"}`).status() == 403
    expect admin.post(path, `{"elevator":"north"}`).text_at("error") == "unknown_elevator"
    backward = `{"elevator":"east","ends":"2027-03-01T08:00:00Z"}`
    expect admin.post(path, backward).text_at("error") == "bad_period"

    id = admin.post(path, `{"elevator":"east","starts":"2027-03-01T19:00:00+09:00"}`).text_at("id")
    expect ann.get(path).text_at("items.0.starts") == "2027-03-01T10:00:00.000Z"
    timed = admin.post(path, `{"elevator":"west","ends":"2027-03-01T11:00:00Z"}`)
    expect timed.text_at("ends") == "{at("11:00")}"
    expect admin.delete("{path}/{timed.text_at("id")}").status() == 204
    expect ann.delete("{path}/{id}").status() == 403
    expect admin.delete("{path}/{id}").status() == 204
    expect ann.get(path).int_at("items.size") == 0
  })
}

test "a passenger finds the trains between two stations, in order of departure" {
  with_server(() => {
    (admin, ann) = (log_in("admin"), sign_up("ann"))
    for id in ["a", "b"] {
      _ = admin.put("/stations/{id}", json.encode(sample_station()))
    }

    for (id, from, to, departs, arrives) in [
      ("late", "a", "b", "11:00", "11:20"),
      ("early", "a", "b", "10:00", "10:20"),
      ("gone", "a", "b", "08:00", "08:20"),
      ("back", "b", "a", "10:00", "10:20"),
    ] {
      expect admin.put("/trains/{id}", train_json([(from, "1", departs), (to, "2", arrives)]))
          .status()
        == 200
    }

    first = ann.get("/trains?from=a&to=b&limit=1")
    expect first.text_at("items.0.train") == "early"
    rest = ann.get("/trains?from=a&to=b&cursor={first.text_at("next")}")
    expect rest.int_at("items.size") == 1 and rest.text_at("items.0.train") == "late"

    bad = train_json([("a", "1", "10:00"), ("b", "9", "10:20")])
    expect admin.put("/trains/late", bad).text_at("error") == "unknown_platform"
    expect ann.put("/trains/late", bad).status() == 403
      and ann.delete("/trains/late").status() == 403
    expect ann.get("/trains/late").text_at("stops.1.platform") == "2"
    expect admin.delete("/trains/late").status() == 204 and ann.get("/trains/late").status() == 404
  })
}

test "saving a train anew clears its delays and its cancellation" {
  with_journey([ride("red-1", "a", "c")], (admin, ann, journey) => {
    expect delay(admin, "red-2", "a", 10).status() == 200
    expect cancel_train(admin, "red-2", "b").status() == 200
    stops: List<(Id, Id, Str)> = [("a", "1", "10:30"), ("b", "1", "10:50"), ("c", "1", "11:10")]
    expect admin.put("/trains/red-2", train_json(stops)).status() == 200
    expect not ann.get("/trains/red-2").contains("canceled_from")

    reply = rebook(ann, journey, [ride("red-2", "a", "c")])
    expect reply.status() == 200
    expect lines(reply, "meetings")
      == ["10:30 red-2 platform 1 staff-a confirmed", "11:10 red-2 platform 1 staff-c confirmed"]
  })
}

test "an attendant has shifts at their own station, until they're moved" {
  with_server(() => {
    admin = log_in("admin")
    for id in ["a", "b"] {
      _ = admin.put("/stations/{id}", json.encode(sample_station()))
    }

    aki = hire(admin, "aki", "a")
    morning = shift_json("aki", "09:00", "12:00")
    expect aki.post("/stations/a/shifts", morning).status() == 403
    expect admin.post("/stations/b/shifts", morning).text_at("error") == "unknown_attendant"
    expect admin.post("/stations/a/shifts", shift_json("aki", "12:00", "12:00")).status() == 400

    id = admin.post("/stations/a/shifts", morning).text_at("id")
    expect admin.post("/stations/a/shifts", shift_json("aki", "13:00", "17:00")).status() == 201
    expect aki.get("/stations/a/shifts").int_at("items.size") == 2
    expect aki.get("/stations/b/shifts").status() == 403
    expect admin.delete("/stations/a/shifts/{id}").status() == 204
    expect aki.get("/stations/a/shifts").text_at("items.0.starts") == "{at("13:00")}"

    expect admin.put("/staff/aki", `{"job":"attendant","station":"b"}`).status() == 200
    expect admin.get("/stations/a/shifts").int_at("items.size") == 0
  })
}

test "a shift can last 48 hours, and outlasts its attendant's being appointed again" {
  with_server(() => {
    admin = set_up_railway()
    expect admin.delete("/staff/staff-a").status() == 204
    _ = hire(admin, "aki", "a")
    shift = json.object().put("attendant", "aki").put("starts", at("09:57"))
    expect admin.post("/stations/a/shifts", shift.put("ends", at("09:58") + 48h).finish()).status()
      == 400
    expect admin.post("/stations/a/shifts", shift.put("ends", at("09:57") + 48h).finish()).status()
      == 201
    expect admin.put("/staff/aki", `{"job":"attendant","station":"a"}`).status() == 200
    expect book(sign_up("ann"), transfer_rides()).text_at("meetings.0.attendant") == "aki"
  })
}

// The staff's lists

test "a station's list has its trains, cars and doors in order, for its own staff" {
  with_server(() => {
    admin = set_up_railway()
    (ann, staff) = (sign_up("ann"), log_in("staff-b"))
    expect book(ann, [ride("red-2", "b", "c")], "Ann's mother").status() == 201
    expect book(ann, transfer_rides()).status() == 201

    list = staff.get("/stations/b/meetings")
    expect lines(list) == [
      "10:20 red-1 platform 1 staff-b confirmed",
      "10:35 blue-1 platform 3 staff-b confirmed",
      "10:50 red-2 platform 1 staff-b confirmed",
    ]
    expect list.int_at("items.2.car") == 2 and list.int_at("items.2.door") == 1
    expect list.text_at("items.2.name") == "Ann's mother"
      and list.text_at("items.2.kind") == "boarding"
    expect lines(staff.get("/stations/b/meetings?from=2027-03-01T10:36:00Z")).size == 1

    expect staff.get("/stations/a/meetings").status() == 403
    expect ann.get("/stations/b/meetings").status() == 403
    expect staff.get("/uncovered").status() == 403 and lines(admin.get("/uncovered")) == []
  })
}

test "the staff are shown the car, door and times that were entered, and the passenger's note" {
  with_server(() => {
    admin = set_up_railway()
    expect admin.put("/trains/green", green_train.replace("10:25", "10:19")).text_at("error")
      == "times_out_of_order"
    expect admin.put("/trains/green", green_train).status() == 200
    rides: List<Ride> = [ride("green", "b", "c")]
    journey = json.object().put("name", "Ann").put("note", "A power chair").put("rides", rides)
    expect sign_up("ann").post("/journeys", journey.finish()).status() == 201

    list = log_in("staff-b").get("/stations/b/meetings")
    expect lines(list) == ["10:25 green platform 3 staff-b confirmed"]
    expect list.int_at("items.0.car") == 7 and list.int_at("items.0.door") == 4
    expect list.text_at("items.0.note") == "A power chair"
      and list.text_at("items.0.train_name") == "Green"
    expect list.text_at("items.0.walk.starts") == "{at("10:02")}"
      and list.text_at("items.0.walk.ends") == "{at("10:22")}"

    // A train that's held came in on time.
    expect admin.put("/trains/green/stops/b/delay", `{"minutes":5,"from":"departure"}`).status()
      == 200
    expected = admin.get("/trains/green")
    expect expected.text_at("stops.1.expected.arrives") == "{at("10:20")}"
      and expected.text_at("stops.1.expected.departs") == "{at("10:30")}"
  })
}

test "a station's list reaches back an hour, and the dispatchers' a day" {
  with_journey([ride("red-1", "a", "b")], (admin, _, _) => {
    expect admin.delete("/staff/staff-b").status() == 204
    wait(139m)
    expect lines(admin.get("/stations/b/meetings")) == ["10:20 red-1 platform 1 nobody uncovered"]
    wait(2m)
    expect lines(admin.get("/stations/b/meetings")) == []
    wait(23h - 2m)
    expect lines(admin.get("/uncovered")) == ["10:20 red-1 platform 1 nobody uncovered"]
    wait(2m)
    expect lines(admin.get("/uncovered")) == []
  })
}

test "closures, shifts, layouts and dismissals all reach the dispatcher's list" {
  with_journey(transfer_rides(), (admin, _, _) => {
    closure = close_elevator(admin, "b", "west").text_at("id")
    expect lines(admin.get("/uncovered")) == ["10:35 blue-1 platform 3 staff-b uncovered"]
    expect admin.delete("/stations/b/closures/{closure}").status() == 204

    shift = admin.get("/stations/d/shifts").text_at("items.0.id")
    expect admin.delete("/stations/d/shifts/{shift}").status() == 204
    expect lines(admin.get("/uncovered")) == ["10:55 blue-1 platform 1 nobody uncovered"]
    expect admin.post("/stations/d/shifts", shift_json("staff-d", "10:00", "11:00")).status() == 201
    expect lines(admin.get("/uncovered")) == []

    var layout = sample_station()
    layout.passages[0].step_free_minutes = none
    expect admin.put("/stations/d", json.encode(layout)).status() == 200
    expect admin.delete("/staff/staff-a").status() == 204
    expect lines(admin.get("/uncovered"))
      == ["10:00 red-1 platform 1 nobody uncovered", "10:55 blue-1 platform 1 staff-d uncovered"]
  })
}
