// Canceling a train, and lifting that.
import json
import server/scenarios { TestClient, wait }
import /src/booking { Ride }
import /src/main { with_server }
import /src/samples { ride, sample_trains, split_at_b, train_json, transfer_rides }
import /src/station { Id }
import ./steps {
  book, book_journey, cancel_train, delay, has_rides, hire, is_canceled, lines, log_in, rebook,
  rebook_stranded, report_waiting, restart, set_up_railway, shift_json, sign_up, wait_until,
  with_journey,
}

with scenarios

// Enters the sample railway with its trains' own spaces, which are in cars 2 and 7.
fn set_up_railway_with_cars() -> TestClient {
  admin = set_up_railway()
  for (id, stops) in sample_trains() {
    run = train_json(stops, 1).replace(`"door":1}`, `"door":1},{"car":7,"door":4}`)
    expect admin.put("/trains/{id}", run).status() == 200
  }

  admin
}

// Books eight rides to and fro, of which the last is on hop-7, from c by way of b to a.
fn book_eight_rides(admin: TestClient, passenger: TestClient) -> Text {
  var rides = List<Ride>()
  for number in 0..8 {
    (from, to): (Id, Id) = if number % 2 == 0 { ("a", "c") } else { ("c", "a") }
    (hour, minute) = (10 + number / 4, number % 4 * 15)
    stops: List<(Id, Id, Str)> = [
      (from, "1", "{hour}:{minute.zero_pad(2)}"),
      ("b", "1", "{hour}:{(minute + 5).zero_pad(2)}"),
      (to, "1", "{hour}:{minute + 10}"),
    ]
    expect admin.put("/trains/hop-{number}", train_json(stops)).status() == 200
    rides.push(ride("hop-{number}", from, to))
  }

  book_journey(passenger, rides)
}

// Ann has red-1 to b, which has a second attendant, and then green-1, which calls at c.
fn with_green_connection(scene: fn(TestClient, TestClient, Str)) {
  with_server(() => {
    (admin, ann) = (set_up_railway(), sign_up("ann"))
    _ = hire(admin, "spare-b", "b")
    expect admin.post("/stations/b/shifts", shift_json("spare-b", "09:00", "13:00")).status() == 201
    stops: List<(Id, Id, Str)> = [("b", "3", "10:35"), ("c", "1", "10:55"), ("d", "1", "11:15")]
    expect admin.put("/trains/green-1", train_json(stops)).status() == 200
    scene(admin, ann, book_journey(ann, [ride("red-1", "a", "b"), ride("green-1", "b", "d")]))
  })
}

const met_at_c = "10:55 green-1 platform 1 staff-c confirmed"

// Rides that haven't begun

test "a canceled train's meetings stay on the lists as uncovered, and it can't be booked" {
  with_journey([ride("red-1", "a", "c")], (admin, ann, journey) => {
    bob = sign_up("bob")
    wait(30m)
    for client in [ann, log_in("staff-a")] {
      expect cancel_train(client, "red-1", "a").status() == 403
      expect client.delete("/trains/red-1/cancellation").status() == 403
    }

    for from in ["c", "d"] { expect cancel_train(admin, "red-1", from).status() == 400 }
    expect cancel_train(admin, "green", "a").status() == 404
    expect not ann.get("/trains/red-1").contains("canceled_from")

    expected: List<Text> = [
      "10:00 red-1 platform 1 nobody uncovered",
      "10:40 red-1 platform 1 nobody uncovered",
    ]
    reply = cancel_train(admin, "red-1", "a")
    expect lines(reply, "changed") == expected
    expect is_canceled(reply, "changed.0") and is_canceled(reply, "changed.1")
    expect lines(cancel_train(admin, "red-1", "a"), "changed") == []

    if each(true, false) { restart() }

    expect ann.get("/trains/red-1").text_at("canceled_from") == "a"
    expect lines(admin.get("/uncovered")) == expected
    for id in ["a", "c"] {
      expect is_canceled(admin.get("/stations/{id}/meetings"), "items.0")
    }

    picked = admin.put("{journey}/meetings/0/attendant", `{"attendant":"staff-a"}`)
    expect picked.status() == 409 and picked.text_at("error") == "train_canceled"

    found = ann.get("/trains?from=a&to=c")
    expect found.int_at("items.size") == 1 and found.text_at("items.0.train") == "red-2"
    refusal = book(bob, [ride("red-1", "a", "b")])
    expect refusal.status() == 409
    expect refusal.json_at("gaps")
      == `[{"ride":0,"kind":"boarding","station":"a","problem":"train_canceled"}]`
    expect refusal.json_at("suggestion.rides") == json.encode([ride("red-2", "a", "b")])

    wait(35m)
    expect ann.delete(journey).status() == 204
  })
}

test "a canceled ride keeps its space but not its attendants, and is restored by lifting" {
  with_server(() => {
    admin = set_up_railway_with_cars()
    ann = sign_up("ann")
    journey = book_journey(ann, [ride("red-1", "a", "c")])
    wait(30m)
    expect cancel_train(admin, "red-1", "b").status() == 200
    shown = ann.get(journey)
    expect shown.int_at("rides.size") == 1 and shown.text_at("status") == "disrupted"
    expect is_canceled(shown, "meetings.0") and is_canceled(shown, "meetings.1")

    booked = book(sign_up("bob"), [ride("red-1", "a", "b")])
    expect booked.text_at("meetings.0.attendant") == "staff-a"
      and booked.int_at("meetings.0.car") == 7

    lifted = admin.delete("/trains/red-1/cancellation")
    expect lines(lifted, "changed")
      == ["10:00 red-1 platform 1 nobody uncovered", "10:40 red-1 platform 1 staff-c confirmed"]
    expect lifted.json_at("changed.0.problems") == `["no_attendant"]`
      and lifted.int_at("changed.1.car") == 2
    expect admin.delete("/trains/red-1/cancellation").status() == 404
  })
}

test "a delay doesn't list a canceled connection as changed" {
  with_journey(transfer_rides(), (admin, _, _) => {
    expect cancel_train(admin, "blue-1", "b").int_at("changed.size") == 3
    expect lines(delay(admin, "red-1", "b", 3), "changed")
      == ["10:23 red-1 platform 1 staff-b confirmed"]
  })
}

// Passengers who may be aboard

test "a passenger who's aboard is met where their train stops short, unless that's lifted in time" {
  with_server(() => {
    admin = set_up_railway_with_cars()
    ann = sign_up("ann")
    journey = book_journey(ann, [ride("red-1", "a", "c")])
    wait(70m)
    expect lines(cancel_train(admin, "red-1", "b"), "changed") == [
      "10:20 red-1 platform 1 staff-b confirmed",
      "10:20 red-1 platform 1 nobody uncovered",
      "10:40 red-1 platform 1 nobody uncovered",
    ]

    shown = ann.get(journey)
    expect shown.json_at("rides") == json.encode([ride("red-1", "a", "b"), ride("red-1", "b", "c")])
    expect (shown.int_at("meetings.1.car"), shown.int_at("meetings.1.door")) == (2, 1)
    expect shown.text_at("meetings.1.walk.route.1.to") == "gate"
    expect is_canceled(shown, "meetings.2") and is_canceled(shown, "meetings.3")

    restart()
    (delay, ride_count) = each((2m, 1), (12m, 2))
    wait(delay)
    expect lines(admin.delete("/trains/red-1/cancellation"), "changed").last()
      == "10:40 red-1 platform 1 staff-c confirmed"
    expect ann.get(journey).int_at("rides.size") == ride_count
  })
}

test "a passenger who turns out to be aboard a canceled train is met where it stops" {
  with_journey([ride("red-1", "a", "c")], (admin, ann, journey) => {
    wait_until("10:05")
    expect delay(admin, "red-1", "a", 15).status() == 200
    wait_until("10:08")
    expect cancel_train(admin, "red-1", "b").status() == 200
    if each(true, false) { restart() }

    wait_until("10:09")
    expect delay(admin, "red-1", "a", 0).status() == 200
    expect delay(admin, "red-1", "b", 15).status() == 200
    shown = ann.get(journey)
    expect has_rides(shown, split_at_b())
    expect lines(shown, "meetings")[1] == "10:35 red-1 platform 1 staff-b confirmed"
    expect is_canceled(shown, "meetings.2") and is_canceled(shown, "meetings.3")

    expect rebook_stranded(admin).int_at("rebooked.size") == 1
    expect has_rides(ann.get(journey), [ride("red-1", "a", "b"), ride("red-2", "b", "c")])
  })
}

test "a passenger who turns out not to have boarded has their whole ride canceled" {
  with_journey([ride("red-1", "a", "c")], (admin, ann, journey) => {
    wait_until("09:58")
    expect cancel_train(admin, "red-1", "b").status() == 200
    expect delay(admin, "red-1", "a", 40).status() == 200
    shown = ann.get(journey)
    expect has_rides(shown, [ride("red-1", "a", "c")])
    expect is_canceled(shown, "meetings.0") and is_canceled(shown, "meetings.1")

    expect rebook_stranded(admin).int_at("rebooked.size") == 1
    expect has_rides(ann.get(journey), [ride("red-2", "a", "c")])
  })
}

test "a short delay leaves a canceled ride split, or whole, as it was" {
  (canceled, delayed, rides, alighting) = each<(Str, Str, List<Ride>, Str)>(
    ("09:58", "10:03", split_at_b(), "10:22 red-1 platform 1 staff-b confirmed"),
    ("09:50", "10:05", [ride("red-1", "a", "c")], "10:42 red-1 platform 1 nobody uncovered"),
  )
  with_journey([ride("red-1", "a", "c")], (admin, ann, journey) => {
    wait_until(canceled)
    expect cancel_train(admin, "red-1", "b").status() == 200
    wait_until(delayed)
    expect delay(admin, "red-1", "a", 2).status() == 200
    shown = ann.get(journey)
    expect has_rides(shown, rides) and lines(shown, "meetings")[1] == alighting
  })
}

test "a passenger who was helped off isn't put back on by a correction that leaves the train in" {
  (minutes, rides) = each<(Int, List<Ride>)>((4, split_at_b()), (15, [ride("red-1", "a", "c")]))
  with_journey([ride("red-1", "a", "c")], (admin, ann, journey) => {
    wait_until("10:05")
    expect delay(admin, "red-1", "b", 5).status() == 200
    expect cancel_train(admin, "red-1", "b").status() == 200
    wait_until("10:28")
    expect delay(admin, "red-1", "b", minutes).status() == 200
    restart()
    expect admin.delete("/trains/red-1/cancellation").status() == 200
    expect has_rides(ann.get(journey), rides)
    listed = admin.get("/uncovered")
    if minutes == 4 {
      expect listed.int_at("items.1.number") == 2 and listed.text_at("items.1.station") == "b"
    } else {
      expect lines(listed) == []
    }
  })
}

test "a passenger who was reported at a tight connection is met where it stops short" {
  with_green_connection((admin, ann, journey) => {
    wait_until("10:10")
    expect delay(admin, "red-1", "b", 15).status() == 200
    wait_until("10:35")
    expect report_waiting(admin, journey, 2).status() == 200
    wait_until("10:45")
    expect cancel_train(admin, "green-1", "c").status() == 200
    expect lines(admin.get("/stations/c/meetings"))[0] == met_at_c
    expect rebook_stranded(admin).json_at("left") == "[{ann.get(journey).body}]"
  })
}

test "a connection with a report has begun, however late the earlier train is said to be" {
  (station, minutes) = each(("b", 20), ("a", 60))
  with_green_connection((admin, ann, journey) => {
    wait_until("10:28")
    expect report_waiting(admin, journey, 2).status() == 200
    wait_until("10:30")
    expect delay(admin, "red-1", station, minutes).status() == 200
    wait_until(each("10:32", "10:36"))
    later = [ride("red-1", "a", "b"), ride("blue-2", "b", "d")]
    expect rebook(ann, journey, later).text_at("error") == "already_begun"
    expect cancel_train(admin, "green-1", "c").status() == 200
    expect lines(ann.get(journey), "meetings")[3] == met_at_c
  })
}

test "a journey that a split has taken past 8 rides can still be rebooked, but can't grow" {
  with_server(() => {
    admin = set_up_railway()
    ann = sign_up("ann")
    journey = book_eight_rides(admin, ann)
    spare = train_json([("b", "1", "12:10"), ("a", "1", "12:20")])
    expect admin.put("/trains/spare", spare).status() == 200
    var rides = json.decode<List<Ride>>(ann.get(journey).json_at("rides"))
    rides[7].to = "b"
    rides.push(ride("spare", "b", "a"))
    for wrong in [rides, []] {
      refusal = rebook(ann, journey, wrong)
      expect refusal.status() == 400 and refusal.text_at("field") == "rides"
    }

    for number in [-1, 8] {
      expect admin.delete("{journey}?missed_ride={number}").text_at("field") == "missed_ride"
    }

    wait(163m)
    expect cancel_train(admin, "hop-7", "b").status() == 200
    expect ann.get(journey).int_at("rides.size") == 9
    expect rebook(ann, journey, rides + [ride("red-2", "a", "b")]).text_at("field") == "rides"
    expect rebook(admin, journey, rides, "?missed_ride=9").text_at("field") == "missed_ride"
    reply = match each(0..3) {
      0 => rebook(ann, journey, rides)
      1 => rebook(admin, journey, rides, "?missed_ride=8")
      else => rebook_stranded(admin)
    }

    expect reply.status() == 200 and ann.get(journey).json_at("rides") == json.encode(rides)
    expect ann.get(journey).text_at("status") == "confirmed"
  })
}
