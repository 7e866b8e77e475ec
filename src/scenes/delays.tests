// Delays and platform changes, a dispatcher's choice of attendant, and holds that end late.
import json
import server/scenarios { TestClient, wait }
import /src/samples { ride, transfer_rides }
import ./steps {
  book, book_journey, change_platform, close_elevator, delay, lines, nobody_stranded,
  nothing_changed, rebook, rebook_stranded, report_waiting, restart, shift_json, sign_up, summary,
  wait_until, with_journey,
}

with scenarios

// Delays and platform changes

test "a delay reaches the passenger, the station and the dispatcher" {
  with_journey(transfer_rides(), (admin, ann, journey) => {
    expect delay(ann, "red-1", "b", 5).status() == 403
    expect delay(admin, "red-1", "d", 5).status() == 404
    expect delay(admin, "red-1", "b", -1).status() == 400

    expected: List<Text> = [
      "10:25 red-1 platform 1 staff-b confirmed",
      "10:35 blue-1 platform 3 staff-b uncovered",
    ]
    expect lines(delay(admin, "red-1", "b", 5), "changed") == expected
    expect lines(admin.get("/stations/b/meetings")) == expected
    expect lines(admin.get("/uncovered")) == [expected[1]]
    expect ann.get(journey).text_at("status") == "disrupted"

    early = admin.put("/trains/red-1/stops/b/delay", `{"minutes":0,"from":"departure"}`)
    expect early.text_at("error") == "times_out_of_order"
    expect delay(admin, "red-1", "b", 0).status() == 200
    expect lines(admin.get("/uncovered")) == []
      and ann.get(journey).text_at("status") == "confirmed"
  })
}

test "a platform change moves the meeting, and the passenger's route with it" {
  with_journey(transfer_rides(), (admin, ann, journey) => {
    expect change_platform(ann, "blue-1", "b", "2").status() == 403
    expect change_platform(admin, "blue-1", "b", "concourse").text_at("error") == "unknown_platform"
    expect lines(change_platform(admin, "blue-1", "b", "2"), "changed")
      == ["10:35 blue-1 platform 2 staff-b confirmed"]
    expect ann.get(journey).json_at("meetings.2.walk.route")
      == `[{"from":"1","to":"2","minutes":1}]`

    // At 10:30 it's too late for either of them to cross the station.
    wait(90m)
    late = change_platform(admin, "blue-1", "b", "3")
    expect lines(late, "changed").has("10:35 blue-1 platform 3 nobody uncovered")
    expect admin.get("/uncovered").json_at("items.0.problems")
      == `["too_little_time","no_attendant"]`
  })
}

test "an attendant who was sent to another platform needs notice, even after a restart" {
  with_journey([ride("red-1", "a", "b")], (admin, _, _) => {
    bob = book_journey(sign_up("bob"), [ride("blue-1", "b", "d")])
    wait(93m)
    if each(true, false) {
      expect delay(admin, "blue-1", "b", 30).status() == 200
    } else {
      expect admin.delete("{bob}?missed_ride=0").status() == 204
    }

    if each(true, false) { restart() }

    expect delay(admin, "red-1", "b", 17).status() == 200
    expect lines(admin.get("/uncovered")) == ["10:37 red-1 platform 1 nobody uncovered"]
    expect admin.get("/uncovered").json_at("items.0.problems") == `["no_attendant"]`
  })
}

test "a transfer that's too tight says so only while it has a route" {
  with_journey(transfer_rides(), (admin, ann, journey) => {
    wait_until("09:30")
    expect delay(admin, "red-1", "b", 5).status() == 200
    expect summary(ann.get(journey), "meetings.2") == "uncovered staff-b walk too_little_time"
    closure = close_elevator(admin, "b", "west").text_at("id")
    expect summary(ann.get(journey), "meetings.2") == "uncovered staff-b walk no_step_free_route"
    expect admin.delete("/stations/b/closures/{closure}").status() == 204
    expect summary(ann.get(journey), "meetings.2") == "uncovered staff-b walk too_little_time"
  })
}

test "a reply's changes list a boarding that goes on hold, or comes off it" {
  with_journey([ride("red-1", "a", "c")], (admin, _, _) => {
    expect lines(delay(admin, "red-1", "c", 200), "changed")
      == ["10:00 red-1 platform 1 staff-a on_hold", "14:00 red-1 platform 1 nobody uncovered"]
    expect lines(delay(admin, "red-1", "c", 0), "changed")
      == ["10:00 red-1 platform 1 staff-a confirmed", "10:40 red-1 platform 1 staff-c confirmed"]
  })
}

test "a reply's changes list a boarding that looks the same, if its passenger may have set out" {
  with_journey([ride("red-1", "a", "c")], (admin, ann, journey) => {
    wait_until("09:45")
    before = ann.get(journey).body
    expect lines(delay(admin, "red-1", "a", 0), "changed")
      == ["10:00 red-1 platform 1 staff-a confirmed"]
    expect ann.get(journey).body == before
  })
}

// A dispatcher's choice of attendant

test "a dispatcher takes an attendant from one passenger for another who's aboard" {
  with_journey([ride("red-1", "a", "b")], (admin, ann, aboard) => {
    bo = sign_up("bo")
    expect book(bo, [ride("blue-1", "b", "d")]).status() == 201
    wait(70m)
    expect lines(delay(admin, "red-1", "b", 12), "changed")
      == ["10:00 red-1 platform 1 staff-a on_hold", "10:32 red-1 platform 1 nobody uncovered"]

    path = "{aboard}/meetings/1/attendant"
    expect ann.put(path, `{"attendant":"staff-b"}`).status() == 403
    expect admin.put(path, `{"attendant":"staff-c"}`).text_at("error") == "unavailable"
    expect lines(admin.put(path, `{"attendant":"staff-b"}`), "changed") == [
      "10:00 red-1 platform 1 staff-a confirmed",
      "10:32 red-1 platform 1 staff-b confirmed",
      "10:35 blue-1 platform 3 nobody uncovered",
    ]
  })
}

test "a dispatcher can put an attendant on a boarding that seems out of reach" {
  with_journey([ride("red-1", "a", "b")], (admin, _, _) => {
    bo = sign_up("bo")
    stuck = book_journey(bo, [ride("blue-1", "b", "d")])
    expect close_elevator(admin, "b", "west").status() == 201
    expect lines(delay(admin, "red-1", "b", 12), "changed")
      == ["10:32 red-1 platform 1 staff-b confirmed", "10:35 blue-1 platform 3 nobody uncovered"]

    reply = admin.put("{stuck}/meetings/0/attendant", `{"attendant":"staff-b"}`)
    expect reply.status() == 200
    expect lines(reply, "changed") == [
      "10:00 red-1 platform 1 staff-a on_hold",
      "10:32 red-1 platform 1 nobody uncovered",
      "10:35 blue-1 platform 3 staff-b uncovered",
    ]
  })
}

test "a dispatcher's pick outlasts a restart, even of the attendant that a boarding had already" {
  with_journey([ride("red-1", "a", "b")], (admin, _, _) => {
    bob = book_journey(sign_up("bob"), [ride("blue-1", "b", "d")])
    picked = admin.put("{bob}/meetings/0/attendant", `{"attendant":"staff-b"}`)
    expect lines(picked, "changed") == []
    expect delay(admin, "red-1", "b", 12).status() == 200

    restart()
    expect close_elevator(admin, "b", "west").status() == 201
    expect lines(admin.get("/uncovered"))
      == ["10:32 red-1 platform 1 nobody uncovered", "10:35 blue-1 platform 3 staff-b uncovered"]
  })
}

// Coming back from the gate

// Ann is due on platform 3 at b by 10:52. Her boarding there is on hold from 10:10, so she's sent
// to the gate, and the hold ends at `clock`.
fn hold_connection_until(admin: TestClient, clock: Str) {
  expect delay(admin, "blue-1", "b", 20).status() == 200
  wait_until("10:10")
  shift = admin.get("/stations/d/shifts").text_at("items.0.id")
  expect admin.delete("/stations/d/shifts/{shift}").status() == 204
  wait_until(clock)
  expect admin.post("/stations/d/shifts", shift_json("staff-d", "09:00", "13:00")).status() == 201
}

test "a passenger who has the time to come back from the gate is confirmed, and stays so" {
  with_journey(transfer_rides(), (admin, ann, journey) => {
    hold_connection_until(admin, "10:44")
    expect ann.get(journey).text_at("status") == "confirmed"
    wait_until("10:50")
    expect delay(admin, "red-1", "a", 0).body == nothing_changed
    expect ann.get(journey).text_at("status") == "confirmed"
  })
}

test "a passenger who has no time to come back from the gate is on the dispatchers' list" {
  clock = each("10:48", "10:51", "10:53")
  with_journey(transfer_rides(), (admin, ann, journey) => {
    hold_connection_until(admin, clock)
    expect summary(ann.get(journey), "meetings.2") == "uncovered staff-b walk too_little_time"
    expect lines(admin.get("/uncovered")) == ["10:55 blue-1 platform 3 staff-b uncovered"]
  })
}

test "a report or a rebooking confirms a passenger who had no time to come back from the gate" {
  with_journey(transfer_rides(), (admin, ann, journey) => {
    hold_connection_until(admin, "10:51")
    if each(true, false) {
      expect report_waiting(admin, journey, 2).status() == 200
    } else {
      expect rebook_stranded(admin).json_at("rebooked.0.rides")
        == json.encode([ride("red-1", "a", "b"), ride("blue-2", "b", "d")])
    }

    expect ann.get(journey).text_at("status") == "confirmed"
  })
}

test "a rebooking skips an uncovered boarding that counts as begun, and missed_ride moves it" {
  with_journey(transfer_rides(), (admin, ann, journey) => {
    hold_connection_until(admin, "10:53")
    later = [ride("red-1", "a", "b"), ride("blue-2", "b", "d")]
    expect rebook_stranded(admin).body == nobody_stranded
    expect rebook(ann, journey, later).text_at("error") == "already_begun"
    expect rebook(admin, journey, later, "?missed_ride=1").status() == 200
    expect ann.get(journey).text_at("status") == "confirmed"
  })
}
