// Moving stranded passengers to later trains, by `POST /rebookings`.
import json
import tasks
import server/scenarios { TestClient, wait }
import /src/booking { Ride }
import /src/samples { at, ride, transfer_rides }
import ./steps {
  book, cancel_train, change_platform, close_elevator, delay, has_rides, lines, log_in,
  nobody_stranded, rebook, rebook_stranded, report_waiting, restart, sign_up, summary, wait_until,
  with_journey,
}

with scenarios

// Ann is on platform 1 at a, whose only elevator closes, and her train is canceled.
fn shut_in_on_platform(admin: TestClient, journey: Str) {
  wait_until("09:45")
  expect report_waiting(admin, journey).status() == 200
  expect close_elevator(admin, "a", "east").status() == 201
  expect cancel_train(admin, "red-1", "a").status() == 200
  wait_until("09:46")
}

// Who's moved

test "a missed connection is rebooked in one step, and isn't moved back" {
  with_journey(transfer_rides(), (admin, ann, journey) => {
    wait(30m)
    expect delay(admin, "red-1", "b", 8).status() == 200
    for client in [ann, log_in("staff-a")] { expect rebook_stranded(client).status() == 403 }
    expect rebook_stranded(admin, "10:34").body == nobody_stranded
    expect not ann.get(journey).contains("rebooked_from")

    later: List<Ride> = [ride("red-1", "a", "b"), ride("blue-2", "b", "d")]
    reply = rebook_stranded(admin, "10:35")
    expect reply.status() == 200 and reply.json_at("left") == "[]"
    expect reply.json_at("rebooked") == "[{ann.get(journey).body}]"
    expect lines(admin.get("/stations/d/meetings")) == ["11:25 blue-2 platform 1 staff-d confirmed"]
    expect rebook_stranded(admin).body == nobody_stranded

    expect delay(admin, "red-1", "b", 0).status() == 200
    restart()
    expect ann.get(journey).json_at("rides") == json.encode(later)
    expect ann.get(journey).json_at("rebooked_from") == json.encode(transfer_rides())

    expect cancel_train(admin, "red-1", "a").status() == 200
    expect rebook_stranded(admin).json_at("rebooked.0.rebooked_from") == json.encode(later)
    by_hand = rebook(ann, journey, [ride("red-2", "a", "c")])
    expect by_hand.status() == 200 and not by_hand.contains("rebooked_from")
    expect ann.get(journey).body == by_hand.body
  })
}

test "a passenger who can't be rebooked is listed as left, just as they were" {
  with_journey([ride("red-2", "a", "c")], (admin, ann, journey) => {
    expect cancel_train(admin, "red-2", "a").status() == 200
    before = ann.get(journey).body
    reply = rebook_stranded(admin)
    expect reply.json_at("rebooked") == "[]" and reply.json_at("left") == "[{before}]"
    expect ann.get(journey).body == before
  })
}

test "a boarding stays uncovered when a closure ends by itself, until a rebooking confirms it" {
  with_journey([ride("red-1", "a", "c")], (admin, ann, journey) => {
    closure = json.object().put("elevator", "east").put("ends", at("09:38")).finish()
    expect admin.post("/stations/a/closures", closure).status() == 201
    wait_until("09:45")
    expect summary(ann.get(journey), "meetings.0") == "uncovered staff-a walk no_step_free_route"
    expect rebook_stranded(admin).json_at("rebooked") == "[{ann.get(journey).body}]"
    expect lines(ann.get(journey), "meetings")
      == ["10:00 red-1 platform 1 staff-a confirmed", "10:40 red-1 platform 1 staff-c confirmed"]
  })
}

test "rebookings that race with a booking move a passenger once, and share no attendant" {
  with_journey([ride("red-1", "a", "c")], (admin, _, _) => {
    bob = sign_up("bob")
    expect cancel_train(admin, "red-1", "a").status() == 200
    replies = simulate(only: [], () => tasks.map_index(3, i => {
      if i == 0 { book(bob, [ride("red-2", "a", "b")], "Bob") } else { rebook_stranded(admin) }
    }))

    moves = replies[1..].sum(reply => reply.int_at("rebooked.size"))
    expect (replies[0].status(), moves) is (201, 0) | (409, 1)
    expect lines(admin.get("/stations/a/meetings")).filter(line => line.contains("red-2"))
      == ["10:30 red-2 platform 1 staff-a confirmed"]
  })
}

// Passengers who were reported on a platform

test "a dispatcher or a rebooking gives a waiting passenger the next train from their platform" {
  with_journey([ride("red-1", "a", "c")], (admin, ann, journey) => {
    shut_in_on_platform(admin, journey)
    next = [ride("red-2", "a", "c")]
    expect rebook(ann, journey, next).status() == 409
    reply = if each(true, false) { rebook_stranded(admin) } else { rebook(admin, journey, next) }
    expect reply.status() == 200 and has_rides(ann.get(journey), next)
    expect summary(ann.get(journey), "meetings.0") == "confirmed staff-a waiting"
  })
}

test "a rebooking carries a report over to the next train only once one for it would be taken" {
  with_journey([ride("red-1", "a", "c")], (admin, _, journey) => {
    expect delay(admin, "red-2", "a", 20).status() == 200
    shut_in_on_platform(admin, journey)
    expect rebook_stranded(admin).int_at("left.size") == 1
    wait_until("09:51")
    expect summary(rebook_stranded(admin), "rebooked.0.meetings.0") == "confirmed staff-a waiting"
  })
}

test "a rebooking doesn't carry a report over to a train from another platform" {
  with_journey([ride("red-1", "a", "c")], (admin, _, journey) => {
    expect change_platform(admin, "red-2", "a", "2").status() == 200
    shut_in_on_platform(admin, journey)
    expect rebook_stranded(admin).int_at("left.size") == 1
  })
}

test "a report at a transfer carries over in a rebooking, and goes if that train changes platform" {
  with_journey(transfer_rides(), (admin, ann, journey) => {
    wait_until("10:21")
    expect report_waiting(admin, journey, 2).status() == 200
    wait_until("10:25")
    expect close_elevator(admin, "b", "west").status() == 201
    expect cancel_train(admin, "blue-1", "b").status() == 200
    later = [ride("red-1", "a", "b"), ride("blue-2", "b", "d")]
    expect rebook(ann, journey, later).status() == 409
    expect rebook_stranded(admin).int_at("rebooked.size") == 1
    shown = ann.get(journey)
    expect has_rides(shown, later) and shown.text_at("status") == "confirmed"
    expect summary(shown, "meetings.2") == "confirmed staff-b waiting"

    wait_until("10:30")
    expect change_platform(admin, "blue-2", "b", "2").status() == 200
    expect summary(ann.get(journey), "meetings.2") == "uncovered staff-b walk no_step_free_route"
  })
}

test "a rebooking moves a passenger who was reported at a connection, if the first ride is canceled" {
  with_journey(transfer_rides(), (admin, ann, journey) => {
    wait_until("10:21")
    expect report_waiting(admin, journey, 2).status() == 200
    wait_until("10:22")
    expect cancel_train(admin, "red-1", "a").status() == 200
    expect rebook_stranded(admin).int_at("rebooked.size") == 1
    shown = ann.get(journey)
    expect has_rides(shown, [ride("red-2", "a", "b"), ride("blue-2", "b", "d")])
    expect shown.text_at("status") == "confirmed" and not shown.contains("waiting")
  })
}
