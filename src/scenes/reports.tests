// Reporting that a passenger is on the platform, and taking that back.
import tasks
import server/scenarios { TestClient }
import /src/samples { ride, transfer_rides }
import ./steps {
  cancel_train, change_platform, close_elevator, delay, log_in, nobody_stranded, nothing_changed,
  rebook, rebook_stranded, report_waiting, restart, summary, take_back_report, wait_until,
  with_journey,
}

with scenarios

// Red-1 is 10 minutes late at 09:40, and on time again at 09:54.
fn make_up_delay(admin: TestClient) {
  wait_until("09:40")
  expect delay(admin, "red-1", "a", 10).status() == 200
  wait_until("09:54")
  expect summary(delay(admin, "red-1", "a", 0), "changed.0")
    == "uncovered staff-a walk too_little_time"
}

// Red-1 is 10 minutes late at 09:40, and Ann is reported at 09:50.
fn report_during_delay(admin: TestClient, journey: Str) {
  wait_until("09:40")
  expect delay(admin, "red-1", "a", 10).status() == 200
  wait_until("09:50")
  expect summary(report_waiting(admin, journey), "changed.0") == "confirmed staff-a waiting"
}

// When a report is taken

test "a report is taken from 60 minutes before the train until the meeting ends" {
  (clock, status) = each(("09:29", 409), ("09:30", 200), ("10:31", 200), ("10:32", 409))
  with_journey([ride("red-2", "a", "c")], (admin, _, journey) => {
    wait_until(clock)
    expect report_waiting(admin, journey).status() == status
  })
}

test "a report at a transfer is taken once the earlier train is in" {
  with_journey(transfer_rides(), (admin, ann, journey) => {
    wait_until("10:10")
    expect delay(admin, "red-1", "b", 5).status() == 200
    expect summary(ann.get(journey), "meetings.2") == "uncovered staff-b walk too_little_time"
    wait_until("10:24")
    expect report_waiting(admin, journey, 2).status() == 409
    wait_until(each("10:25", "10:31"))
    expect report_waiting(admin, journey, 2).status() == 200
    expect summary(ann.get(journey), "meetings.2") == "confirmed staff-b waiting"
    expect ann.get(journey).text_at("status") == "confirmed"
  })
}

test "a report is only for a boarding that isn't canceled, and only from a dispatcher" {
  with_journey([ride("red-2", "a", "c")], (admin, ann, journey) => {
    wait_until("10:00")
    for client in [ann, log_in("staff-a")] {
      expect report_waiting(client, journey).status() == 403
    }

    expect report_waiting(admin, journey, 1).status() == 400
    for number in [-1, 2] {
      expect report_waiting(admin, journey, number).status() == 404
    }

    expect cancel_train(admin, "red-2", "a").status() == 200
    expect report_waiting(admin, journey).status() == 409
    expect not ann.get(journey).contains("waiting")
  })
}

// What a report does

test "a report confirms a boarding that seemed out of reach, and no rebooking moves it" {
  with_journey([ride("red-1", "a", "c")], (admin, ann, journey) => {
    make_up_delay(admin)
    reply = report_waiting(admin, journey)
    expect reply.int_at("changed.size") == 1
    expect summary(reply, "changed.0") == "confirmed staff-a waiting"
    expect admin.get("/stations/a/meetings").json_at("items") == reply.json_at("changed")

    restart()
    expect admin.get("/stations/a/meetings").json_at("items") == reply.json_at("changed")
    expect admin.get("/uncovered").json_at("items") == "[]"
    expect rebook_stranded(admin).body == nobody_stranded
    expect summary(ann.get(journey), "meetings.0") == "confirmed staff-a waiting"
    expect summary(ann.get(journey), "meetings.1") == "confirmed staff-c walk"
    expect report_waiting(admin, journey).body == nothing_changed
  })
}

test "a passenger who's waiting stays confirmed when the train makes up time or an elevator closes" {
  with_journey([ride("red-1", "a", "c")], (admin, ann, journey) => {
    report_during_delay(admin, journey)
    wait_until("09:54")
    expect summary(delay(admin, "red-1", "a", 0), "changed.0") == "confirmed staff-a waiting"
    wait_until("09:55")
    expect close_elevator(admin, "a", "east").status() == 201
    expect summary(ann.get(journey), "meetings.0") == "confirmed staff-a waiting"
  })
}

test "a waiting passenger's attendant still needs notice, unless a dispatcher picks them" {
  with_journey([ride("red-1", "a", "c")], (admin, _, journey) => {
    report_during_delay(admin, journey)
    wait_until("09:56")
    expect summary(delay(admin, "red-1", "a", 0), "changed.0")
      == "uncovered nobody waiting no_attendant"
    expect summary(admin.get("/uncovered"), "items.0") == "uncovered nobody waiting no_attendant"
    expect rebook_stranded(admin).body == nobody_stranded
    picked = admin.put("{journey}/meetings/0/attendant", `{"attendant":"staff-a"}`)
    expect summary(picked, "changed.0") == "confirmed staff-a waiting"
  })
}

test "a report doesn't make the ride count as begun" {
  with_journey([ride("red-1", "a", "c")], (admin, ann, journey) => {
    wait_until("09:45")
    expect report_waiting(admin, journey).status() == 200
    wait_until("09:50")
    expect ann.delete(journey).status() == 204
  })
}

test "a rebooking that races with a report never moves a passenger who was reported first" {
  with_journey([ride("red-1", "a", "c")], (admin, ann, journey) => {
    make_up_delay(admin)
    replies = simulate(only: [], () => tasks.map_index(2, i => {
      if i == 0 { rebook_stranded(admin) } else { report_waiting(admin, journey) }
    }))

    train = if replies[0].int_at("rebooked.size") == 0 { "red-1" } else { "red-2" }
    expect replies[1].text_at("changed.0.train") == train
    expect ann.get(journey).text_at("rides.0.train") == train
    expect summary(ann.get(journey), "meetings.0") == "confirmed staff-a waiting"
  })
}

// When a report goes

test "a passenger who's waiting isn't confirmed on another platform without a way to it" {
  with_journey(transfer_rides(), (admin, _, journey) => {
    wait_until("10:21")
    reported = report_waiting(admin, journey, 2)
    expect reported.int_at("changed.size") == 1
    expect summary(reported, "changed.0") == "confirmed staff-b waiting"
    expect close_elevator(admin, "b", "west").status() == 201
    expect change_platform(admin, "blue-1", "b", "2").status() == 200
    expect summary(admin.get(journey), "meetings.2") == "uncovered staff-b walk no_step_free_route"
    expect take_back_report(admin, journey, 2).status() == 404
    expect report_waiting(admin, journey, 2).status() == 200
    expect admin.get(journey).text_at("status") == "confirmed"
  })
}

test "a report stays if the passenger changes their stop, and goes if they change their train" {
  with_journey([ride("red-1", "a", "c")], (admin, ann, journey) => {
    wait_until("09:45")
    expect report_waiting(admin, journey).status() == 200
    wait_until("09:46")
    expect summary(rebook(ann, journey, [ride("red-1", "a", "b")]), "meetings.0")
      == "confirmed staff-a waiting"
    wait_until("09:47")
    expect summary(rebook(ann, journey, [ride("red-2", "a", "b")]), "meetings.0")
      == "confirmed staff-a walk"
  })
}

test "a report doesn't keep a passenger on a train that a dispatcher says they missed" {
  with_journey([ride("red-1", "a", "c")], (admin, _, journey) => {
    expect report_waiting(admin, journey).status() == 200
    wait_until("10:05")
    refusal = rebook(admin, journey, [ride("red-1", "a", "c")], "?missed_ride=0")
    expect refusal.status() == 409 and refusal.text_at("suggestion.rides.0.train") == "red-2"
  })
}

// Taking a report back

test "a report that's taken back too late for the walk leaves the boarding uncovered" {
  with_journey([ride("red-1", "a", "c")], (admin, _, journey) => {
    make_up_delay(admin)
    expect report_waiting(admin, journey).status() == 200
    wait_until("09:55")
    reply = take_back_report(admin, journey)
    expect summary(reply, "changed.0") == "uncovered staff-a walk too_little_time"
    expect reply.text_at("changed.0.walk.from") == "gate"
    expect admin.get("/uncovered").json_at("items") == reply.json_at("changed")
    for number in 0..=2 {
      expect take_back_report(admin, journey, number).status() == 404
    }
  })
}

test "only a dispatcher can take back a report, and one that's in time leaves the boarding confirmed" {
  with_journey([ride("red-1", "a", "c")], (admin, ann, journey) => {
    wait_until("09:45")
    expect report_waiting(admin, journey).status() == 200
    wait_until("09:46")
    for client in [ann, log_in("staff-a")] {
      expect take_back_report(client, journey).status() == 403
    }

    reply = take_back_report(admin, journey)
    expect summary(reply, "changed.0") == "confirmed staff-a walk"
    expect reply.text_at("changed.0.walk.route.1.elevator") == "east"
  })
}

test "a report can be taken back while the ride is canceled" {
  with_journey([ride("red-1", "a", "c")], (admin, _, journey) => {
    expect report_waiting(admin, journey).status() == 200
    expect summary(cancel_train(admin, "red-1", "a"), "changed.0")
      == "uncovered nobody waiting train_canceled"
    expect summary(take_back_report(admin, journey), "changed.0")
      == "uncovered nobody train_canceled"
  })
}

test "a report that's taken back no longer shows that the passenger is off the earlier train" {
  with_journey(transfer_rides(), (admin, ann, journey) => {
    wait_until("10:21")
    expect report_waiting(admin, journey, 2).status() == 200
    wait_until("10:23")
    expect take_back_report(admin, journey, 2).status() == 200
    wait_until("10:24")
    expect close_elevator(admin, "b", "west").status() == 201
    expect change_platform(admin, "blue-1", "b", "2").status() == 200
    expect summary(ann.get(journey), "meetings.2") == "uncovered staff-b walk no_step_free_route"

    // She isn't in yet, so she can't have set out.
    expect delay(admin, "red-1", "b", 5).status() == 200
    expect ann.get(journey).text_at("status") == "confirmed"
  })
}
