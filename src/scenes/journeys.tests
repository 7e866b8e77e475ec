// Booking a journey, and changing or canceling it.
import json
import tasks
import server/scenarios { wait }
import /src/booking { Ride }
import /src/main { with_server }
import /src/samples { at, ride, train_json, transfer_rides }
import /src/station { Id }
import ./steps {
  book, book_journey, close_elevator, delay, lines, rebook, set_up_railway, shift_json, sign_up,
  with_journey,
}

with scenarios

// Booking

test "a passenger books a journey with a transfer, and no other passenger sees it" {
  with_server(() => {
    admin = set_up_railway()
    (ann, bo) = (sign_up("ann"), sign_up("bo"))
    expect book(ann, [ride("red-1", "b", "a")]).text_at("error") == "train_does_not_serve"
    expect book(ann, []).status() == 400

    booked = book(ann, transfer_rides())
    expect booked.status() == 201 and booked.text_at("status") == "confirmed"
    expect booked.text_at("meetings.2.attendant") == "staff-b"
      and booked.text_at("meetings.2.platform") == "3"
      and booked.int_at("meetings.2.car") == 2
      and booked.int_at("meetings.2.door") == 1
      and booked.text_at("meetings.2.walk.route.1.elevator") == "west"

    path = "/journeys/{booked.text_at("id")}"
    expect ann.get(path).body == booked.body and admin.get(path).body == booked.body
    expect ann.get("/journeys").int_at("items.size") == 1
    expect bo.get(path).status() == 404 and bo.get("/journeys").int_at("items.size") == 0
    expect admin.delete("/trains/red-1").text_at("error") == "train_is_booked"
  })
}

test "a refusal says what's missing, and suggests trains that can be booked" {
  with_server(() => {
    admin = set_up_railway()
    (ann, bo) = (sign_up("ann"), sign_up("bo"))
    expect book(bo, [ride("red-1", "a", "c")]).status() == 201

    refusal = book(ann, transfer_rides())
    expect refusal.status() == 409 and refusal.text_at("error") == "cannot_book"
    expect refusal.json_at("gaps")
      == `[{"ride":0,"kind":"boarding","station":"a","problem":"no_attendant"}]`
    expect lines(admin.get("/stations/b/meetings")) == []
    expect refusal.text_at("suggestion.departs") == "{at("10:30")}"
      and refusal.text_at("suggestion.arrives") == "{at("11:25")}"
    expect book(ann, json.decode<List<Ride>>(refusal.json_at("suggestion.rides"))).status() == 201

    expect book(bo, transfer_rides()).json_at("suggestion") == "null"
  })
}

test "of passengers who want the same attendant at once, one is booked and the rest hold nothing" {
  with_server(() => {
    _ = set_up_railway()
    passengers = ["ann", "bo", "cy"].map(name => sign_up(name))
    wishes = [ride("red-1", "a", "b"), ride("red-1", "b", "c"), ride("red-1", "a", "b")]
    replies = simulate(only: [], () => tasks.map_index(3, i => book(passengers[i], [wishes[i]])))
    expect replies.map(reply => reply.status()).sorted() == [201, 409, 409]
    expect passengers.sum(passenger => passenger.get("/journeys").int_at("items.size")) == 1
  })
}

test "an account can have 50 journeys ahead of it" {
  with_server(() => {
    admin = set_up_railway()
    ann = sign_up("ann")
    expect admin.post("/stations/a/shifts", shift_json("staff-a", "13:00", "20:00")).status() == 201
    expect admin.post("/stations/b/shifts", shift_json("staff-b", "13:00", "20:00")).status() == 201
    for number in 0..=50 {
      (hour, minute) = (14 + number / 10, number % 10 * 6)
      stops: List<(Id, Id, Str)> = [
        ("a", "1", "{hour}:{minute.zero_pad(2)}"),
        ("b", "1", "{hour}:{(minute + 1).zero_pad(2)}"),
      ]
      expect admin.put("/trains/t{number}", train_json(stops)).status() == 200
      reply = book(ann, [ride("t{number}", "a", "b")])
      expect if number < 50 {
        reply.status() == 201
      } else {
        reply.text_at("error") == "too_many_journeys"
      }
    }

    wait(305m)
    expect book(ann, [ride("t50", "a", "b")]).status() == 201

    // Adding a ride to one that has ended would make 51.
    ended = "/journeys/{ann.get("/journeys").text_at("items.50.id")}"
    expect rebook(ann, ended, [ride("t0", "a", "b"), ride("blue-1", "b", "d")]).text_at("error")
      == "too_many_journeys"
  })
}

// Changing the rides

test "a passenger who'll miss a connection changes to a later train while aboard" {
  with_journey(transfer_rides(), (admin, ann, journey) => {
    wait(70m)
    expect delay(admin, "red-1", "b", 25).status() == 200

    // The connection has left, and they're still on the first train.
    wait(26m)
    later = [ride("red-1", "a", "b"), ride("blue-2", "b", "d")]
    expect rebook(sign_up("bo"), journey, later).status() == 404
    expect rebook(ann, journey, [ride("red-2", "a", "b")]).text_at("error") == "already_begun"
    refusal = rebook(ann, journey, transfer_rides())
    expect refusal.text_at("gaps.0.problem") == "too_little_time"
    expect refusal.json_at("suggestion.rides") == json.encode(later)
    expect lines(rebook(ann, journey, later), "meetings") == [
      "10:00 red-1 platform 1 staff-a confirmed",
      "10:45 red-1 platform 1 staff-b confirmed",
      "11:05 blue-2 platform 3 staff-b confirmed",
      "11:25 blue-2 platform 1 staff-d confirmed",
    ]
    expect lines(admin.get("/uncovered")) == []
  })
}

test "a passenger whose connection left before they got in can still change it on the platform" {
  with_journey(transfer_rides(), (admin, ann, journey) => {
    expect delay(admin, "red-1", "b", 25).status() == 200

    // They got in at 10:45, and it left at 10:35.
    wait(107m)
    later = [ride("red-1", "a", "b"), ride("blue-2", "b", "d")]
    refusal = rebook(ann, journey, transfer_rides())
    expect refusal.status() == 409 and refusal.json_at("suggestion.rides") == json.encode(later)
    expect rebook(ann, journey, [ride("red-1", "a", "c")]).text_at("error") == "already_begun"

    rides = each(later, [ride("red-1", "a", "b")])
    expect rebook(ann, journey, rides).text_at("status") == "confirmed"
    expect lines(admin.get("/uncovered")) == []
  })
}

test "a passenger who's off the train can end their journey there only if they can get out" {
  with_journey(transfer_rides(), (admin, ann, journey) => {
    first = [ride("red-1", "a", "b")]
    wait(83m)

    // With the west one closed, she may be stuck on platform 3.
    elevator = each("east", "west", "")
    if elevator == "" {
      wait(1m)
      expect rebook(ann, journey, first).status() == 200
      return
    }

    expect close_elevator(admin, "b", elevator).status() == 201
    wait(1m)
    before = ann.get(journey).body
    refusal = rebook(ann, journey, first)
    expect refusal.status() == 409 and refusal.text_at("error") == "cannot_book"
    expect refusal.json_at("gaps")
      == `[{"ride":0,"kind":"alighting","station":"b","problem":"no_step_free_route"}]`
    expect refusal.json_at("suggestion") == "null" and ann.get(journey).body == before
    expect lines(admin.get("/uncovered")) == ["10:35 blue-1 platform 3 staff-b uncovered"]

    expect rebook(admin, journey, first).status() == 200
    expect lines(admin.get("/uncovered")) == []
  })
}

test "a passenger who's aboard can get off elsewhere, but only where there's help" {
  with_journey(transfer_rides(), (admin, ann, journey) => {
    wait(65m)
    before = ann.get(journey).body
    for id in ["b", "c"] {
      _ = admin.post(
        "/stations/{id}/closures",
        `{"elevator":"east","starts":"2027-03-01T10:36:00Z"}`,
      )
    }

    // Leaving at b would need the elevator for longer than the transfer does.
    for to in ["b", "c"] {
      refusal = rebook(ann, journey, [ride("red-1", "a", to)])
      expect refusal.text_at("gaps.0.problem") == "no_step_free_route"
        and ann.get(journey).body == before
    }

    closure = admin.get("/stations/c/closures").text_at("items.0.id")
    expect admin.delete("/stations/c/closures/{closure}").status() == 204
    expect rebook(ann, journey, [ride("red-1", "a", "c")]).text_at("meetings.1.attendant")
      == "staff-c"
    expect lines(admin.get("/stations/b/meetings")) == []

    // A dispatcher who knows that they never got on can move them to the next train.
    expect rebook(admin, journey, [ride("red-2", "a", "c")], "?missed_ride=0").status() == 200
  })
}

test "a ride that was missed isn't confirmed again, and gets a suggestion" {
  with_journey(transfer_rides(), (admin, _, journey) => {
    wait(100m)

    // The ride before it still stands.
    expect rebook(admin, journey, [ride("red-1", "a", "c")], "?missed_ride=1").text_at("error")
      == "already_begun"
    refusal = rebook(admin, journey, transfer_rides(), "?missed_ride=1")
    expect refusal.status() == 409 and refusal.text_at("gaps.0.problem") == "too_little_time"
    expect refusal.json_at("suggestion.rides")
      == json.encode([ride("red-1", "a", "b"), ride("blue-2", "b", "d")])
  })
}

// Canceling

test "a journey can be canceled, but not while its passenger may be aboard" {
  with_journey(transfer_rides(), (admin, ann, first) => {
    expect sign_up("bo").delete(first).status() == 404
    expect ann.delete(first).status() == 204 and ann.get(first).status() == 404
    expect lines(admin.get("/stations/b/meetings")) == []

    // A missed ride doesn't make the earlier ones begin.
    early = book_journey(ann, transfer_rides())
    expect admin.delete("{early}?missed_ride=1").status() == 204

    second = book_journey(ann, transfer_rides())
    wait(58m)
    expect ann.delete(second).text_at("error") == "already_begun"
    expect admin.delete(second).text_at("error") == "already_begun"
    expect ann.delete("{second}?missed_ride=0").status() == 403
    expect admin.delete("{second}?missed_ride=1").status() == 409
    expect admin.delete("{second}?missed_ride=0").status() == 204
  })
}

test "a passenger who cancels can free the attendant at a missed connection to meet its passenger" {
  with_server(() => {
    admin = set_up_railway()
    (ann, bob) = (sign_up("ann"), sign_up("bob"))
    for (id, departs, arrives) in [("green", "10:40", "11:00"), ("white", "10:30", "10:50")] {
      stops: List<(Id, Id, Str)> = [("b", "3", departs), ("d", "1", arrives)]
      expect admin.put("/trains/{id}", train_json(stops)).status() == 200
    }

    expect book(ann, [ride("red-1", "a", "b"), ride("green", "b", "d")]).status() == 201
    in_the_way = book_journey(bob, [ride("white", "b", "d")])
    expect delay(admin, "red-1", "b", 15).status() == 200
    expect lines(admin.get("/uncovered"))[0] == "10:35 red-1 platform 1 nobody uncovered"

    expect bob.delete(in_the_way).status() == 204
    expect lines(admin.get("/stations/b/meetings"))
      == ["10:35 red-1 platform 1 staff-b confirmed", "10:40 green platform 3 nobody uncovered"]
  })
}

test "a passenger who cancels can lift a hold that reached back to another's first ride" {
  with_server(() => {
    admin = set_up_railway()
    (ann, bob) = (sign_up("ann"), sign_up("bob"))
    expect close_elevator(admin, "b", "east").status() == 201
    journey = book_journey(ann, [ride("red-1", "a", "b"), ride("red-2", "b", "c")])
    expect admin.put("/trains/green", train_json([("c", "1", "11:20"), ("d", "1", "11:40")]))
        .status()
      == 200
    in_the_way = book_journey(bob, [ride("green", "c", "d")])
    expect delay(admin, "red-2", "c", 10).status() == 200
    expect lines(ann.get(journey), "meetings") == [
      "10:00 red-1 platform 1 staff-a on_hold",
      "10:20 red-1 platform 1 staff-b uncovered",
      "10:50 red-2 platform 1 staff-b on_hold",
      "11:20 red-2 platform 1 nobody uncovered",
    ]

    expect bob.delete(in_the_way).status() == 204
    expect ann.get(journey).text_at("status") == "confirmed"
  })
}
