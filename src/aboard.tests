import ./samples { at }
import ./train { Space }

fn meeting_at(clock: Str) -> Meeting {
  Meeting {
    kind: :boarding,
    train: "local",
    space: Space { car: 2, door: 1 },
    station: "a",
    platform: "1",
    at: at(clock),
    walk: none,
    attendant: none,
  }
}

test "a connection has begun once its time has come, unless it leaves by the time they get in" {
  (departs, expected) = each(("10:19", 2), ("10:20", 2), ("10:21", 4))
  meetings = ["10:00", "10:20", departs, "10:40"].map(clock => meeting_at(clock))
  expect meetings_begun(meetings, at("09:56")) == 0 and meetings_begun(meetings, at("09:57")) == 1
  expect meetings_begun(meetings, at("11:00")) == expected
}
