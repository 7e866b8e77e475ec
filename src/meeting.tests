import ./samples { at, during }
import ./walk { Way }

fn sample(kind: Kind, attendant: Text?, way: Way) -> Meeting {
  Meeting {
    kind,
    train: "local",
    space: Space { car: 2, door: 1 },
    station: "a",
    platform: "1",
    at: at("10:00"),
    walk: Walk { from: "1", to: "gate", period: during("10:02", "10:22"), way, passed: [] },
    attendant,
  }
}

test "a meeting lasts from three minutes before the train's time until two after" {
  expect sample(:boarding, none, :open([])).period() == during("09:57", "10:02")
}

test "a boarding is on hold without an attendant or a way off the platform at the other end" {
  boarding = sample(:boarding, "aki", :open([]))
  expect status([boarding, sample(:alighting, "ben", :open([]))], 0) == :confirmed
  expect status([boarding, sample(:alighting, none, :open([]))], 0) == :on_hold
  expect status([boarding, sample(:alighting, "ben", :blocked(:no_step_free_route))], 0) == :on_hold
}

test "help getting off doesn't depend on the boarding, since the passenger may be aboard" {
  ride = [sample(:boarding, none, :blocked(:too_little_time)), sample(:alighting, "ben", :open([]))]
  expect status(ride, 0) == :uncovered and status(ride, 1) == :confirmed
  expect ride[0].problems() == [:too_little_time, :no_attendant]
}
