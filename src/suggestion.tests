import ./samples { at, book, ride, sample_railway, sample_train }
import ./step_free { Closure }

fn suggested(state: State, rides: List<Ride>, clock: Str = "09:00") -> List<Text>? {
  found = try suggest(state, Wish { journey: "new", rides }, at(clock))
  found.map(each => Text(each.train))
}

fn with_transfer() -> List<Ride> { [ride("red-1", "a", "b"), ride("blue-1", "b", "d")] }

test "only the connection changes if the first train will do" {
  var state = sample_railway()
  book(edit state, "other", [ride("blue-1", "b", "d")])
  expect suggested(state, with_transfer()) == ["red-1", "blue-2"]
}

test "a later first train gets a connection that it can make" {
  var state = sample_railway()
  book(edit state, "other", [ride("red-1", "a", "c")])
  expect suggested(state, with_transfer()) == ["red-2", "blue-2"]
  expect suggested(sample_railway(), with_transfer(), "10:05") == ["red-2", "blue-2"]
}

test "the nearest train is suggested, and the later of two that are as near" {
  var state = sample_railway()
  book(edit state, "other", [ride("red-2", "a", "c")])
  expect suggested(state, [ride("red-2", "a", "b")]) == ["red-1"]
  state.trains.put("red-3", sample_train([("a", "1", "11:00"), ("b", "1", "11:20")]))
  expect suggested(state, [ride("red-2", "a", "b")]) == ["red-3"]
}

test "a suggestion waits for an elevator to reopen, and there's none if it won't" {
  var state = sample_railway()
  state.closures.put(("b", "1"), Closure {
    elevator: "west",
    starts: at("09:00"),
    ends: at("10:45"),
  })

  expect suggested(state, with_transfer()) == ["red-2", "blue-2"]
  state.closures.put(("b", "1"), Closure { elevator: "west", starts: at("09:00"), ends: none })
  expect suggested(state, with_transfer()) is none
}

test "a transfer that needs no elevator is suggested even if there's no way out there" {
  var state = sample_railway()
  state.closures.put(("b", "1"), Closure { elevator: "east", starts: at("09:00"), ends: none })
  state.trains.put("blue-3", sample_train([("b", "2", "11:30"), ("d", "1", "11:50")]))
  expect suggested(state, with_transfer()) == ["red-1", "blue-3"]
}
