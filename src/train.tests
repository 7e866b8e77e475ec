import ./samples { at, sample_train }

test "a train serves its stations in one direction" {
  run = sample_train([("a", "1", "10:00"), ("b", "1", "10:10"), ("c", "1", "10:20")])
  expect run.serves("a", "c") and run.serves("b", "c")
  expect not run.serves("c", "a") and not run.serves("b", "b") and not run.serves("a", "d")
}

test "a canceled train still arrives at the station that it never leaves" {
  var run = sample_train([("a", "1", "10:00"), ("b", "1", "10:10"), ("c", "1", "10:20")])
  run.canceled_from = "b"
  expect run.carries("a", "b") and not run.carries("b", "a")
  expect not run.carries("a", "c") and not run.carries("b", "c")
}

test "a train calls at each station once, and takes time between them" {
  expect sample_train([("a", "1", "10:00"), ("b", "1", "10:01")]).fault() is none
  expect sample_train([("a", "1", "10:00"), ("a", "2", "10:10")]).fault() == :repeated_station
  expect sample_train([("a", "1", "10:00"), ("b", "1", "10:00")]).fault() == :times_out_of_order
}

test "a delay holds from its stop on, and replaces an earlier one" {
  run = sample_train([("a", "1", "10:00"), ("b", "1", "10:10"), ("c", "1", "10:20")])
  late = run.delayed(0, :arrival, 5).delayed(1, :departure, 8)
  expect late.stops.map(stop => (stop.expected.arrives, stop.expected.departs))
    == [(at("10:05"), at("10:05")), (at("10:15"), at("10:18")), (at("10:28"), at("10:28"))]
  expect late.delayed(0, :arrival, 0) == run
  expect not late.delayed(1, :departure, 4).runs_forward()
}
