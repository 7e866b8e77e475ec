import ./samples { sample_station }

test "staff walk the shortest way, in either direction" {
  var layout = sample_station()
  expect layout.staff_walks_from("2")
    == Map.of_pairs([("gate", 3m), ("1", 1m), ("2", 0s), ("3", 3m)])

  layout.passages.push(Passage { from: "3", to: "2", staff_minutes: 2 })
  expect layout.staff_walks_from("2").get("3") == 2m
}

test "a layout's platforms are distinct, and staff can reach them all" {
  layout = sample_station()
  expect layout.fault() is none
  expect Station { ..layout, platforms: ["1", "1"] }.fault() == :repeated_platform
  expect Station { ..layout, platforms: ["gate"] }.fault() == :platform_is_gate
  expect Station { ..layout, platforms: ["1", "4"] }.fault() == :platform_is_cut_off
  expect Station { ..layout, passages: [] }.fault() == :platform_is_cut_off
}
