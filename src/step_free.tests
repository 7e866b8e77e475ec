import ./samples { at, by_elevator, during, sample_station }

fn places(passages: [Passage], closures: [Closure], from: Id, to: Id) -> List<Text>? {
  route = try find_route(open_steps(passages, closures, during("10:00", "10:10")), from, to)
  route.map(step => Text(step.to))
}

test "a route is the quickest that has no stairs" {
  var passages = sample_station().passages
  passages.push(Passage { from: "2", to: "3", staff_minutes: 1 })
  expect places(passages, [], "2", "3") == ["1", "concourse", "3"]
  expect places(passages, [], "3", "gate") == ["concourse", "gate"]
  expect places(passages, [], "3", "3") == []
  expect places(passages, [], "3", "4") is none
}

test "an elevator is avoided if it's closed at any time in the period" {
  passages = sample_station().passages
  (starts, ends, is_usable) = each<(Str, Str?, Bool)>(
    ("09:00", "10:00", true),
    ("09:00", "10:01", false),
    ("10:04", "10:05", false),
    ("10:09", none, false),
    ("10:10", none, true),
  )
  closure = Closure { elevator: "west", starts: at(starts), ends: ends.map(time => at(time)) }
  expect (places(passages, [closure], "1", "3") is not none) == is_usable
  expect places(passages, [closure], "1", "gate") is not none
}

test "a slower elevator stands in for a closed one" {
  passages = sample_station().passages + [by_elevator("3", "2", "freight", 12)]
  closure = Closure { elevator: "west", starts: at("09:00"), ends: none }
  expect places(passages, [], "1", "3") == ["concourse", "3"]
  expect places(passages, [closure], "1", "3") == ["2", "3"]
}

type Spot = gate | hall | north | south | bridge

// The plain version relaxes every passage until nothing can improve.
test "a route is as quick as a plain search finds" (links: List<(Spot, Spot, Minutes)>) {
  open = links.map(((from, to, minutes)) => Step {
    from: from.name,
    to: to.name,
    minutes,
    elevator: none,
  })

  var best = Map.of_pairs([("gate", 0)])
  for _ in Spot.all {
    for (a, b, minutes) in links {
      for (from, to) in [(a.name, b.name), (b.name, a.name)] {
        total = (best.get(from) else continue) + minutes
        best[to] = min(total, best.get(to) else total)
      }
    }
  }

  for spot in Spot.all {
    found = find_route(open, "gate", spot.name)
    expect found.map(route => route.sum(step => Int(step.minutes))) == best.get(spot.name)
  }
}
