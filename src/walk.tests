import ./samples { at, by_elevator, during, sample_station }

fn errand(from: Id, to: Id, starts: Str, ends: Str) -> Errand {
  Errand { from, to, period: during(starts, ends) }
}

fn closed(elevator: Id) -> Closure { Closure { elevator, starts: at("09:00"), ends: none } }

fn elevators(walk: Walk) -> List<Text>? {
  :open(route) = walk.way else return none
  route.filter_map(step => step.elevator).map(id => Text(id))
}

test "a transfer takes the step-free time, and not the time by the stairs" {
  passages = sample_station().passages
  expect plan(errand("1", "3", "10:00", "10:07"), none, passages, [], at("09:00")).way is :open(_)
  expect plan(errand("1", "3", "10:00", "10:06"), none, passages, [], at("09:00")).way
    == :blocked(:too_little_time)
  expect plan(errand("1", "1", "10:00", "10:00"), none, passages, [], at("09:00")).way == :open([])
  expect plan(errand("1", "1", "10:00", "09:59"), none, passages, [], at("09:00")).way
    == :blocked(:too_little_time)
}

test "time that has gone by can't be used" {
  passages = sample_station().passages
  to_platform = errand("gate", "3", "10:00", "10:20")
  expect plan(to_platform, none, passages, [], at("10:15")).way is :open(_)
  expect plan(to_platform, none, passages, [], at("10:16")).way == :blocked(:too_little_time)
}

test "a route is kept while it works, and replaced when its elevator closes" {
  passages = sample_station().passages + [by_elevator("1", "3", "freight", 12)]
  transfer = errand("1", "3", "10:00", "10:20")
  first = plan(transfer, none, passages, [], at("09:00"))
  expect elevators(first) == ["east", "west"]
  expect plan(transfer, first, passages, [], at("10:19")).way == first.way

  second = plan(transfer, first, passages, [closed("west")], at("09:30"))
  expect elevators(second) == ["freight"]
  expect plan(transfer, second, passages, [], at("09:40")).way == second.way
  expect plan(transfer, second, passages, [closed("west"), closed("freight")], at("09:40")).way
    == :blocked(:no_step_free_route)
}

test "a late platform change allows for a passenger who's already on the old platform" {
  passages = sample_station().passages
  first = plan(errand("gate", "1", "10:00", "10:20"), none, passages, [], at("09:00"))
  moved = errand("gate", "3", "10:00", "10:20")
  expect plan(moved, first, passages, [], at("10:13")).way is :open(_)

  // From the gate it takes 5 minutes, but from platform 1 it takes 7.
  late = plan(moved, first, passages, [], at("10:14"))
  expect late.way == :blocked(:too_little_time)
  expect plan(moved, late, passages, [], at("10:14")).way == :blocked(:too_little_time)

  expect plan(moved, first, passages, [closed("east")], at("09:59")).way is :open(_)
  expect plan(moved, first, passages, [closed("east")], at("10:01")).way
    == :blocked(:no_step_free_route)
}

test "a route isn't kept if it no longer works from the old platform" {
  passages = sample_station().passages
  first = plan(errand("gate", "1", "10:00", "10:20"), none, passages, [], at("09:00"))
  moved = errand("gate", "3", "10:00", "10:20")
  second = plan(moved, first, passages, [], at("10:10"))
  expect elevators(second) == ["west"]
  expect plan(moved, second, passages, [closed("east")], at("10:11")).way
    == :blocked(:no_step_free_route)
}

test "a train that makes up time can bring its passenger into a closure" {
  passages = sample_station().passages
  closure = Closure { elevator: "east", starts: at("10:37"), ends: at("11:10") }
  late = plan(errand("2", "gate", "11:20", "11:40"), none, passages, [closure], at("10:40"))
  expect late.way is :open(_)
  expect plan(errand("2", "gate", "11:09", "11:29"), late, passages, [closure], at("10:52")).way
    == :blocked(:no_step_free_route)
}

test "a passenger who may be cut off lacks a route, however little time they have" {
  // Platform 2 is 1 minute from platform 1, and 5 from the gate.
  transfer = errand("1", "2", "10:00", each("10:01", "10:04"))
  places: List<Id> = ["gate", "3"]
  expect plan(transfer, none, sample_station().passages, [closed("west")], at("10:01"), places).way
    == :blocked(:no_step_free_route)
}
