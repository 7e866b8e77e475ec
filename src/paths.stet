// The shortest ways from one named place to the others.
import graph

// A link can be followed in either direction.
pub data Link { from: Str, to: Str, minutes: u32 }

pub type Paths { numbers: Map<Text, Size>, shortest: graph.ShortestPaths }

pub fn Paths.new(start: Str, links: [Link]) -> Paths {
  var numbers = Map<Text, Size>(), edges = List<(Int, Int)>()
  origin = number_place(edit numbers, start)
  for link in links {
    edges.push((number_place(edit numbers, link.from), number_place(edit numbers, link.to)))
  }

  network = graph.Network.undirected(numbers.size, edges) else panic("every place has a number")

  // allow(slow-guard): the list that it checks has one item.
  Paths { numbers, shortest: network.shortest_paths([origin], links.map(link => link.minutes)) }
}

fn number_place(edit numbers: Map<Text, Size>, place: Str) -> Size {
  next = numbers.size
  numbers.get_or_insert(place, next)
}

// Returns none if the place can't be reached.
pub fn Paths.time_to(self, place: Str) -> Duration? {
  1m * (try @shortest.cost(try @numbers.get(place)))
}

// Returns the indexes of the links to follow, in order.
pub fn Paths.links_to(self, place: Str) -> List<Int>? {
  path = try @shortest.path(try @numbers.get(place))
  path.edges.map(edge => Int(edge))
}
