// Sends people to places by the cheapest flow. It's the part that matching.stet and
// team_matching.stet share, so each of those only says what its network is.

import ./flow { Edge }

// A person counts once they reach the sink. The surplus is a way there that needs no place.
pub type Node = place(Size) | surplus | sink

// One way that a person can go.
pub data Route { to: Node, cost: Size = 0 }

// A way onward that anyone may take, for up to `capacity` people.
pub data Link { from: Node, to: Node, capacity: u32, cost: Size = 0 }

// Returns a place for each person, or none. `routes` has each person's. As many people as possible
// reach the sink, at the least cost. Among people with the same routes, the earlier ones get the
// places that are listed earlier.
pub fn assign(routes: [List<Route>], links: [Link], place_count: Size) -> List<Size?> {
  claim result.size == routes.size and every person, place in result {
    if place is some(given) { routes[person].any(route => route.to == :place(given)) }
  }

  var alike = Alike()
  for person, own in routes { alike.get_or_insert(own, []).push(person) }

  var quotas = share_out(alike, links, place_count)
  var places = List<Size?>.filled(routes.size, none)
  for at, people in alike.values() {
    for person in people { places[person] = take_place(routes[person], edit quotas[at]) }
  }

  places
}

// The people who have each distinct list of routes. They're one node of the network, so its size
// doesn't grow with the roster.
type Alike = Map<List<Route>, List<Size>>

// Returns the first place whose route has some quota left, and uses one of it.
fn take_place(own: [Route], edit quota: List<u32>) -> Size? {
  claim if result is some(given) { own.any(route => route.to == :place(given)) }

  for at, route in own {
    if route.to is :place(place) and quota[at] > 0 {
      quota[at] -= 1
      return place
    }
  }

  none
}

// For each list of routes in turn, returns how many of its people take each one.
fn share_out(alike: Alike, links: [Link], place_count: Size) -> List<List<u32>> {
  // The nodes are the places, then the lists of routes, and then these three. Their order, and that
  // of the edges, decides how ties fall.
  surplus = place_count + alike.size
  source = surplus + 1
  sink = surplus + 2
  var edges = links.map(link => {
    from = number_of(link.from, surplus, sink)
    Edge { from, to: number_of(link.to, surplus, sink), capacity: link.capacity, cost: link.cost }
  })

  // Where each list's routes are among the edges.
  var spans = List<(Size, Size)>(), everyone = 0
  for own, people in alike {
    node = place_count + spans.size
    capacity = u32(people.size)
    everyone += people.size
    edges.push(Edge { from: source, to: node, capacity })
    spans.push((edges.size, edges.size + own.size))
    for route in own {
      to = number_of(route.to, surplus, sink)
      edges.push(Edge { from: node, to, capacity, cost: route.cost })
    }
  }

  flows = flow.cheapest(edges, sink + 1, source, sink, everyone)
  spans.map(((start, end)) => copy flows[start..end])
}

fn number_of(node: Node, surplus: Size, sink: Size) -> Size {
  match node {
    :place(place) => place
    :surplus => surplus
    :sink => sink
  }
}
