// Sends the adults at a stop where they're with the most children of their own teams.

import ./flow { Edge }

// A place that an adult is willing to go to. `children` is how many of their team are there, and
// `wishes` is how many of those wished for them.
pub data Choice { place: Size, children: Size = 0, wishes: Size = 0 }

// Returns a place for each adult, or none if they're spare. Each place gets at least as many as
// `least` says, which has to be possible.
//
// Of the ways to do that, it takes one that has the most wishes, then the most children, and then
// the most spare adults. Among adults with the same choices, the earlier get the earlier places.
pub fn assign(choices: [List<Choice>], least: [Size]) -> List<Size?> {
  claim result.size == choices.size and every adult, place in result {
    if place is some(given) { choices[adult].any(choice => choice.place == given) }
  }

  var quotas = share_out(choices, least), places = List<Size?>()
  for own in choices {
    edit quota = quotas.get(own) else panic("each list of choices has a quota")
    found = own.first_where(choice => quota[choice.place] > 0)?.place
    if found is some(place) { quota[place] -= 1 }
    places.push(found)
  }

  places
}

// For each distinct list of choices, returns how many of its adults go to each place.
fn share_out(choices: [List<Choice>], least: [Size]) -> Map<List<Choice>, List<Int>> {
  var headcounts = Map<List<Choice>, Int>()
  for own in choices { headcounts.increment(own) }
  kinds = headcounts.keys()

  // The nodes are the places, then the lists of choices, and then these. The surplus takes only the
  // adults whom no place needs, so for everyone to reach the sink, each place has to get its least.
  surplus = least.size + kinds.size
  source = surplus + 1
  sink = surplus + 2
  unneeded = u32(choices.size - least.sum())
  var edges: List<Edge> = [Edge { from: surplus, to: sink, capacity: unneeded }]
  for place, count in least {
    edges.push(Edge { from: place, to: sink, capacity: u32(count) })
    edges.push(Edge { from: place, to: surplus, capacity: unneeded })
  }

  all_children = choices.sum(own => own.sum(choice => choice.children))
  for at, own in kinds {
    node = least.size + at
    capacity = u32(headcounts[own])

    // Each way to go costs what it falls short of this by, so that no cost is negative.
    ideal = spare_worth + own.sum(choice => worth(choice, all_children))
    edges.push(Edge { from: source, to: node, capacity })
    edges.push(Edge { from: node, to: surplus, capacity, cost: ideal - spare_worth })
    for choice in own {
      cost = ideal - worth(choice, all_children)
      edges.push(Edge { from: node, to: choice.place, capacity, cost })
    }
  }

  flows = flow.cheapest(edges, sink + 1, source, sink, choices.size)
  var quotas = Map.of(kinds, own => (own, List.filled(least.size, 0)))
  for at, edge in edges {
    if edge.to < least.size { quotas[kinds[edge.from - least.size]][edge.to] = flows[at] }
  }

  quotas
}

// Any better way to post the adults can be reached by chains of moves that each free at most one of
// them. So a child only has to outweigh one spare adult.
const spare_worth = 1
const child_worth = 2

// One wish outweighs all the children together.
fn worth(choice: Choice, all_children: Int) -> Int {
  (choice.wishes * (all_children + 1) + choice.children) * child_worth
}
