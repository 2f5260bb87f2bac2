// Sends the adults at a stop where they're with the most children of their own teams. Unlike in
// matching.stet, a place has a least number of people and no most.

import ./routing { Link, Route }

// A place that an adult is willing to go to. `children` is how many of their team are there, and
// `wishes` is how many of those wished for them.
pub data Choice { place: Size, children: Size = 0, wishes: Size = 0 }

// Returns a place for each adult, or none if they're spare. Each place gets at least as many as
// `least` says, which has to be possible.
//
// Of the ways to do that, it takes one that has the most wishes, then the most children, and then
// the most spare adults. Among adults with the same choices, the earlier get the earlier places.
pub fn assign(choices: [List<Choice>], least: [Size]) -> List<Size?> {
  claim result.size == choices.size and every adult, place in result {
    if place is some(given) { choices[adult].any(choice => choice.place == given) }
  }

  all_children = choices.sum(own => own.sum(choice => choice.children))
  routes = choices.map(own => routes_for(own, all_children))

  // The surplus takes only the adults whom no place needs, so for everyone to reach the sink, each
  // place has to get its least.
  unneeded = u32(choices.size - least.sum())
  var links: List<Link> = [Link { from: :surplus, to: :sink, capacity: unneeded }]
  for place, count in least {
    links.push(Link { from: :place(place), to: :sink, capacity: u32(count) })
    links.push(Link { from: :place(place), to: :surplus, capacity: unneeded })
  }

  routing.assign(routes, links, least.size)
}

// One adult can be spare, or take any of their choices.
fn routes_for(own: [Choice], all_children: Int) -> List<Route> {
  // Each route costs what it falls short of this by, so that no cost is negative.
  ideal = spare_worth + own.sum(choice => worth(choice, all_children))
  var routes: List<Route> = [Route { to: :surplus, cost: ideal - spare_worth }]
  for choice in own {
    routes.push(Route { to: :place(choice.place), cost: ideal - worth(choice, all_children) })
  }

  routes
}

// Any better way to post the adults can be reached by chains of moves that each free at most one of
// them. So a child only has to outweigh one spare adult.
const spare_worth = 1
const child_worth = 2

// One wish outweighs all the children together.
fn worth(choice: Choice, all_children: Int) -> Int {
  (choice.wishes * (all_children + 1) + choice.children) * child_worth
}
