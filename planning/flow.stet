// Finds the cheapest flow through a network.

import graph { Network }

pub data Edge { from: Int, to: Int, capacity: u32, cost: Size = 0 }

// Returns what each edge carries in the cheapest of the largest flows, up to `most` in all.
pub fn cheapest(edges: [Edge], nodes: Size, source: Size, sink: Size, most: Size) -> List<u32> {
  // The library's costs have 32 bits, so an edge that costs more becomes several in a row.
  limit = Int(u32.max_value())
  var links = copy edges, node_count = nodes
  for at in 0..edges.size {
    while links[at].cost > limit {
      links.push(Edge { ..links[at], from: node_count, cost: limit })
      links[at].to = node_count
      links[at].cost -= limit
      node_count += 1
    }
  }

  network = Network.from_edges(node_count, links.map(link => (link.from, link.to)))
    else panic("each edge joins two of the nodes")
  capacities = links.map(link => link.capacity)
  costs = links.map(link => u32(link.cost))
  network.min_cost_flow(source, sink, capacities, costs, most).edge_flows[..edges.size]
}
