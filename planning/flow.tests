test "the cheaper way is filled first, however large the costs are" {
  cost = each(0, (1 << 32) - 2, (1 << 32) - 1, 1 << 32, 1 << 40)
  edges = [
    Edge { from: 0, to: 1, capacity: 2, cost: cost + 1 },
    Edge { from: 0, to: 1, capacity: 2, cost },
  ]
  expect cheapest(edges, 2, 0, 1, 3) == [1, 2]
  expect cheapest(edges.reversed(), 2, 0, 1, 3) == [2, 1]
}
