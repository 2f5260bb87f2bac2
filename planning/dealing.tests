test "an offer is taken only while the pool has room, and only once" {
  var deal = Deal(3, [0, 0, 1], [2, 5])
  deal.offer(0, 0)
  deal.offer(0, 2)
  deal.offer(1, 1)
  deal.offer(2, 0)
  expect deal.picks == [0, 1, none] and deal.waiting() == [2]
}

test "places go to the smallest list, and to the earliest on a tie" {
  var deal = Deal(8, [0, 0, 0], [9])
  deal.offer(1, 0)
  deal.offer(3, 0)
  places = deal.places_in_smallest(3)
  expect places == [1, 2, 1, 2, 0, 1]

  deal.fill(places)
  expect deal.finish() == [1, 0, 2, 0, 1, 2, 0, 1]
}

test "a list whose pool is full is passed over, and the places can run out" {
  expect Deal(9, [0, 0, 1, 2], [3, 3, 9]).places_in_smallest(3) == [0, 1, 2, 0, 2, 2]
  expect Deal(2, [], []).places_in_smallest(0) == []
}

test "each list keeps its people in order, and may be empty" {
  expect lists_of(["a", "b", "c"], [2, 0, 2], 3).map(list => list.join("")) == ["b", "", "ac"]
}
