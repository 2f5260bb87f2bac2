test "people with the same routes get the places in order, and the surplus is no place" {
  own: List<Route> = [
    Route { to: :surplus, cost: 9 },
    Route { to: :place(1) },
    Route { to: :place(0) },
  ]
  links = [
    Link { from: :place(0), to: :sink, capacity: 1 },
    Link { from: :place(1), to: :sink, capacity: 2 },
    Link { from: :surplus, to: :sink, capacity: 4 },
  ]
  expect assign(List.filled(4, own), links, 2) == [1, 1, 0, none]
}

test "a cheaper route is given up if that lets one more person through" {
  either: List<Route> = [Route { to: :place(0) }, Route { to: :place(1), cost: 9 }]
  links = List.filled_by(2, place => Link { from: :place(place), to: :sink, capacity: 1 })
  expect assign([either], links, 2) == [0]
  expect assign([either, either[..1], []], links, 2) == [1, 0, none]
}
