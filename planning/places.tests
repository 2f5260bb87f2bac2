import ./samples { harbor_trip }

test "sitting out comes after the activities, and has its own supervision" {
  trip = harbor_trip()
  stop = trip.stops[1]
  expect all(stop) == activities(stop) + [sitting_out(stop)]
  expect all(stop).map(place => activity_at(stop, place)) == ["boat", "beach", none]
  expect all(stop).map(place => supervision_at(trip, stop, place).max_children) == [6, 8, 10]
}
