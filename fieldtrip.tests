import ./planning/samples { child, harbor_trip, slip }

test "each child's permissions come from their own slips" {
  children = plan(harbor_trip()).children
  expect children.map(each => each.child) == ["ann", "bo"]
  expect children.map(each => each.decision("boat").status) == [:granted, :refused]
  expect children[1].activities.keys() == ["museum", "boat", "beach"]
}

test "a child attends only with a signed yes for the trip, and if not absent" {
  var trip = harbor_trip()
  trip.children[1].is_absent = true
  trip.children.extend([child("cy"), child("di")])
  trip.slips.push(slip("cy", [("museum", :yes)]))
  trip.slips[2].trip = :blank
  expect plan(trip).children.map(each => each.is_attending) == [true, false, false, false]
}

test "a trip with a mistake in its records isn't planned" {
  var trip = harbor_trip()
  trip.slips[1].child = "beau"
  expect plan(trip) fails InvalidTrip { problems: [Problem { kind: :unknown_child, .. }] }
}
