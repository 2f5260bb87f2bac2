import ./samples { child, harbor_trip, slip }

fn at_harbor(trip: Trip) -> StopPlan {
  children = roster.resolve(trip)
  plan(trip, trip.stops[1], children, draft(trip, trip.stops[1], children))
}

fn lists(trip: Trip) -> List<Text> {
  at_harbor(trip).groups.map(group => {
    "{group.activity else "out"}: {group.children.join(" ")} with {group.adults.join(" ")}"
  })
}

test "a child who may not go on the boat gets the alternative" {
  expect lists(harbor_trip()) == ["boat: ann with uma vic", "beach: bo with wes"]
}

test "a child who may do nothing sits out, with an adult" {
  var trip = harbor_trip()
  trip.slips[1].activities["beach"] = :blank
  expect lists(trip) == ["boat: ann with uma vic", "out: bo with wes"]
}

test "the last place on the boat goes to the child who has no alternative" {
  var trip = harbor_trip()
  trip.slips[1] = slip("bo", [("boat", :yes)])
  trip.stops[1].activities[0].capacity = 1
  expect lists(trip) == ["boat: bo with uma vic", "beach: ann with wes"]
}

test "an activity that's called off has no group, and frees its adults" {
  var trip = harbor_trip()
  trip.stops[1].activities[0].capacity = 0
  expect lists(trip) == ["beach: ann bo with uma"]
  expect at_harbor(trip).spare_adults == ["vic", "wes"]
}

test "a stop with no activities still has supervised groups" {
  var trip = harbor_trip()
  trip.stops[1].activities = []
  expect lists(trip) == ["out: ann bo with uma"]
}

test "adults swap so that one who declines the boat is still of use" {
  var trip = harbor_trip()
  trip.volunteers[0].declines = ["boat"]
  expect lists(trip) == ["boat: ann with vic wes", "beach: bo with uma"]
}

test "a spare adult who declines the boat doesn't make it ready" {
  var trip = harbor_trip()
  trip.volunteers[0].declines = ["boat"]
  trip.volunteers[1].declines = ["boat"]
  expect lists(trip) == ["boat: ann with wes", "beach: bo with uma"]
  expect at_harbor(trip).groups.map(group => group.is_ready) == [false, true]
  expect at_harbor(trip).spare_adults == ["vic"]
  expect draft(trip, trip.stops[1], roster.resolve(trip)).shortages == [1, 0, 0]
}

test "each child who misses the main activity is listed, with the reason" {
  var trip = harbor_trip()
  trip.children.push(child("cy"))
  trip.slips.push(slip("cy", []))
  trip.stops[1].activities[0].capacity = 0
  expect at_harbor(trip).alternatives == [
    Alternative { child: "ann", reason: :no_room, activity: "beach" },
    Alternative { child: "bo", reason: :refused, activity: "beach" },
    Alternative { child: "cy", reason: :unanswered, activity: none },
  ]
  expect at_harbor(harbor_trip()).alternatives.map(each => each.child) == ["bo"]
}

test "a yes for an activity that's called off doesn't cost a child their turn" {
  var trip = harbor_trip()
  trip.children.push(child("cy"))
  trip.slips = [
    slip("ann", [("beach", :yes)]),
    slip("bo", [("boat", :yes), ("beach", :yes)]),
    slip("cy", [("beach", :yes)]),
  ]
  trip.stops[1].activities[0].capacity = 0
  trip.stops[1].activities[1].capacity = 2
  expect lists(trip) == ["beach: ann bo with uma", "out: cy with vic"]
}
