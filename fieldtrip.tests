import ./planning/missing { ShortBus, ShortGroup }
import ./planning/samples { child, harbor_trip, slip }

test "each child's permissions come from their own slips" {
  children = plan(harbor_trip()).children
  expect children.map(each => each.child) == ["ann", "bo"]
  expect children.map(each => each.decision("boat").status) == [:granted, :refused]
  expect children[1].activities.keys() == ["museum", "boat", "beach"]
}

test "a child attends only with a signed yes for the trip, and if not absent" {
  var trip = harbor_trip()
  trip.children[1].is_absent = true
  trip.children.extend([child("cy"), child("di")])
  trip.slips.push(slip("cy", [("museum", :yes)]))
  trip.slips[2].trip = :blank
  expect plan(trip).children.map(each => each.is_attending) == [true, false, false, false]
}

test "only the children who attend are in groups" {
  var trip = harbor_trip()
  trip.slips[0].trip = :no
  lists = plan(trip).stops.map(stop => stop.groups.flat_map(group => group.children))
  expect lists == [["bo"], ["bo"]]
}

test "a trip that has everything is ready" {
  result = plan(harbor_trip())
  expect result.is_ready
  expect result.missing == Missing { families: [], groups: [], buses: [], adults: 0, seats: 0 }
  expect result.seating.buses.map(list => list.children + list.adults)
    == [["ann", "bo", "uma", "vic", "wes"]]
}

test "the adults to find are those of the worst stop, and not the sum" {
  var trip = harbor_trip()
  trip.volunteers = []
  result = plan(trip)
  expect not result.is_ready and result.missing.adults == 3
  expect result.missing.groups == [
    ShortGroup { stop: "town", group: 0, activity: "museum", adults: 1 },
    ShortGroup { stop: "harbor", group: 0, activity: "boat", adults: 2 },
    ShortGroup { stop: "harbor", group: 1, activity: "beach", adults: 1 },
  ]
  expect result.missing.buses == [ShortBus { bus: "yellow", adults: 2 }]
}

test "one slip or one seat short isn't ready" {
  var trip = harbor_trip()
  trip.children.push(child("cy"))
  expect not plan(trip).is_ready and plan(trip).missing.families.size == 1

  trip = harbor_trip()
  trip.buses[0].seats = 4
  expect not plan(trip).is_ready and plan(trip).missing.seats == 1
  expect plan(trip).seating.children_without_seats == ["bo"]
}

test "a trip with no stops needs only its bus's adults" {
  expect plan(Trip {
    ..harbor_trip(),
    stops: [],
    slips: [slip("ann", [])],
    volunteers: [],
  }).missing.adults == 2
}

test "a trip with a mistake in its records isn't planned" {
  var trip = harbor_trip()
  trip.slips[1].child = "beau"
  expect plan(trip) fails InvalidTrip { problems: [Problem { kind: :unknown_child, .. }] }
  expect json.decode<Response>(plan_json(json.encode(trip)))
    == :invalid(InvalidTrip { problems: problems.find(trip) })
}

test "a trip in JSON gets the same plan" {
  response = plan_json(json.encode(harbor_trip()))
  expect json.decode<Response>(response) == :plan(plan(harbor_trip()))
}

// Returns where the JSON is refused, once some text in it has been replaced.
fn malformed_at(sound: Str, broken: Str) -> Text? {
  request = json.encode(harbor_trip()).replace(sound, broken)
  :invalid(invalid) = json.decode<Response>(plan_json(request)) else return none
  expect invalid.problems.map(problem => problem.kind) == [:malformed]
  invalid.problems[0].path
}

test "JSON that isn't a trip is refused, with the place" {
  expect malformed_at(`"seats":20`, `"seats":2`) == "buses[0]"
  expect malformed_at(`"max_children":6`, `"max_children":0`)
    == "stops[1].activities[0].supervision.max_children"
  expect malformed_at(`"boat":"no"`, `"boat":"nope"`) == "slips[1].activities.boat"
  expect malformed_at(`"boat":"no"`, `"boat":"no","boat":"yes"`) is not none
  expect malformed_at(`"is_absent"`, `"absent"`) is not none
  expect malformed_at(`"boat":"no"`, `"boat":""`) is none
}
