import ./samples { activity, child, harbor_trip, slip }
import ./trip { Child, Slip }

fn calls(trip: Trip) -> List<Family> {
  children = roster.resolve(trip)
  attending = children.filter(each => each.is_attending)
  stop_plans =
    trip.stops.map(stop => stops.plan(trip, stop, attending, stops.draft(trip, stop, attending)))
  to_contact(trip, children, stop_plans)
}

fn asks(trip: Trip) -> List<Text> {
  calls(trip).flat_map(family => family.needs).map(need => {
    "{need.child} {need.activity else need.topic.name} {need.decision.status.name}"
  })
}

test "a family that has answered isn't contacted, even about a no" {
  expect asks(harbor_trip()) == []
}

test "a family with no slip is asked everything at once" {
  var trip = harbor_trip()
  trip.children.push(child("cy"))
  trip.stops[0].activities.push(trip.stops[1].activities[1])
  expect asks(trip)
    == ["cy trip unanswered", "cy museum unanswered", "cy beach unanswered", "cy boat unanswered"]
}

test "nothing is asked for a child who isn't coming" {
  var trip = harbor_trip()
  trip.children.push(Child { ..child("cy"), is_absent: true })
  trip.slips[0] = Slip { ..slip("ann", []), trip: :no }
  expect asks(trip) == []
}

test "an alternative is asked about only if the child needs it" {
  var trip = harbor_trip()
  for edit each in trip.slips { each.activities["beach"] = :blank }
  expect asks(trip) == ["bo beach unanswered"]

  // Ann may go on the boat, but now Cy has the only place.
  trip.children.insert(0, child("cy"))
  trip.slips.push(slip("cy", [("museum", :yes), ("boat", :yes)]))
  trip.stops[1].activities[0].capacity = 1
  expect asks(trip) == ["ann beach unanswered", "bo beach unanswered"]
}

test "a child who's waiting on the trip itself isn't asked about alternatives they won't need" {
  var trip = harbor_trip()
  trip.slips[0] = Slip { ..slip("ann", [("boat", :yes)]), trip: :blank }
  expect asks(trip) == ["ann trip unanswered", "ann museum unanswered"]
}

test "every alternative is asked about, however many there are" {
  var trip = harbor_trip()
  trip.stops[1].activities.extend([activity("pier", 8, 1), activity("fort", 8, 1)])
  trip.slips[1].activities["beach"] = :no
  expect asks(trip) == ["bo pier unanswered", "bo fort unanswered"]
}

test "a full activity is still asked about, since places are shared out afresh" {
  var trip = harbor_trip()
  trip.slips[1].activities["boat"] = :blank
  trip.stops[1].activities[0].capacity = 1
  expect asks(trip) == ["bo boat unanswered"]
}

test "an unresolved pickup is raised in the same call as the trip itself" {
  var trip = harbor_trip()
  trip.stops = []
  trip.slips[0].pickup = "Aunt Jo"
  trip.slips[0].is_signed = false
  expect asks(trip) == ["ann trip unsigned", "ann pickup unsigned"]
}

test "an activity that's called off isn't asked about" {
  var trip = harbor_trip()
  trip.slips[0].activities["boat"] = :blank
  expect asks(trip) == ["ann boat unanswered"]
  trip.stops[1].activities[0].capacity = 0
  expect asks(trip) == []
}

test "disagreements about an activity or pickup are raised, with the slips" {
  var trip = harbor_trip()
  trip.slips[0].pickup = "Aunt Jo"
  trip.slips.push(Slip {
    ..slip("ann", [("boat", :no)]),
    id: "second",
    guardian: "ann's dad",
    pickup: "Rosa",
  })

  expect asks(trip) == ["ann boat conflicting", "ann pickup conflicting"]
  expect calls(trip)[0].needs[0].decision.slips == ["ann's slip", "second"]
}

test "siblings share a call only if they have the same guardians" {
  var trip = harbor_trip()
  trip.stops = []
  trip.children.extend([
    Child { id: "cy", guardians: ["pat", "lee"] },
    Child { id: "di", guardians: ["pat"] },
    Child { id: "ed", guardians: ["lee", "pat"] },
  ])
  expect calls(trip).map(family => family.guardians) == [["lee", "pat"], ["pat"]]
  expect calls(trip).map(family => family.needs.map(need => need.child)) == [["cy", "ed"], ["di"]]
}
