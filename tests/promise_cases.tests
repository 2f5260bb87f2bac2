// What promises do to the trip of six, whose boat is full.

import ./six { answer, groups, teams, trip_of_six }
import /fieldtrip { InvalidTrip, Plan, plan }
import /planning/consent { Decision }
import /planning/families { Family, Need }
import /planning/missing { Missing }
import /planning/problems { Problem }
import /planning/samples { slip }
import /planning/trip { Slip, Stop, Trip }

fn promising(promised: [Text]) -> Trip {
  var trip = trip_of_six()
  trip.stops[0].promised = promised
  trip
}

fn reasons(result: Plan) -> List<Text> {
  result.stops[0].alternatives.map(each => "{each.child} {each.reason.name}")
}

test "a promised child takes the last place on the boat" {
  expect groups(plan(promising([]))) == ["boat (Bell: Ada Ben Cleo)", "pools (Ito: Dev Eli Fay)"]

  result = plan(promising(["Fay"]))
  expect groups(result) == ["boat (Bell: Ada Ben Fay)", "pools (Ito: Cleo Dev Eli)"]
  expect reasons(result) == ["Cleo no_room", "Dev no_room", "Eli no_room"]
  expect result.stops[0].spare_adults == ["Park"] and result.is_ready
}

test "a child who's listed twice has one promise" {
  expect groups(plan(promising(["Fay", "Eli", "Fay"])))
    == ["boat (Bell: Ada Eli Fay)", "pools (Ito: Ben Cleo Dev)"]
}

test "a promise is kept even if another child then sits out" {
  var trip = promising(["Fay"])
  answer(edit trip, "pools", :no, ["Ada", "Ben", "Cleo"])
  result = plan(trip)
  expect groups(result) == ["boat (Bell: Ada Ben Fay)", "pools (Ito: Dev Eli)", "out (Park: Cleo)"]
  expect reasons(result) == ["Cleo no_room", "Dev no_room", "Eli no_room"] and result.is_ready
}

test "the family of a child who loses their place is asked about the alternative" {
  var trip = promising(["Fay"])
  answer(edit trip, "pools", :no, ["Ada", "Ben"])
  answer(edit trip, "pools", :blank, ["Cleo"])
  result = plan(trip)
  expect groups(result) == ["boat (Bell: Ada Ben Fay)", "pools (Ito: Dev Eli)", "out (Park: Cleo)"]

  decision = Decision { status: :unanswered, slips: [] }
  need = Need { child: "Cleo", topic: :activity, activity: "pools", decision }
  family = Family { guardians: ["Cleo's mom"], needs: [need] }
  expect result.missing
    == Missing { families: [family], groups: [], buses: [], adults: 0, seats: 0 }
  expect not result.is_ready
}

test "no place is held for a promised child who's absent" {
  var trip = promising(["Fay"])
  trip.children[5].is_absent = true
  expect groups(plan(trip)) == ["boat (Bell: Ada Ben Cleo)", "pools (Ito: Dev Eli)"]
}

test "a promise is for its own stop, and does nothing at one with no activities" {
  var trip = promising(["Fay"])
  trip.stops.push(Stop { id: "lake", activities: trip.stops[0].activities })
  trip.stops.push(Stop { id: "lunch", promised: ["Fay"] })
  result = plan(trip)
  expect result.stops[0] == plan(promising(["Fay"])).stops[0]
  expect groups(result, 1) == ["boat (Bell: Ada Ben Cleo)", "pools (Ito: Dev Eli Fay)"]
  expect groups(result, 2) == ["out (Bell: Ada Ben Cleo Dev Eli Fay)"]
}

test "promises leave the teams as they were, and a chaperone follows theirs" {
  var trip = Trip { ..promising(["Eli", "Fay"]), in_teams: true }
  trip.stops[0].activities[0].capacity = 4
  result = plan(trip)
  expect groups(result) == ["boat (Bell: Ada Ben)", "boat (Park: Eli Fay)", "pools (Ito: Cleo Dev)"]
  expect result.teams.all(team => team.handovers.is_empty())

  trip.stops[0].promised = []
  for made in [result, plan(trip)] {
    expect teams(made)
      == ["Bell on coach: Ada Ben", "Ito on coach: Cleo Dev", "Park on coach: Eli Fay"]
  }
}

test "a promise to a child who isn't on the roster stops the plan" {
  expect plan(promising(["Eli", "fay"])) fails InvalidTrip {
    problems: [Problem { kind: :unknown_child, path: "stops[0].promised[1]", detail: "fay" }],
  }
}

test "a promise is no signed yes, and holds no place without one" {
  var trip = promising(["Fay"])
  answer(edit trip, "boat", each(:no, :blank), ["Fay"])
  expect groups(plan(trip)) == ["boat (Bell: Ada Ben Cleo)", "pools (Ito: Dev Eli Fay)"]
}

test "a promise doesn't settle a conflict between guardians" {
  var trip = promising(["Fay"])
  trip.children[5].guardians.push("Fay's dad")
  trip.slips.push(Slip { ..slip("Fay", [("boat", :no)]), id: "late", guardian: "Fay's dad" })
  result = plan(trip)
  expect groups(result) == ["boat (Bell: Ada Ben Cleo)", "pools (Ito: Dev Eli Fay)"]
  expect reasons(result) == ["Dev no_room", "Eli no_room", "Fay conflicting"]
    and not result.is_ready
}

test "with more promises than places, the usual rules choose among the promised" {
  var trip = promising(["Fay", "Eli", "Dev", "Cleo"])
  result = plan(trip)
  expect groups(result) == ["boat (Bell: Cleo Dev Eli)", "pools (Ito: Ada Ben Fay)"]
  expect reasons(result) == ["Ada no_room", "Ben no_room", "Fay no_room"] and result.is_ready

  answer(edit trip, "pools", :no, ["Ada", "Fay"])
  expect groups(plan(trip))
    == ["boat (Bell: Cleo Dev Fay)", "pools (Ito: Ben Eli)", "out (Park: Ada)"]
}

test "a broken promise doesn't put a child ahead for the alternative" {
  var trip = promising(["Cleo", "Dev", "Eli", "Fay"])
  trip.stops[0].activities[1].capacity = 2
  expect groups(plan(trip))
    == ["boat (Bell: Cleo Dev Eli)", "pools (Ito: Ada Ben)", "out (Park: Fay)"]
}

test "a promise doesn't bring back an activity that's called off" {
  var trip = promising(["Fay"])
  trip.stops[0].activities[0].capacity = 0
  expect groups(plan(trip)) == ["pools (Bell: Ada Ben Cleo Dev Eli Fay)"]
}
