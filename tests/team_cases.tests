// The trip of six in teams, and what each change to it does.

import ./six { answer, groups, roster, teams, trip_of_six }
import /fieldtrip { Plan, plan }
import /planning/samples { activity }
import /planning/trip { Bus, Stop, Trip, Volunteer }

// It has a museum before the harbor, where the boat takes everyone but needs two adults. Cleo's
// guardian is a volunteer.
fn team_trip() -> Trip {
  var trip = Trip {
    ..trip_of_six(),
    in_teams: true,
    stops: [
      Stop { id: "museum", activities: [activity("gallery", 4, 1)] },
      Stop { id: "harbor", activities: [activity("boat", 6, 2), activity("pools", 4, 1)] },
    ],
  }

  answer(edit trip, "gallery", :yes, roster)
  trip.slips[0].pickup = "Aunt Jo"
  trip.children[2].guardians = ["Park"]
  trip.slips[2].guardian = "Park"
  trip
}

fn Trip.ask_for(edit self, chaperone: Str, ids: [Text]) {
  for edit child in @children {
    if ids.has(child.id) { child.chaperone = chaperone }
  }
}

fn spares(result: Plan) -> List<Text> { result.stops.map(lists => lists.spare_adults.join(" ")) }

fn handovers(result: Plan) -> List<Text> {
  result.teams.flat_map(team => {
    team.handovers.map(each => "{team.chaperone}: {each.stop} {each.child} {each.group}")
  })
}

fn riders(result: Plan) -> List<Text> { result.seating.buses.map(list => list.children.join(" ")) }

test "a parent has their own child, and the teams are even" {
  result = plan(team_trip())
  expect teams(result)
    == ["Bell on coach: Ada Ben", "Ito on coach: Dev Eli", "Park on coach: Cleo Fay"]
  expect groups(result, 0)
    == ["gallery (Bell: Ada Ben)", "gallery (Ito: Dev Eli)", "gallery (Park: Cleo Fay)"]
  expect groups(result, 1) == ["boat (Bell Ito Park: Ada Ben Cleo Dev Eli Fay)"]
  expect spares(result) == ["", ""] and handovers(result) == []
  expect result.unmatched == [] and result.is_ready
}

test "each team is its own group if one adult is enough, even at a stop with no activities" {
  var trip = Trip { ..trip_of_six(), in_teams: true }
  trip.stops[0].activities[0].capacity = none
  trip.stops.push(Stop { id: "lunch" })
  result = plan(trip)
  expect teams(result)
    == ["Bell on coach: Ada Ben", "Ito on coach: Cleo Dev", "Park on coach: Eli Fay"]
  expect groups(result, 0)
    == ["boat (Bell: Ada Ben)", "boat (Ito: Cleo Dev)", "boat (Park: Eli Fay)"]
  expect groups(result, 1) == ["out (Bell: Ada Ben)", "out (Ito: Cleo Dev)", "out (Park: Eli Fay)"]
  expect handovers(result) == [] and spares(result) == ["", ""]
  expect result.stops.all(lists => lists.alternatives.is_empty()) and result.is_ready
}

test "a trip that isn't in teams has none, and nobody is unmatched" {
  result = plan(Trip { ..team_trip(), in_teams: false })
  expect result.teams == [] and result.unmatched == []
  expect groups(result, 0) == ["gallery (Bell: Ada Ben Cleo)", "gallery (Ito: Dev Eli Fay)"]
}

test "a parent goes with their child to an alternative" {
  var trip = team_trip()
  answer(edit trip, "boat", :no, ["Ada", "Cleo"])
  result = plan(trip)
  expect teams(result) == teams(plan(team_trip()))
  expect groups(result, 1) == ["boat (Bell Ito: Ben Dev Eli Fay)", "pools (Park: Ada Cleo)"]
  expect handovers(result) == ["Bell: harbor Ada 1", "Park: harbor Fay 0"] and result.is_ready
}

test "one wish outweighs two other children" {
  var trip = team_trip()
  answer(edit trip, "boat", :no, ["Ada", "Ben", "Cleo"])
  expect groups(plan(trip), 1) == ["boat (Bell Ito: Dev Eli Fay)", "pools (Park: Ada Ben Cleo)"]
}

test "a parent leaves their child if the boat would otherwise be short" {
  var trip = team_trip()
  answer(edit trip, "boat", :no, ["Ada", "Cleo"])
  trip.volunteers[1].declines = ["boat"]
  result = plan(trip)
  expect groups(result, 1) == ["boat (Bell Park: Ben Dev Eli Fay)", "pools (Ito: Ada Cleo)"]
  expect handovers(result)
    == ["Bell: harbor Ada 1", "Ito: harbor Dev 0", "Ito: harbor Eli 0", "Park: harbor Cleo 1"]
  expect result.unmatched == []
}

test "a parent isn't taken off the boat to sit out with their child" {
  var trip = team_trip()
  trip.volunteers = [Volunteer { id: "Bell" }, Volunteer { id: "Park" }]
  answer(edit trip, "boat", :no, ["Cleo"])
  answer(edit trip, "pools", :no, ["Cleo"])
  result = plan(trip)
  expect teams(result) == ["Bell on coach: Ada Ben Dev", "Park on coach: Cleo Eli Fay"]
  expect groups(result, 1) == ["boat (Bell Park: Ada Ben Dev Eli Fay)", "out (: Cleo)"]
  expect handovers(result) == ["Park: harbor Cleo 1"]
  expect result.missing.adults == 1
}

test "a chaperone who's spare hands over their whole team" {
  var trip = team_trip()
  trip.volunteers[1].declines = ["gallery"]
  result = plan(trip)
  expect spares(result) == ["Ito", ""]
  expect handovers(result) == ["Ito: museum Dev 0", "Ito: museum Eli 1"]
}

test "in a team that's too large for a group, a child who got their wish stays" {
  var trip = team_trip()
  trip.volunteers = [Volunteer { id: "Park" }]
  trip.ask_for("Park", ["Fay"])
  expect groups(plan(trip), 0) == ["gallery (Park: Ada Ben Cleo Fay)", "gallery (: Dev Eli)"]
}

test "the office's choice comes before a parent, and a volunteer may have no team" {
  var trip = team_trip()
  trip.ask_for("Bell", roster[1..])
  result = plan(trip)
  expect teams(result) == ["Bell on coach: Ben Cleo Dev Eli Fay", "Ito on coach: Ada"]
  expect groups(result, 0) == ["gallery (Bell: Ben Cleo Dev Eli)", "gallery (Ito: Ada Fay)"]
  expect groups(result, 1) == ["boat (Bell Ito: Ada Ben Cleo Dev Eli Fay)"]
  expect spares(result) == ["Park", "Park"]
  expect handovers(result) == ["Bell: museum Fay 1"]
  expect result.unmatched == []
}

test "a child whose wish is on a full bus is unmatched" {
  var trip = team_trip()
  trip.ask_for("Bell", ["Dev", "Eli", "Fay"])
  trip.buses = [Bus { id: "car", seats: 3, adults: 1 }, Bus { id: "van", seats: 6, adults: 2 }]
  result = plan(trip)
  expect teams(result) == ["Bell on car: Dev Eli", "Ito on van: Ada Ben", "Park on van: Cleo Fay"]
  expect riders(result) == ["Dev Eli", "Ada Ben Cleo Fay"]
  expect result.unmatched == ["Fay"] and result.is_ready
}

test "a child has no team on a bus with no adult, or without a seat" {
  var trip = team_trip()
  trip.volunteers = [Volunteer { id: "Park" }]
  trip.buses = [Bus { id: "van", seats: 4, adults: 1 }, Bus { id: "car", seats: 3, adults: 1 }]
  result = plan(trip)
  expect teams(result) == ["Park on van: Ada Ben Cleo"] and handovers(result) == []
  expect riders(result) == ["Ada Ben Cleo", "Dev Eli"]
  expect result.seating.children_without_seats == ["Fay"]
  expect groups(result, 0) == ["gallery (Park: Ada Ben Cleo)", "gallery (: Dev Eli Fay)"]
  expect result.missing == plan(Trip { ..trip, in_teams: false }).missing
  expect not result.is_ready and result.missing.adults == 1 and result.missing.seats == 1

  trip.ask_for("Park", ["Fay"])
  expect plan(trip) == Plan { ..result, unmatched: ["Fay"] }
}

test "of two guardians who volunteer, the wish is the earlier volunteer, by their exact ID" {
  var trip = team_trip()
  trip.children[2].guardians = ["Park", "bell", "Ito"]
  expect teams(plan(trip))[1] == "Ito on coach: Cleo Dev"
}
