// Plans random trips in teams, and checks them against a plain model and the plan without teams.

import ./team_model as model
import ./trips { busy_trip }
import /fieldtrip { Plan, plan }
import /planning/teams { Handover, Team }
import /planning/trip { Child, Trip }

fn without_teams(trip: Trip) -> Plan { plan(Trip { ..trip, in_teams: false }) }

test "without teams, a chaperone changes nothing" (seed: u64) {
  trip = busy_trip(seed, in_teams: true)
  usual = without_teams(trip)
  children = trip.children.map(child => Child { ..child, chaperone: "" })
  expect usual == without_teams(Trip { ..trip, children })
  expect usual.teams == [] and usual.unmatched == []
}

// Blanks out all that teams may change.
fn fixed_part(take result: Plan) -> Plan {
  for edit short in result.missing.groups { short.group = 0 }
  for edit list in result.seating.buses { list.children = [] }
  for edit lists in result.stops {
    lists.groups = []
    lists.spare_adults = []
  }

  Plan { ..result, teams: [], unmatched: [] }
}

test "teams don't change the activities, the buses, who has a seat or what's missing" (seed: u64) {
  trip = busy_trip(seed, in_teams: true)
  expect fixed_part(plan(trip)) == fixed_part(without_teams(trip))
}

test "the teams, the riders and the unmatched agree with a plain model" (seed: u64) {
  trip = busy_trip(seed, in_teams: true)
  result = plan(trip)
  riders = model.riders(trip, without_teams(trip).seating)
  expect result.teams.map(team => Team { ..team, handovers: [] })
    == trip.volunteers.filter_map(adult => {
      own = riders.filter(rider => rider.chaperone == adult.id)
      bus = trip.buses[try own.first()?.bus].id
      Team { chaperone: adult.id, bus, children: own.map(rider => rider.id), handovers: [] }
    })

  for at, list in result.seating.buses {
    expect list.children == riders.filter(rider => rider.bus == at).map(rider => rider.id)
  }

  var unmatched = List<Text>()
  for at, child in trip.children {
    wish = model.wish(trip, child) else continue
    chaperone = riders.first_where(rider => rider.id == child.id)?.chaperone
    if result.children[at].is_attending and chaperone != wish { unmatched.push(child.id) }
  }

  expect result.unmatched == unmatched
}

test "each activity keeps its adults, and no other posting keeps teams together better" (
  seed: u64,
) {
  trip = busy_trip(seed, in_teams: true)
  usual = without_teams(trip)
  riders = model.riders(trip, usual.seating)
  for at, lists in plan(trip).stops {
    expect model.score(riders, lists) == model.best_score(trip, riders, usual.stops[at])
    for activity, before in usual.stops[at].groups.group_by(group => group.activity) {
      after = lists.groups.filter(group => group.activity == activity)
      expect after.sum(group => group.adults.size) >= before.sum(group => group.adults.size)
    }
  }
}

test "the groups agree with a plain model" (seed: u64) {
  trip = busy_trip(seed, in_teams: true)
  usual = without_teams(trip)
  riders = model.riders(trip, usual.seating)
  for at, lists in plan(trip).stops {
    expect lists.groups == model.groups_at(trip, trip.stops[at], riders, usual.stops[at], lists)
  }
}

test "each child who's in another group is handed over, by stop and then by roster" (seed: u64) {
  trip = busy_trip(seed, in_teams: true)
  result = plan(trip)
  for team in result.teams {
    var expected = List<Handover>()
    for lists in result.stops {
      for child in trip.children.filter(each => team.children.has(each.id)) {
        for at, group in lists.groups {
          if group.children.has(child.id) and not group.adults.has(team.chaperone) {
            expected.push(Handover { stop: lists.stop, child: child.id, group: at })
          }
        }
      }
    }

    expect team.handovers == expected
  }
}
