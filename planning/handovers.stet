// Tells each chaperone which of their children are in another group at each stop.

import ./stops { StopPlan }
import ./teams { Handover, Team }

// Returns the teams with their handovers filled in.
pub fn fill_in(teams: [Team], stop_plans: [StopPlan]) -> List<Team> {
  if teams.is_empty() { return [] }
  positions = stop_plans.map(lists => group_by_child(lists))
  teams.map(team => Team { ..team, handovers: for_the_day(team, stop_plans, positions) })
}

// Returns the position of each child's group.
fn group_by_child(lists: StopPlan) -> Map<Text, Size> {
  var positions = Map<Text, Size>()
  for at, group in lists.groups {
    for child in group.children { positions[child] = at }
  }

  positions
}

fn for_the_day(team: Team, stop_plans: [StopPlan], positions: [Map<Text, Size>]) -> List<Handover> {
  var found = List<Handover>()
  for at, lists in stop_plans { found.append(at_stop(team, lists, positions[at])) }
  found
}

fn at_stop(team: Team, lists: StopPlan, positions: Map<Text, Size>) -> List<Handover> {
  var found = List<Handover>()
  for child in team.children {
    group = positions[child]
    if not lists.groups[group].adults.has(team.chaperone) {
      found.push(Handover { stop: lists.stop, child, group })
    }
  }

  found
}
