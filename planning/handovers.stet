// Tells each chaperone which of their children are in another group at each stop.

import ./stops { StopPlan }
import ./teams { Handover, Team, times_in_team }

// Returns the teams with their handovers filled in.
pub fn fill_in(teams: [Team], stop_plans: [StopPlan]) -> List<Team> {
  proved require stop_plans.all_distinct(lists => lists.stop)
  claim result.size == teams.size and every at, team in result {
    team.chaperone == teams[at].chaperone
      and team.bus == teams[at].bus
      and team.children == teams[at].children
  }

  claim every id: Text { times_in_team(result, id) == times_in_team(teams, id) }
  claim every team in result {
    every lists in stop_plans {
      account_for(team.handovers, team.chaperone, team.children, lists)
    }
  }

  if teams.is_empty() { return [] }
  positions = stop_plans.map(lists => group_by_child(lists))
  teams.map(team => Team { ..team, handovers: for_the_day(team, stop_plans, positions) })
}

// Returns the position of each child's group.
fn group_by_child(lists: StopPlan) -> Map<Text, Size> {
  claim are_positions(result, lists)

  var positions = Map<Text, Size>()
  for at, group in lists.groups {
    for child in group.children { positions[child] = at }
  }

  positions
}

fn for_the_day(team: Team, stop_plans: [StopPlan], positions: [Map<Text, Size>]) -> List<Handover> {
  require positions.size == stop_plans.size
  proved require stop_plans.all_distinct(lists => lists.stop)
  proved require every at, lists in stop_plans { are_positions(positions[at], lists) }
  claim every lists in stop_plans { account_for(result, team.chaperone, team.children, lists) }

  var found = List<Handover>()
  for at, lists in stop_plans {
    invariant every done in 0..at {
      account_for(found, team.chaperone, team.children, stop_plans[done])
    }

    invariant every later in at..stop_plans.size {
      every each in found { each.stop != stop_plans[later].stop }
    }

    found.append(at_stop(team, lists, positions[at]))
  }

  found
}

fn at_stop(team: Team, lists: StopPlan, positions: Map<Text, Size>) -> List<Handover> {
  proved require are_positions(positions, lists)
  claim every each in result { each.stop == lists.stop }
  claim account_for(result, team.chaperone, team.children, lists)

  var found = List<Handover>()
  for at, child in team.children {
    invariant every id, own in positions {
      times_handed_over(found, lists.stop, id)
        == if lists.groups[own].adults.has(team.chaperone) {
          0
        } else {
          team.children[..at].count_of(id)
        }
    }

    group = positions[child]
    if not lists.groups[group].adults.has(team.chaperone) {
      found.push(Handover { stop: lists.stop, child, group })
    }
  }

  found
}

// The rest states the rules for the claims.

// At this stop, each child is with the chaperone or else handed over, to the group that has them.
pub spec fn account_for(
  found: [Handover],
  chaperone: Text,
  children: [Text],
  lists: StopPlan,
) -> Bool {
  (every child in children {
    times = times_handed_over(found, lists.stop, child)
    any group in lists.groups {
      group.children.has(child)
        and times == if group.adults.has(chaperone) { 0 } else { children.count_of(child) }
    }
  })
    and every each in found {
      if each.stop == lists.stop {
        children.has(each.child)
          and lists.groups.get(each.group) is some(group)
          and group.children.has(each.child)
      }
    }
}

pub spec fn times_handed_over(found: [Handover], stop: Text, child: Text) -> Int {
  found.count(each => each.stop == stop and each.child == child)
}

spec fn are_positions(positions: Map<Text, Size>, lists: StopPlan) -> Bool {
  every child, at in positions {
    at < lists.groups.size and lists.groups[at].children.has(child)
  }
}
