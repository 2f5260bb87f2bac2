// Lists the families to contact, and what to ask each of them.

part proofs/families

import ./consent { Decision }
import ./groups { Group }
import ./roster { Permissions }
import ./stops { StopPlan }
import ./trip { Activity, Child, Stop, Trip }

// Children who have the same guardians are one family, so that one call covers them all.
pub data Family { guardians: List<Text>, needs: List<Need> }

// An unresolved question. `activity` is there only if that's the topic.
pub data Need { child: Text, topic: Topic, activity: Text? = none, decision: Decision }

pub type Topic = trip | activity | pickup

// `children` has the whole roster. The families come in its order.
pub fn to_contact(trip: Trip, children: [Permissions], stop_plans: [StopPlan]) -> List<Family> {
  require children.size == trip.children.size and stop_plans.size == trip.stops.size
  claim are_the_calls(result, trip, children, stop_plans)

  placements = stop_plans.map(lists => activity_by_child(lists))
  var needs_by_guardians = Map<List<Text>, List<Need>>()
  for at, child in trip.children {
    invariant every _, listed in needs_by_guardians { not listed.is_empty() }
    invariant every guardians: List<Text> {
      every need: Need {
        is_listed(needs_by_guardians, guardians, need) == any done in 0..at {
          is_call(guardians, need, trip.children[done], children[done], trip.stops, stop_plans)
        }
      }
    }

    if child.is_absent or children[at].trip.status == :refused { continue }
    needs = needs_of(children[at], trip.stops, placements)
    proof placements_agree(placements, stop_plans, children[at].child)
    add_needs(edit needs_by_guardians, child.guardians.sorted(), needs)
  }

  needs_by_guardians.map((guardians, needs) => Family { guardians, needs })
}

fn add_needs(edit calls: Map<List<Text>, List<Need>>, guardians: List<Text>, needs: [Need]) {
  claim if every _, listed in old calls { not listed.is_empty() } {
    every _, listed in calls { not listed.is_empty() }
  }

  claim every other: List<Text> {
    every need: Need {
      is_listed(calls, other, need)
        == (is_listed(old calls, other, need) or (other == guardians and needs.has(need)))
    }
  }

  if not needs.is_empty() { calls.get_or_insert(guardians, []).extend(needs) }
}

fn activity_by_child(lists: StopPlan) -> Map<Text, Text?> {
  claim every id: Text { placed_in(result, id) == activity_of(lists.groups, id) }

  var activities = Map<Text, Text?>()
  for at, group in lists.groups {
    for done, child in group.children {
      invariant every id: Text {
        placed_in(activities, id)
          == if group.children[..done].has(id) {
            group.activity
          } else {
            activity_of(lists.groups[..at], id)
          }
      }

      activities[child] = group.activity
    }
  }

  activities
}

fn needs_of(child: Permissions, stops: [Stop], placements: [Map<Text, Text?>]) -> List<Need> {
  require placements.size == stops.size
  claim every need: Need {
    result.has(need)
      == is_needed(need, child, stops, placements.map(each => placed_in(each, child.child)))
  }

  spec own = placements.map(each => placed_in(each, child.child))
  var activities = Set<Text>()
  for at, stop in stops {
    invariant every id: Text {
      activities.has(id) == any done in 0..at { would_be_better(id, child, stops[done], own[done]) }
    }

    activities.extend(passed_over(child, stop, placements[at]))
  }

  var needs: List<Need> = [Need { child: child.child, topic: :trip, decision: child.trip }]
  for activity in activities {
    needs.push(Need {
      child: child.child,
      topic: :activity,
      activity,
      decision: child.decision(activity),
    })
  }

  // Most slips name nobody for pickup, and that leaves nothing to ask.
  if child.pickup.decision.status != :unanswered {
    needs.push(Need { child: child.child, topic: :pickup, decision: child.pickup.decision })
  }

  prove every need in needs { is_question(need, child, stops, own) }
  prove every need: Need {
    if is_question(need, child, stops, own) { needs.has(need) }
  }

  needs.filter(need => need.decision.status.is_unresolved())
}

// Returns the activities where a yes could give the child something better: those that come before
// the one they're in. For a child who isn't attending yet, it's those before the first that's
// granted.
fn passed_over(child: Permissions, stop: Stop, placement: Map<Text, Text?>) -> List<Text> {
  claim every id: Text {
    result.has(id) == would_be_better(id, child, stop, placed_in(placement, child.child))
  }

  running = stop.activities.filter(activity => activity.capacity != 0).map(activity => activity.id)
  own = if child.is_attending {
    running.find_where(id => placement[child.child] == id)
  } else {
    running.find_where(id => child.decision(id).status == :granted)
  }

  running[..own else running.size]
}

// The rest states the rules for the claims.

// Each question that's needed is put to the child's guardians, and nobody is asked anything else.
pub spec fn are_the_calls(
  families: [Family],
  trip: Trip,
  children: [Permissions],
  stop_plans: [StopPlan],
) -> Bool {
  opaque
  children.size == trip.children.size
    and families.all_distinct(family => family.guardians)
    and (every family in families { not family.needs.is_empty() })
    and every guardians: List<Text> {
      every need: Need {
        (any family in families { family.guardians == guardians and family.needs.has(need) })
          == any at, child in trip.children {
            is_call(guardians, need, child, children[at], trip.stops, stop_plans)
          }
      }
    }
}

pub spec fn is_call(
  guardians: [Text],
  need: Need,
  child: Child,
  permissions: Permissions,
  stops: [Stop],
  stop_plans: [StopPlan],
) -> Bool {
  guardians == child.guardians.sorted()
    and not child.is_absent
    and permissions.trip.status != :refused
    and is_needed(
      need,
      permissions,
      stops,
      stop_plans.map(lists => activity_of(lists.groups, permissions.child)),
    )
}

// `own` has the child's activity at each stop.
pub spec fn is_needed(need: Need, child: Permissions, stops: [Stop], own: [Text?]) -> Bool {
  opaque
  is_question(need, child, stops, own)
    and need.decision.status is :unanswered | :unsigned | :conflicting
}

// It's a question that matters for this child, with the decision that they have on it.
pub spec fn is_question(need: Need, child: Permissions, stops: [Stop], own: [Text?]) -> Bool {
  need.child == child.child and match need.topic {
    :trip => need.activity is none and need.decision == child.trip
    :pickup => need.activity is none
      and need.decision == child.pickup.decision
      and need.decision.status != :unanswered
    :activity => need.activity is some(id)
      and child.activities.get(id) == need.decision
      and own.size == stops.size
      and any at, stop in stops { would_be_better(id, child, stop, own[at]) }
  }
}

// The activity is running at this stop, and the child has neither it nor an earlier one.
pub spec fn would_be_better(id: Text, child: Permissions, stop: Stop, own: Text?) -> Bool {
  opaque
  running = stop.activities.filter(activity => activity.capacity != 0)
  any at, activity in running {
    activity.id == id and every earlier in 0..=at { not has(child, running[earlier], own) }
  }
}

// A child who isn't attending yet is taken to have any activity that's granted.
pub spec fn has(child: Permissions, activity: Activity, own: Text?) -> Bool {
  if child.is_attending { own == activity.id } else { roster.is_granted(child, activity.id) }
}

// The activity of the group that has this child.
pub spec fn activity_of(groups: [Group], child: Text) -> Text? {
  last = try groups.last()
  if last.children.has(child) {
    last.activity
  } else {
    activity_of(groups[..groups.size - 1], child)
  }
}
