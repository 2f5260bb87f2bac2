// Lists the families to contact, and what to ask each of them.

import ./consent { Decision }
import ./roster { Permissions }
import ./stops { StopPlan }
import ./trip { Stop, Trip }

// Children who have the same guardians are one family, so that one call covers them all.
pub data Family { guardians: List<Text>, needs: List<Need> }

// An unresolved question. `activity` is there only if that's the topic.
pub data Need { child: Text, topic: Topic, activity: Text? = none, decision: Decision }

pub type Topic = trip | activity | pickup

// `children` has the whole roster. The families come in its order.
pub fn to_contact(trip: Trip, children: [Permissions], stop_plans: [StopPlan]) -> List<Family> {
  placements = stop_plans.map(lists => activity_by_child(lists))
  var needs_by_guardians = Map<List<Text>, List<Need>>()
  for at, child in trip.children {
    if child.is_absent or children[at].trip.status == :refused { continue }
    for need in needs_of(children[at], trip.stops, placements) {
      needs_by_guardians.get_or_insert(child.guardians.sorted(), []).push(need)
    }
  }

  needs_by_guardians.map((guardians, needs) => Family { guardians, needs })
}

fn activity_by_child(lists: StopPlan) -> Map<Text, Text?> {
  var activities = Map<Text, Text?>()
  for group in lists.groups {
    for child in group.children { activities[child] = group.activity }
  }

  activities
}

fn needs_of(child: Permissions, stops: [Stop], placements: [Map<Text, Text?>]) -> List<Need> {
  var activities = Set<Text>()
  for at, stop in stops { activities.extend(passed_over(child, stop, placements[at])) }

  var needs: List<Need> = [Need { child: child.child, topic: :trip, decision: child.trip }]
  for activity in activities {
    needs.push(Need {
      child: child.child,
      topic: :activity,
      activity,
      decision: child.decision(activity),
    })
  }

  // Most slips name nobody for pickup, and that leaves nothing to ask.
  if child.pickup.decision.status != :unanswered {
    needs.push(Need { child: child.child, topic: :pickup, decision: child.pickup.decision })
  }

  needs.filter(need => need.decision.status.is_unresolved())
}

// Returns the activities where a yes could give the child something better: those that come before
// the one they're in. For a child who isn't attending yet, it's those before the first that's
// granted.
fn passed_over(child: Permissions, stop: Stop, placement: Map<Text, Text?>) -> List<Text> {
  running = stop.activities.filter(activity => activity.capacity != 0).map(activity => activity.id)
  own = if child.is_attending {
    running.find_where(id => placement[child.child] == id)
  } else {
    running.find_where(id => child.decision(id).status == :granted)
  }

  running[..own else running.size]
}
