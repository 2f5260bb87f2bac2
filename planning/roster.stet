// Gathers each child's slips, and resolves all of their permissions.

import ./consent { Decision, Pickup }
import ./trip { Child, Slip, Trip }

// Where one child stands.
pub data Permissions {
  child: Text,
  // True if the trip is granted and the child isn't absent.
  is_attending: Bool,
  trip: Decision,
  // A decision for every activity of the trip, by its ID.
  activities: Map<Text, Decision>,
  pickup: Pickup,
}

pub fn Permissions.decision(self, activity: Str) -> read Decision {
  require @activities.has(activity), "the activity has to be one of the trip's"

  @activities[activity]
}

// Returns the children's permissions in the roster's order.
pub fn resolve(trip: Trip) -> List<Permissions> {
  claim result.size == trip.children.size
  claim every at, child in trip.children {
    is_true_to(result[at], child, slips_for(trip, child.id))
  }

  claim every child in result { covers_the_activities(child, trip) }

  activities = trip.activity_ids().keys()
  slips_by_child = trip.slips.group_by(slip => slip.child)
  trip.children.map(child => {
    match slips_by_child.get(child.id) {
      some(slips) => resolve_child(child, slips, activities)
      none => resolve_child(child, [], activities)
    }
  })
}

fn resolve_child(child: Child, slips: [Slip], activities: [Text]) -> Permissions {
  claim is_true_to(result, child, slips)
  claim every id: Text { result.activities.has(id) == activities.has(id) }

  var decisions = Map<Text, Decision>()
  for activity in activities {
    decisions[activity] = consent.decide(slips, :activity(activity))
  }

  trip = consent.decide(slips, :trip)
  Permissions {
    child: child.id,
    is_attending: trip.status == :granted and not child.is_absent,
    trip,
    activities: decisions,
    pickup: consent.decide_pickup(slips),
  }
}

pub spec fn slips_for(trip: Trip, child: Str) -> [Slip] {
  trip.slips.filter(slip => slip.child == child)
}

// The permissions say just what this child's slips do.
pub spec fn is_true_to(permissions: Permissions, child: Child, slips: [Slip]) -> Bool {
  permissions.child == child.id
    and permissions.is_attending == (consent.is_permitted(slips, :trip) and not child.is_absent)
    and is_decided_by(permissions.trip, slips, :trip)
    and (every id, decision in permissions.activities {
      is_decided_by(decision, slips, :activity(id))
    })
    and consent.is_pickup_by(permissions.pickup.decision, consent.last_pickups(slips))
    and (permissions.pickup.adult is not none) == (permissions.pickup.decision.status == :granted)
    and (if permissions.pickup.adult is some(name) { consent.may_pick_up(slips, name) })
}

pub spec fn is_granted(child: Permissions, activity: Text) -> Bool {
  child.activities.get(activity) is some(decision) and decision.status == :granted
}

// Every activity of the trip has a decision, and nothing else does.
pub spec fn covers_the_activities(permissions: Permissions, trip: Trip) -> Bool {
  every id: Text { permissions.activities.has(id) == trip.offers(id) }
}

pub spec fn is_decided_by(decision: Decision, slips: [Slip], question: consent.Question) -> Bool {
  (decision.status == :granted) == consent.is_permitted(slips, question)
    and consent.is_answer_by(decision, consent.last_answers(slips, question), question)
}
