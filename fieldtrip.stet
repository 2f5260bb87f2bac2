// Turns permission slips into activity groups, chaperone assignments and bus lists.

import ./planning/problems { Problem }
import ./planning/roster { Permissions }
import ./planning/trip { Trip }

pub data Plan {
  // Every child on the roster, in its order.
  children: List<Permissions>,
}

pub data InvalidTrip { problems: List<Problem> }

// Plans a trip from all that's known so far. It fails only if the records have mistakes.
pub fn plan(trip: Trip) -> Plan fails InvalidTrip {
  claim fails == not problems.find(trip).is_empty()
  claim if succeeds {
    every slip in trip.slips { problems.is_from_guardian(trip, slip) }
  }

  claim if succeeds {
    result.children.size == trip.children.size and every at, child in trip.children {
      roster.is_true_to(result.children[at], child, roster.slips_for(trip, child.id))
    }
  }

  found = problems.find(trip)
  if not found.is_empty() { fail InvalidTrip { problems: found } }

  Plan { children: roster.resolve(trip) }
}
