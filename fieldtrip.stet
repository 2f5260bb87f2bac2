// Turns permission slips into activity groups, chaperone assignments and bus lists.

import ./planning/problems { Problem }
import ./planning/trip { Trip }

// Returns the mistakes that keep a trip from being planned.
pub fn find_problems(trip: Trip) -> List<Problem> { problems.find(trip) }
