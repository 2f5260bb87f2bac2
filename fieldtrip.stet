// Turns permission slips into activity groups, chaperone assignments and bus lists.

import json { Json }

import ./planning/problems { Problem }
import ./planning/roster { Permissions }
import ./planning/trip { Trip }

pub data Plan {
  // Every child on the roster, in its order.
  children: List<Permissions>,
}

pub data InvalidTrip { problems: List<Problem> }

// Plans a trip from all that's known so far. It fails only if the records have mistakes.
pub fn plan(trip: Trip) -> Plan fails InvalidTrip {
  claim fails == not problems.find(trip).is_empty()
  claim if succeeds {
    every slip in trip.slips { problems.is_from_guardian(trip, slip) }
  }

  claim if succeeds {
    result.children.size == trip.children.size and every at, child in trip.children {
      roster.is_true_to(result.children[at], child, roster.slips_for(trip, child.id))
    }
  }

  found = problems.find(trip)
  if not found.is_empty() { fail InvalidTrip { problems: found } }

  Plan { children: roster.resolve(trip) }
}

pub type Response = plan(Plan) | invalid(InvalidTrip)

pub Response is Json { tag = :member("outcome") }

// Does what `plan` does, for a caller in another language. It takes a Trip as JSON, and returns a
// Response as JSON.
export fn plan_json(request: [u8]) -> Text { json.encode(respond(request)) }

fn respond(request: [u8]) -> Response {
  // Reading is strict, since a misspelled field could be hiding a no.
  trip = json.decode_strict<Trip>(request) catch error {
    problem = Problem { kind: :malformed, path: error.path, detail: "{error.reason}" }
    return :invalid(InvalidTrip { problems: [problem] })
  }

  :plan(plan(trip) catch invalid { return :invalid(invalid) })
}
