// Turns permission slips into activity groups, chaperone assignments and bus lists.

import json { Json }

import ./planning/problems { Problem }
import ./planning/roster { Permissions }
import ./planning/rules
import ./planning/stops { StopPlan }
import ./planning/trip { Trip }

pub data Plan {
  // Every child on the roster, in its order.
  children: List<Permissions>,
  stops: List<StopPlan>,
}

pub data InvalidTrip { problems: List<Problem> }

// Plans a trip from all that's known so far. It fails only if the records have mistakes.
pub fn plan(trip: Trip) -> Plan fails InvalidTrip {
  claim fails == not problems.find(trip).is_empty()
  claim if succeeds {
    every slip in trip.slips { problems.is_from_guardian(trip, slip) }
  }

  claim if succeeds { rules.follows_slips(trip, result.children) }
  claim if succeeds { result.stops.size == trip.stops.size }
  claim if succeeds {
    every at, lists in result.stops { rules.hold_at_stop(trip, trip.stops[at], lists) }
  }

  found = problems.find(trip)
  if not found.is_empty() { fail InvalidTrip { problems: found } }

  children = roster.resolve(trip)
  attending = children.filter(child => child.is_attending)
  var stop_plans = List<StopPlan>()
  for at, stop in trip.stops {
    invariant stop_plans.size == at
    invariant every done, each in stop_plans { rules.hold_at_stop(trip, trip.stops[done], each) }

    lists = stops.plan(trip, stop, attending)
    proof rules.sound_stop_keeps_them(trip, children, stop, lists)
    stop_plans.push(lists)
  }

  Plan { children, stops: stop_plans }
}

pub type Response = plan(Plan) | invalid(InvalidTrip)

pub Response is Json { tag = :member("outcome") }

// Does what `plan` does, for a caller in another language. It takes a Trip as JSON, and returns a
// Response as JSON.
export fn plan_json(request: [u8]) -> Text { json.encode(respond(request)) }

fn respond(request: [u8]) -> Response {
  // Reading is strict, since a misspelled field could be hiding a no.
  trip = json.decode_strict<Trip>(request) catch error {
    problem = Problem { kind: :malformed, path: error.path, detail: "{error.reason}" }
    return :invalid(InvalidTrip { problems: [problem] })
  }

  :plan(plan(trip) catch invalid { return :invalid(invalid) })
}
