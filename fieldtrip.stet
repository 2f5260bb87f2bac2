// Turns permission slips into activity groups, chaperone assignments and bus lists.

import json { Json }

import ./planning/boarding
import ./planning/buses { Seating }
import ./planning/families
import ./planning/handovers
import ./planning/missing { Missing }
import ./planning/problems { Problem }
import ./planning/roster { Permissions }
import ./planning/rules
import ./planning/stops { StopPlan }
import ./planning/teams { Team }
import ./planning/trip { Trip }

pub data Plan {
  // True if nothing is missing.
  is_ready: Bool,
  missing: Missing,
  // Every child on the roster, in its order.
  children: List<Permissions>,
  stops: List<StopPlan>,
  seating: Seating,
  // In the volunteers' order. This and `unmatched` are empty unless the trip is in teams.
  teams: List<Team>,
  // The attending children whose wish isn't their chaperone.
  unmatched: List<Text>,
}

pub data InvalidTrip { problems: List<Problem> }

// Plans a trip from all that's known so far. It fails only if the records have mistakes.
pub fn plan(trip: Trip) -> Plan fails InvalidTrip {
  claim succeeds == problems.has_no_mistakes(trip)
  claim if succeeds { rules.follows_slips(trip, result.children) }
  claim if succeeds { result.stops.size == trip.stops.size }
  claim if succeeds {
    every at, lists in result.stops { rules.hold_at_stop(trip, trip.stops[at], lists) }
  }

  claim if succeeds { rules.hold_on_buses(trip, result.seating) }
  claim if succeeds {
    rules.list_each_shortage(trip, result.stops, result.seating, result.missing)
  }

  claim if succeeds {
    families.are_the_calls(result.missing.families, trip, result.children, result.stops)
  }

  claim if succeeds { result.is_ready == result.missing.is_nothing() }
  claim if succeeds {
    result.is_ready
      == (result.missing.families.is_empty() and rules.lack_nobody(result.stops, result.seating))
  }

  claim if succeeds and not trip.in_teams {
    result.teams.is_empty() and result.unmatched.is_empty()
  }

  claim if succeeds { teams.are_aboard(result.teams, result.seating) }
  claim if succeeds and trip.in_teams and result.is_ready {
    teams.leave_nobody_out(result.teams, result.seating)
  }

  claim if succeeds {
    every team in result.teams {
      every lists in result.stops {
        handovers.account_for(team.handovers, team.chaperone, team.children, lists)
      }
    }
  }

  found = problems.find(trip)
  if not found.is_empty() { fail InvalidTrip { problems: found } }

  children = roster.resolve(trip)
  attending = children.filter(child => child.is_attending)

  // The adults that the stops lack decide the buses, which decide the teams, and so the groups.
  drafts = trip.stops.map(stop => stops.draft(trip, stop, attending))
  for_groups = missing.adults_for_groups(drafts)
  fleet = buses.choose(trip.buses, attending.size, trip.volunteers.size, for_groups)
  aboard = boarding.board(trip, fleet.buses, attending.map(child => child.child))
  stop_plans = stops.plan_each(trip, attending, drafts, aboard.members)

  to_contact = families.to_contact(trip, children, stop_plans)
  is_ready =
    to_contact.is_empty() and stop_plans.all(each => each.is_ready()) and aboard.seating.is_ready()
  lacking = missing.gather(to_contact, stop_plans, aboard.seating.buses, fleet)

  // These carry what each step claims over to the rules for the whole trip.
  proof {
    rules.sound_seating_keeps_them(trip, children, aboard.seating)
    rules.sound_stops_keep_them(trip, children, stop_plans)
    rules.drafts_tell_the_shortage(drafts, stop_plans, for_groups)
    rules.no_shortage_is_lacking_nobody(trip, stop_plans, aboard.seating, lacking)
  }

  Plan {
    is_ready,
    missing: lacking,
    children,
    stops: stop_plans,
    seating: aboard.seating,
    teams: handovers.fill_in(aboard.teams, stop_plans),
    unmatched: aboard.unmatched,
  }
}

pub type Response = plan(Plan) | invalid(InvalidTrip)

pub Response is Json { tag = :member("outcome") }

// Does what `plan` does, for a caller in another language. It takes a Trip as JSON, and returns a
// Response as JSON.
export fn plan_json(request: [u8]) -> Text uses nothing { json.encode(respond(request)) }

fn respond(request: [u8]) -> Response {
  // Reading is strict, since a misspelled field could be hiding a no.
  trip = json.decode_strict<Trip>(request) catch error {
    problem = Problem { kind: :malformed, path: error.path, detail: "{error.reason}" }
    return :invalid(InvalidTrip { problems: [problem] })
  }

  :plan(plan(trip) catch invalid { return :invalid(invalid) })
}
