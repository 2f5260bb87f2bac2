// Puts everyone on the buses, and into teams if the trip has them.

import ./buses { Seating }
import ./teams { Member, Team }
import ./trip { Bus, Trip }

// Without teams, all but the seating is empty.
pub data Boarding {
  seating: Seating,
  // They have no handovers yet.
  teams: List<Team> = [],
  // Each child who has a team, by their ID.
  members: Map<Text, Member> = Map(),
  // The children whose wish isn't their chaperone.
  unmatched: List<Text> = [],
}

// `fleet` has the buses that are used, and `children` has the IDs of those who attend.
pub fn board(trip: Trip, fleet: [Bus], children: [Text]) -> Boarding {
  claim seats_everyone(result.seating, trip, fleet, children)
  claim teams.are_aboard(result.teams, result.seating)
  claim if not trip.in_teams { result.teams.is_empty() and result.unmatched.is_empty() }
  claim if trip.in_teams and result.seating.is_ready() {
    teams.leave_nobody_out(result.teams, result.seating)
  }

  var seating = buses.seat(fleet, children, trip.volunteers.map(volunteer => volunteer.id))
  if not trip.in_teams { return Boarding { seating } }

  wishes = teams.wishes_of(trip)
  formed = teams.form(edit seating, fleet, wishes)
  members = teams.members_of(formed, wishes)
  unmatched = children.filter(id => wishes.has(id) and members.get(id)?.is_wish != true)
  Boarding { seating, teams: formed, members, unmatched }
}

// The rest states the rules for the claims.

// Each traveler is listed once, no bus is overfull, and only what the fleet lacks is missing.
pub spec fn seats_everyone(seating: Seating, trip: Trip, fleet: [Bus], children: [Text]) -> Bool {
  riders = children.size + max(trip.volunteers.size, buses.total_adults(fleet))
  seating.buses.size == fleet.size
    and (every at, list in seating.buses { buses.fits(list, fleet[at]) })
    and buses.all_children(seating).size == children.size
    and (every id: Text {
      buses.all_children(seating).count_of(id) == children.count_of(id)
    })
    and buses.all_adults(seating) == trip.volunteers.map(volunteer => volunteer.id)
    and buses.adults_short(seating) == max(buses.total_adults(fleet) - trip.volunteers.size, 0)
    and buses.unseated(seating) == max(riders - buses.total_seats(fleet), 0)
}
