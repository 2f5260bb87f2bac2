// Gives each child who has a seat one chaperone for the day, and moves them to that adult's bus.

import ./buses { BusList, Seating }
import ./dealing { Deal }
import ./trip { Bus, Trip }

pub data Team {
  chaperone: Text,
  bus: Text,
  children: List<Text>,
  // In the order of the stops, and then of the roster.
  handovers: List<Handover>,
}

// A child who isn't in their chaperone's group. `group` is the position of theirs at that stop.
pub data Handover { stop: Text, child: Text, group: Size }

// Returns the volunteer whom each child wishes for, by the child's ID. Some have no wish.
pub fn wishes_of(trip: Trip) -> Map<Text, Text> {
  var positions = Map<Text, Size>(), wishes = Map<Text, Text>()
  for at, volunteer in trip.volunteers { positions[volunteer.id] = at }
  for child in trip.children {
    if child.chaperone != "" {
      wishes[child.id] = child.chaperone
    } else if child.guardians.filter_map(id => positions.get(id)).min() is some(first) {
      wishes[child.id] = trip.volunteers[first].id
    }
  }

  wishes
}

// Returns the teams in the volunteers' order, with no handovers yet. Of the seating, it changes
// only which of the children who have a seat ride which bus. `fleet` has the buses that are used.
pub fn form(edit seating: Seating, fleet: [Bus], wishes: Map<Text, Text>) -> List<Team> {
  require fleet.size == seating.buses.size

  children = seating.buses.flat_map(list => list.children)
  hosts = hosts_on(seating.buses)
  free_seats: List<Size> = List.filled_by(fleet.size, at => {
    fleet[at].seats - seating.buses[at].adults.size - seating.buses[at].adults_missing
  })

  picks = pick_hosts(children, hosts, free_seats, wishes)
  riders = dealing.lists_of(children, picks.map(pick => hosts[pick].bus), fleet.size)
  seating.buses =
    List.filled_by(fleet.size, at => BusList { ..seating.buses[at], children: riders[at] })

  var teams = List<Team>()
  for at, own in dealing.lists_of(children, picks, hosts.size) {
    if hosts[at].adult is some(chaperone) and not own.is_empty() {
      bus = seating.buses[hosts[at].bus].bus
      teams.push(Team { chaperone, bus, children: own, handovers: [] })
    }
  }

  teams
}

// Whom a child can ride with: an adult on a bus, or nobody, on a bus that has no adult.
type Host { adult: Text?, bus: Size }

// The adults come first, and they're seated in the volunteers' order.
fn hosts_on(lists: [BusList]) -> List<Host> {
  var adults = List<Host>(), unstaffed = List<Host>()
  for bus, list in lists {
    adults.append(list.adults.map(adult => Host { adult, bus }))
    if list.adults.is_empty() { unstaffed.push(Host { adult: none, bus }) }
  }

  adults + unstaffed
}

// Returns the position of each child's host.
fn pick_hosts(
  children: [Text],
  hosts: [Host],
  free_seats: [Size],
  wishes: Map<Text, Text>,
) -> List<Size> {
  var adults = Map<Text, Size>()
  for at, host in hosts {
    if host.adult is some(id) { adults[id] = at }
  }

  var deal = Deal(children.size, hosts.map(host => host.bus), free_seats)
  for at, child in children {
    if wishes.get(child) is some(wish) and adults.get(wish) is some(host) { deal.offer(at, host) }
  }

  // Sorting the places keeps neighbors on the roster together.
  deal.fill(deal.places_in_smallest(adults.size).sorted())

  var host = adults.size
  for child in deal.waiting() {
    while not deal.has_room(host) { host += 1 }
    deal.offer(child, host)
  }

  deal.finish()
}

// `is_wish` is true if the chaperone is the one whom the child wished for.
pub data Member { chaperone: Text, is_wish: Bool }

// Returns each child who has a team, by their ID.
pub fn members_of(teams: [Team], wishes: Map<Text, Text>) -> Map<Text, Member> {
  var members = Map<Text, Member>()
  for team in teams {
    for child in team.children {
      is_wish = wishes.get(child) == team.chaperone
      members[child] = Member { chaperone: team.chaperone, is_wish }
    }
  }

  members
}
