// Gives each child who has a seat one chaperone for the day, and moves them to that adult's bus.

import ./buses { BusList, Seating }
import ./dealing { Deal }
import ./trip { Bus, Trip }

pub data Team {
  chaperone: Text,
  bus: Text,
  children: List<Text>,
  // In the order of the stops, and then of the roster.
  handovers: List<Handover>,
}

// A child who isn't in their chaperone's group. `group` is the position of theirs at that stop.
pub data Handover { stop: Text, child: Text, group: Size }

// Returns the volunteer whom each child wishes for, by the child's ID. Some have no wish.
pub fn wishes_of(trip: Trip) -> Map<Text, Text> {
  var positions = Map<Text, Size>(), wishes = Map<Text, Text>()
  for at, volunteer in trip.volunteers { positions[volunteer.id] = at }
  for child in trip.children {
    if child.chaperone != "" {
      wishes[child.id] = child.chaperone
    } else if child.guardians.filter_map(id => positions.get(id)).min() is some(first) {
      wishes[child.id] = trip.volunteers[first].id
    }
  }

  wishes
}

// Returns the teams in the volunteers' order, with no handovers yet. Of the seating, it changes
// only which of the children who have a seat ride which bus. `fleet` has the buses that are used.
pub fn form(edit seating: Seating, fleet: [Bus], wishes: Map<Text, Text>) -> List<Team> {
  require fleet.size == seating.buses.size
  proved require every at, list in seating.buses { buses.fits(list, fleet[at]) }
  claim seating.buses.size == fleet.size
    and every at, list in seating.buses { buses.fits(list, fleet[at]) }
  claim carry_the_same_people(seating, old seating)
  claim are_aboard(result, seating)
  claim if seating.is_ready() { leave_nobody_out(result, seating) }

  children = seating.buses.flat_map(list => list.children)
  hosts = hosts_on(seating.buses)
  free_seats: List<Size> = List.filled_by(fleet.size, at => {
    fleet[at].seats - seating.buses[at].adults.size - seating.buses[at].adults_missing
  })

  picks = pick_hosts(children, hosts, free_seats, wishes)
  riders = dealing.lists_of(children, picks.map(pick => hosts[pick].bus), fleet.size)
  seating.buses = with_riders(seating.buses, riders)

  teams_of(hosts, dealing.lists_of(children, picks, hosts.size), seating.buses)
}

fn with_riders(lists: [BusList], riders: [List<Text>]) -> List<BusList> {
  require riders.size == lists.size
  claim result.size == lists.size
    and every at, list in result { list == BusList { ..lists[at], children: riders[at] } }
  claim result.flat_map(list => list.adults) == lists.flat_map(list => list.adults)
  claim result.sum(list => list.adults_missing) == lists.sum(list => list.adults_missing)
  claim result.flat_map(list => list.children).size == riders.sum(own => own.size)
  claim every id: Text {
    result.flat_map(list => list.children).count_of(id) == riders.sum(own => own.count_of(id))
  }

  var changed = List<BusList>()
  for at, before in lists { changed.push(BusList { ..before, children: riders[at] }) }

  changed
}

// `guests` has each host's children.
fn teams_of(hosts: [Host], guests: [List<Text>], lists: [BusList]) -> List<Team> {
  require guests.size == hosts.size
  proved require are_hosts_on(hosts, lists)
  proved require every at, own in guests {
    every child in own { lists[hosts[at].bus].children.has(child) }
  }

  claim every team in result { rides_together(team, lists) }
  claim every id: Text {
    times_in_team(result, id) <= guests.sum(own => own.count_of(id))
  }

  claim if every list in lists { not list.adults.is_empty() } {
    every id: Text {
      times_in_team(result, id) == guests.sum(own => own.count_of(id))
    }
  }

  var teams = List<Team>()
  for at, own in guests {
    if hosts[at].adult is some(chaperone) and not own.is_empty() {
      bus = lists[hosts[at].bus].bus
      teams.push(Team { chaperone, bus, children: own, handovers: [] })
    }
  }

  teams
}

// Whom a child can ride with: an adult on a bus, or nobody, on a bus that has no adult.
type Host { adult: Text?, bus: Size }

// The adults come first, and they're seated in the volunteers' order.
fn hosts_on(lists: [BusList]) -> List<Host> {
  claim are_hosts_on(result, lists)

  var adults = List<Host>(), unstaffed = List<Host>()
  for bus, list in lists {
    adults.append(list.adults.map(adult => Host { adult, bus }))
    if list.adults.is_empty() { unstaffed.push(Host { adult: none, bus }) }
  }

  adults + unstaffed
}

// Returns the position of each child's host.
fn pick_hosts(
  children: [Text],
  hosts: [Host],
  free_seats: [Size],
  wishes: Map<Text, Text>,
) -> List<Size> {
  claim result.size == children.size and every pick in result { pick < hosts.size }
  claim every bus, seats in free_seats {
    result.count(pick => hosts.get(pick)?.bus == bus) <= seats
  }

  var adults = Map<Text, Size>()
  for at, host in hosts {
    if host.adult is some(id) { adults[id] = at }
  }

  var deal = Deal(children.size, hosts.map(host => host.bus), free_seats)
  for at, child in children {
    if wishes.get(child) is some(wish) and adults.get(wish) is some(host) { deal.offer(at, host) }
  }

  // Sorting the places keeps neighbors on the roster together.
  deal.fill(deal.places_in_smallest(adults.size).sorted())

  var host = adults.size
  for child in deal.waiting() {
    while not deal.has_room(host) { host += 1 }
    deal.offer(child, host)
  }

  deal.finish()
}

// `is_wish` is true if the chaperone is the one whom the child wished for.
pub data Member { chaperone: Text, is_wish: Bool }

// Returns each child who has a team, by their ID.
pub fn members_of(teams: [Team], wishes: Map<Text, Text>) -> Map<Text, Member> {
  var members = Map<Text, Member>()
  for team in teams {
    for child in team.children {
      is_wish = wishes.get(child) == team.chaperone
      members[child] = Member { chaperone: team.chaperone, is_wish }
    }
  }

  members
}

// The rest states the rules for the claims.

pub spec fn times_in_team(teams: [Team], id: Text) -> Int {
  teams.sum(team => team.children.count_of(id))
}

// The chaperone and all of the children are on the team's bus.
pub spec fn rides_together(team: Team, lists: [BusList]) -> Bool {
  any list in lists {
    list.bus == team.bus
      and list.adults.has(team.chaperone)
      and every child in team.children { list.children.has(child) }
  }
}

pub spec fn are_aboard(teams: [Team], seating: Seating) -> Bool {
  (every team in teams { rides_together(team, seating.buses) }) and every id: Text {
    times_in_team(teams, id) <= buses.all_children(seating).count_of(id)
  }
}

pub spec fn leave_nobody_out(teams: [Team], seating: Seating) -> Bool {
  every id: Text {
    times_in_team(teams, id) == buses.all_children(seating).count_of(id)
  }
}

pub spec fn carry_the_same_people(one: Seating, other: Seating) -> Bool {
  buses.all_adults(one) == buses.all_adults(other)
    and buses.adults_short(one) == buses.adults_short(other)
    and buses.unseated(one) == buses.unseated(other)
    and buses.all_children(one).size == buses.all_children(other).size
    and every id: Text {
      buses.all_children(one).count_of(id) == buses.all_children(other).count_of(id)
    }
}

spec fn are_hosts_on(hosts: [Host], lists: [BusList]) -> Bool {
  every host in hosts {
    host.bus < lists.size and match host.adult {
      some(id) => lists[host.bus].adults.has(id)
      none => lists[host.bus].adults.is_empty()
    }
  }
}
