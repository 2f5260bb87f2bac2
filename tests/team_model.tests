// A plain model of the rules for teams in README.md and NOTES.md. It starts from the plan without
// teams, and calls none of the planner.

import /planning/buses { Seating }
import /planning/groups { Group }
import /planning/stops { StopPlan }
import /planning/trip { Child, Stop, Trip }

// A child who has a seat.
pub data Rider { id: Text, wish: Text?, chaperone: Text? = none, bus: Size? = none }

fn Rider.got_wish(self) -> Bool { @wish is not none and @wish == @chaperone }

pub fn wish(trip: Trip, child: Child) -> Text? {
  if child.chaperone != "" { return child.chaperone }
  trip.volunteers.first_where(volunteer => child.guardians.has(volunteer.id))?.id
}

pub fn riders(trip: Trip, usual: Seating) -> List<Rider> {
  var seated = trip.children
    .filter(child => usual.buses.any(list => list.children.has(child.id)))
    .map(child => Rider { id: child.id, wish: wish(trip, child) })

  // Each volunteer is here once for each child or place that they have.
  var taken = List<Text>()
  for edit rider in seated {
    if rider.wish is some(adult) and has_free_seat(trip, usual, taken, adult) {
      taken.push(adult)
      rider.chaperone = adult
    }
  }

  granted = taken.size
  for _ in granted..seated.size {
    open = trip.volunteers.map(each => each.id).filter(id => has_free_seat(trip, usual, taken, id))
    taken.extend(open.sorted_by(id => taken.count(each => each == id)).first_items(1))
  }

  for volunteer in trip.volunteers {
    for place in taken[granted..].filter(id => id == volunteer.id) {
      edit rider = seated.first_where(each => each.chaperone is none) else panic("a child is left")
      rider.chaperone = place
    }
  }

  var unstaffed = List<Size>()
  for bus, list in usual.buses {
    if list.adults.is_empty() { unstaffed.grow_by(child_seats(trip, usual, bus), bus) }
  }

  for edit rider in seated {
    rider.bus = if rider.chaperone is some(id) { bus_of(usual, id) } else { unstaffed.remove(0) }
  }

  seated
}

fn bus_of(usual: Seating, adult: Text) -> Size? {
  usual.buses.find_where(list => list.adults.has(adult))
}

fn child_seats(trip: Trip, usual: Seating, bus: Size) -> Size {
  trip.buses[bus].seats - max(trip.buses[bus].adults, usual.buses[bus].adults.size)
}

fn has_free_seat(trip: Trip, usual: Seating, taken: [Text], adult: Text) -> Bool {
  bus = bus_of(usual, adult) else return false
  taken.count(id => bus_of(usual, id) == bus) < child_seats(trip, usual, bus)
}

// The wishes that are kept, the children who are at their chaperone's activity, and the spare
// adults. More is better, from the left.
pub type Score = (Int, Int, Int)

fn plus(a: Score, b: Score) -> Score { (a.0 + b.0, a.1 + b.1, a.2 + b.2) }

// What it's worth for this adult to be with these groups.
fn worth(seated: [Rider], adult: Text, groups: [Group]) -> Score {
  here = groups.flat_map(group => group.children)
  own = seated.filter(rider => rider.chaperone == adult and here.has(rider.id))
  (own.count(rider => rider.got_wish()), own.size, 0)
}

pub fn score(seated: [Rider], lists: StopPlan) -> Score {
  var total: Score = (0, 0, lists.spare_adults.size)
  for _, groups in lists.groups.group_by(group => group.activity) {
    for adult in groups.flat_map(group => group.adults) {
      total = plus(total, worth(seated, adult, groups))
    }
  }

  total
}

// Tries each volunteer everywhere in turn, and keeps the best score for each list of how many
// adults the activities still need.
pub fn best_score(trip: Trip, seated: [Rider], usual: StopPlan) -> Score {
  activities = usual.groups.group_by(group => group.activity).values()
  var best = Map<List<Int>, Score>()
  best[activities.map(groups => groups.sum(group => group.adults.size))] = (0, 0, 0)
  for volunteer in trip.volunteers {
    var ways = List<(List<Int>, Score)>()
    for needs, so_far in best {
      ways.push((needs, plus(so_far, (0, 0, 1))))
      for at, groups in activities {
        if volunteer.declines.any(id => groups[0].activity == id) { continue }
        var left = copy needs
        left[at] = max(left[at] - 1, 0)
        ways.push((left, plus(so_far, worth(seated, volunteer.id, groups))))
      }
    }

    best.clear()
    for (needs, total) in ways.sorted_by(way => way.1) { best[needs] = total }
  }

  best[List.filled(activities.size, 0)]
}

// The groups at a stop. It takes only each adult's activity from `lists`, since ties are free.
pub fn groups_at(
  trip: Trip,
  stop: Stop,
  seated: [Rider],
  usual: StopPlan,
  lists: StopPlan,
) -> List<Group> {
  var all = List<Group>()
  for activity, before in usual.groups.group_by(group => group.activity) {
    rule =
      stop.activities.first_where(each => each.id == activity)?.supervision else trip.sitting_out
    adults = trip.volunteers.filter(volunteer => {
      lists.groups.any(group => group.activity == activity and group.adults.has(volunteer.id))
        and volunteer.declines.all(id => activity != id)
    })

    empty = Group {
      activity,
      children: [],
      adults: [],
      adults_missing: rule.adults,
      is_ready: false,
    }

    var groups = List.filled(max(before.size, adults.size / rule.adults), empty)
    for adult in adults {
      at = groups.find_where(each => not each.is_ready) else (groups.size - 1)
      groups[at].adults.push(adult.id)
      groups[at].adults_missing = max(groups[at].adults_missing - 1, 0)
      groups[at].is_ready = groups[at].adults_missing == 0
    }

    children = before.flat_map(group => group.children)
    for rider in seated
        .filter(each => children.has(each.id))
        .sorted_by(each => not each.got_wish()) {
      edit own =
        groups.first_where(each => each.adults.any(id => rider.chaperone == id)) else continue
      if own.children.size < rule.max_children { own.children.push(rider.id) }
    }

    for child in children {
      if groups.any(group => group.children.has(child)) { continue }
      smallest = groups.find_min_by(group => group.children.size) else panic("there's a group")
      groups[smallest].children.push(child)
    }

    all += groups.map(group => Group {
      ..group,
      children: children.filter(id => group.children.has(id)),
    })
  }

  all
}
