// Decides what each child and adult does at one stop.
//
// A place is a position in the stop's list of activities, or one past the last for sitting out.

part proofs/stops

import ./consent { Status }
import ./groups { Group }
import ./matching
import ./posting { Choice }
import ./roster { Permissions }
import ./teams { Member }
import ./trip { Activity, Stop, Supervision, Trip, Volunteer }

pub data StopPlan {
  stop: Text,
  // In the order of the stop's activities, with the children who sit out last.
  groups: List<Group>,
  // The children who aren't in the stop's main activity.
  alternatives: List<Alternative>,
  // The volunteers who aren't in any group here.
  spare_adults: List<Text>,
}

// `activity` is what the child does instead, or none if they sit out.
pub data Alternative { child: Text, reason: Reason, activity: Text? }

// Why a child isn't in the main activity. If they have permission, there was no room.
pub type Reason = no_room | refused | unanswered | unsigned | conflicting

pub fn StopPlan.is_ready(self) -> Bool { @groups.all(group => group.is_ready) }

// Everyone's place at a stop, before any teams or groups are formed. That's enough to know how many
// adults are missing, which decides the buses, and so the teams.
pub type Draft {
  placed: List<Placement>,
  posted: List<Placement>,
  // How many adults each place lacks.
  pub readonly shortages: List<Size>,
}

// `children` are the ones who attend.
pub fn draft(trip: Trip, stop: Stop, children: [Permissions]) -> Draft {
  claim is_draft_for(result, trip, stop, children)

  placed = place_children(stop, children)
  posted = post_adults(trip, stop, placed)
  Draft { placed, posted, shortages: shortages(trip, stop, placed, posted) }
}

fn shortages(trip: Trip, stop: Stop, placed: [Placement], posted: [Placement]) -> List<Size> {
  claim are_shortages(result, trip, stop, placed, posted)

  List.filled_by(stop.activities.size + 1, place => {
    headcount = placed.count(child => child.place == place)
    needed = groups.adults_needed(headcount, supervision_at(trip, stop, place))
    max(needed - posted.count(adult => adult.place == place), 0)
  })
}

// Forms the groups, from the draft for the same children. `members` has those who are in a team.
pub fn plan(
  trip: Trip,
  stop: Stop,
  children: [Permissions],
  drafted: Draft,
  members: Map<Text, Member> = Map(),
) -> StopPlan {
  proved require stop.activities.all_distinct(activity => activity.id)
  proved require is_draft_for(drafted, trip, stop, children)
  claim is_sound(result, trip, stop, children)
  claim keeps_to_capacity(result, stop)
  claim wastes_no_place(result, stop, children)
  claim keeps_promises(result, stop, children) and gives_no_room_fairly(result, stop)
  claim wastes_no_adult(result, trip)
  claim alternatives_match_groups(result, stop)
  claim groups.adults_short(result.groups) == drafted.shortages.sum()

  placed = drafted.placed
  posted = if trip.in_teams { follow_teams(trip, stop, drafted, members) } else { drafted.posted }
  prove are_willing(posted, trip, stop) and spares_avoid(drafted.shortages, trip, stop, posted)
  prove are_shortages(drafted.shortages, trip, stop, placed, posted)

  var formed = List<Group>()
  for place in 0..stop.activities.size + 1 {
    invariant groups.adults_short(formed) == drafted.shortages[..place].sum()
    invariant every group in formed { is_supervised(group, trip, stop) }
    invariant every group in formed { is_as_placed(group, stop, placed) }
    invariant every each in placed { each.place >= place or is_grouped(each, formed, stop) }
    invariant every id: Text {
      groups.times_as_child(formed, id)
        == placed.count(each => each.id == id and each.place < place)
    }

    invariant every id: Text {
      groups.times_as_adult(formed, id)
        == posted.count(each => each.id == id and each.place < place)
    }

    invariant every group in formed { group.is_ready or spares_decline(group, trip, stop, posted) }

    invariant every at, offered in stop.activities {
      groups.headcount(formed, offered.id) == if at < place { count_at(placed, at) } else { 0 }
    }

    activity = stop.activities.get(place)?.id
    supervision = supervision_at(trip, stop, place)
    here = ids_at(placed, place)
    adults = ids_at(posted, place)
    formed.append(
      if trip.in_teams {
        groups.split_by_team(activity, supervision, here, adults, members)
      } else {
        groups.split(activity, supervision, here, adults)
      }
    )
  }

  proof groups_waste_no_place(formed, stop, children, placed)
  proof groups_keep_promises(formed, stop, children, placed)
  StopPlan {
    stop: stop.id,
    groups: formed,
    alternatives: alternatives(stop, children, placed),
    spare_adults: ids_at(posted, spare_place(stop)),
  }
}

fn alternatives(stop: Stop, children: [Permissions], placed: [Placement]) -> List<Alternative> {
  require placed.size == children.size
  claim if every at, each in placed { each.id == children[at].child } {
    are_as_placed(result, stop, placed)
  }

  claim every other in result {
    if other.reason == :no_room {
      any at, child in children {
        child.child == other.child and placed[at].place > 0 and may_do_main(child, stop)
      }
    }
  }

  main = stop.activities.first() else return []
  var found = List<Alternative>()
  for at, child in children {
    if placed[at].place == 0 { continue }
    found.push(Alternative {
      child: child.child,
      reason: reason_for(child.decision(main.id).status),
      activity: stop.activities.get(placed[at].place)?.id,
    })
  }

  found
}

table reason_for(status: Status) -> Reason {
  :granted     => :no_room
  :refused     => :refused
  :unanswered  => :unanswered
  :unsigned    => :unsigned
  :conflicting => :conflicting
}

type Placement { id: Text, place: Size }

fn ids_at(placements: [Placement], place: Size) -> List<Text> {
  claim every id: Text {
    result.count_of(id) == placements.count(each => each.id == id and each.place == place)
  }

  claim result.size == count_at(placements, place)
  claim every id in result {
    any each in placements { each.id == id and each.place == place }
  }

  placements.filter(each => each.place == place).map(each => each.id)
}

// Where the adults go who have no group. No child is ever there.
fn spare_place(stop: Stop) -> Size { stop.activities.size + 1 }

fn supervision_at(trip: Trip, stop: Stop, place: Size) -> Supervision {
  stop.activities.get(place)?.supervision else trip.sitting_out
}

fn place_children(stop: Stop, children: [Permissions]) -> List<Placement> {
  claim are_permitted(result, stop, children) and are_within_capacity(result, stop)
  claim passes_over_only_full(result, stop, children)
    and puts_promised_first(result, stop, children)

  choices = children.map(child => {
    first_places(stop.activities.size)
      .filter(place => child.decision(stop.activities[place].id).status == :granted)
  })

  room: List<Size> = stop.activities.map(activity => activity.capacity else children.size)
  promised = Set.of(stop.promised)
  is_promised = children.map(child => promised.has(child.child))
  places = matching.assign_promised_first(choices, room, is_promised)
  placed = List.filled_by(children.size, at => {
    Placement { id: children[at].child, place: places[at] else stop.activities.size }
  })

  prove every place in 0..stop.activities.size {
    count_at(placed, place) == matching.headcount(places, place)
  }

  // An activity with no limit has room for everyone, so it isn't full while this child is
  // elsewhere.
  prove every at, each in placed {
    every place in 0..each.place {
      if is_granted(children[at], stop.activities[place].id) {
        choices[at].has(place) and count_at(placed, place) < placed.size
      }
    }
  }

  placed
}

fn post_adults(trip: Trip, stop: Stop, children: [Placement]) -> List<Placement> {
  claim are_willing(result, trip, stop)
  claim is_staffed_well(result, trip, stop, children)

  place_count = stop.activities.size + 1
  choices = trip.volunteers.map(volunteer => {
    first_places(place_count).filter(place => is_willing(volunteer, stop, place))
  })

  room: List<Size> = List.filled_by(place_count, place => {
    headcount = children.count(child => child.place == place)
    min(groups.adults_needed(headcount, supervision_at(trip, stop, place)), trip.volunteers.size)
  })

  places = matching.assign(choices, room)
  posted = List.filled_by(trip.volunteers.size, at => {
    Placement { id: trip.volunteers[at].id, place: places[at] else spare_place(stop) }
  })

  prove every place in 0..place_count {
    count_at(posted, place) == matching.headcount(places, place)
  }

  // A place that needs more than all the volunteers isn't full while one of them is spare.
  prove every at, each in posted {
    every place in 0..place_count {
      if each.place == spare_place(stop) and is_willing(trip.volunteers[at], stop, place) {
        choices[at].has(place) and count_at(posted, place) < posted.size
      }
    }
  }

  posted
}

// Posts the adults again, to be with their teams. Each place keeps at least as many as it had.
fn follow_teams(
  trip: Trip,
  stop: Stop,
  drafted: Draft,
  members: Map<Text, Member>,
) -> List<Placement> {
  claim are_willing(result, trip, stop)
  claim are_shortages(drafted.shortages, trip, stop, drafted.placed, result)
  claim spares_avoid(drafted.shortages, trip, stop, result)

  all_places = first_places(stop.activities.size + 1)
  least: List<Size> = all_places.map(place => drafted.posted.count(adult => adult.place == place))
  places = posting.assign(team_choices(trip, stop, drafted.placed, members), least)
  posted = List.filled_by(trip.volunteers.size, at => {
    Placement { id: trip.volunteers[at].id, place: places[at] else spare_place(stop) }
  })

  // The draft posts as many adults as can be, so a place that's short can't have gained one, and no
  // spare adult can be willing to go there. Nothing is proved of either flow, so that's checked.
  short_places = all_places.filter(place => drafted.shortages[place] > 0)
  is_anyone_wasted = any at, volunteer in trip.volunteers {
    places[at] is none and short_places.any(place => is_willing(volunteer, stop, place))
  }

  if is_anyone_wasted or shortages(trip, stop, drafted.placed, posted) != drafted.shortages {
    panic("the teams changed a shortage, or wasted an adult")
  }

  posted
}

// Returns the places that each volunteer would go to, and who from their team is at each.
fn team_choices(
  trip: Trip,
  stop: Stop,
  placed: [Placement],
  members: Map<Text, Member>,
) -> List<List<Choice>> {
  claim result.size == trip.volunteers.size and every at, own in result {
    every choice in own {
      choice.place <= stop.activities.size and is_willing(trip.volunteers[at], stop, choice.place)
    }
  }

  var children = Map<(Text, Size), Int>(), wishes = Map<(Text, Size), Int>()
  for child in placed {
    member = members.get(child.id) else continue
    children.increment((member.chaperone, child.place))
    if member.is_wish { wishes.increment((member.chaperone, child.place)) }
  }

  trip.volunteers.map(volunteer => {
    willing =
      first_places(stop.activities.size + 1).filter(place => is_willing(volunteer, stop, place))
    willing.map(place => {
      key: (Text, Size) = (volunteer.id, place)
      Choice { place, children: children.get(key) else 0, wishes: wishes.get(key) else 0 }
    })
  })
}

fn is_willing(volunteer: Volunteer, stop: Stop, place: Size) -> Bool {
  activity = stop.activities.get(place) else return true
  not volunteer.declines.has(activity.id)
}

fn first_places(count: Size) -> List<Size> { List.filled_by(count, place => place) }

// The rest states the rules for the claims.

pub spec fn is_draft_for(drafted: Draft, trip: Trip, stop: Stop, children: [Permissions]) -> Bool {
  are_permitted(drafted.placed, stop, children)
    and are_within_capacity(drafted.placed, stop)
    and passes_over_only_full(drafted.placed, stop, children)
    and puts_promised_first(drafted.placed, stop, children)
    and are_willing(drafted.posted, trip, stop)
    and is_staffed_well(drafted.posted, trip, stop, drafted.placed)
    and are_shortages(drafted.shortages, trip, stop, drafted.placed, drafted.posted)
}

pub spec fn is_sound(result: StopPlan, trip: Trip, stop: Stop, children: [Permissions]) -> Bool {
  result.stop == stop.id
    and (every group in result.groups { has_permission(group, children) })
    and (every group in result.groups { is_supervised(group, trip, stop) })
    and (every id: Text {
      groups.times_as_child(result.groups, id) == children.count(child => child.child == id)
    })
    and (every id: Text {
      groups.times_as_adult(result.groups, id) <= trip.volunteers.count(adult => adult.id == id)
    })
}

// No activity has more children than it takes. So one that's called off has none.
pub spec fn keeps_to_capacity(lists: StopPlan, stop: Stop) -> Bool {
  every activity in stop.activities {
    if activity.capacity is some(capacity) {
      groups.headcount(lists.groups, activity.id) <= capacity
    }
  }
}

// A child sits out, or has a later activity, only if each earlier one that they may do is full.
pub spec fn wastes_no_place(lists: StopPlan, stop: Stop, children: [Permissions]) -> Bool {
  every group in lists.groups {
    every id in group.children {
      any child in children {
        child.child == id and misses_only_full(child, group, lists.groups, stop)
      }
    }
  }
}

pub spec fn misses_only_full(child: Permissions, own: Group, all: [Group], stop: Stop) -> Bool {
  every at, activity in stop.activities {
    if is_granted(child, activity.id) and comes_after(own, stop, at) { is_full(activity, all) }
  }
}

// The group has neither the activity at this position, nor an earlier one.
pub spec fn comes_after(group: Group, stop: Stop, position: Int) -> Bool {
  every at, activity in stop.activities { at > position or group.activity != activity.id }
}

pub spec fn is_full(activity: Activity, all: [Group]) -> Bool {
  activity.capacity is some(capacity) and groups.headcount(all, activity.id) == capacity
}

// Each promised child who may do the main activity is in it, unless it has only promised children.
pub spec fn keeps_promises(lists: StopPlan, stop: Stop, children: [Permissions]) -> Bool {
  has_only_promised(lists.groups, stop) or every child in children {
    if stop.promised.has(child.child) and may_do_main(child, stop) {
      is_in_main(child.child, lists.groups, stop)
    }
  }
}

// Nor is a promised child told that there's no room, unless it has only promised children.
pub spec fn gives_no_room_fairly(lists: StopPlan, stop: Stop) -> Bool {
  has_only_promised(lists.groups, stop) or every other in lists.alternatives {
    if stop.promised.has(other.child) { other.reason != :no_room }
  }
}

pub spec fn has_only_promised(all: [Group], stop: Stop) -> Bool {
  every group in all {
    if has_main(group, stop) {
      every id in group.children { stop.promised.has(id) }
    }
  }
}

pub spec fn is_in_main(id: Text, all: [Group], stop: Stop) -> Bool {
  any group in all { has_main(group, stop) and group.children.has(id) }
}

pub spec fn has_main(group: Group, stop: Stop) -> Bool {
  stop.activities.first() is some(main) and group.activity == main.id
}

pub spec fn may_do_main(child: Permissions, stop: Stop) -> Bool {
  stop.activities.first() is some(main) and is_granted(child, main.id)
}

// Each volunteer is in one group or is spare, and one who's spare declined the activity of every
// group that's short.
pub spec fn wastes_no_adult(lists: StopPlan, trip: Trip) -> Bool {
  (every id: Text {
    groups.times_as_adult(lists.groups, id) + lists.spare_adults.count_of(id)
      == trip.volunteers.count(adult => adult.id == id)
  })
    and every group in lists.groups {
      group.is_ready or every id in lists.spare_adults {
        any volunteer in trip.volunteers { volunteer.id == id and has_declined(volunteer, group) }
      }
    }
}

// The alternatives are the children whose group doesn't have the main activity, each with the
// activity that it does have. A stop with no activities has none.
pub spec fn alternatives_match_groups(lists: StopPlan, stop: Stop) -> Bool {
  (every other in lists.alternatives {
    any group in lists.groups {
      misses_main(group, stop)
        and group.activity == other.activity
        and group.children.has(other.child)
    }
  })
    and every group in lists.groups {
      if misses_main(group, stop) {
        every id in group.children {
          any other in lists.alternatives { other.child == id }
        }
      }
    }
}

pub spec fn misses_main(group: Group, stop: Stop) -> Bool {
  stop.activities.first() is some(main) and group.activity != main.id
}

pub spec fn has_declined(volunteer: Volunteer, group: Group) -> Bool {
  group.activity is some(id) and volunteer.declines.has(id)
}

pub spec fn is_granted(child: Permissions, activity: Text) -> Bool {
  child.activities.get(activity) is some(decision) and decision.status == :granted
}

pub spec fn has_permission(group: Group, children: [Permissions]) -> Bool {
  if group.activity is some(activity) {
    every id in group.children {
      any child in children { child.child == id and is_granted(child, activity) }
    }
  }
}

// The group is held to the rule of its own activity, and its adults are willing volunteers.
pub spec fn is_supervised(group: Group, trip: Trip, stop: Stop) -> Bool {
  match group.activity {
    none => groups.follows(group, trip.sitting_out)
    some(id) => (any activity in stop.activities {
      activity.id == id and groups.follows(group, activity.supervision)
    })
      and every adult in group.adults {
        any volunteer in trip.volunteers {
          volunteer.id == adult and not volunteer.declines.has(id)
        }
      }
  }
}
