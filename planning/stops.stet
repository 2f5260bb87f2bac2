// Decides what each child and adult does at one stop.
//
// A place is a position in the stop's list of activities, or one past the last for sitting out.

part proofs/stops

import ./consent { Status }
import ./groups { Group }
import ./matching
import ./posting { Choice }
import ./roster { Permissions, is_granted }
import ./stop_rules
import ./teams { Member }
import ./trip { Stop, Supervision, Trip, Volunteer }

pub data StopPlan {
  stop: Text,
  // In the order of the stop's activities, with the children who sit out last.
  groups: List<Group>,
  // The children who aren't in the stop's main activity.
  alternatives: List<Alternative>,
  // The volunteers who aren't in any group here.
  spare_adults: List<Text>,
}

// `activity` is what the child does instead, or none if they sit out.
pub data Alternative { child: Text, reason: Reason, activity: Text? }

// Why a child isn't in the main activity. If they have permission, there was no room.
pub type Reason = no_room | refused | unanswered | unsigned | conflicting

pub fn StopPlan.is_ready(self) -> Bool { @groups.all(group => group.is_ready) }

// Everyone's place at a stop, before any teams or groups are formed. That's enough to know how many
// adults are missing, which decides the buses, and so the teams.
pub type Draft {
  placed: List<Placement>,
  posted: List<Placement>,
  // How many adults each place lacks.
  pub readonly shortages: List<Size>,
}

// `children` are the ones who attend.
pub fn draft(trip: Trip, stop: Stop, children: [Permissions]) -> Draft {
  claim is_draft_for(result, trip, stop, children)

  placed = place_children(stop, children)
  posted = post_adults(trip, stop, placed)
  Draft { placed, posted, shortages: shortages(trip, stop, placed, posted) }
}

fn shortages(trip: Trip, stop: Stop, placed: [Placement], posted: [Placement]) -> List<Size> {
  claim are_shortages(result, trip, stop, placed, posted)

  List.filled_by(stop.activities.size + 1, place => {
    headcount = placed.count(child => child.place == place)
    needed = groups.adults_needed(headcount, supervision_at(trip, stop, place))
    max(needed - posted.count(adult => adult.place == place), 0)
  })
}

// Forms the groups, from the draft for the same children. `members` has those who are in a team.
pub fn plan(
  trip: Trip,
  stop: Stop,
  children: [Permissions],
  drafted: Draft,
  members: Map<Text, Member> = Map(),
) -> StopPlan {
  proved require stop.activities.all_distinct(activity => activity.id)
  proved require is_draft_for(drafted, trip, stop, children)
  claim stop_rules.is_sound(result, trip, stop, children)
  claim stop_rules.keeps_to_capacity(result, stop)
  claim stop_rules.wastes_no_place(result, stop, children)
  claim stop_rules.keeps_promises(result, stop, children)
    and stop_rules.gives_no_room_fairly(result, stop)
  claim stop_rules.wastes_no_adult(result, trip)
  claim stop_rules.alternatives_match_groups(result, stop)
  claim groups.adults_short(result.groups) == drafted.shortages.sum()

  placed = drafted.placed
  posted = if trip.in_teams { follow_teams(trip, stop, drafted, members) } else { drafted.posted }
  prove are_willing(posted, trip, stop) and spares_avoid(drafted.shortages, trip, stop, posted)
  prove are_shortages(drafted.shortages, trip, stop, placed, posted)

  var formed = List<Group>()
  for place in 0..stop.activities.size + 1 {
    invariant groups.adults_short(formed) == drafted.shortages[..place].sum()
    invariant every group in formed { stop_rules.is_supervised(group, trip, stop) }
    invariant every group in formed { is_as_placed(group, stop, placed) }
    invariant every each in placed { each.place >= place or is_grouped(each, formed, stop) }
    invariant every id: Text {
      groups.times_as_child(formed, id)
        == placed.count(each => each.id == id and each.place < place)
    }

    invariant every id: Text {
      groups.times_as_adult(formed, id)
        == posted.count(each => each.id == id and each.place < place)
    }

    invariant every group in formed { group.is_ready or spares_decline(group, trip, stop, posted) }

    invariant every at, offered in stop.activities {
      groups.headcount(formed, offered.id) == if at < place { count_at(placed, at) } else { 0 }
    }

    activity = stop.activities.get(place)?.id
    supervision = supervision_at(trip, stop, place)
    here = ids_at(placed, place)
    adults = ids_at(posted, place)
    formed.append(
      if trip.in_teams {
        groups.split_by_team(activity, supervision, here, adults, members)
      } else {
        groups.split(activity, supervision, here, adults)
      }
    )
  }

  proof groups_waste_no_place(formed, stop, children, placed)
  proof groups_keep_promises(formed, stop, children, placed)
  StopPlan {
    stop: stop.id,
    groups: formed,
    alternatives: alternatives(stop, children, placed),
    spare_adults: ids_at(posted, spare_place(stop)),
  }
}

fn alternatives(stop: Stop, children: [Permissions], placed: [Placement]) -> List<Alternative> {
  require placed.size == children.size
  claim if every at, each in placed { each.id == children[at].child } {
    are_as_placed(result, stop, placed)
  }

  claim every other in result {
    if other.reason == :no_room {
      any at, child in children {
        child.child == other.child and placed[at].place > 0 and stop_rules.may_do_main(child, stop)
      }
    }
  }

  main = stop.activities.first() else return []
  var found = List<Alternative>()
  for at, child in children {
    if placed[at].place == 0 { continue }
    found.push(Alternative {
      child: child.child,
      reason: reason_for(child.decision(main.id).status),
      activity: stop.activities.get(placed[at].place)?.id,
    })
  }

  found
}

table reason_for(status: Status) -> Reason {
  :granted     => :no_room
  :refused     => :refused
  :unanswered  => :unanswered
  :unsigned    => :unsigned
  :conflicting => :conflicting
}

type Placement { id: Text, place: Size }

fn ids_at(placements: [Placement], place: Size) -> List<Text> {
  claim every id: Text {
    result.count_of(id) == placements.count(each => each.id == id and each.place == place)
  }

  claim result.size == count_at(placements, place)
  claim every id in result {
    any each in placements { each.id == id and each.place == place }
  }

  placements.filter(each => each.place == place).map(each => each.id)
}

// Where the adults go who have no group. No child is ever there.
fn spare_place(stop: Stop) -> Size { stop.activities.size + 1 }

fn supervision_at(trip: Trip, stop: Stop, place: Size) -> Supervision {
  stop.activities.get(place)?.supervision else trip.sitting_out
}

fn place_children(stop: Stop, children: [Permissions]) -> List<Placement> {
  claim are_permitted(result, stop, children) and are_within_capacity(result, stop)
  claim passes_over_only_full(result, stop, children)
    and puts_promised_first(result, stop, children)

  choices = children.map(child => {
    first_places(stop.activities.size)
      .filter(place => child.decision(stop.activities[place].id).status == :granted)
  })

  room: List<Size> = stop.activities.map(activity => activity.capacity else children.size)
  promised = Set.of(stop.promised)
  is_promised = children.map(child => promised.has(child.child))
  places = matching.assign_promised_first(choices, room, is_promised)
  placed = List.filled_by(children.size, at => {
    Placement { id: children[at].child, place: places[at] else stop.activities.size }
  })

  prove every place in 0..stop.activities.size {
    count_at(placed, place) == matching.headcount(places, place)
  }

  // An activity with no limit has room for everyone, so it isn't full while this child is
  // elsewhere.
  prove every at, each in placed {
    every place in 0..each.place {
      if is_granted(children[at], stop.activities[place].id) {
        choices[at].has(place) and count_at(placed, place) < placed.size
      }
    }
  }

  placed
}

fn post_adults(trip: Trip, stop: Stop, children: [Placement]) -> List<Placement> {
  claim are_willing(result, trip, stop)
  claim is_staffed_well(result, trip, stop, children)

  place_count = stop.activities.size + 1
  choices = trip.volunteers.map(volunteer => {
    first_places(place_count).filter(place => is_willing(volunteer, stop, place))
  })

  room: List<Size> = List.filled_by(place_count, place => {
    headcount = children.count(child => child.place == place)
    min(groups.adults_needed(headcount, supervision_at(trip, stop, place)), trip.volunteers.size)
  })

  places = matching.assign(choices, room)
  posted = List.filled_by(trip.volunteers.size, at => {
    Placement { id: trip.volunteers[at].id, place: places[at] else spare_place(stop) }
  })

  prove every place in 0..place_count {
    count_at(posted, place) == matching.headcount(places, place)
  }

  // A place that needs more than all the volunteers isn't full while one of them is spare.
  prove every at, each in posted {
    every place in 0..place_count {
      if each.place == spare_place(stop) and is_willing(trip.volunteers[at], stop, place) {
        choices[at].has(place) and count_at(posted, place) < posted.size
      }
    }
  }

  posted
}

// Posts the adults again, to be with their teams. Each place keeps at least as many as it had.
fn follow_teams(
  trip: Trip,
  stop: Stop,
  drafted: Draft,
  members: Map<Text, Member>,
) -> List<Placement> {
  claim are_willing(result, trip, stop)
  claim are_shortages(drafted.shortages, trip, stop, drafted.placed, result)
  claim spares_avoid(drafted.shortages, trip, stop, result)

  all_places = first_places(stop.activities.size + 1)
  least: List<Size> = all_places.map(place => drafted.posted.count(adult => adult.place == place))
  places = posting.assign(team_choices(trip, stop, drafted.placed, members), least)
  posted = List.filled_by(trip.volunteers.size, at => {
    Placement { id: trip.volunteers[at].id, place: places[at] else spare_place(stop) }
  })

  // The draft posts as many adults as can be, so a place that's short can't have gained one, and no
  // spare adult can be willing to go there. Nothing is proved of either flow, so that's checked.
  short_places = all_places.filter(place => drafted.shortages[place] > 0)
  is_anyone_wasted = any at, volunteer in trip.volunteers {
    places[at] is none and short_places.any(place => is_willing(volunteer, stop, place))
  }

  if is_anyone_wasted or shortages(trip, stop, drafted.placed, posted) != drafted.shortages {
    panic("the teams changed a shortage, or wasted an adult")
  }

  posted
}

// Returns the places that each volunteer would go to, and who from their team is at each.
fn team_choices(
  trip: Trip,
  stop: Stop,
  placed: [Placement],
  members: Map<Text, Member>,
) -> List<List<Choice>> {
  claim result.size == trip.volunteers.size and every at, own in result {
    every choice in own {
      choice.place <= stop.activities.size and is_willing(trip.volunteers[at], stop, choice.place)
    }
  }

  var children = Map<(Text, Size), Int>(), wishes = Map<(Text, Size), Int>()
  for child in placed {
    member = members.get(child.id) else continue
    children.increment((member.chaperone, child.place))
    if member.is_wish { wishes.increment((member.chaperone, child.place)) }
  }

  trip.volunteers.map(volunteer => {
    willing =
      first_places(stop.activities.size + 1).filter(place => is_willing(volunteer, stop, place))
    willing.map(place => {
      key: (Text, Size) = (volunteer.id, place)
      Choice { place, children: children.get(key) else 0, wishes: wishes.get(key) else 0 }
    })
  })
}

fn is_willing(volunteer: Volunteer, stop: Stop, place: Size) -> Bool {
  activity = stop.activities.get(place) else return true
  not volunteer.declines.has(activity.id)
}

fn first_places(count: Size) -> List<Size> { List.filled_by(count, place => place) }

// The rest states the rules for the claims.

pub spec fn is_draft_for(drafted: Draft, trip: Trip, stop: Stop, children: [Permissions]) -> Bool {
  are_permitted(drafted.placed, stop, children)
    and are_within_capacity(drafted.placed, stop)
    and passes_over_only_full(drafted.placed, stop, children)
    and puts_promised_first(drafted.placed, stop, children)
    and are_willing(drafted.posted, trip, stop)
    and is_staffed_well(drafted.posted, trip, stop, drafted.placed)
    and are_shortages(drafted.shortages, trip, stop, drafted.placed, drafted.posted)
}
