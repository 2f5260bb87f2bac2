// Decides what each child and adult does at one stop.

part proofs/stops

import ./alternatives { Alternative }
import ./groups { Group }
import ./matching
import ./places { Place }
import ./posting { Choice }
import ./placing { Placement }
import ./roster { Permissions }
import ./stop_rules
import ./teams { Member }
import ./trip { Stop, Trip, Volunteer }

pub data StopPlan {
  stop: Text,
  // In the order of the stop's activities, with the children who sit out last.
  groups: List<Group>,
  // The children who aren't in the stop's main activity.
  alternatives: List<Alternative>,
  // The volunteers who aren't in any group here.
  spare_adults: List<Text>,
}

pub fn StopPlan.is_ready(self) -> Bool { @groups.all(group => group.is_ready) }

// Everyone's place at a stop, before any teams or groups are formed. That's enough to know how many
// adults are missing, which decides the buses, and so the teams.
pub type Draft {
  placements: List<Placement>,
  posts: List<Post>,
  // How many adults each place lacks.
  pub readonly shortages: List<Size>,
}

// `children` are the ones who attend.
pub fn draft(trip: Trip, stop: Stop, children: [Permissions]) -> Draft {
  claim is_draft_for(result, trip, stop, children)

  placements = placing.place_children(stop, children)
  posts = post_adults(trip, stop, placements)
  Draft { placements, posts, shortages: shortages(trip, stop, placements, posts) }
}

fn shortages(trip: Trip, stop: Stop, placements: [Placement], posts: [Post]) -> List<Size> {
  claim are_shortages(result, trip, stop, placements, posts)

  List.filled_by(places.count(stop), place => {
    headcount = placements.count(each => each.place == place)
    needed = groups.adults_needed(headcount, places.supervision_at(trip, stop, place))
    max(needed - posts.count(each => each.place == place), 0)
  })
}

// Forms the groups, from the draft for the same children. `members` has those who are in a team.
pub fn plan(
  trip: Trip,
  stop: Stop,
  children: [Permissions],
  drafted: Draft,
  members: Map<Text, Member> = Map(),
) -> StopPlan {
  proved require stop.activities.all_distinct(activity => activity.id)
  proved require is_draft_for(drafted, trip, stop, children)
  claim stop_rules.is_sound(result, trip, stop, children)
  claim stop_rules.keeps_to_capacity(result, stop)
  claim stop_rules.wastes_no_place(result, stop, children)
  claim stop_rules.keeps_promises(result, stop, children)
    and stop_rules.gives_no_room_fairly(result, stop)
  claim stop_rules.wastes_no_adult(result, trip)
  claim stop_rules.alternatives_match_groups(result, stop)
  claim groups.adults_short(result.groups) == drafted.shortages.sum()

  placements = drafted.placements
  posts = if trip.in_teams { follow_teams(trip, stop, drafted, members) } else { drafted.posts }
  prove are_willing(posts, trip, stop) and spares_avoid(drafted.shortages, trip, stop, posts)
  prove are_shortages(drafted.shortages, trip, stop, placements, posts)

  var formed = List<Group>()
  for place in 0..places.count(stop) {
    invariant groups.adults_short(formed) == drafted.shortages[..place].sum()
    invariant every group in formed { stop_rules.is_supervised(group, trip, stop) }
    invariant every group in formed { is_as_placed(group, stop, placements) }
    invariant every each in placements { each.place >= place or is_grouped(each, formed, stop) }
    invariant every id: Text {
      groups.times_as_child(formed, id)
        == placements.count(each => each.child == id and each.place < place)
    }

    invariant every id: Text {
      groups.times_as_adult(formed, id)
        == posts.count(each => each.adult == id and each.place is some(own) and own < place)
    }

    invariant every group in formed { group.is_ready or spares_decline(group, trip, posts) }

    invariant every at, offered in stop.activities {
      groups.headcount(formed, offered.id)
        == if at < place { placing.child_count(placements, at) } else { 0 }
    }

    activity = places.activity_at(stop, place)
    supervision = places.supervision_at(trip, stop, place)
    here = placing.children_at(placements, place)
    adults = adults_at(posts, place)
    formed.append(
      if trip.in_teams {
        groups.split_by_team(activity, supervision, here, adults, members)
      } else {
        groups.split(activity, supervision, here, adults)
      }
    )
  }

  proof groups_waste_no_place(formed, stop, children, placements)
  proof groups_keep_promises(formed, stop, children, placements)
  StopPlan {
    stop: stop.id,
    groups: formed,
    alternatives: alternatives.list(stop, children, placements),
    spare_adults: adults_at(posts, none),
  }
}

// Where one volunteer is, or none if they're spare.
type Post { adult: Text, place: Place? }

// Given none, it returns the spare adults.
fn adults_at(posts: [Post], place: Place?) -> List<Text> {
  claim every id: Text {
    result.count_of(id) == posts.count(each => each.adult == id and each.place == place)
  }

  claim result.size == posts.count(each => each.place == place)
  claim every id in result {
    any each in posts { each.adult == id and each.place == place }
  }

  posts.filter(each => each.place == place).map(each => each.adult)
}

fn post_adults(trip: Trip, stop: Stop, placements: [Placement]) -> List<Post> {
  claim are_willing(result, trip, stop)
  claim is_staffed_well(result, trip, stop, placements)

  choices = trip.volunteers.map(volunteer => {
    places.all(stop).filter(place => is_willing(volunteer, stop, place))
  })

  room: List<Size> = List.filled_by(places.count(stop), place => {
    headcount = placements.count(each => each.place == place)
    min(
      groups.adults_needed(headcount, places.supervision_at(trip, stop, place)),
      trip.volunteers.size,
    )
  })

  assigned = matching.assign(choices, room)
  posts = List.filled_by(trip.volunteers.size, at => {
    Post { adult: trip.volunteers[at].id, place: assigned[at] }
  })

  prove every place in 0..places.count(stop) {
    adult_count(posts, place) == matching.headcount(assigned, place)
  }

  // A place that needs more than all the volunteers isn't full while one of them is spare.
  prove every at, each in posts {
    every place in 0..places.count(stop) {
      if each.place is none and is_willing(trip.volunteers[at], stop, place) {
        choices[at].has(place) and adult_count(posts, place) < posts.size
      }
    }
  }

  posts
}

// Posts the adults again, to be with their teams. Each place keeps at least as many as it had.
fn follow_teams(trip: Trip, stop: Stop, drafted: Draft, members: Map<Text, Member>) -> List<Post> {
  claim are_willing(result, trip, stop)
  claim are_shortages(drafted.shortages, trip, stop, drafted.placements, result)
  claim spares_avoid(drafted.shortages, trip, stop, result)

  all_places = places.all(stop)
  least: List<Size> = all_places.map(place => drafted.posts.count(each => each.place == place))
  assigned = posting.assign(team_choices(trip, stop, drafted.placements, members), least)
  posts = List.filled_by(trip.volunteers.size, at => {
    Post { adult: trip.volunteers[at].id, place: assigned[at] }
  })

  // The draft posts as many adults as can be, so a place that's short can't have gained one, and no
  // spare adult can be willing to go there. Nothing is proved of either flow, so that's checked.
  short_places = all_places.filter(place => drafted.shortages[place] > 0)
  is_anyone_wasted = any at, volunteer in trip.volunteers {
    assigned[at] is none and short_places.any(place => is_willing(volunteer, stop, place))
  }

  if is_anyone_wasted or shortages(trip, stop, drafted.placements, posts) != drafted.shortages {
    panic("the teams changed a shortage, or wasted an adult")
  }

  posts
}

// Returns the places that each volunteer would go to, and who from their team is at each.
fn team_choices(
  trip: Trip,
  stop: Stop,
  placements: [Placement],
  members: Map<Text, Member>,
) -> List<List<Choice>> {
  claim result.size == trip.volunteers.size and every at, own in result {
    every choice in own {
      choice.place < places.count(stop) and is_willing(trip.volunteers[at], stop, choice.place)
    }
  }

  var children = Map<(Text, Place), Int>(), wishes = Map<(Text, Place), Int>()
  for each in placements {
    member = members.get(each.child) else continue
    children.increment((member.chaperone, each.place))
    if member.is_wish { wishes.increment((member.chaperone, each.place)) }
  }

  trip.volunteers.map(volunteer => {
    willing = places.all(stop).filter(place => is_willing(volunteer, stop, place))
    willing.map(place => {
      key: (Text, Place) = (volunteer.id, place)
      Choice { place, children: children.get(key) else 0, wishes: wishes.get(key) else 0 }
    })
  })
}

fn is_willing(volunteer: Volunteer, stop: Stop, place: Place) -> Bool {
  activity = stop.activities.get(place) else return true
  not volunteer.declines.has(activity.id)
}

// The rest states the rules for the claims.

pub spec fn is_draft_for(drafted: Draft, trip: Trip, stop: Stop, children: [Permissions]) -> Bool {
  placing.are_permitted(drafted.placements, stop, children)
    and placing.are_within_capacity(drafted.placements, stop)
    and placing.passes_over_only_full(drafted.placements, stop, children)
    and placing.puts_promised_first(drafted.placements, stop, children)
    and are_willing(drafted.posts, trip, stop)
    and is_staffed_well(drafted.posts, trip, stop, drafted.placements)
    and are_shortages(drafted.shortages, trip, stop, drafted.placements, drafted.posts)
}
