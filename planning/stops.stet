// Makes one stop's lists. `draft` puts everyone at a place, and `plan` forms the groups there.

part proofs/stops

import ./alternatives { Alternative }
import ./groups { Group }
import ./places
import ./placing { Placement }
import ./roster { Permissions }
import ./staffing { Post }
import ./stop_rules
import ./teams { Member }
import ./trip { Stop, Trip }

pub data StopPlan {
  stop: Text,
  // In the order of the stop's activities, with the children who sit out last.
  groups: List<Group>,
  // The children who aren't in the stop's main activity.
  alternatives: List<Alternative>,
  // The volunteers who aren't in any group here.
  spare_adults: List<Text>,
}

pub fn StopPlan.is_ready(self) -> Bool { @groups.all(group => group.is_ready) }

// Everyone's place at a stop, before any teams or groups are formed. That's enough to know how many
// adults are missing, which decides the buses, and so the teams.
pub type Draft {
  placements: List<Placement>,
  posts: List<Post>,
  // How many adults each place lacks.
  pub readonly shortages: List<Size>,
}

// `children` are the ones who attend.
pub fn draft(trip: Trip, stop: Stop, children: [Permissions]) -> Draft {
  claim is_draft_for(result, trip, stop, children)

  placements = placing.place_children(stop, children)
  posts = staffing.post_adults(trip, stop, placements)
  Draft { placements, posts, shortages: staffing.shortages(trip, stop, placements, posts) }
}

// Plans each of the trip's stops from its draft.
pub fn plan_each(
  trip: Trip,
  children: [Permissions],
  drafts: [Draft],
  members: Map<Text, Member>,
) -> List<StopPlan> {
  proved require every stop in trip.stops { stop.activities.all_distinct(activity => activity.id) }
  proved require drafts.size == trip.stops.size
    and every at, stop in trip.stops { is_draft_for(drafts[at], trip, stop, children) }
  claim result.size == trip.stops.size and every at, lists in result {
    stop_rules.all_hold(lists, trip, trip.stops[at], children)
      and groups.adults_short(lists.groups) == drafts[at].shortages.sum()
  }

  List.filled_by(drafts.size, at => plan(trip, trip.stops[at], children, drafts[at], members))
}

// Forms the groups, from the draft for the same children. `members` has those who are in a team.
pub fn plan(
  trip: Trip,
  stop: Stop,
  children: [Permissions],
  drafted: Draft,
  members: Map<Text, Member> = Map(),
) -> StopPlan {
  proved require stop.activities.all_distinct(activity => activity.id)
  proved require is_draft_for(drafted, trip, stop, children)
  claim stop_rules.all_hold(result, trip, stop, children)
  claim groups.adults_short(result.groups) == drafted.shortages.sum()

  placements = drafted.placements
  posts = if trip.in_teams {
    staffing.follow_teams(trip, stop, placements, drafted.posts, drafted.shortages, members)
  } else {
    drafted.posts
  }

  prove staffing.are_willing(posts, trip, stop)
    and staffing.spares_avoid(drafted.shortages, trip, stop, posts)
  prove staffing.are_shortages(drafted.shortages, trip, stop, placements, posts)

  var formed = List<Group>()
  for place in 0..places.count(stop) {
    invariant groups.adults_short(formed) == drafted.shortages[..place].sum()
    invariant every group in formed { stop_rules.is_supervised(group, trip, stop) }
    invariant every group in formed { is_as_placed(group, stop, placements) }
    invariant every each in placements { each.place >= place or is_grouped(each, formed, stop) }
    invariant every id: Text {
      groups.times_as_child(formed, id)
        == placements.count(each => each.child == id and each.place < place)
    }

    invariant every id: Text {
      groups.times_as_adult(formed, id) == times_posted_before(posts, id, place)
    }

    invariant every group in formed { group.is_ready or spares_decline(group, trip, posts) }

    invariant every at, offered in stop.activities {
      groups.headcount(formed, offered.id)
        == if at < place { placing.child_count(placements, at) } else { 0 }
    }

    activity = places.activity_at(stop, place)
    supervision = places.supervision_at(trip, stop, place)
    here = placing.children_at(placements, place)
    adults = staffing.adults_at(posts, place)
    proof one_more_place(posts, place)
    prove trip.in_teams or adults.size <= groups.full_staff(here.size, supervision)
    formed.append(
      if trip.in_teams {
        groups.split_by_team(activity, supervision, here, adults, members)
      } else {
        groups.split(activity, supervision, here, adults)
      }
    )
  }

  proof groups_waste_no_place(formed, stop, children, placements)
  proof groups_keep_promises(formed, stop, children, placements)
  StopPlan {
    stop: stop.id,
    groups: formed,
    alternatives: alternatives.list(stop, children, placements),
    spare_adults: staffing.adults_at(posts, none),
  }
}

// The rest states the rules for the claims.

pub spec fn is_draft_for(drafted: Draft, trip: Trip, stop: Stop, children: [Permissions]) -> Bool {
  placing.are_permitted(drafted.placements, stop, children)
    and placing.are_within_capacity(drafted.placements, stop)
    and placing.passes_over_only_full(drafted.placements, stop, children)
    and placing.puts_promised_first(drafted.placements, stop, children)
    and staffing.are_willing(drafted.posts, trip, stop)
    and staffing.is_staffed_well(drafted.posts, trip, stop, drafted.placements)
    and staffing.are_shortages(drafted.shortages, trip, stop, drafted.placements, drafted.posts)
}
