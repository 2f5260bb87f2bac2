// The rules that every plan keeps, stated in terms of the trip that was passed in. None of this
// runs.

part proofs/rules

import ./buses { Seating }
import ./consent
import ./groups
import ./missing { Missing }
import ./roster { Permissions }
import ./stop_rules
import ./stops { Draft, StopPlan }
import ./trip { Stop, Trip }

pub spec fn follows_slips(trip: Trip, children: [Permissions]) -> Bool {
  children.size == trip.children.size and every at, child in trip.children {
    roster.is_true_to(children[at], child, roster.slips_for(trip, child.id))
      and roster.covers_the_activities(children[at], trip)
  }
}

pub spec fn hold_at_stop(trip: Trip, stop: Stop, lists: StopPlan) -> Bool {
  opaque
  lists.stop == stop.id
    and has_only_permitted_children(trip, lists)
    and has_each_child_once(trip, lists)
    and stop_rules.keeps_to_capacity(lists, stop)
    and wastes_no_place(trip, stop, lists)
    and keeps_promises(trip, stop, lists)
    and stop_rules.gives_no_room_fairly(lists, stop)
    and stop_rules.wastes_no_adult(lists, trip)
    and stop_rules.alternatives_match_groups(lists, stop)
    and has_enough_adults_where_ready(trip, stop, lists)
}

pub spec fn attends(trip: Trip, id: Text) -> Bool {
  (any child in trip.children { child.id == id and not child.is_absent })
    and consent.is_permitted(roster.slips_for(trip, id), :trip)
}

pub spec fn has_only_permitted_children(trip: Trip, lists: StopPlan) -> Bool {
  every group in lists.groups {
    if group.activity is some(activity) {
      every child in group.children {
        consent.is_permitted(roster.slips_for(trip, child), :activity(activity))
      }
    }
  }
}

pub spec fn has_each_child_once(trip: Trip, lists: StopPlan) -> Bool {
  every id: Text {
    groups.times_as_child(lists.groups, id) == if attends(trip, id) { 1 } else { 0 }
  }
}

// A child sits out, or has a later activity, only if each earlier one that they may do is full.
pub spec fn wastes_no_place(trip: Trip, stop: Stop, lists: StopPlan) -> Bool {
  every group in lists.groups {
    every child in group.children {
      every at, activity in stop.activities {
        if stop_rules.passes_over(group, stop, at)
            and consent.is_permitted(roster.slips_for(trip, child), :activity(activity.id)) {
          stop_rules.is_full(activity, lists.groups)
        }
      }
    }
  }
}

// Each promised child who attends, and may do the main activity, is in it, unless it has only
// promised children. By `wastes_no_place`, it's then full.
pub spec fn keeps_promises(trip: Trip, stop: Stop, lists: StopPlan) -> Bool {
  stop_rules.has_only_promised(lists.groups, stop) or every id in stop.promised {
    if attends(trip, id)
        and stop.activities.first() is some(main)
        and consent.is_permitted(roster.slips_for(trip, id), :activity(main.id)) {
      stop_rules.is_in_main(id, lists.groups, stop)
    }
  }
}

// Only volunteers count as adults, and each of them only once.
pub spec fn has_enough_adults_where_ready(trip: Trip, stop: Stop, lists: StopPlan) -> Bool {
  (every group in lists.groups { stop_rules.is_supervised(group, trip, stop) }) and every id: Text {
    groups.times_as_adult(lists.groups, id)
      <= if trip.volunteers.any(adult => adult.id == id) { 1 } else { 0 }
  }
}

// No bus is overfull, and each traveler is listed once, on a bus or as having no seat.
pub spec fn hold_on_buses(trip: Trip, seating: Seating) -> Bool {
  opaque
  seating.buses.size <= trip.buses.size
    and (every at, list in seating.buses { buses.fits(list, trip.buses[at]) })
    and (every id: Text {
      buses.all_children(seating).count_of(id) == if attends(trip, id) { 1 } else { 0 }
    })
    and buses.all_adults(seating) == trip.volunteers.map(volunteer => volunteer.id)
}

pub spec fn lack_nobody(stop_plans: [StopPlan], seating: Seating) -> Bool {
  (every lists in stop_plans {
    every group in lists.groups { group.is_ready }
  })
    and (every list in seating.buses { list.is_ready })
    and seating.children_without_seats.size + seating.adults_without_seats.size == 0
}

// One adult rides a bus and has a group at each stop, so the adults to find are those of the worst
// stop, or of the buses if that's more. They need seats too.
pub spec fn list_each_shortage(
  trip: Trip,
  stop_plans: [StopPlan],
  seating: Seating,
  lacking: Missing,
) -> Bool {
  riders = buses.all_children(seating).size + trip.volunteers.size + lacking.adults
  missing.are_the_short_groups(lacking.groups, stop_plans)
    and missing.are_the_short_buses(lacking.buses, seating.buses)
    and (every lists in stop_plans { groups.adults_short(lists.groups) <= lacking.adults })
    and buses.adults_short(seating) <= lacking.adults
    and (buses.adults_short(seating) == lacking.adults
      or any lists in stop_plans { groups.adults_short(lists.groups) == lacking.adults })
    and lacking.seats == max(riders - buses.total_seats(trip.buses), 0)
    and (if lacking.adults == 0 { buses.unseated(seating) == lacking.seats })
}
