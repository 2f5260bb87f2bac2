// Carries what each step of `plan` claims over to the rules for the whole trip.

part of rules

// What `stops.plan` claims in terms of the resolved permissions also holds in terms of the slips.
pub proof fn sound_stops_keep_them(trip: Trip, children: [Permissions], stop_plans: [StopPlan]) {
  require follows_slips(trip, children), trip.children.all_distinct(child => child.id)
  require trip.volunteers.all_distinct(volunteer => volunteer.id)
  require trip.stops.all_distinct(stop => stop.id), stop_plans.size == trip.stops.size
  require every at, lists in stop_plans {
    stop_rules.all_hold(lists, trip, trip.stops[at], children.filter(child => child.is_attending))
  }

  claim every at, lists in stop_plans { hold_at_stop(trip, trip.stops[at], lists) } by {
    sound_stop_keeps_them(trip, children, trip.stops[at], lists)
  }

  claim stop_plans.all_distinct(lists => lists.stop)
}

proof fn sound_stop_keeps_them(trip: Trip, children: [Permissions], stop: Stop, lists: StopPlan) {
  require follows_slips(trip, children), trip.children.all_distinct(child => child.id)
  require trip.volunteers.all_distinct(volunteer => volunteer.id)
  require every activity in stop.activities { trip.offers(activity.id) }
  require stop_rules.all_hold(lists, trip, stop, children.filter(child => child.is_attending))
  claim hold_at_stop(trip, stop, lists)

  prove every child in children {
    every activity: Text {
      if roster.is_granted(child, activity) {
        consent.is_permitted(roster.slips_for(trip, child.child), :activity(activity))
      }
    }
  }

  prove every child in children {
    every activity in stop.activities {
      if consent.is_permitted(roster.slips_for(trip, child.child), :activity(activity.id)) {
        roster.is_granted(child, activity.id)
      }
    }
  }

  prove wastes_no_place(trip, stop, lists)
  prove every id: Text {
    children.filter(child => child.is_attending).count(child => child.child == id)
      == if attends(trip, id) { 1 } else { 0 }
  } by {
    attends_once(trip, children, id)
  }
}

// The same goes for the seating.
pub proof fn sound_seating_keeps_them(trip: Trip, children: [Permissions], seating: Seating) {
  require follows_slips(trip, children), trip.children.all_distinct(child => child.id)
  require seating.buses.size <= trip.buses.size
  require every at, list in seating.buses { buses.fits(list, trip.buses[at]) }
  require every id: Text {
    buses.all_children(seating).count_of(id)
      == children.filter(child => child.is_attending).map(child => child.child).count_of(id)
  }

  require buses.all_adults(seating) == trip.volunteers.map(volunteer => volunteer.id)
  claim hold_on_buses(trip, seating)

  prove every id: Text {
    buses.all_children(seating).count_of(id) == if attends(trip, id) { 1 } else { 0 }
  } by {
    attends_once(trip, children, id)
  }
}

// The stop whose draft lacks the most adults is the one whose groups do.
pub proof fn drafts_tell_the_shortage(drafts: [Draft], stop_plans: [StopPlan], most: Int) {
  require stop_plans.size == drafts.size
  require every at, lists in stop_plans {
    groups.adults_short(lists.groups) == drafts[at].shortages.sum()
  }

  require every draft in drafts { draft.shortages.sum() <= most }
  require (drafts.is_empty() and most == 0) or any draft in drafts { draft.shortages.sum() == most }
  claim most >= 0 and every lists in stop_plans { groups.adults_short(lists.groups) <= most }
  claim (stop_plans.is_empty() and most == 0)
    or any lists in stop_plans { groups.adults_short(lists.groups) == most }
}

pub proof fn no_shortage_is_lacking_nobody(
  trip: Trip,
  stop_plans: [StopPlan],
  seating: Seating,
  lacking: Missing,
) {
  require stop_plans.size == trip.stops.size
  require every at, lists in stop_plans { hold_at_stop(trip, trip.stops[at], lists) }
  require hold_on_buses(trip, seating), list_each_shortage(trip, stop_plans, seating, lacking)
  claim lacking.is_nothing() == (lacking.families.is_empty() and lack_nobody(stop_plans, seating))

  prove every lists in stop_plans {
    every group in lists.groups {
      group.adults_missing >= 0 and group.is_ready == (group.adults_missing == 0)
    }
  }

  prove every list in seating.buses {
    list.adults_missing >= 0 and list.is_ready == (list.adults_missing == 0)
  }

  prove lacking.groups.is_empty() == every lists in stop_plans {
    every group in lists.groups { group.is_ready }
  }
}

proof fn attends_once(trip: Trip, children: [Permissions], id: Text) {
  require follows_slips(trip, children), trip.children.all_distinct(child => child.id)
  claim children.filter(child => child.is_attending).count(child => child.child == id)
    == if attends(trip, id) { 1 } else { 0 }

  prove children.all_distinct(child => child.child)
  prove children.count(child => child.child == id) <= 1
}
