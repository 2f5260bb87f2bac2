// The rules that one stop's lists keep, stated in terms of the children's permissions. rules.stet
// states them in terms of the slips. None of this runs.

import ./groups { Group }
import ./roster { Permissions, is_granted }
import ./stops { StopPlan }
import ./trip { Activity, Stop, Trip, Volunteer }

// `children` are the ones who attend.
pub spec fn all_hold(lists: StopPlan, trip: Trip, stop: Stop, children: [Permissions]) -> Bool {
  is_sound(lists, trip, stop, children)
    and keeps_to_capacity(lists, stop)
    and wastes_no_place(lists, stop, children)
    and keeps_promises(lists, stop, children)
    and gives_no_room_fairly(lists, stop)
    and wastes_no_adult(lists, trip)
    and alternatives_match_groups(lists, stop)
}

pub spec fn is_sound(result: StopPlan, trip: Trip, stop: Stop, children: [Permissions]) -> Bool {
  result.stop == stop.id
    and (every group in result.groups { has_permission(group, children) })
    and (every group in result.groups { is_supervised(group, trip, stop) })
    and (every id: Text {
      groups.times_as_child(result.groups, id) == children.count(child => child.child == id)
    })
    and (every id: Text {
      groups.times_as_adult(result.groups, id) <= trip.volunteers.count(adult => adult.id == id)
    })
}

// No activity has more children than it takes. So one that's called off has none.
pub spec fn keeps_to_capacity(lists: StopPlan, stop: Stop) -> Bool {
  every activity in stop.activities {
    if activity.capacity is some(capacity) {
      groups.headcount(lists.groups, activity.id) <= capacity
    }
  }
}

// A child sits out, or has a later activity, only if each earlier one that they may do is full.
pub spec fn wastes_no_place(lists: StopPlan, stop: Stop, children: [Permissions]) -> Bool {
  every group in lists.groups {
    every id in group.children {
      any child in children {
        child.child == id and misses_only_full(child, group, lists.groups, stop)
      }
    }
  }
}

pub spec fn misses_only_full(child: Permissions, own: Group, all: [Group], stop: Stop) -> Bool {
  every at, activity in stop.activities {
    if is_granted(child, activity.id) and passes_over(own, stop, at) { is_full(activity, all) }
  }
}

// The group has neither the activity at this position, nor an earlier one.
pub spec fn passes_over(group: Group, stop: Stop, position: Int) -> Bool {
  every at, activity in stop.activities { at > position or group.activity != activity.id }
}

pub spec fn is_full(activity: Activity, all: [Group]) -> Bool {
  activity.capacity is some(capacity) and groups.headcount(all, activity.id) == capacity
}

// Each promised child who may do the main activity is in it, unless it has only promised children.
pub spec fn keeps_promises(lists: StopPlan, stop: Stop, children: [Permissions]) -> Bool {
  has_only_promised(lists.groups, stop) or every child in children {
    if stop.promised.has(child.child) and may_do_main(child, stop) {
      is_in_main(child.child, lists.groups, stop)
    }
  }
}

// Nor is a promised child told that there's no room, unless it has only promised children.
pub spec fn gives_no_room_fairly(lists: StopPlan, stop: Stop) -> Bool {
  has_only_promised(lists.groups, stop) or every other in lists.alternatives {
    if stop.promised.has(other.child) { other.reason != :no_room }
  }
}

pub spec fn has_only_promised(all: [Group], stop: Stop) -> Bool {
  every group in all {
    if has_main(group, stop) {
      every id in group.children { stop.promised.has(id) }
    }
  }
}

pub spec fn is_in_main(id: Text, all: [Group], stop: Stop) -> Bool {
  any group in all { has_main(group, stop) and group.children.has(id) }
}

pub spec fn has_main(group: Group, stop: Stop) -> Bool {
  stop.activities.first() is some(main) and group.activity == main.id
}

pub spec fn may_do_main(child: Permissions, stop: Stop) -> Bool {
  stop.activities.first() is some(main) and is_granted(child, main.id)
}

// Each volunteer is in one group or is spare, and one who's spare declined the activity of every
// group that's short.
pub spec fn wastes_no_adult(lists: StopPlan, trip: Trip) -> Bool {
  (every id: Text {
    groups.times_as_adult(lists.groups, id) + lists.spare_adults.count_of(id)
      == trip.volunteers.count(adult => adult.id == id)
  })
    and every group in lists.groups {
      group.is_ready or every id in lists.spare_adults {
        any volunteer in trip.volunteers { volunteer.id == id and has_declined(volunteer, group) }
      }
    }
}

// The alternatives are the children whose group doesn't have the main activity, each with the
// activity that it does have. A stop with no activities has none.
pub spec fn alternatives_match_groups(lists: StopPlan, stop: Stop) -> Bool {
  (every other in lists.alternatives {
    any group in lists.groups {
      misses_main(group, stop)
        and group.activity == other.activity
        and group.children.has(other.child)
    }
  })
    and every group in lists.groups {
      if misses_main(group, stop) {
        every id in group.children {
          any other in lists.alternatives { other.child == id }
        }
      }
    }
}

pub spec fn misses_main(group: Group, stop: Stop) -> Bool {
  stop.activities.first() is some(main) and group.activity != main.id
}

pub spec fn has_declined(volunteer: Volunteer, group: Group) -> Bool {
  group.activity is some(id) and volunteer.declines.has(id)
}

pub spec fn has_permission(group: Group, children: [Permissions]) -> Bool {
  if group.activity is some(activity) {
    every id in group.children {
      any child in children { child.child == id and is_granted(child, activity) }
    }
  }
}

// The group is held to the rule of its own activity, and its adults are willing volunteers.
pub spec fn is_supervised(group: Group, trip: Trip, stop: Stop) -> Bool {
  match group.activity {
    none => groups.follows(group, trip.sitting_out)
    some(id) => (any activity in stop.activities {
      activity.id == id and groups.follows(group, activity.supervision)
    })
      and every adult in group.adults {
        any volunteer in trip.volunteers {
          volunteer.id == adult and not volunteer.declines.has(id)
        }
      }
  }
}
