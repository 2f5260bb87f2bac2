// Carries what's known of the placements over to the groups that are formed from them.

part of stops

spec fn count_at(placements: [Placement], place: Int) -> Int {
  placements.count(each => each.place == place)
}

spec fn is_at(group: Group, stop: Stop, place: Int) -> Bool {
  0 <= place <= stop.activities.size and group.activity == stop.activities.get(place)?.id
}

spec fn is_as_placed(group: Group, stop: Stop, placed: [Placement]) -> Bool {
  every id in group.children {
    any each in placed { each.id == id and is_at(group, stop, each.place) }
  }
}

spec fn is_grouped(placement: Placement, formed: [Group], stop: Stop) -> Bool {
  any group in formed {
    is_at(group, stop, placement.place) and group.children.has(placement.id)
  }
}

spec fn are_as_placed(found: [Alternative], stop: Stop, placed: [Placement]) -> Bool {
  (every other in found {
    stop.activities.size > 0 and any each in placed {
      each.id == other.child
        and each.place > 0
        and other.activity == stop.activities.get(each.place)?.id
    }
  })
    and every each in placed {
      if stop.activities.size > 0 and each.place > 0 {
        any other in found { other.child == each.id }
      }
    }
}

spec fn are_permitted(placed: [Placement], stop: Stop, children: [Permissions]) -> Bool {
  placed.size == children.size and every at, each in placed {
    each.id == children[at].child
      and each.place <= stop.activities.size
      and if each.place < stop.activities.size {
        is_granted(children[at], stop.activities[each.place].id)
      }
  }
}

spec fn are_within_capacity(placed: [Placement], stop: Stop) -> Bool {
  every place, activity in stop.activities {
    if activity.capacity is some(capacity) { count_at(placed, place) <= capacity }
  }
}

spec fn passes_over_only_full(placed: [Placement], stop: Stop, children: [Permissions]) -> Bool {
  placed.size == children.size and every at, each in placed {
    every place, activity in stop.activities {
      if place < each.place and is_granted(children[at], activity.id) {
        activity.capacity is some(capacity) and count_at(placed, place) == capacity
      }
    }
  }
}

proof fn groups_waste_no_place(
  formed: [Group],
  stop: Stop,
  children: [Permissions],
  placed: [Placement],
) {
  require passes_over_only_full(placed, stop, children)
  require every at, each in placed { each.id == children[at].child }
  require every group in formed { is_as_placed(group, stop, placed) }
  require every at, offered in stop.activities {
    groups.headcount(formed, offered.id) == count_at(placed, at)
  }

  claim every group in formed {
    every id in group.children {
      any child in children {
        child.child == id and stop_rules.misses_only_full(child, group, formed, stop)
      }
    }
  }
}

spec fn puts_promised_first(placed: [Placement], stop: Stop, children: [Permissions]) -> Bool {
  placed.size == children.size
    and (are_all_promised(placed, stop) or every at, each in placed {
      if stop.promised.has(each.id) and stop_rules.may_do_main(children[at], stop) {
        each.place == 0
      }
    })
}

spec fn are_all_promised(placed: [Placement], stop: Stop) -> Bool {
  every each in placed {
    if each.place == 0 { stop.promised.has(each.id) }
  }
}

proof fn groups_keep_promises(
  formed: [Group],
  stop: Stop,
  children: [Permissions],
  placed: [Placement],
) {
  require stop.activities.all_distinct(activity => activity.id)
  require puts_promised_first(placed, stop, children)
  require every at, each in placed { each.id == children[at].child }
  require every group in formed { is_as_placed(group, stop, placed) }
  require every each in placed {
    each.place > stop.activities.size or is_grouped(each, formed, stop)
  }

  claim stop_rules.has_only_promised(formed, stop) or every at, child in children {
    if stop.promised.has(child.child) and stop_rules.may_do_main(child, stop) {
      placed[at].place == 0 and stop_rules.is_in_main(child.child, formed, stop)
    }
  }
}

spec fn staff_at(trip: Trip, stop: Stop, placed: [Placement], place: Size) -> Int {
  groups.full_staff(count_at(placed, place), supervision_at(trip, stop, place))
}

spec fn are_willing(posted: [Placement], trip: Trip, stop: Stop) -> Bool {
  posted.size == trip.volunteers.size and every at, each in posted {
    each.id == trip.volunteers[at].id
      and each.place <= spare_place(stop)
      and if each.place < stop.activities.size {
        not trip.volunteers[at].declines.has(stop.activities[each.place].id)
      }
  }
}

spec fn are_shortages(
  lacking: [Size],
  trip: Trip,
  stop: Stop,
  placed: [Placement],
  posted: [Placement],
) -> Bool {
  lacking.size == stop.activities.size + 1 and every place, count in lacking {
    count == max(staff_at(trip, stop, placed, place) - count_at(posted, place), 0)
  }
}

// No spare adult would go to a place that lacks one.
spec fn spares_avoid(lacking: [Size], trip: Trip, stop: Stop, posted: [Placement]) -> Bool {
  posted.size == trip.volunteers.size
    and lacking.size == stop.activities.size + 1
    and every place, count in lacking {
      every at, each in posted {
        if each.place == spare_place(stop) and count > 0 {
          not is_willing(trip.volunteers[at], stop, place)
        }
      }
    }
}

// No place has too many adults, and one that a spare adult would take has all that it needs.
spec fn is_staffed_well(posted: [Placement], trip: Trip, stop: Stop, placed: [Placement]) -> Bool {
  posted.size == trip.volunteers.size and every place in 0..=stop.activities.size {
    count_at(posted, place) <= staff_at(trip, stop, placed, place) and every at, each in posted {
      if each.place == spare_place(stop) and is_willing(trip.volunteers[at], stop, place) {
        count_at(posted, place) == staff_at(trip, stop, placed, place)
      }
    }
  }
}

spec fn spares_decline(group: Group, trip: Trip, stop: Stop, posted: [Placement]) -> Bool {
  posted.size == trip.volunteers.size and every at, each in posted {
    if each.place == spare_place(stop) { stop_rules.has_declined(trip.volunteers[at], group) }
  }
}
