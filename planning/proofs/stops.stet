// Carries what's known of the placements over to the groups that are formed from them.

part of stops

spec fn adult_count(posts: [Post], place: Int) -> Int {
  posts.count(each => each.place is some(own) and own == place)
}

spec fn is_at(group: Group, stop: Stop, place: Int) -> Bool {
  0 <= place < places.count(stop) and group.activity == stop.activities.get(place)?.id
}

spec fn is_as_placed(group: Group, stop: Stop, placements: [Placement]) -> Bool {
  every id in group.children {
    any each in placements { each.child == id and is_at(group, stop, each.place) }
  }
}

spec fn is_grouped(placement: Placement, formed: [Group], stop: Stop) -> Bool {
  any group in formed {
    is_at(group, stop, placement.place) and group.children.has(placement.child)
  }
}

proof fn groups_waste_no_place(
  formed: [Group],
  stop: Stop,
  children: [Permissions],
  placements: [Placement],
) {
  require placing.passes_over_only_full(placements, stop, children)
  require every at, each in placements { each.child == children[at].child }
  require every group in formed { is_as_placed(group, stop, placements) }
  require every at, offered in stop.activities {
    groups.headcount(formed, offered.id) == placing.child_count(placements, at)
  }

  claim every group in formed {
    every id in group.children {
      any child in children {
        child.child == id and stop_rules.misses_only_full(child, group, formed, stop)
      }
    }
  }
}

proof fn groups_keep_promises(
  formed: [Group],
  stop: Stop,
  children: [Permissions],
  placements: [Placement],
) {
  require stop.activities.all_distinct(activity => activity.id)
  require placing.puts_promised_first(placements, stop, children)
  require every at, each in placements { each.child == children[at].child }
  require every group in formed { is_as_placed(group, stop, placements) }
  require every each in placements {
    each.place >= places.count(stop) or is_grouped(each, formed, stop)
  }

  claim stop_rules.has_only_promised(formed, stop) or every at, child in children {
    if stop.promised.has(child.child) and stop_rules.may_do_main(child, stop) {
      placements[at].place == places.main and stop_rules.is_in_main(child.child, formed, stop)
    }
  }
}

spec fn staff_at(trip: Trip, stop: Stop, placements: [Placement], place: Place) -> Int {
  groups.full_staff(
    placing.child_count(placements, place),
    places.supervision_at(trip, stop, place),
  )
}

spec fn are_willing(posts: [Post], trip: Trip, stop: Stop) -> Bool {
  posts.size == trip.volunteers.size and every at, each in posts {
    each.adult == trip.volunteers[at].id
      and if each.place is some(place) {
        place == places.sitting_out(stop)
          or (place < stop.activities.size
            and not trip.volunteers[at].declines.has(stop.activities[place].id))
      }
  }
}

spec fn are_shortages(
  lacking: [Size],
  trip: Trip,
  stop: Stop,
  placements: [Placement],
  posts: [Post],
) -> Bool {
  lacking.size == places.count(stop) and every place, count in lacking {
    count == max(staff_at(trip, stop, placements, place) - adult_count(posts, place), 0)
  }
}

// No spare adult would go to a place that lacks one.
spec fn spares_avoid(lacking: [Size], trip: Trip, stop: Stop, posts: [Post]) -> Bool {
  posts.size == trip.volunteers.size
    and lacking.size == places.count(stop)
    and every place, count in lacking {
      every at, each in posts {
        if each.place is none and count > 0 { not is_willing(trip.volunteers[at], stop, place) }
      }
    }
}

// No place has too many adults, and one that a spare adult would take has all that it needs.
spec fn is_staffed_well(posts: [Post], trip: Trip, stop: Stop, placements: [Placement]) -> Bool {
  posts.size == trip.volunteers.size and every place in 0..places.count(stop) {
    adult_count(posts, place) <= staff_at(trip, stop, placements, place)
      and every at, each in posts {
        if each.place is none and is_willing(trip.volunteers[at], stop, place) {
          adult_count(posts, place) == staff_at(trip, stop, placements, place)
        }
      }
  }
}

spec fn spares_decline(group: Group, trip: Trip, posts: [Post]) -> Bool {
  posts.size == trip.volunteers.size and every at, each in posts {
    if each.place is none { stop_rules.has_declined(trip.volunteers[at], group) }
  }
}
