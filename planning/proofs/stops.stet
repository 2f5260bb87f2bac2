// Carries what's known of the placements over to the groups that are formed from them.

part of stops

spec fn is_at(group: Group, stop: Stop, place: Int) -> Bool {
  0 <= place < places.count(stop) and group.activity == stop.activities.get(place)?.id
}

spec fn is_as_placed(group: Group, stop: Stop, placements: [Placement]) -> Bool {
  every id in group.children {
    any each in placements { each.child == id and is_at(group, stop, each.place) }
  }
}

spec fn is_grouped(placement: Placement, formed: [Group], stop: Stop) -> Bool {
  any group in formed {
    is_at(group, stop, placement.place) and group.children.has(placement.child)
  }
}

proof fn groups_waste_no_place(
  formed: [Group],
  stop: Stop,
  children: [Permissions],
  placements: [Placement],
) {
  require placing.passes_over_only_full(placements, stop, children)
  require every at, each in placements { each.child == children[at].child }
  require every group in formed { is_as_placed(group, stop, placements) }
  require every at, offered in stop.activities {
    groups.headcount(formed, offered.id) == placing.child_count(placements, at)
  }

  claim every group in formed {
    every id in group.children {
      any child in children {
        child.child == id and stop_rules.misses_only_full(child, group, formed, stop)
      }
    }
  }
}

proof fn groups_keep_promises(
  formed: [Group],
  stop: Stop,
  children: [Permissions],
  placements: [Placement],
) {
  require stop.activities.all_distinct(activity => activity.id)
  require placing.puts_promised_first(placements, stop, children)
  require every at, each in placements { each.child == children[at].child }
  require every group in formed { is_as_placed(group, stop, placements) }
  require every each in placements {
    each.place >= places.count(stop) or is_grouped(each, formed, stop)
  }

  claim stop_rules.has_only_promised(formed, stop) or every at, child in children {
    if stop.promised.has(child.child) and stop_rules.may_do_main(child, stop) {
      placements[at].place == places.main and stop_rules.is_in_main(child.child, formed, stop)
    }
  }
}

spec fn spares_decline(group: Group, trip: Trip, posts: [Post]) -> Bool {
  posts.size == trip.volunteers.size and every at, each in posts {
    if each.place is none { stop_rules.has_declined(trip.volunteers[at], group) }
  }
}

spec fn times_posted_before(posts: [Post], id: Text, place: Int) -> Int {
  posts.count(each => each.adult == id and each.place is some(own) and own < place)
}

proof fn one_more_place(posts: [Post], place: Size) {
  claim every id: Text {
    times_posted_before(posts, id, place + 1)
      == times_posted_before(posts, id, place)
        + posts.count(each => each.adult == id and each.place == place)
  }
}
