// Decides where each child is at one stop.

import ./matching
import ./places { Place }
import ./roster { Permissions, is_granted }
import ./stop_rules
import ./trip { Stop }

pub data Placement { child: Text, place: Place }

// Returns a placement for each of `children`, in their order.
pub fn place_children(stop: Stop, children: [Permissions]) -> List<Placement> {
  claim are_permitted(result, stop, children) and are_within_capacity(result, stop)
  claim passes_over_only_full(result, stop, children)
    and puts_promised_first(result, stop, children)

  offered = places.activities(stop)
  choices = children.map(child => {
    offered.filter(place => child.decision(stop.activities[place].id).status == :granted)
  })

  room: List<Size> = stop.activities.map(activity => activity.capacity else children.size)
  promised = Set.of(stop.promised)
  is_promised = children.map(child => promised.has(child.child))
  assigned = matching.assign_promised_first(choices, room, is_promised)
  placements = List.filled_by(children.size, at => {
    Placement { child: children[at].child, place: assigned[at] else places.sitting_out(stop) }
  })

  prove every place in 0..stop.activities.size {
    child_count(placements, place) == matching.headcount(assigned, place)
  }

  // An activity with no limit has room for everyone, so it isn't full while this child is
  // elsewhere.
  prove every at, each in placements {
    every place in 0..each.place {
      if is_granted(children[at], stop.activities[place].id) {
        choices[at].has(place) and child_count(placements, place) < placements.size
      }
    }
  }

  placements
}

pub fn children_at(placements: [Placement], place: Place) -> List<Text> {
  claim every id: Text {
    result.count_of(id) == placements.count(each => each.child == id and each.place == place)
  }

  claim result.size == child_count(placements, place)
  claim every id in result {
    any each in placements { each.child == id and each.place == place }
  }

  placements.filter(each => each.place == place).map(each => each.child)
}

// The rest states the rules for the claims.

pub spec fn child_count(placements: [Placement], place: Int) -> Int {
  placements.count(each => each.place == place)
}

pub spec fn are_permitted(placements: [Placement], stop: Stop, children: [Permissions]) -> Bool {
  placements.size == children.size and every at, each in placements {
    each.child == children[at].child
      and each.place < places.count(stop)
      and if each.place < stop.activities.size {
        is_granted(children[at], stop.activities[each.place].id)
      }
  }
}

pub spec fn are_within_capacity(placements: [Placement], stop: Stop) -> Bool {
  every place, activity in stop.activities {
    if activity.capacity is some(capacity) { child_count(placements, place) <= capacity }
  }
}

pub spec fn passes_over_only_full(
  placements: [Placement],
  stop: Stop,
  children: [Permissions],
) -> Bool {
  placements.size == children.size and every at, each in placements {
    every place, activity in stop.activities {
      if place < each.place and is_granted(children[at], activity.id) {
        activity.capacity is some(capacity) and child_count(placements, place) == capacity
      }
    }
  }
}

pub spec fn puts_promised_first(
  placements: [Placement],
  stop: Stop,
  children: [Permissions],
) -> Bool {
  placements.size == children.size
    and (are_all_promised(placements, stop) or every at, each in placements {
      if stop.promised.has(each.child) and stop_rules.may_do_main(children[at], stop) {
        each.place == places.main
      }
    })
}

pub spec fn are_all_promised(placements: [Placement], stop: Stop) -> Bool {
  every each in placements {
    if each.place == places.main { stop.promised.has(each.child) }
  }
}
