// Lists the children who miss a stop's main activity, with what they do instead and why.

import ./consent { Status }
import ./places
import ./placing { Placement }
import ./roster { Permissions }
import ./stop_rules
import ./trip { Stop }

// `activity` is what the child does instead, or none if they sit out.
pub data Alternative { child: Text, reason: Reason, activity: Text? }

// Why a child isn't in the main activity. If they have permission, there was no room.
pub type Reason = no_room | refused | unanswered | unsigned | conflicting

pub fn list(stop: Stop, children: [Permissions], placements: [Placement]) -> List<Alternative> {
  require placements.size == children.size
  claim if every at, each in placements { each.child == children[at].child } {
    are_as_placed(result, stop, placements)
  }

  claim every other in result {
    if other.reason == :no_room {
      any at, child in children {
        child.child == other.child
          and placements[at].place != places.main
          and stop_rules.may_do_main(child, stop)
      }
    }
  }

  main = stop.activities.first() else return []
  var found = List<Alternative>()
  for at, child in children {
    if placements[at].place == places.main { continue }
    found.push(Alternative {
      child: child.child,
      reason: reason_for(child.decision(main.id).status),
      activity: places.activity_at(stop, placements[at].place),
    })
  }

  found
}

table reason_for(status: Status) -> Reason {
  :granted     => :no_room
  :refused     => :refused
  :unanswered  => :unanswered
  :unsigned    => :unsigned
  :conflicting => :conflicting
}

// The rest states the rules for the claims.

pub spec fn are_as_placed(found: [Alternative], stop: Stop, placements: [Placement]) -> Bool {
  (every other in found {
    stop.activities.size > 0 and any each in placements {
      each.child == other.child
        and each.place != places.main
        and other.activity == stop.activities.get(each.place)?.id
    }
  })
    and every each in placements {
      if stop.activities.size > 0 and each.place != places.main {
        any other in found { other.child == each.child }
      }
    }
}
