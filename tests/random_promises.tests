// Plans random trips with promises, and checks them against a plain model and trips without any.

import ./model
import ./trips { busy_trip }
import /fieldtrip { plan }
import /planning/samples { day, utc }
import /planning/stops { StopPlan }
import /planning/trip { Child, Slip, Stop, Trip }

fn activity_of(lists: StopPlan, child: Child) -> Text? {
  lists.groups.first_where(group => group.children.has(child.id))?.activity
}

fn kept_promises(trip: Trip, stop: Stop, lists: StopPlan) -> List<Child> {
  model.promised(trip, stop).filter(child => activity_of(lists, child) == stop.activities[0].id)
}

test "as many promises are kept as there are places" (seed: u64, in_teams: Bool) {
  trip = busy_trip(seed, in_teams)
  for at, lists in plan(trip).stops {
    stop = trip.stops[at]
    wanted = model.promised(trip, stop).size
    room = stop.activities.first()?.capacity else wanted
    expect kept_promises(trip, stop, lists).size == min(wanted, room)
  }
}

test "the others are placed as if the promised children and their places weren't there" (
  seed: u64,
  in_teams: Bool,
) {
  trip = busy_trip(seed, in_teams)
  for at, lists in plan(trip).stops {
    kept = kept_promises(trip, trip.stops[at], lists)
    var rest = copy trip
    for edit stop in rest.stops { stop.promised = [] }
    for edit child in rest.children {
      if kept.has(child) { child.is_absent = true }
    }

    if rest.stops[at].activities.first()?.capacity is some(capacity) {
      rest.stops[at].activities[0].capacity = capacity - kept.size
    }

    expect lists.alternatives == plan(rest).stops[at].alternatives
  }
}

test "if promises are broken, no other choice of them sits fewer children out" (
  seed: u64,
  in_teams: Bool,
) {
  trip = busy_trip(seed, in_teams)
  for at, lists in plan(trip).stops {
    stop = trip.stops[at]
    if kept_promises(trip, stop, lists) == model.promised(trip, stop) { continue }

    // The main activity is then closed to everyone else, as if their families had said no.
    var closed = copy trip
    for child in trip.children.filter(each => not stop.promised.has(each.id)) {
      closed.slips.push(Slip {
        id: "no for {child.id}",
        child: child.id,
        guardian: child.guardians[0],
        dated: utc(day(4)),
        activities: Map.of_pairs([(stop.activities[0].id, :no)]),
      })
    }

    out = lists.groups.filter(group => group.activity is none).sum(group => group.children.size)
    expect out == model.fewest_sitting_out(closed, stop)
  }
}

test "among promised children who may do the same running activities, the roster decides" (
  seed: u64,
  in_teams: Bool,
) {
  trip = busy_trip(seed, in_teams)
  for at, lists in plan(trip).stops {
    stop = trip.stops[at]
    running = stop.activities.filter(activity => activity.capacity != 0)
    alike = model.promised(trip, stop).group_by(child => {
      running.map(each => model.activity_decision(trip, child, each.id).status == :granted)
    })

    for _, peers in alike {
      places = peers.map(child => {
        running.find_where(each => activity_of(lists, child) == each.id) else running.size
      })

      expect places.is_sorted()
    }
  }
}

test "a list's order and repeats change nothing, and nor does a promise with no yes" (
  seed: u64,
  in_teams: Bool,
) {
  trip = busy_trip(seed, in_teams)
  stops = trip.stops.map(stop => {
    Stop { ..stop, promised: model.promised(trip, stop).map(child => child.id) }
  })

  expect plan(trip) == plan(Trip { ..trip, stops })
}

test "with promises, the families to contact agree with a plain model" (seed: u64, in_teams: Bool) {
  trip = busy_trip(seed, in_teams)
  result = plan(trip)
  expect result.missing.families == model.families(trip, result.stops)
}
