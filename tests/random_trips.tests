// Plans random trips, and checks the plans against the rules.

import random

import ./model
import ./trips { random_trip }
import /fieldtrip { Plan, plan }
import /planning/samples { day, invisibles, names, utc }
import /planning/trip { Slip, Trip, Volunteer }

test "permissions agree with a plain model" (seed: u64) {
  trip = random_trip(seed)
  children = plan(trip).children
  expect children.map(each => each.child) == trip.children.map(each => each.id)
  for at, child in trip.children {
    expect children[at].is_attending == model.attends(trip, child)
    expect children[at].trip == model.trip_decision(trip, child)
    expect children[at].activities == Map.of(trip.stops.flat_map(stop => stop.activities), each => {
      (each.id, model.activity_decision(trip, child, each.id))
    })
  }
}

test "pickup agrees with a plain model" (seed: u64) {
  trip = random_trip(seed)
  for at, resolved in plan(trip).children {
    expect resolved.pickup.decision == model.pickup_decision(trip, trip.children[at])
    expect resolved.pickup.adult.map(name => model.plain_name(name))
      == model.pickup_adult(trip, trip.children[at])
  }
}

test "the families to contact, and what to ask them, agree with a plain model" (seed: u64) {
  trip = random_trip(seed)
  result = plan(trip)
  expect result.missing.families == model.families(trip, result.stops)
}

test "a child misses a permitted activity only when it's full, and none is overfull" (seed: u64) {
  trip = random_trip(seed)
  result = plan(trip)
  for at, stop in trip.stops {
    var waiting = result.children.filter(each => each.is_attending)
    for offered in stop.activities {
      inside = result.stops[at].groups
        .filter(group => group.activity == offered.id)
        .flat_map(group => group.children)
      waiting.retain(each => not inside.has(each.child))
      if offered.capacity is some(capacity) { expect inside.size <= capacity }
      if waiting.any(each => each.activities[offered.id].status == :granted) {
        expect inside.size == offered.capacity
      }
    }
  }
}

test "no other plan sits fewer children out" (seed: u64) {
  trip = random_trip(seed)
  for at, lists in plan(trip).stops {
    out = lists.groups.filter(group => group.activity is none).sum(group => group.children.size)
    expect out == model.fewest_sitting_out(trip, trip.stops[at])
  }
}

test "among children who may do the same running activities, the roster decides" (seed: u64) {
  trip = random_trip(seed)
  children = trip.children.filter(child => model.attends(trip, child))
  for at, lists in plan(trip).stops {
    running = trip.stops[at].activities.filter(activity => activity.capacity != 0)
    alike = children.group_by(child => {
      running.map(each => model.activity_decision(trip, child, each.id).status == :granted)
    })

    // The groups are in the order of the activities, with those who sit out last.
    listed = lists.groups.flat_map(group => group.children)
    for _, peers in alike {
      ids = peers.map(child => child.id)
      expect listed.filter(id => ids.has(id)) == ids
    }
  }
}

test "each child who misses the main activity is listed, with what they do and why" (seed: u64) {
  trip = random_trip(seed)
  for at, lists in plan(trip).stops {
    var expected = List<Text>()
    for child in trip.children {
      main = trip.stops[at].activities.first() else continue
      group = lists.groups.first_where(each => each.children.has(child.id)) else continue
      if group.activity == main.id { continue }

      status = model.activity_decision(trip, child, main.id).status
      reason = if status == :granted { "no_room" } else { status.name }
      expected.push("{child.id} {group.activity else "out"} {reason}")
    }

    expect lists.alternatives.map(
      each => "{each.child} {each.activity else "out"} {each.reason.name}"
    ) == expected
  }
}

test "a group is short only if each willing adult is in it or in an earlier one" (seed: u64) {
  trip = random_trip(seed)
  for lists in plan(trip).stops {
    var free = copy trip.volunteers
    for group in lists.groups {
      free.retain(volunteer => not group.adults.has(volunteer.id))
      if group.is_ready { continue }
      expect free.all(volunteer => volunteer.declines.any(id => group.activity == id))
    }
  }
}

test "no other way to share out the volunteers lacks fewer adults" (seed: u64) {
  trip = random_trip(seed)
  for at, lists in plan(trip).stops {
    expect lists.groups.sum(group => group.adults_missing)
      == model.fewest_adults_missing(trip, trip.stops[at], lists)
  }
}

test "every volunteer is in a group or spare, at each stop" (seed: u64) {
  trip = random_trip(seed)
  for lists in plan(trip).stops {
    listed = lists.groups.flat_map(group => group.adults) + lists.spare_adults
    expect listed.sorted() == trip.volunteers.map(volunteer => volunteer.id)
  }
}

fn with_more_adults(trip: Trip, count: Size) -> Plan {
  plan(Trip {
    ..trip,
    volunteers: trip.volunteers + names("new ", count).map(id => Volunteer { id }),
  })
}

fn lacks_adults(result: Plan) -> Bool { result.missing.groups.size + result.missing.buses.size > 0 }

test "the adults that are asked for are enough, and one fewer isn't" (seed: u64) {
  trip = random_trip(seed)
  missing = plan(trip).missing
  staffed = with_more_adults(trip, missing.adults)
  expect not lacks_adults(staffed) and staffed.missing.adults == 0
  expect staffed.missing.seats == missing.seats
  expect staffed.seating.children_without_seats.size + staffed.seating.adults_without_seats.size
    == missing.seats
  if missing.adults > 0 {
    expect lacks_adults(with_more_adults(trip, missing.adults - 1))
  }
}

test "the last bus is needed, and only the last children go without seats" (seed: u64) {
  trip = random_trip(seed)
  result = plan(trip)
  seating = result.seating
  children = trip.children.filter(child => model.attends(trip, child)).map(child => child.id)
  expect seating.children_without_seats == children.last_items(seating.children_without_seats.size)
  if not seating.adults_without_seats.is_empty() {
    expect seating.children_without_seats == children
  }

  if result.missing.seats > 0 { expect seating.buses.size == trip.buses.size }
  if seating.buses.size > 0 {
    expect plan(Trip { ..trip, buses: trip.buses[..seating.buses.size - 1] }).missing.seats > 0
  }
}

test "a plan is ready exactly when nothing is missing" (seed: u64) {
  result = plan(random_trip(seed))
  missing = result.missing
  expect result.is_ready == (missing.families.size + missing.adults + missing.seats == 0)
  expect lacks_adults(result) == (missing.adults > 0)
}

test "one round of calls settles every family, and nobody else is left waiting" (seed: u64) {
  var trip = random_trip(seed)
  for family in plan(trip).missing.families {
    for need in family.needs {
      for guardian in family.guardians {
        var reply = Slip {
          id: "reply {trip.slips.size}",
          child: need.child,
          guardian,
          dated: utc(day(4)),
          is_signed: true,
        }

        match need.topic {
          :trip => reply.trip = :no
          :activity => reply.activities[need.activity else panic("the topic has an activity")] = :no
          :pickup => reply.pickup = "Rosa"
        }

        trip.slips.push(reply)
      }
    }
  }

  result = plan(trip)
  expect result.missing.families == []
  for at, each in result.children {
    expect trip.children[at].is_absent or each.trip.status is :granted | :refused
    if each.is_attending {
      expect each.pickup.decision.status is :granted | :refused | :unanswered
    }
  }

  for at, lists in result.stops {
    if trip.stops[at].activities.first()?.capacity != 0 {
      expect lists.alternatives.all(each => each.reason is :refused | :no_room)
    }
  }
}

test "the order of the slips changes nobody's place" (seed: u64) {
  trip = random_trip(seed)
  before = plan(trip)
  after = plan(Trip { ..trip, slips: trip.slips.reversed() })
  expect before.stops == after.stops and before.seating == after.seating
  expect before.children.map(each => each.pickup.adult)
    == after.children.map(each => each.pickup.adult)
}

test "a character that can't be seen changes no pickup, wherever it's put" (seed: u64) {
  var trip = random_trip(seed), rng = random.new(~seed)
  before = plan(trip).children.map(each => each.pickup.decision)
  for edit slip in trip.slips {
    unseen = invisibles[rng.below(invisibles.size)]

    // A space does count inside a name.
    is_space = unseen.chars.all(c => c.is_space())
    slip.pickup.insert(if is_space { 0 } else { rng.below(slip.pickup.size + 1) }, unseen)
  }

  expect plan(trip).children.map(each => each.pickup.decision) == before
}
