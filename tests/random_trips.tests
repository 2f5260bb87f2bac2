// Plans random trips that are small and crowded, so that slips tie and clash, activities fill up,
// and adults and seats run short.

import random { Rng }

import /fieldtrip { Plan, plan }
import /planning/consent { Status }
import /planning/samples { activity, child, day, names }
import /planning/trip { Activity, Answer, Bus, Child, Slip, Stop, Supervision, Trip, Volunteer }

const activity_ids: List<Text> = ["museum", "boat", "beach", "garden"]

fn random_trip(seed: u64) -> Trip {
  var rng = random.new(seed)
  children =
    names("child ", rng.below(9)).map(id => Child { ..child(id), is_absent: rng.below(9) == 0 })
  var slips = List<Slip>()
  for each in children {
    for _ in 0..rng.below(5) { slips.push(random_slip(edit rng, "slip {slips.size}", each)) }
  }

  Trip {
    as_of: day(5),
    children,
    slips,
    stops: [
      Stop {
        id: "town",
        activities: ["museum", "garden"].map(id => random_activity(edit rng, id)),
      },
      Stop {
        id: "harbor",
        activities: ["boat", "beach", "garden"].map(id => random_activity(edit rng, id)),
      },
    ],
    sitting_out: Supervision { max_children: 1 + rng.below(4), adults: 1 },
    volunteers: names("adult ", rng.below(9)).map(id => {
      Volunteer { id, declines: activity_ids.filter(_ => rng.below(4) == 0) }
    }),
    buses: names("bus ", rng.below(4))
      .map(id => Bus { id, seats: 4 + rng.below(6), adults: 1 + rng.below(3) }),
  }
}

fn random_slip(edit rng: Rng, id: Str, of: Child) -> Slip {
  answers: List<Answer> = [:yes, :yes, :yes, :yes, :blank, :no]
  pickups: List<Text> = ["", "", "", "", "Aunt Jo", "Rosa"]
  Slip {
    id,
    child: of.id,
    guardian: of.guardians[rng.below(2)],
    dated: day(rng.below(3)),
    is_signed: rng.below(6) > 0,
    trip: answers[rng.below(6)],
    activities: Map.of(activity_ids, each => (each, answers[rng.below(6)])),
    pickup: pickups[rng.below(6)],
  }
}

fn random_activity(edit rng: Rng, id: Str) -> Activity {
  capacity: Size? = if rng.below(2) == 0 { none } else { rng.below(4) }
  activity(id, 1 + rng.below(4), 1 + rng.below(2), capacity)
}

// A plain model. It reads each guardian's slips a day at a time, and a signed answer clears what
// they said on earlier days.
fn model_status(trip: Trip, of: Child, answer: fn(Slip) -> Answer) -> Status {
  var standing = List<Slip>()
  for guardian in of.guardians {
    var own = List<Slip>()
    for number in 0..=5 {
      today = trip.slips.filter(slip => {
        slip.guardian == guardian and slip.dated == day(number) and answer(slip) != :blank
      })

      if today.any(slip => slip.is_signed) { own.clear() }
      own.extend(today)
    }

    standing.append(own)
  }

  yeses = standing.filter(slip => answer(slip) == :yes)
  noes = standing.filter(slip => answer(slip) == :no)
  if standing.is_empty() { return :unanswered }
  if yeses.is_empty() or noes.is_empty() {
    if not standing.any(slip => slip.is_signed) { return :unsigned }
    return if noes.is_empty() { :granted } else { :refused }
  }

  is_one_guardian = standing.all(slip => slip.guardian == standing[0].guardian)
  are_both_signed = yeses.any(slip => slip.is_signed) and noes.any(slip => slip.is_signed)
  if is_one_guardian and not are_both_signed { :unsigned } else { :conflicting }
}

test "permissions agree with a plain model" (seed: u64) {
  trip = random_trip(seed)
  for at, resolved in plan(trip).children {
    expect resolved.trip.status == model_status(trip, trip.children[at], slip => slip.trip)
    for id in activity_ids {
      expected = model_status(trip, trip.children[at], slip => slip.activities[id])
      expect resolved.activities[id].status == expected
    }
  }
}

test "a child misses a permitted activity only when it's full, and none is overfull" (seed: u64) {
  trip = random_trip(seed)
  result = plan(trip)
  for at, stop in trip.stops {
    var waiting = result.children.filter(each => each.is_attending)
    for offered in stop.activities {
      inside = result.stops[at].groups
        .filter(group => group.activity == offered.id)
        .flat_map(group => group.children)
      waiting.retain(each => not inside.has(each.child))
      if offered.capacity is some(capacity) { expect inside.size <= capacity }
      if waiting.any(each => each.activities[offered.id].status == :granted) {
        expect inside.size == offered.capacity
      }
    }
  }
}

test "every volunteer is in a group or spare, at each stop" (seed: u64) {
  trip = random_trip(seed)
  for lists in plan(trip).stops {
    listed = lists.groups.flat_map(group => group.adults) + lists.spare_adults
    expect listed.sorted() == trip.volunteers.map(volunteer => volunteer.id)
  }
}

fn with_more_adults(trip: Trip, count: Size) -> Plan {
  plan(Trip {
    ..trip,
    volunteers: trip.volunteers + names("new ", count).map(id => Volunteer { id }),
  })
}

fn lacks_adults(result: Plan) -> Bool { result.missing.groups.size + result.missing.buses.size > 0 }

test "the adults that are asked for are enough, and one fewer isn't" (seed: u64) {
  trip = random_trip(seed)
  missing = plan(trip).missing
  staffed = with_more_adults(trip, missing.adults)
  expect not lacks_adults(staffed) and staffed.missing.adults == 0
  expect staffed.missing.seats == missing.seats
  expect staffed.seating.children_without_seats.size + staffed.seating.adults_without_seats.size
    == missing.seats
  if missing.adults > 0 {
    expect lacks_adults(with_more_adults(trip, missing.adults - 1))
  }
}

test "a plan is ready exactly when nothing is missing" (seed: u64) {
  result = plan(random_trip(seed))
  missing = result.missing
  expect result.is_ready == (missing.families.size + missing.adults + missing.seats == 0)
  expect lacks_adults(result) == (missing.adults > 0)
}

test "one round of calls settles every family, and nobody else is left waiting" (seed: u64) {
  var trip = random_trip(seed)
  for family in plan(trip).missing.families {
    for need in family.needs {
      for guardian in family.guardians {
        var reply = Slip {
          id: "reply {trip.slips.size}",
          child: need.child,
          guardian,
          dated: day(4),
          is_signed: true,
        }

        match need.topic {
          :trip => reply.trip = :no
          :activity => reply.activities[need.activity else panic("the topic has an activity")] = :no
          :pickup => reply.pickup = "Rosa"
        }

        trip.slips.push(reply)
      }
    }
  }

  result = plan(trip)
  expect result.missing.families == []
  for at, each in result.children {
    expect trip.children[at].is_absent or each.trip.status is :granted | :refused
    if each.is_attending { expect each.pickup.decision.status is :granted | :unanswered }
  }

  for at, lists in result.stops {
    if trip.stops[at].activities[0].capacity != 0 {
      expect lists.alternatives.all(each => each.reason is :refused | :no_room)
    }
  }
}

test "the order of the slips changes nobody's place" (seed: u64) {
  trip = random_trip(seed)
  before = plan(trip)
  after = plan(Trip { ..trip, slips: trip.slips.reversed() })
  expect before.stops == after.stops and before.seating == after.seating
  expect before.children.map(each => each.pickup.adult)
    == after.children.map(each => each.pickup.adult)
}
