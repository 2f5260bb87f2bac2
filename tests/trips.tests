// Makes random trips that are small and crowded, so that slips tie and clash, activities fill up,
// and adults and seats run short.

import random { Rng }

import /planning/dates { SlipDate }
import /planning/samples { activity, day, names, utc, written }
import /planning/trip { Activity, Answer, Bus, Child, Slip, Stop, Supervision, Trip, Volunteer }

// It isn't in teams, and has no wishes or promises.
pub fn random_trip(seed: u64) -> Trip {
  var rng = random.new(seed)
  stops = names("stop ", rng.below(4)).map(id => random_stop(edit rng, id))
  offered = Set.of(stops.flat_map(stop => stop.activities.map(each => each.id))).keys()
  children = names("child ", rng.below(9)).map(id => random_child(edit rng, id))
  var slips = List<Slip>()
  for each in children {
    for _ in 0..rng.below(5) {
      slips.push(random_slip(edit rng, "slip {slips.size}", each, offered))
    }
  }

  rng.shuffle(edit slips)
  Trip {
    as_of: day(5),
    sent_out: day(0),
    children,
    slips,
    stops,
    sitting_out: Supervision { max_children: 1 + rng.below(4), adults: 1 + rng.below(2) },
    volunteers: names("adult ", rng.below(9)).map(id => {
      Volunteer { id, declines: offered.filter(_ => rng.below(4) == 0) }
    }),
    buses: names("bus ", rng.below(4))
      .map(id => Bus { id, seats: 4 + rng.below(6), adults: 1 + rng.below(3) }),
  }
}

// A random trip with more children who attend, so that teams outgrow groups and buses. It has
// wishes and promises too, whether or not it's in teams.
pub fn busy_trip(seed: u64, in_teams: Bool) -> Trip {
  var trip = Trip { ..random_trip(seed), in_teams }, rng = random.new(~seed)
  add_pupils(edit trip, edit rng)
  rng.shuffle(edit trip.children)
  rng.shuffle(edit trip.volunteers)
  for edit bus in trip.buses { bus.seats += rng.below(6) }
  add_wishes(edit trip, edit rng)
  add_promises(edit trip, edit rng)
  trip
}

// Each has one slip, with a signed yes for the trip.
fn add_pupils(edit trip: Trip, edit rng: Rng) {
  offered = trip.activity_ids().keys()
  for id in names("pupil ", rng.below(10)) {
    pupil = random_child(edit rng, id)
    trip.slips.push(Slip {
      ..random_slip(edit rng, id, pupil, offered),
      is_signed: true,
      trip: :yes,
    })

    trip.children.push(pupil)
  }
}

// Some children have a chaperone, and some have guardians who volunteer.
fn add_wishes(edit trip: Trip, edit rng: Rng) {
  for edit child in trip.children {
    if rng.below(4) == 0 { child.chaperone = rng.choice(trip.volunteers)?.id else "" }
    child.guardians += names("adult ", 9).filter(_ => rng.below(12) == 0)
  }
}

// A stop's promises may be repeated, or be more than can be kept.
fn add_promises(edit trip: Trip, edit rng: Rng) {
  for edit stop in trip.stops {
    if rng.below(3) == 0 { continue }
    for _ in 0..rng.below(12) {
      if rng.choice(trip.children) is some(child) { stop.promised.push(child.id) }
    }
  }
}

// Stops draw on the same few activities, so one is often offered twice, in a different position.
fn random_stop(edit rng: Rng, id: Str) -> Stop {
  var ids: List<Text> = ["museum", "boat", "beach", "garden", "zoo"]
  rng.shuffle(edit ids)
  ids.truncate(rng.below(6))
  Stop { id, activities: ids.map(each => random_activity(edit rng, each)) }
}

fn random_activity(edit rng: Rng, id: Str) -> Activity {
  capacity: Size? = if rng.below(3) == 0 { none } else { rng.below(4) }
  activity(id, 1 + rng.below(4), 1 + rng.below(2), capacity)
}

// There are few guardians, so children share some or all of theirs, listed in any order.
fn random_child(edit rng: Rng, id: Str) -> Child {
  var guardians = names("guardian ", 4)
  rng.shuffle(edit guardians)
  guardians.truncate(1 + rng.below(3))
  Child { id, guardians, is_absent: rng.below(9) == 0 }
}

// Half of the dates often tie. The others are on the same days, with or without a time, and in
// zones that put some of them exactly 24 hours apart.
fn random_date(edit rng: Rng) -> SlipDate {
  if rng.below(2) == 0 { return utc(day(rng.below(3))) }

  times: List<Text> = ["00:00:00", "00:00:00", "00:00:00", "00:00:01", "19:00:00", "23:59:59"]
  zones: List<Text> = ["Z", "Z", "-05:00", "+05:00"]
  written("2027-01-{16 + rng.below(2)}T{times[rng.below(6)]}{zones[rng.below(4)]}")
}

fn random_slip(edit rng: Rng, id: Str, of: Child, offered: [Text]) -> Slip {
  answers: List<Answer> = [:yes, :yes, :yes, :yes, :blank, :no]
  nobody: List<Text> = ["-", " N/A", "Na", "no", "NONE ", "Nobody", "no one"]
  pickups: List<Text> = [
    "",
    "",
    " ",
    "Aunt Jo",
    " aunt JO",
    "Rosa",
    "Nona",
    nobody[rng.below(7)],
    nobody[rng.below(7)],
  ]
  answered = offered.filter(_ => rng.below(5) > 0)
  Slip {
    id,
    child: of.id,
    guardian: of.guardians[rng.below(of.guardians.size)],
    dated: random_date(edit rng),
    is_signed: rng.below(6) > 0,
    trip: answers[rng.below(6)],
    activities: Map.of(answered, each => (each, answers[rng.below(6)])),
    pickup: pickups[rng.below(pickups.size)],
  }
}
