// Finds the mistakes in a trip's records. A trip that has one isn't planned, since a slip with a
// mistyped child or activity could be hiding a guardian's no.

part proofs/problems

import ./text { is_visible, name_key }
import ./trip { Slip, Trip }

pub type ProblemKind =
  // The JSON isn't a trip: a field is missing or unknown, or a value is out of range.
  | malformed
  | blank_id
  | damaged_text
  | duplicate_id
  | no_guardian
  | unknown_child
  | not_a_guardian
  | unknown_activity
  | unknown_volunteer
  | dated_in_future
  | dated_too_early

// `path` says where the mistake is, as in slips[3].child, and `detail` is what was found there.
pub data Problem { kind: ProblemKind, path: Text, detail: Text }

// Returns every mistake, so that they can all be corrected at once.
pub fn find(trip: Trip) -> List<Problem> {
  claim result.is_empty() == has_no_mistakes(trip)
  claim if result.is_empty() { trip.children.all_distinct(child => child.id) }
  claim if result.is_empty() { trip.volunteers.all_distinct(volunteer => volunteer.id) }
  claim if result.is_empty() { trip.stops.all_distinct(stop => stop.id) }
  claim if result.is_empty() {
    every stop in trip.stops { stop.activities.all_distinct(activity => activity.id) }
  }

  claim if result.is_empty() {
    every slip in trip.slips { is_from_guardian(trip, slip) }
  }

  in_ids("children", trip.children.map(child => child.id))
    + in_ids("volunteers", trip.volunteers.map(volunteer => volunteer.id))
    + in_ids("slips", trip.slips.map(slip => slip.id))
    + in_ids("stops", trip.stops.map(stop => stop.id))
    + in_ids("buses", trip.buses.map(bus => bus.id))
    + in_guardians(trip)
    + in_chaperones(trip)
    + in_activity_ids(trip)
    + in_answers(trip)
    + in_declines(trip)
    + in_promises(trip)
    + in_slip_senders(trip)
    + in_dates_and_pickups(trip)
}

fn in_ids(list: Str, ids: [Text]) -> List<Problem> {
  claim result.is_empty() == are_sound_ids(ids)

  var problems = List<Problem>(), seen = Set<Text>()
  for at, id in ids {
    invariant are_keys_of(seen, ids[..at])

    // "mr. bell " is surely "Mr. Bell" again, who mustn't count as two adults.
    is_repeat = not seen.add(name_key(id))
    problems.append(in_id("{list}[{at}]", id, is_repeat))
  }

  problems
}

fn in_id(path: Str, id: Str, is_repeat: Bool) -> List<Problem> {
  claim result.is_empty() == (is_readable(id) and not is_repeat)

  var problems = List<Problem>()
  if not is_visible(id) { problems.push(Problem { kind: :blank_id, path, detail: id }) }
  if is_damaged(id) {
    problems.push(Problem { kind: :damaged_text, path, detail: id })
  }

  if is_repeat {
    problems.push(Problem { kind: :duplicate_id, path, detail: id })
  }

  problems
}

// Go's JSON writes U+FFFD for bytes that aren't UTF-8, which can make two people's names the same.
fn is_damaged(text: Str) -> Bool { text.contains("\u{FFFD}") }

fn in_guardians(trip: Trip) -> List<Problem> {
  claim result.is_empty() == has_sound_guardians(trip)

  var problems = List<Problem>()
  for at, child in trip.children {
    path = "children[{at}].guardians"
    problems.append(in_ids(path, child.guardians))
    if child.guardians.is_empty() {
      problems.push(Problem { kind: :no_guardian, path, detail: child.id })
    }
  }

  problems
}

fn in_chaperones(trip: Trip) -> List<Problem> {
  claim result.is_empty() == has_sound_chaperones(trip)

  known = Set.of(trip.volunteers.map(volunteer => volunteer.id))
  var problems = List<Problem>()
  for at, child in trip.children {
    if child.chaperone != "" and not known.has(child.chaperone) {
      path = "children[{at}].chaperone"
      problems.push(Problem { kind: :unknown_volunteer, path, detail: child.chaperone })
    }
  }

  problems
}

// Stops have to write an ID alike, since a no to "boat" wouldn't cover "Boat".
fn in_activity_ids(trip: Trip) -> List<Problem> {
  claim result.is_empty() == has_sound_activity_ids(trip)

  spellings = first_spellings(trip.activity_ids())
  proof first_spellings_decide(trip, spellings)

  var problems = List<Problem>()
  for at, stop in trip.stops {
    invariant problems.is_empty() == every done in trip.stops[..at] {
      are_sound_ids(done.activities.map(activity => activity.id))
        and are_spelled_as(done.activities.map(activity => activity.id), spellings)
    }

    ids = stop.activities.map(activity => activity.id)
    problems.append(in_ids_at_stop("stops[{at}].activities", ids, spellings))
  }

  problems
}

// An ID that the trip first spelled another way is a repeat too.
fn in_ids_at_stop(list: Str, ids: [Text], spellings: Map<Text, Text>) -> List<Problem> {
  claim result.is_empty() == (are_sound_ids(ids) and are_spelled_as(ids, spellings))

  var problems = List<Problem>(), seen = Set<Text>()
  for at, id in ids {
    invariant are_keys_of(seen, ids[..at])

    key = name_key(id)
    is_repeat = not seen.add(key) or (spellings.get(key) is some(first) and first != id)
    problems.append(in_id("{list}[{at}]", id, is_repeat))
  }

  problems
}

// Returns the first ID that has each key, by that key.
fn first_spellings(ids: Set<Text>) -> Map<Text, Text> {
  claim every id in ids { result.has(name_key(id)) }
  claim every key, first in result { ids.has(first) and name_key(first) == key }

  var spellings = Map<Text, Text>()
  for id in ids {
    key = name_key(id)
    if not spellings.has(key) { spellings[key] = id }
  }

  spellings
}

fn in_answers(trip: Trip) -> List<Problem> {
  claim result.is_empty() == has_sound_answers(trip)

  known = trip.activity_ids()
  var problems = List<Problem>()
  for at, slip in trip.slips {
    problems.append(unknown_activities("slips[{at}].activities", slip.activities.keys(), known))
  }

  problems
}

fn in_declines(trip: Trip) -> List<Problem> {
  claim result.is_empty() == has_sound_declines(trip)

  known = trip.activity_ids()
  var problems = List<Problem>()
  for at, volunteer in trip.volunteers {
    problems.append(unknown_activities("volunteers[{at}].declines", volunteer.declines, known))
  }

  problems
}

fn unknown_activities(path: Str, ids: [Text], known: Set<Text>) -> List<Problem> {
  claim result.is_empty() == every id in ids { known.has(id) }

  ids
    .filter(id => not known.has(id))
    .map(id => Problem { kind: :unknown_activity, path, detail: id })
}

fn in_promises(trip: Trip) -> List<Problem> {
  claim result.is_empty() == has_sound_promises(trip)

  known = Set.of(trip.children.map(child => child.id))
  var problems = List<Problem>()
  for at, stop in trip.stops {
    for entry, id in stop.promised {
      if not known.has(id) {
        path = "stops[{at}].promised[{entry}]"
        problems.push(Problem { kind: :unknown_child, path, detail: id })
      }
    }
  }

  problems
}

fn in_slip_senders(trip: Trip) -> List<Problem> {
  claim if result.is_empty() {
    every slip in trip.slips { is_from_guardian(trip, slip) }
  }

  claim if trip.children.all_distinct(child => child.id)
      and every slip in trip.slips { is_from_guardian(trip, slip) } {
    result.is_empty()
  }

  guardians_of = Map.of(trip.children, child => (child.id, child.guardians))
  var problems = List<Problem>()
  for at, slip in trip.slips {
    guardians = guardians_of.get(slip.child) else {
      problems.push(Problem { kind: :unknown_child, path: "slips[{at}].child", detail: slip.child })
      continue
    }

    if not guardians.has(slip.guardian) {
      path = "slips[{at}].guardian"
      problems.push(Problem { kind: :not_a_guardian, path, detail: slip.guardian })
    }
  }

  problems
}

// These go together so that each slip's are reported before the next one's.
fn in_dates_and_pickups(trip: Trip) -> List<Problem> {
  claim result.is_empty()
    == every slip in trip.slips { has_possible_date(trip, slip) and has_sound_pickup(slip) }

  var problems = List<Problem>()
  for at, slip in trip.slips {
    // A mistyped year would let this slip override everything that its guardian sends afterward.
    if slip.dated.moment > trip.as_of {
      path = "slips[{at}].dated"
      problems.push(Problem { kind: :dated_in_future, path, detail: "{slip.dated.moment}" })
    }

    // Or it would let what the guardian sent before override this slip.
    if slip.dated.moment < trip.sent_out {
      path = "slips[{at}].dated"
      problems.push(Problem { kind: :dated_too_early, path, detail: "{slip.dated.moment}" })
    }

    if is_damaged(slip.pickup) {
      path = "slips[{at}].pickup"
      problems.push(Problem { kind: :damaged_text, path, detail: slip.pickup })
    }
  }

  problems
}

// The rest states the rules for the claims.

pub spec fn has_no_mistakes(trip: Trip) -> Bool {
  opaque
  are_sound_ids(trip.children.map(child => child.id))
    and are_sound_ids(trip.volunteers.map(volunteer => volunteer.id))
    and are_sound_ids(trip.slips.map(slip => slip.id))
    and are_sound_ids(trip.stops.map(stop => stop.id))
    and are_sound_ids(trip.buses.map(bus => bus.id))
    and has_sound_guardians(trip)
    and has_sound_chaperones(trip)
    and has_sound_activity_ids(trip)
    and has_sound_answers(trip)
    and has_sound_declines(trip)
    and has_sound_promises(trip)
    and every slip in trip.slips {
      is_from_guardian(trip, slip) and has_possible_date(trip, slip) and has_sound_pickup(slip)
    }
}

pub spec fn are_sound_ids(ids: [Text]) -> Bool {
  ids.all_distinct(id => name_key(id)) and every id in ids { is_readable(id) }
}

pub spec fn is_readable(id: Str) -> Bool { is_visible(id) and not id.contains("\u{FFFD}") }

spec fn are_spelled_as(ids: [Text], spellings: Map<Text, Text>) -> Bool {
  every id in ids {
    if spellings.get(name_key(id)) is some(first) { first == id }
  }
}

pub spec fn has_sound_guardians(trip: Trip) -> Bool {
  every child in trip.children { child.guardians.size > 0 and are_sound_ids(child.guardians) }
}

pub spec fn has_sound_chaperones(trip: Trip) -> Bool {
  every child in trip.children {
    child.chaperone == "" or any volunteer in trip.volunteers { volunteer.id == child.chaperone }
  }
}

pub spec fn has_sound_activity_ids(trip: Trip) -> Bool {
  (every stop in trip.stops { are_sound_ids(stop.activities.map(activity => activity.id)) })
    and spells_activities_alike(trip)
}

pub spec fn spells_activities_alike(trip: Trip) -> Bool {
  every one: Text {
    every other: Text {
      if trip.offers(one) and trip.offers(other) and name_key(one) == name_key(other) {
        one == other
      }
    }
  }
}

pub spec fn has_sound_answers(trip: Trip) -> Bool {
  every slip in trip.slips {
    every id, _ in slip.activities { trip.offers(id) }
  }
}

pub spec fn has_sound_declines(trip: Trip) -> Bool {
  every volunteer in trip.volunteers {
    every id in volunteer.declines { trip.offers(id) }
  }
}

pub spec fn has_sound_promises(trip: Trip) -> Bool {
  every stop in trip.stops {
    every id in stop.promised {
      any child in trip.children { child.id == id }
    }
  }
}

pub spec fn is_from_guardian(trip: Trip, slip: Slip) -> Bool {
  any child in trip.children {
    child.id == slip.child and child.guardians.has(slip.guardian)
  }
}

pub spec fn has_possible_date(trip: Trip, slip: Slip) -> Bool {
  trip.sent_out <= slip.dated.moment <= trip.as_of
}

pub spec fn has_sound_pickup(slip: Slip) -> Bool { not slip.pickup.contains("\u{FFFD}") }
