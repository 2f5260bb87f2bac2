import random
import unicode

import ./samples { activity, day, harbor_trip, slip, utc }
import ./trip { Bus, Child, Stop, Volunteer }

fn found(trip: Trip) -> List<Text> {
  find(trip).map(problem => "{problem.path} {problem.kind.name} {problem.detail}")
}

test "sound records have no problems" { expect found(harbor_trip()) == [] }

test "an ID can't be used twice in one list" {
  var trip = harbor_trip()
  trip.children.push(trip.children[0])
  trip.children[1].guardians.push("bo's mom")
  trip.volunteers.push(trip.volunteers[1])
  trip.slips.push(trip.slips[0])
  trip.stops[0].activities.push(trip.stops[0].activities[0])
  trip.stops[1].id = "town"
  trip.buses.push(trip.buses[0])
  expect found(trip) == [
    "children[2] duplicate_id ann",
    "volunteers[3] duplicate_id vic",
    "slips[2] duplicate_id ann's slip",
    "stops[1] duplicate_id town",
    "buses[1] duplicate_id yellow",
    "children[1].guardians[2] duplicate_id bo's mom",
    "stops[0].activities[1] duplicate_id museum",
  ]
}

// Returns the ID with some of its letters in capitals, and perhaps with spaces around it.
fn retyped(id: Str, seed: u64) -> Text {
  var rng = random.new(seed)
  spaces: List<Text> = ["", "", " ", "  ", "\t", "\n", "\u{A0}", "\u{3000}"]
  var typed = copy spaces[rng.below(spaces.size)]
  for c in id.chars {
    typed.push_char(if rng.below(2) == 0 { unicode.upper_char(c) } else { c })
  }

  typed + spaces[rng.below(spaces.size)]
}

test "an ID that's typed again in any case, or with outer spaces, is a repeat" (seed: u64) {
  var trip = harbor_trip()
  trip.volunteers[1].id = "Inès"
  trip.children.push(Child { ..trip.children[0], id: retyped("ann", seed) })
  trip.volunteers.extend([Volunteer { id: retyped("inès", seed) }, Volunteer { id: "INÈS " }])
  trip.slips[1].id = retyped("ann's slip", seed)
  trip.stops[1].id = retyped("town", seed)
  trip.buses.push(Bus { ..trip.buses[0], id: retyped("yellow", seed) })
  trip.children[1].guardians[1] = retyped("bo's mom", seed)
  trip.stops[0].activities.push(activity(retyped("museum", seed), 8, 1))
  expect found(trip) == [
    "children[2] duplicate_id {retyped("ann", seed)}",
    "volunteers[3] duplicate_id {retyped("inès", seed)}",
    "volunteers[4] duplicate_id INÈS ",
    "slips[1] duplicate_id {retyped("ann's slip", seed)}",
    "stops[1] duplicate_id {retyped("town", seed)}",
    "buses[1] duplicate_id {retyped("yellow", seed)}",
    "children[1].guardians[1] duplicate_id {retyped("bo's mom", seed)}",
    "stops[0].activities[1] duplicate_id {retyped("museum", seed)}",
  ]
}

test "an ID that's typed again with a character that can't be seen is a repeat" {
  var trip = harbor_trip()
  id = each("uma\u{200B}", "u\u{AD}ma", "\u{FEFF} Uma")
  trip.volunteers.push(Volunteer { id })
  expect found(trip) == ["volunteers[3] duplicate_id {id}"]
}

test "other spellings are other IDs" {
  var trip = harbor_trip()
  trip.volunteers[0].id = "Mr. Bell"
  trip.volunteers[1].id = each("Mrs. Bell", "Mr Bell", "Mr.  Bell", "Mr. Béll")
  expect found(trip) == []
}

test "a reference has to match its ID exactly" {
  var trip = harbor_trip()
  trip.slips[0].child = "ann "
  trip.slips[1].guardian = "Bo's Mom"
  trip.slips[1].activities[" boat"] = :no
  expect found(trip) == [
    "slips[1].activities unknown_activity  boat",
    "slips[0].child unknown_child ann ",
    "slips[1].guardian not_a_guardian Bo's Mom",
  ]
}

test "a chaperone has to be exactly a volunteer's ID, even for a child who's absent" {
  var trip = harbor_trip()
  id = each("Uma", "uma\u{200B}", " ", "bo's mom")
  trip.children[0].chaperone = "uma"
  trip.children[1].chaperone = id
  trip.children[1].is_absent = each(true, false)
  expect found(trip) == ["children[1].chaperone unknown_volunteer {id}"]
}

test "an activity may be offered at two stops" {
  var trip = harbor_trip()
  trip.stops[0].activities.push(trip.stops[1].activities[1])
  expect found(trip) == []
}

test "an activity is a repeat if its stop has it already, or it was first spelled another way" (
  seed: u64,
) {
  var rng = random.new(seed), trip = Trip { ..harbor_trip(), slips: [], stops: [] }
  spellings: List<List<Text>> = [["boat", "Boat", " boat", "bo\u{200B}at"], ["zoo", "ZOO"]]
  var first = Map<Int, Text>(), expected = List<Text>()
  for stop_at in 0..rng.below(5) {
    var stop = Stop { id: "stop {stop_at}" }, here = Set<Int>()
    for at in 0..rng.below(4) {
      which = rng.below(2)
      id = spellings[which][rng.below(spellings[which].size)]
      stop.activities.push(activity(id, 6, 1))
      if not first.has(which) { first[which] = id }
      if not here.add(which) or id != first[which] {
        expected.push("stops[{stop_at}].activities[{at}] duplicate_id {id}")
      }
    }

    trip.stops.push(stop)
  }

  expect found(trip) == expected
}

test "a slip has to come from a guardian of a child on the roster" {
  var trip = harbor_trip()
  trip.slips[0].child = "anne"
  trip.slips[1].guardian = "ann's mom"
  expect found(trip)
    == ["slips[0].child unknown_child anne", "slips[1].guardian not_a_guardian ann's mom"]
}

test "a no for a mistyped activity isn't lost" {
  var trip = harbor_trip()
  trip.slips[0].activities["baot"] = :no
  trip.volunteers[2].declines = ["boat", "Beach"]
  expect found(trip) == [
    "slips[0].activities unknown_activity baot",
    "volunteers[2].declines unknown_activity Beach",
  ]
}

test "a slip may be dated now, but no later" {
  var trip = harbor_trip()
  trip.slips[0].dated = utc(day(9))
  trip.slips[1].dated = utc(day(9) + 1s)
  expect found(trip) == ["slips[1].dated dated_in_future {day(9) + 1s}"]
}

test "a slip may be dated as the slips went out, but no earlier, signed or not" {
  var trip = harbor_trip()
  trip.slips[0].dated = utc(day(0))
  trip.slips[1].dated = utc(day(0) - 1us)
  trip.slips[1].is_signed = each(true, false)
  trip.children[1].is_absent = each(true, false)
  expect found(trip) == ["slips[1].dated dated_too_early {day(0) - 1us}"]
}

test "a trip can be planned before its slips go out, but no slip can be back yet" {
  var trip = Trip { ..harbor_trip(), sent_out: day(11), slips: [] }
  expect found(trip) == []

  trip.slips.push(Slip { ..slip("ann", []), dated: utc(day(10)) })
  expect found(trip)
    == ["slips[0].dated dated_in_future {day(10)}", "slips[0].dated dated_too_early {day(10)}"]
}

test "blank IDs, damaged text and a child with nobody to contact are found" {
  var trip = harbor_trip()
  trip.volunteers[0].id = ""
  trip.volunteers[1].id = "Jos\u{FFFD}"
  trip.slips[0].pickup = "Ren\u{FFFD}"
  trip.children.push(Child { id: "cy" })
  expect found(trip) == [
    "volunteers[0] blank_id ",
    "volunteers[1] damaged_text Jos\u{FFFD}",
    "children[2].guardians no_guardian cy",
    "slips[0].pickup damaged_text Ren\u{FFFD}",
  ]
}

test "a volunteer whose ID only looks empty isn't counted as an adult" {
  var trip = harbor_trip()
  trip.volunteers[2].id = "\u{200E}"
  expect found(trip) == ["volunteers[2] blank_id \u{200E}"]
}

test "a promise has to name a child exactly, even at a stop with no activities" {
  var trip = harbor_trip()
  trip.children[1].is_absent = true
  trip.stops[1].promised = ["bo", "ann", "bo"]
  expect found(trip) == []

  trip.stops[1].promised = ["bo", "Ann", "ann ", "Ann"]
  trip.stops.push(Stop { id: "lunch", promised: ["", "uma"] })
  expect found(trip) == [
    "stops[1].promised[1] unknown_child Ann",
    "stops[1].promised[2] unknown_child ann ",
    "stops[1].promised[3] unknown_child Ann",
    "stops[2].promised[0] unknown_child ",
    "stops[2].promised[1] unknown_child uma",
  ]
}

test "the mistakes in one activity's ID, or one slip's date and pickup, come before the next's" {
  var trip = harbor_trip()
  trip.stops[1].activities += [activity("Museum", 8, 1), activity(" ", 8, 1), activity("", 8, 1)]
  trip.slips[0].pickup = "Ren\u{FFFD}"
  trip.slips[1].dated = utc(day(10))
  expect found(trip) == [
    "stops[1].activities[2] duplicate_id Museum",
    "stops[1].activities[3] blank_id  ",
    "stops[1].activities[4] blank_id ",
    "stops[1].activities[4] duplicate_id ",
    "slips[0].pickup damaged_text Ren\u{FFFD}",
    "slips[1].dated dated_in_future {day(10)}",
  ]
}
