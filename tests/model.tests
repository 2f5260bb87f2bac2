// A plain model of the rules in README.md and NOTES.md. It's slow and obvious, and calls none of
// the planner.

import time { Timestamp }

import /planning/consent { Decision, Status }
import /planning/families { Family, Need }
import /planning/stops { StopPlan }
import /planning/trip { Activity, Answer, Child, Slip, Stop, Trip }

pub fn trip_decision(trip: Trip, of: Child) -> Decision {
  decision(trip, of, slip => word(slip.trip))
}

pub fn activity_decision(trip: Trip, of: Child, id: Str) -> Decision {
  decision(trip, of, slip => word(slip.activities.get(id) else :blank))
}

pub fn pickup_decision(trip: Trip, of: Child) -> Decision {
  decision(trip, of, slip => pickup_word(slip))
}

// The adult who may pick the child up, as a plain name.
pub fn pickup_adult(trip: Trip, of: Child) -> Text? {
  if pickup_decision(trip, of).status != :granted { return none }
  plain_name(standing(trip, of, slip => pickup_word(slip))[0].pickup)
}

pub fn plain_name(name: Str) -> Text { name.trim().lower_ascii() }

pub fn attends(trip: Trip, child: Child) -> Bool {
  not child.is_absent and trip_decision(trip, child).status == :granted
}

fn word(answer: Answer) -> Text {
  if answer == :blank { "" } else { answer.name }
}

fn pickup_word(slip: Slip) -> Text {
  name = plain_name(slip.pickup)
  if name is "-" | "n/a" | "na" | "no" | "none" | "nobody" | "no one" { "no" } else { name }
}

// `answer` gives a slip's yes, no or name, and is empty for a blank.
fn decision(trip: Trip, of: Child, answer: fn(Slip) -> Text) -> Decision {
  slips = standing(trip, of, answer)
  Decision { status: status(slips, answer), slips: slips.map(slip => slip.id) }
}

// Reads each guardian's slips in the order of their dates. A signed answer clears what they said
// before it.
fn standing(trip: Trip, of: Child, answer: fn(Slip) -> Text) -> List<Slip> {
  var kept = Set<Text>()
  for guardian in of.guardians {
    sent = trip.slips.filter(slip => slip.child == of.id and slip.guardian == guardian)
    var own = List<Slip>()
    for slip in sent.filter(each => answer(each) != "").sorted_by(each => each.dated.moment) {
      if slip.is_signed { own.retain(earlier => outlasts(earlier, slip)) }
      own.push(slip)
    }

    kept.extend(own.map(slip => slip.id))
  }

  trip.slips.filter(slip => kept.has(slip.id))
}

fn outlasts(earlier: Slip, next: Slip) -> Bool {
  gap = next.dated.moment - earlier.dated.moment
  gap == 0s or (is_at_midnight(earlier) and not is_at_midnight(next) and gap < 24h)
}

fn is_at_midnight(slip: Slip) -> Bool {
  (stamp, offset) = Timestamp.parse_zoned("{slip.dated}") catch _ {
    panic("a slip's date is valid")
  }

  (seconds, nanos) = stamp.to_parts()
  (seconds + offset * 60) % 86_400 == 0 and nanos == 0
}

fn status(slips: [Slip], answer: fn(Slip) -> Text) -> Status {
  if slips.is_empty() { return :unanswered }

  signed = slips.filter(slip => slip.is_signed)
  if Set.of(slips.map(answer)).size == 1 {
    if signed.is_empty() { return :unsigned }
    return if answer(slips[0]) == "no" { :refused } else { :granted }
  }

  is_one_guardian = slips.all(slip => slip.guardian == slips[0].guardian)
  if is_one_guardian and Set.of(signed.map(answer)).size <= 1 { :unsigned } else { :conflicting }
}

// The calls to make, given who is in which group.
pub fn families(trip: Trip, stop_plans: [StopPlan]) -> List<Family> {
  var calls = List<Family>()
  for child in trip.children {
    for need in needs(trip, stop_plans, child) {
      match calls.find_where(call => Set.of(call.guardians) == Set.of(child.guardians)) {
        some(at) => calls[at].needs.push(need)
        none => calls.push(Family { guardians: child.guardians.sorted(), needs: [need] })
      }
    }
  }

  calls
}

fn needs(trip: Trip, stop_plans: [StopPlan], of: Child) -> List<Need> {
  going = trip_decision(trip, of)
  if of.is_absent or going.status == :refused { return [] }

  var found = List<Need>()
  if going.status != :granted {
    found.push(Need { child: of.id, topic: :trip, decision: going })
  }

  for at, stop in trip.stops {
    for activity in stop.activities {
      if activity.capacity == 0 { continue }
      if activity.id == own_activity(trip, stop, stop_plans[at], of) { break }

      answer = activity_decision(trip, of, activity.id)
      if answer.status is :unanswered | :unsigned | :conflicting {
        found.push_unique(Need {
          child: of.id,
          topic: :activity,
          activity: activity.id,
          decision: answer,
        })
      }
    }
  }

  pickup = pickup_decision(trip, of)
  if pickup.status is :unsigned | :conflicting {
    found.push(Need { child: of.id, topic: :pickup, decision: pickup })
  }

  found
}

// What the child does at the stop, or would do if they came and there were room.
fn own_activity(trip: Trip, stop: Stop, lists: StopPlan, of: Child) -> Text? {
  if attends(trip, of) {
    return lists.groups.first_where(group => group.children.has(of.id))?.activity
  }

  stop.activities.first_where(activity => {
    activity.capacity != 0 and activity_decision(trip, of, activity.id).status == :granted
  })?.id
}

// The children whose promise can be kept if there's room, in the roster's order.
pub fn promised(trip: Trip, stop: Stop) -> List<Child> {
  main = stop.activities.first() else return []
  trip.children.filter(child => {
    stop.promised.has(child.id)
      and attends(trip, child)
      and activity_decision(trip, child, main.id).status == :granted
  })
}

// The fewest children who can sit a stop out, promises aside. Any set of its activities leaves out
// the children who may do nothing else, beyond those that it has room for. By Hall's theorem, the
// worst set decides.
pub fn fewest_sitting_out(trip: Trip, stop: Stop) -> Int {
  permitted = trip.children.filter(child => attends(trip, child)).map(child => {
    stop.activities.filter(each => activity_decision(trip, child, each.id).status == :granted)
  })

  var subsets: List<List<Activity>> = [[]]
  for activity in stop.activities { subsets += subsets.map(subset => subset + [activity]) }

  subsets
      .map(subset => {
        confined = permitted.count(own => own.all(each => subset.has(each)))
        confined - subset.sum(each => each.capacity else permitted.size)
      })
      .max()
    else 0
}

// The fewest adults that these groups can lack. Any set of them lacks what it calls for, beyond the
// volunteers who would take one of them. By Hall's theorem, the worst set decides.
pub fn fewest_adults_missing(trip: Trip, stop: Stop, lists: StopPlan) -> Int {
  wanted = lists.groups.map(group => {
    rule = stop.activities.first_where(each => each.id == group.activity)?.supervision
    (group.activity, (rule else trip.sitting_out).adults)
  })

  var subsets: List<List<Text?>> = [[]]
  for activity in Set.of(wanted.map(each => each.0)) {
    subsets += subsets.map(subset => subset + [activity])
  }

  subsets
      .map(subset => {
        willing = trip.volunteers.count(volunteer => {
          subset.any(activity => volunteer.declines.all(id => activity != id))
        })

        wanted.filter(each => subset.has(each.0)).sum(each => each.1) - willing
      })
      .max()
    else 0
}
