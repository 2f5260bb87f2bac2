// The harm that a plan must never do, in a guardian's terms. These claims use only the trip and the
// plan, and of the definitions that the library's other claims share, only `is_visible`,
// `means_nobody` and `name_key`.

part planning/proofs/proved

import ./fieldtrip { Plan }
import ./planning/buses
import ./planning/consent { Question }
import ./planning/families
import ./planning/groups
import ./planning/handovers
import ./planning/problems
import ./planning/proofs/limits { max_list_size }
import ./planning/roster
import ./planning/rules
import ./planning/stops { StopPlan }
import ./planning/teams { Team }
import ./planning/text { is_visible, means_nobody, name_key }
import ./planning/trip { Answer, Slip, Trip }

// If my child is in an activity, or has it as their alternative, one of their guardians signed a
// yes for it. And if I ever said no, even on a slip that I forgot to sign, I signed a yes afterward
// myself. A yes with a time isn't after a no that has only that day's date.
pub fn nobody_is_placed_against_a_no(trip: Trip) -> Plan {
  claim if succeeds {
    every lists in result.stops {
      every group in lists.groups {
        if group.activity is some(activity) {
          every child in group.children { has_consent(trip, child, :activity(activity)) }
        }
      }
    }
  }

  claim if succeeds {
    every lists in result.stops {
      every other in lists.alternatives {
        if other.activity is some(activity) { has_consent(trip, other.child, :activity(activity)) }
      }
    }
  }

  plan = fieldtrip.plan(trip)
  prove every child: Text {
    every activity: Text {
      if consent.is_permitted(roster.slips_for(trip, child), :activity(activity)) {
        has_consent(trip, child, :activity(activity))
      }
    }
  } by {
    permission_is_consent(trip, child, :activity(activity))
  }

  plan
}

// The same goes for the trip itself, and a child who's absent isn't taken.
pub fn nobody_is_taken_against_a_no(trip: Trip) -> Plan {
  claim if succeeds {
    every bus in result.seating.buses {
      every child in bus.children { may_come(trip, child) }
    }
  }

  claim if succeeds {
    every lists in result.stops {
      every group in lists.groups {
        every child in group.children { may_come(trip, child) }
      }
    }
  }

  plan = fieldtrip.plan(trip)
  prove every child: Text {
    if rules.attends(trip, child) { may_come(trip, child) }
  } by {
    permission_is_consent(trip, child, :trip)
  }

  prove every lists in plan.stops {
    every group in lists.groups {
      every child in group.children { groups.times_as_child(lists.groups, child) > 0 }
    }
  }

  prove every bus in plan.seating.buses {
    every child in bus.children { buses.all_children(plan.seating).count_of(child) > 0 }
  }

  plan
}

// No plan is made from a slip with a date on which it can't have been written, whatever it says and
// whether or not it's signed. Such a date could put my no before the yes that it takes back.
pub fn no_plan_rests_on_an_impossible_date(trip: Trip) -> Plan {
  claim if succeeds {
    every slip in trip.slips { trip.sent_out <= slip.dated.moment <= trip.as_of }
  }

  fieldtrip.plan(trip)
}

// If I name an adult for pickup, even on a slip that I forgot to sign, my child is released to
// nobody else until I've signed a later slip that answers again. And pickup is granted only to a
// name that can be read on a signed slip.
pub fn nobody_is_released_against_my_word(trip: Trip) -> Plan {
  claim if succeeds {
    every child in result.children {
      if child.pickup.decision.status == :granted {
        child.pickup.adult is some(name)
          and is_signed_for(trip, child.child, name)
          and every slip in trip.slips {
            if slip.child == child.child { allows_pickup(trip, slip, name) }
          }
      }
    }
  }

  plan = fieldtrip.plan(trip)
  prove every at, child in plan.children {
    if child.pickup.adult is some(name) {
      is_signed_for(trip, child.child, name) and every slip in trip.slips {
        if slip.child == child.child { allows_pickup(trip, slip, name) }
      }
    }
  } by {
    if child.pickup.adult is some(name) {
      prove roster.is_true_to(child, trip.children[at], roster.slips_for(trip, child.child))
      pickup_is_allowed(trip, child.child, name)
    }
  }

  plan
}

// While my last word on pickup is that nobody else may, even on a slip that I forgot to sign, my
// child is released to no other adult.
pub fn nobody_is_released_after_my_no(trip: Trip) -> Plan {
  claim if succeeds {
    every child in result.children {
      every slip in trip.slips {
        if slip.child == child.child and is_standing_no(trip, slip) {
          child.pickup.adult is none and child.pickup.decision.status != :granted
        }
      }
    }
  }

  nobody_is_released_against_my_word(trip)
}

// Whatever the case, outer spaces or unseen characters of their IDs, no child has two sets of
// permissions, no adult fills two places at a stop or on the buses, and no bus is used twice.
pub fn nobody_is_counted_twice(trip: Trip) -> Plan {
  claim if succeeds { are_different(result.children.map(each => each.child)) }
  claim if succeeds {
    every lists in result.stops { are_different(lists.groups.flat_map(group => group.adults)) }
  }

  claim if succeeds {
    are_different(result.seating.buses.flat_map(list => list.adults))
  }

  claim if succeeds { are_different(result.seating.buses.map(list => list.bus)) }

  plan = fieldtrip.plan(trip)
  prove are_different(trip.buses.map(bus => bus.id))
  prove every at, list in plan.seating.buses { list.bus == trip.buses[at].id }
  prove every at, lists in plan.stops {
    are_different(lists.groups.flat_map(group => group.adults))
  } by {
    prove rules.has_enough_adults_where_ready(trip, trip.stops[at], lists)
    adults_are_different(trip, lists.groups)
  }

  plan
}

// My no can't miss an activity because it's written another way. Any two IDs that count as the same
// are written alike, whether they're in a child's permissions or on a group at any stop.
pub fn no_activity_has_two_spellings(trip: Trip) -> Plan {
  claim if succeeds {
    every one: Text {
      every other: Text {
        if has_activity(result, one) and has_activity(result, other) {
          one == other or name_key(one) != name_key(other)
        }
      }
    }
  }

  plan = fieldtrip.plan(trip)
  prove problems.spells_activities_alike(trip)
  prove every at, lists in plan.stops {
    every group in lists.groups {
      if group.activity is some(id) { trip.offers(id) }
    }
  } by {
    prove rules.has_enough_adults_where_ready(trip, trip.stops[at], lists)
  }

  plan
}

// Nobody is sent to an activity that's called off at their stop.
pub fn nobody_is_sent_to_what_is_called_off(trip: Trip) -> Plan {
  claim if succeeds {
    result.stops.size == trip.stops.size and every at, stop in trip.stops {
      every activity in stop.activities {
        if activity.capacity == 0 {
          every group in result.stops[at].groups { group.activity != activity.id }
        }
      }
    }
  }

  fieldtrip.plan(trip)
}

// If my child was promised a place, I'm never told that there was no room while a child with no
// promise is in that activity.
pub fn no_promise_gives_way_to_a_child_without_one(trip: Trip) -> Plan {
  claim if succeeds {
    result.stops.size == trip.stops.size and every at, stop in trip.stops {
      every mine in result.stops[at].alternatives {
        if stop.promised.has(mine.child) and mine.reason == :no_room {
          every group in result.stops[at].groups {
            if stop.activities.first() is some(main) and group.activity == main.id {
              every child in group.children { stop.promised.has(child) }
            }
          }
        }
      }
    }
  }

  fieldtrip.plan(trip)
}

// A plan that's ready hasn't forgotten my child. They have a seat on a bus, unless they're absent
// or a guardian signed a no for the trip.
pub fn a_ready_plan_forgets_nobody(trip: Trip) -> Plan {
  claim if succeeds and result.is_ready {
    every child in trip.children {
      child.is_absent
        or (any bus in result.seating.buses { bus.children.has(child.id) })
        or any slip in trip.slips {
          slip.child == child.id and slip.is_signed and slip.trip == :no
        }
    }
  }

  plan = fieldtrip.plan(trip)
  if plan.is_ready {
    prove every at, child in trip.children {
      child.is_absent or plan.children[at].trip.status is :granted | :refused
    } by {
      trip_is_settled(trip, plan, at)
    }

    prove every at, child in trip.children {
      if plan.children[at].is_attending { buses.all_children(plan.seating).count_of(child.id) == 1 }
    }

    prove every at, child in trip.children {
      if plan.children[at].is_attending {
        any bus in plan.seating.buses { bus.children.has(child.id) }
      }
    }

    prove every at, child in trip.children {
      if plan.children[at].trip.status == :refused {
        any slip in trip.slips {
          slip.child == child.id and slip.is_signed and slip.trip == :no
        }
      }
    } by {
      refusal_is_signed(trip, child.id, plan.children[at].trip)
    }
  }

  plan
}

// My child is in at most one team, and rides its chaperone's bus. In a ready plan in teams, they
// have one if they attend.
pub fn a_child_has_one_chaperone(trip: Trip) -> Plan {
  claim if succeeds {
    every child: Text { result.teams.sum(team => team.children.count_of(child)) <= 1 }
  }

  claim if succeeds {
    every team in result.teams {
      any bus in result.seating.buses {
        bus.bus == team.bus
          and bus.adults.has(team.chaperone)
          and every child in team.children { bus.children.has(child) }
      }
    }
  }

  claim if succeeds and trip.in_teams and result.is_ready {
    every each in result.children {
      if each.is_attending {
        any team in result.teams { team.children.has(each.child) }
      }
    }
  }

  fieldtrip.plan(trip)
}

// At every stop, each child in my team is either in my group or in exactly one of my handovers,
// which names the group that they're really in.
pub fn a_chaperone_knows_where_each_child_is(trip: Trip) -> Plan {
  claim if succeeds {
    every team in result.teams {
      every lists in result.stops {
        every child in team.children { is_accounted_for(child, team, lists) }
      }
    }
  }

  plan = fieldtrip.plan(trip)
  prove every team in plan.teams {
    every lists in plan.stops {
      every child in team.children { is_accounted_for(child, team, lists) }
    }
  } by {
    prove team.children.count_of(child) <= teams.times_in_team(plan.teams, child) <= 1
    one_group_decides(child, team, lists)
  }

  plan
}

pub spec fn is_accounted_for(child: Text, team: Team, lists: StopPlan) -> Bool {
  is_with_me = any group in lists.groups {
    group.adults.has(team.chaperone) and group.children.has(child)
  }

  times = team.handovers.count(each => each.stop == lists.stop and each.child == child)
  times == (if is_with_me { 0 } else { 1 }) and every each in team.handovers {
    if each.stop == lists.stop and each.child == child {
      lists.groups.get(each.group) is some(group) and group.children.has(child)
    }
  }
}

pub spec fn has_consent(trip: Trip, child: Text, question: Question) -> Bool {
  opaque
  has_yes = any slip in trip.slips {
    is_signed_yes(slip, child, question)
      and any listed in trip.children { listed.id == child and listed.guardians.has(slip.guardian) }
  }

  has_yes and every no in trip.slips {
    if no.child == child and answer_to(no, question) == :no {
      any yes in trip.slips {
        is_signed_yes(yes, child, question)
          and yes.guardian == no.guardian
          and is_dated_after(yes, no)
      }
    }
  }
}

// If my slip has only a date, I may have written it at any time that day, so one with a time on the
// same day doesn't count as coming after it.
pub spec fn is_dated_after(later: Slip, slip: Slip) -> Bool {
  start = slip.dated.moment.micros()
  is_that_day = start <= later.dated.moment.micros() < start + 24h.micros()
  later.dated.moment > slip.dated.moment
    and not (not slip.dated.has_time and later.dated.has_time and is_that_day)
}

pub spec fn is_signed_yes(slip: Slip, child: Text, question: Question) -> Bool {
  slip.child == child and slip.is_signed and answer_to(slip, question) == :yes
}

pub spec fn answer_to(slip: Slip, question: Question) -> Answer? {
  if question is :activity(id) { slip.activities.get(id) } else { slip.trip }
}

pub spec fn may_come(trip: Trip, child: Text) -> Bool {
  has_consent(trip, child, :trip)
    and any listed in trip.children { listed.id == child and not listed.is_absent }
}

pub spec fn are_different(ids: [Text]) -> Bool { ids.all_distinct(id => name_key(id)) }

pub spec fn has_activity(plan: Plan, id: Text) -> Bool {
  (any child in plan.children { child.activities.has(id) }) or any lists in plan.stops {
    any group in lists.groups { group.activity == id }
  }
}

pub spec fn is_signed_for(trip: Trip, child: Text, name: Text) -> Bool {
  any slip in trip.slips {
    slip.child == child and slip.is_signed and slip.pickup == name and is_name(slip.pickup)
  }
}

pub spec fn is_name(entry: Text) -> Bool { is_visible(entry) and not means_nobody(entry) }

pub spec fn allows_pickup(trip: Trip, slip: Slip, name: Text) -> Bool {
  not is_visible(slip.pickup)
    or name_key(slip.pickup) == name_key(name)
    or is_answered_again(trip, slip)
}

pub spec fn is_standing_no(trip: Trip, slip: Slip) -> Bool {
  is_visible(slip.pickup) and means_nobody(slip.pickup) and not is_answered_again(trip, slip)
}

pub spec fn is_answered_again(trip: Trip, slip: Slip) -> Bool {
  any later in trip.slips {
    later.child == slip.child
      and later.guardian == slip.guardian
      and later.is_signed
      and is_dated_after(later, slip)
      and is_visible(later.pickup)
  }
}
