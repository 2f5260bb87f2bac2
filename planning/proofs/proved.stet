// Shows that the rules that `plan` keeps rule out each of the harms in proved.stet.

part of proved

proof fn one_group_decides(child: Text, team: Team, lists: StopPlan) {
  require handovers.account_for(team.handovers, team.chaperone, team.children, lists)
  require team.children.count_of(child) == 1, groups.times_as_child(lists.groups, child) <= 1
  claim is_accounted_for(child, team, lists)
}

proof fn adults_are_different(trip: Trip, lists: [groups.Group]) {
  require are_different(trip.volunteers.map(volunteer => volunteer.id))
  require every id: Text {
    groups.times_as_adult(lists, id)
      <= if trip.volunteers.any(adult => adult.id == id) { 1 } else { 0 }
  }

  claim are_different(lists.flat_map(group => group.adults))

  adults = lists.flat_map(group => group.adults)
  prove every id: Text { adults.count_of(id) == groups.times_as_adult(lists, id) }
  prove every id in adults { adults.count_of(id) == 1 }
  prove adults.all_distinct(id => id)
  prove every id in adults { trip.volunteers.any(adult => adult.id == id) }
}

// With no family to contact, nobody who might come is still waiting on the trip itself.
proof fn trip_is_settled(trip: Trip, plan: Plan, at: Int) {
  require families.are_the_calls(plan.missing.families, trip, plan.children, plan.stops)
  require plan.missing.families.is_empty(), 0 <= at < trip.children.size
  claim trip.children[at].is_absent or plan.children[at].trip.status is :granted | :refused

  child = plan.children[at]
  need = families.Need { child: child.child, topic: :trip, decision: child.trip }
  prove not families.is_call(
    trip.children[at].guardians.sorted(),
    need,
    trip.children[at],
    child,
    trip.stops,
    plan.stops,
  )
}

proof fn refusal_is_signed(trip: Trip, child: Text, decision: consent.Decision) {
  require roster.is_decided_by(decision, roster.slips_for(trip, child), :trip)
  require decision.status == :refused
  claim any slip in trip.slips { slip.child == child and slip.is_signed and slip.trip == :no }
}

proof fn pickup_is_allowed(trip: Trip, child: Text, name: Text) {
  require consent.may_pick_up(roster.slips_for(trip, child), name)
  claim is_signed_for(trip, child, name)
  claim every slip in trip.slips {
    if slip.child == child { allows_pickup(trip, slip, name) }
  }
}

proof fn permission_is_consent(trip: Trip, child: Text, question: Question) {
  require every slip in trip.slips { problems.is_from_guardian(trip, slip) }
  require consent.is_permitted(roster.slips_for(trip, child), question)
  claim has_consent(trip, child, question)

  slips = roster.slips_for(trip, child)
  prove every no in slips {
    if consent.says(no, question, :no) {
      any yes in slips {
        consent.is_signed_after(yes, no) and consent.says(yes, question, :yes)
      }
    }
  } by {
    no_was_withdrawn(slips, no, question)
  }
}

// The last answer that the guardian signed after their no still stands, so it can only be a yes.
proof fn no_was_withdrawn(slips: [Slip], no: Slip, question: Question) {
  require slips.size <= max_list_size
  require consent.is_permitted(slips, question), slips.has(no), consent.says(no, question, :no)
  claim any yes in slips {
    consent.is_signed_after(yes, no) and consent.says(yes, question, :yes)
  }

  later = slips.filter(slip => {
    consent.is_signed_after(slip, no)
      and (consent.says(slip, question, :yes) or consent.says(slip, question, :no))
  })

  prove not consent.is_last_word(slips, no, question, :no)

  // `max_by` is ordinary code, and without this step the search for its size limit is slow.
  prove later.size <= slips.size <= max_list_size
  if later.max_by(slip => slip.dated.moment) is some(last) {
    prove not consent.is_last_word(slips, last, question, :no)
  }
}
