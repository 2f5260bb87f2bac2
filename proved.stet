// The harm that a plan must never do, in a guardian's terms. These claims use only the trip and the
// plan, and none of the definitions that the library's other claims share.

import ./fieldtrip { Plan }
import ./planning/consent
import ./planning/problems
import ./planning/roster
import ./planning/rules
import ./planning/trip { Slip, Trip }

// If my child is in an activity, one of their guardians signed a yes for it. And if I ever said no,
// even on a slip that I forgot to sign, I signed a yes afterward myself.
pub fn nobody_is_placed_against_a_no(trip: Trip) -> Plan {
  claim if succeeds {
    every lists in result.stops {
      every group in lists.groups {
        if group.activity is some(activity) {
          every child in group.children { has_consent(trip, child, activity) }
        }
      }
    }
  }

  plan = fieldtrip.plan(trip)
  prove every child: Text {
    every activity: Text {
      if consent.is_permitted(roster.slips_for(trip, child), :activity(activity)) {
        has_consent(trip, child, activity)
      }
    }
  } by {
    permission_is_consent(trip, child, activity)
  }

  plan
}

pub spec fn has_consent(trip: Trip, child: Text, activity: Text) -> Bool {
  opaque
  has_yes = any slip in trip.slips {
    is_signed_yes(slip, child, activity)
      and any listed in trip.children { listed.id == child and listed.guardians.has(slip.guardian) }
  }

  has_yes and every no in trip.slips {
    if no.child == child and no.activities.get(activity) == :no {
      any yes in trip.slips {
        is_signed_yes(yes, child, activity) and yes.guardian == no.guardian and yes.dated > no.dated
      }
    }
  }
}

pub spec fn is_signed_yes(slip: Slip, child: Text, activity: Text) -> Bool {
  slip.child == child and slip.is_signed and slip.activities.get(activity) == :yes
}

proof fn permission_is_consent(trip: Trip, child: Text, activity: Text) {
  require every slip in trip.slips { problems.is_from_guardian(trip, slip) }
  require consent.is_permitted(roster.slips_for(trip, child), :activity(activity))
  claim has_consent(trip, child, activity)

  slips = roster.slips_for(trip, child)
  prove slips.size <= trip.slips.size
  prove every no in slips {
    if consent.says(no, :activity(activity), :no) {
      any yes in slips {
        consent.is_signed_after(yes, no) and consent.says(yes, :activity(activity), :yes)
      }
    }
  } by {
    no_was_withdrawn(slips, no, :activity(activity))
  }
}

// The last answer that the guardian signed after their no still stands, so it can only be a yes.
proof fn no_was_withdrawn(slips: [Slip], no: Slip, question: consent.Question) {
  require slips.size <= 1 << 48
  require consent.is_permitted(slips, question), slips.has(no), consent.says(no, question, :no)
  claim any yes in slips {
    consent.is_signed_after(yes, no) and consent.says(yes, question, :yes)
  }

  later = slips.filter(slip => {
    consent.is_signed_after(slip, no)
      and (consent.says(slip, question, :yes) or consent.says(slip, question, :no))
  })

  prove not consent.is_last_word(slips, no, question, :no)

  // `max_by` is ordinary code, and without this step the search for its size limit is slow.
  prove later.size <= slips.size <= 1 << 48
  if later.max_by(slip => slip.dated) is some(last) {
    prove not consent.is_last_word(slips, last, question, :no)
  }
}
