// What the office passes in. People and things are known by the caller's own IDs, so names and
// phone numbers can stay with the caller. The IDs in one list have to differ by more than case,
// outer spaces and characters that can't be seen, and a reference to one has to match it exactly.

import json { Json }

import ./dates { SlipDate }

pub type Headcount = Int where 1 <= it <= 4_294_967_295

pub data Trip is Json {
  // When the plan is made. A slip can't be dated later than this.
  as_of: Moment,
  // When the slips went out, which may be after the plan is made. A slip can't be dated earlier.
  sent_out: Moment,
  // Whether each child gets one chaperone for the day.
  in_teams: Bool = false,
  // The roster. Children who are next to each other here tend to share a group and a bus.
  children: List<Child> = [],
  slips: List<Slip> = [],
  stops: List<Stop> = [],
  // How the children who have no activity at a stop are looked after.
  sitting_out: Supervision,
  volunteers: List<Volunteer> = [],
  // The buses that can be used, in order of preference.
  buses: List<Bus> = [],
}

pub data Child {
  id: Text,
  guardians: List<Text> = [],
  is_absent: Bool = false,
  // The ID of the volunteer whose team the office wants them in, or empty.
  chaperone: Text = "",
}

pub type Answer = blank | yes | no

// A blank is the zero value in Go.
pub Answer is Json { blank as "" }

// One guardian's answers for one child.
pub data Slip {
  id: Text,
  child: Text,
  guardian: Text,
  dated: SlipDate,
  is_signed: Bool = false,
  // Whether the child may go on the trip at all.
  trip: Answer = :blank,
  // The answers by activity ID. An activity that's left out is blank.
  activities: Map<Text, Answer> = Map(),
  // The name of the adult who will pick the child up, a word for nobody such as "N/A", or blank.
  pickup: Text = "",
}

// Stops come one after another, and a stop's activities run at the same time. The first is the main
// one, and the others are its alternatives, in order of preference.
pub data Stop {
  id: Text,
  activities: List<Activity> = [],
  // The IDs of the children who were promised a place in the main activity, in any order.
  promised: List<Text> = [],
}

// An activity may be offered at several stops, which have to write its ID exactly alike. One answer
// then covers them all.
pub data Activity {
  id: Text,
  supervision: Supervision,
  // How many children can take part, if there's a limit. It's 0 for an activity that's called off.
  capacity: Size? = none,
}

// A group has at most `max_children`, and needs this many `adults` however small it is.
pub data Supervision { max_children: Headcount, adults: Headcount }

// An adult who comes on the trip, and the IDs of any activities that they won't supervise.
pub data Volunteer { id: Text, declines: List<Text> = [] }

// The seats are for children and adults alike, and `adults` is how many have to be on board.
pub data Bus { id: Text, seats: Headcount, adults: Headcount }
  where adults < seats, "needs more seats than adults"

// Returns the ID of each activity once, in the order that they first appear.
pub fn Trip.activity_ids(self) -> Set<Text> {
  claim every id: Text { result.has(id) == @offers(id) }

  Set.of(@stops.flat_map(stop => stop.activities.map(activity => activity.id)))
}

pub spec fn Trip.offers(self, id: Text) -> Bool {
  any stop in @stops {
    any activity in stop.activities { activity.id == id }
  }
}
