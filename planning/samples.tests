// Builds the records that tests start from.

import ./dates { SlipDate }
import ./trip { Activity, Answer, Bus, Child, Headcount, Slip, Stop, Supervision, Trip, Volunteer }

pub fn day(number: Int) -> Moment { Moment.from_seconds(1_800_000_000 + number * 86_400) }

pub fn written(date: Str) -> SlipDate { SlipDate.read(date) else panic("a test's date is valid") }

// The moment, as it's written in UTC. Each `day` is at 08:00 there, so it has a time.
pub fn utc(moment: Moment) -> SlipDate { written("{moment}") }

pub fn child(id: Str) -> Child { Child { id, guardians: ["{id}'s mom", "{id}'s dad"] } }

// A signed slip from the child's mom, which allows the trip.
pub fn slip(child_id: Str, answers: [(Text, Answer)]) -> Slip {
  Slip {
    id: "{child_id}'s slip",
    child: child_id,
    guardian: "{child_id}'s mom",
    dated: utc(day(1)),
    is_signed: true,
    trip: :yes,
    activities: Map.of_pairs(answers),
  }
}

pub fn activity(
  id: Str,
  max_children: Headcount,
  adults: Headcount,
  capacity: Size? = none,
) -> Activity {
  Activity { id, supervision: Supervision { max_children, adults }, capacity }
}

// Ann may do everything, and Bo may not go on the boat. Nothing is missing.
pub fn harbor_trip() -> Trip {
  Trip {
    as_of: day(9),
    sent_out: day(0),
    children: [child("ann"), child("bo")],
    slips: [
      slip("ann", [("museum", :yes), ("boat", :yes), ("beach", :yes)]),
      slip("bo", [("museum", :yes), ("boat", :no), ("beach", :yes)]),
    ],
    stops: [
      Stop { id: "town", activities: [activity("museum", 8, 1)] },
      Stop { id: "harbor", activities: [activity("boat", 6, 2), activity("beach", 8, 1)] },
    ],
    sitting_out: Supervision { max_children: 10, adults: 1 },
    volunteers: [Volunteer { id: "uma" }, Volunteer { id: "vic" }, Volunteer { id: "wes" }],
    buses: [Bus { id: "yellow", seats: 20, adults: 2 }],
  }
}

pub fn names(prefix: Str, count: Size) -> List<Text> { List.filled_by(count, at => "{prefix}{at}") }

// Characters that print as nothing: spaces, controls, zero-width and direction marks, fillers, the
// empty Braille cell, and what a pasted picture leaves.
pub const invisibles: List<Text> = [
  " ",
  "\t",
  "\n",
  "\u{0}",
  "\u{7F}",
  "\u{A0}",
  "\u{AD}",
  "\u{61C}",
  "\u{200B}",
  "\u{200D}",
  "\u{200E}",
  "\u{2028}",
  "\u{202A}",
  "\u{2060}",
  "\u{2800}",
  "\u{3000}",
  "\u{3164}",
  "\u{FE0F}",
  "\u{FEFF}",
  "\u{FFFC}",
]
