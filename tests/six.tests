// The trip of six children that the worked cases start from, and short ways to read its plans.

import /fieldtrip { Plan }
import /planning/samples { activity, day, slip }
import /planning/trip { Answer, Bus, Child, Stop, Supervision, Trip, Volunteer }

pub const roster: List<Text> = ["Ada", "Ben", "Cleo", "Dev", "Eli", "Fay"]

// Everyone may do everything, but the boat takes only three.
pub fn trip_of_six() -> Trip {
  Trip {
    as_of: day(9),
    sent_out: day(0),
    children: roster.map(id => Child { id, guardians: ["{id}'s mom"] }),
    slips: roster.map(id => slip(id, [("boat", :yes), ("pools", :yes)])),
    stops: [
      Stop { id: "harbor", activities: [activity("boat", 6, 1, 3), activity("pools", 6, 1)] },
    ],
    sitting_out: Supervision { max_children: 6, adults: 1 },
    volunteers: [Volunteer { id: "Bell" }, Volunteer { id: "Ito" }, Volunteer { id: "Park" }],
    buses: [Bus { id: "coach", seats: 20, adults: 1 }],
  }
}

// Changes what these children's slips say to an activity.
pub fn answer(edit trip: Trip, activity_id: Str, given: Answer, ids: [Text]) {
  for edit sent in trip.slips {
    if ids.has(sent.child) { sent.activities[activity_id] = given }
  }
}

pub fn groups(result: Plan, stop: Size = 0) -> List<Text> {
  result.stops[stop].groups.map(group => {
    "{group.activity else "out"} ({group.adults.join(" ")}: {group.children.join(" ")})"
  })
}

pub fn teams(result: Plan) -> List<Text> {
  result.teams.map(team => "{team.chaperone} on {team.bus}: {team.children.join(" ")}")
}
