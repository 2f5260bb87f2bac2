// Who rides which bus on the trip of six, and what's missing.

import ./six { groups, trip_of_six }
import /fieldtrip { Plan, plan }
import /planning/missing { Missing, ShortBus }
import /planning/trip { Bus, Volunteer }

fn on_board(result: Plan) -> List<Text> {
  result.seating.buses.map(list => {
    "{list.bus} ({list.adults.join(" ")}: {list.children.join(" ")})"
  })
}

test "a spare volunteer keeps a seat that a promised child lacks" {
  var trip = trip_of_six()
  trip.stops[0].promised = ["Fay"]
  trip.buses[0].seats = 8
  result = plan(trip)
  expect groups(result) == ["boat (Bell: Ada Ben Fay)", "pools (Ito: Cleo Dev Eli)"]
  expect result.stops[0].spare_adults == ["Park"]
  expect on_board(result) == ["coach (Bell Ito Park: Ada Ben Cleo Dev Eli)"]
  expect result.seating.children_without_seats == ["Fay"]
  expect result.missing == Missing { families: [], groups: [], buses: [], adults: 0, seats: 1 }
}

test "no bus is skipped, even if a later one would hold everyone" {
  var trip = trip_of_six()
  trip.volunteers = [Volunteer { id: "Bell" }, Volunteer { id: "Ito" }]
  trip.buses = [Bus { id: "van", seats: 7, adults: 2 }, Bus { id: "coach", seats: 50, adults: 2 }]
  result = plan(trip)
  expect on_board(result) == ["van (Bell Ito: Ada)", "coach (: Ben Cleo Dev Eli Fay)"]

  short = ShortBus { bus: "coach", adults: 2 }
  expect result.missing == Missing { families: [], groups: [], buses: [short], adults: 2, seats: 0 }

  trip.buses.reverse()
  expect on_board(plan(trip)) == ["coach (Bell Ito: Ada Ben Cleo Dev Eli Fay)"]
  expect plan(trip).is_ready
}
