// Gathers everything that the office still has to find into one list.

import ./buses { BusList, Fleet }
import ./families { Family }
import ./stops { StopPlan }

pub data Missing {
  families: List<Family>,
  // The groups and buses that are short of adults.
  groups: List<ShortGroup>,
  buses: List<ShortBus>,
  // How many more volunteers fill all of those, if they decline nothing. It isn't their sum, since
  // one adult rides a bus and has a group at each stop.
  adults: Int,
  // How many more seats it takes, counting the volunteers who have yet to be found.
  seats: Int,
}

// `group` is the position in that stop's groups.
pub data ShortGroup { stop: Text, group: Size, activity: Text?, adults: Int }
pub data ShortBus { bus: Text, adults: Int }

// How many more adults the groups need at the stop that's shortest of them.
pub fn adults_for_groups(stop_plans: [StopPlan]) -> Int {
  stop_plans.map(lists => lists.groups.sum(group => group.adults_missing)).max() else 0
}

pub fn gather(
  take families: List<Family>,
  stop_plans: [StopPlan],
  bus_lists: [BusList],
  fleet: Fleet,
) -> Missing {
  Missing {
    families,
    groups: stop_plans.flat_map(lists => short_groups(lists)),
    buses: bus_lists
      .filter(list => not list.is_ready)
      .map(list => ShortBus { bus: list.bus, adults: list.adults_missing }),
    adults: fleet.adults_missing,
    seats: fleet.seats_missing,
  }
}

fn short_groups(lists: StopPlan) -> List<ShortGroup> {
  var short = List<ShortGroup>()
  for at, group in lists.groups {
    if group.is_ready { continue }
    short.push(ShortGroup {
      stop: lists.stop,
      group: at,
      activity: group.activity,
      adults: group.adults_missing,
    })
  }

  short
}
