// Gathers everything that the office still has to find into one list.

import ./buses { BusList, Fleet }
import ./families { Family }
import ./stops { Draft, StopPlan }

pub data Missing {
  families: List<Family>,
  // The groups and buses that are short of adults.
  groups: List<ShortGroup>,
  buses: List<ShortBus>,
  // How many more volunteers fill all of those, if they decline nothing. It isn't their sum, since
  // one adult rides a bus and has a group at each stop.
  adults: Int,
  // How many more seats it takes, counting the volunteers who have yet to be found.
  seats: Int,
}

// `group` is the position in that stop's groups.
pub data ShortGroup { stop: Text, group: Size, activity: Text?, adults: Int }
pub data ShortBus { bus: Text, adults: Int }

// How many more adults the groups need at the stop that's shortest of them.
pub fn adults_for_groups(drafts: [Draft]) -> Int {
  claim every draft in drafts { draft.shortages.sum() <= result }
  claim (drafts.is_empty() and result == 0)
    or any draft in drafts { draft.shortages.sum() == result }

  drafts.map(draft => draft.shortages.sum()).max() else 0
}

pub fn gather(
  take families: List<Family>,
  stop_plans: [StopPlan],
  bus_lists: [BusList],
  fleet: Fleet,
) -> Missing {
  claim identical(result.families, families)
  claim are_the_short_groups(result.groups, stop_plans)
  claim are_the_short_buses(result.buses, bus_lists)
  claim result.adults == fleet.adults_missing and result.seats == fleet.seats_missing

  Missing {
    families,
    groups: stop_plans.flat_map(lists => short_groups(lists)),
    buses: bus_lists
      .filter(list => not list.is_ready)
      .map(list => ShortBus { bus: list.bus, adults: list.adults_missing }),
    adults: fleet.adults_missing,
    seats: fleet.seats_missing,
  }
}

fn short_groups(lists: StopPlan) -> List<ShortGroup> {
  claim result.size == lists.groups.count(group => not group.is_ready)
  claim every each in result { is_short_group(each, lists) }
  claim every at, group in lists.groups {
    group.is_ready or any each in result { each.group == at and is_short_group(each, lists) }
  }

  var short = List<ShortGroup>()
  for at, group in lists.groups {
    if group.is_ready { continue }
    short.push(ShortGroup {
      stop: lists.stop,
      group: at,
      activity: group.activity,
      adults: group.adults_missing,
    })
  }

  short
}

// The rest states the rules for the claims.

// Each group that isn't ready is listed once, and nothing else is.
pub spec fn are_the_short_groups(short: [ShortGroup], stop_plans: [StopPlan]) -> Bool {
  short.size == stop_plans.sum(lists => lists.groups.count(group => not group.is_ready))
    and (every each in short {
      any lists in stop_plans { is_short_group(each, lists) }
    })
    and every lists in stop_plans {
      every at, group in lists.groups {
        group.is_ready or any each in short { each.group == at and is_short_group(each, lists) }
      }
    }
}

pub spec fn is_short_group(short: ShortGroup, lists: StopPlan) -> Bool {
  short.stop == lists.stop
    and lists.groups.get(short.group) is some(group)
    and not group.is_ready
    and short.activity == group.activity
    and short.adults == group.adults_missing
}

pub spec fn are_the_short_buses(short: [ShortBus], bus_lists: [BusList]) -> Bool {
  unready = bus_lists.filter(list => not list.is_ready)
  short.size == unready.size and every at, each in short {
    each.bus == unready[at].bus and each.adults == unready[at].adults_missing
  }
}

pub spec fn Missing.is_nothing(self) -> Bool {
  @families.is_empty() and @groups.is_empty() and @buses.is_empty() and @adults == 0 and @seats == 0
}
