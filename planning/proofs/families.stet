// Reads the maps that the code keeps, in the terms of the claims.

part of families

spec fn is_listed(calls: Map<List<Text>, List<Need>>, guardians: List<Text>, need: Need) -> Bool {
  calls.get(guardians) is some(needs) and needs.has(need)
}

spec fn placed_in(placement: Map<Text, Text?>, child: Text) -> Text? { try placement.get(child) }

proof fn placements_agree(placements: [Map<Text, Text?>], stop_plans: [StopPlan], child: Text) {
  require placements.size == stop_plans.size
  require every at, each in placements {
    placed_in(each, child) == activity_of(stop_plans[at].groups, child)
  }

  claim identical(
    placements.map(each => placed_in(each, child)),
    stop_plans.map(lists => activity_of(lists.groups, child)),
  )
}
