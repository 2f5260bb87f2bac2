// Reads the sets and maps that the checks keep, in the terms of the claims.

part of problems

spec fn are_keys_of(keys: Set<Text>, ids: [Text]) -> Bool {
  every key: Text { keys.has(key) == ids.any(id => name_key(id) == key) }
}

proof fn first_spellings_decide(trip: Trip, spellings: Map<Text, Text>) {
  require every id: Text {
    if trip.offers(id) { spellings.has(name_key(id)) }
  }

  require every key, first in spellings { trip.offers(first) and name_key(first) == key }
  claim spells_activities_alike(trip) == every stop in trip.stops {
    are_spelled_as(stop.activities.map(activity => activity.id), spellings)
  }
}
