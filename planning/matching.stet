// Shares out places that have limited room among people who can each take only some of them.
// That's how children are placed, and how adults are posted before teams come into it.

part proofs/matching

import ./routing { Link, Route }

// Returns a place for each person, or none. `choices` has the places that each person can take, in
// rising order, and `room` has how many people each place takes.
//
// It places as many people as possible, and of the ways to do that, takes one that fills the
// earlier places most. Among people who can take the same open places, the earlier ones get the
// earlier places.
pub fn assign(choices: [List<Size>], room: [Size]) -> List<Size?> {
  claim result.size == choices.size
  claim every person, place in result {
    if place is some(given) { choices[person].has(given) }
  }

  claim fits(result, room) and wastes_no_room(result, choices, room)

  // A place that takes nobody mustn't set two people apart.
  routes: List<List<Route>> = choices.map(own => {
    own.filter_map(place => if room[place] > 0 { Route { to: :place(place) } } else { none })
  })

  // Each place lets through as many as it has room for, and an earlier one is cheaper.
  links = List.filled_by(room.size, place => {
    capacity = u32(min(room[place], choices.size))
    Link { from: :place(place), to: :sink, capacity, cost: place }
  })

  places = routing.assign(routes, links, room.size)

  // Nothing is proved of how good the flow is, so its answer is checked.
  if not uses_room_well(places, choices, room) { panic("places were overfilled or wasted") }
  places
}

// Does what `assign` does, but first gives place 0 to the people who were promised it and can take
// it. If they don't all fit, it chooses among them as `assign` would.
pub fn assign_promised_first(
  choices: [List<Size>],
  room: [Size],
  is_promised: [Bool],
) -> List<Size?> {
  require is_promised.size == choices.size
  claim result.size == choices.size
  claim every person, place in result {
    if place is some(given) { choices[person].has(given) }
  }

  claim fits(result, room) and wastes_no_room(result, choices, room)
  claim keeps_promises(result, choices, is_promised)
  claim if not is_promised.has(true) { result == assign(choices, room) }

  has_promises = any person, own in choices { is_promised[person] and own.has(0) }
  if not has_promises { return assign(choices, room) }

  // The first round closes place 0 to everyone else. They still take part, so that if promises have
  // to be broken, the fewest people are left with no place.
  reserved = List.filled_by(choices.size, person => {
    choices[person].filter(place => place > 0 or is_promised[person])
  })

  first = assign(reserved, room)

  // In the second round, the rest share what's left, and a broken promise counts for nothing.
  rest = List.filled_by(choices.size, person => choices[person].filter(_ => first[person] != 0))
  var left = copy room
  left[0] -= first.count(place => place == 0)
  second = assign(rest, left)
  places: List<Size?> =
    List.filled_by(choices.size, person => if first[person] == 0 { 0 } else { second[person] })
  prove every person, place in first {
    if place == 0 { is_promised[person] and second[person] is none }
  }

  proof rounds_add_up(first, second, places)
  prove fits(places, room)
  prove if headcount(first, 0) == room[0] {
    every place in second { place != 0 }
  }

  places
}

fn uses_room_well(places: [Size?], choices: [List<Size>], room: [Size]) -> Bool {
  require places.size == choices.size
  claim result == (fits(places, room) and wastes_no_room(places, choices, room))

  left = List.filled_by(room.size, place => room[place] - places.count(each => each == place))
  left.all(count => count >= 0) and every person, own in choices {
    own.all(place => left.get(place) == 0 or (places[person] is some(given) and given <= place))
  }
}

pub spec fn headcount(places: [Size?], place: Int) -> Int {
  places.count(each => each is some(given) and given == place)
}

pub spec fn fits(places: [Size?], room: [Size]) -> Bool {
  every place, size in room { headcount(places, place) <= size }
}

// Each place that someone could take is full, unless they have that one or an earlier one.
pub spec fn wastes_no_room(places: [Size?], choices: [List<Size>], room: [Size]) -> Bool {
  places.size == choices.size and every person, own in choices {
    every place in own {
      (places[person] is some(given) and given <= place)
        or (place < room.size and headcount(places, place) == room[place])
    }
  }
}

// Place 0 has everyone who was promised it and can take it, or else it has nobody who wasn't.
pub spec fn keeps_promises(places: [Size?], choices: [List<Size>], is_promised: [Bool]) -> Bool {
  places.size == choices.size == is_promised.size
    and ((every person, place in places {
      if is_promised[person] and choices[person].has(0) { place == 0 }
    })
      or every person, place in places {
        if place == 0 { is_promised[person] }
      })
}
