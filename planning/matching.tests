test "people get their first choice while there's room, in order" {
  expect assign([[0, 1], [0, 1], [0, 1], [0, 1]], [2, 1]) == [0, 0, 1, none]
}

test "someone with another choice makes way for someone without" {
  expect assign([[0, 1], [0]], [1, 1]) == [1, 0]
  expect assign([[0, 1], [1, 2], [0]], [1, 1, 1]) == [1, 2, 0]
}

test "there may be no people, no places or no choices" {
  expect assign([], [3]) == []
  expect assign([[], []], []) == [none, none]
  expect assign([[], [0]], [0]) == [none, none]
}

test "the check refuses an overfull place, and one that's passed over while it has room" {
  choices: List<List<Size>> = [[0, 1], [0, 1]]
  expect uses_room_well([0, 1], choices, [1, 1]) and uses_room_well([none, 1], choices, [0, 1])
  expect not uses_room_well([0, 0], choices, [1, 1])
  expect not uses_room_well([0, none], choices, [1, 1])
  expect not uses_room_well([0, 1], choices, [2, 1])
}

type Room = Int where 0 <= it <= 3
type People = List<[Bool; 3]> where it.size <= 6

// How many people are placed in all, and then in each place. More is better, from the left.
fn score(places: [Size?]) -> List<Int> {
  [places.count(place => place is not none)]
    + [0, 1, 2].map(at => places.count(place => place == at))
}

// Tries every way to place the people who come after those in `placed`.
fn best_score(choices: [List<Size>], room: [Size], placed: [Size?]) -> List<Int> {
  if placed.size == choices.size { return score(placed) }

  var best = best_score(choices, room, placed + [none])
  for place in choices[placed.size] {
    if placed.count(each => each == place) < room[place] {
      other = best_score(choices, room, placed + [place])
      if other > best { best = other }
    }
  }

  best
}

test "no other way to place people is better" (people: People, sizes: [Room; 3]) {
  all: List<Size> = [0, 1, 2]
  choices = people.map(can_take => all.filter(place => can_take[place]))
  room: List<Size> = [sizes[0], sizes[1], sizes[2]]
  places = assign(choices, room)
  expect all.all(at => places.count(place => place == at) <= room[at])
  expect score(places) == best_score(choices, room, [])
}

test "of two people who can take the same open places, the earlier never does worse" (
  people: People,
  sizes: [Room; 3],
) {
  all: List<Size> = [0, 1, 2]
  room: List<Size> = [sizes[0], sizes[1], sizes[2]]
  places = assign(people.map(can_take => all.filter(place => can_take[place])), room)
  for later in 0..people.size {
    for earlier in 0..later {
      if all.all(place => room[place] == 0 or people[earlier][place] == people[later][place]) {
        expect (places[earlier] else 3) <= (places[later] else 3)
      }
    }
  }
}
