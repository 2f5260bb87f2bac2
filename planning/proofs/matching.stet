// Shows that the two rounds of a matching with promises together keep to each place's room.

part of matching

proof fn rounds_add_up(first: [Size?], second: [Size?], places: [Size?]) {
  require first.size == second.size == places.size
  require every person, place in places {
    if first[person] == 0 { place == 0 and second[person] is none } else { place == second[person] }
  }

  claim every place: Int {
    headcount(places, place)
      == headcount(second, place) + if place == 0 { headcount(first, 0) } else { 0 }
  }

  if places.size > 0 {
    last = places.size - 1
    rounds_add_up(first[..last], second[..last], places[..last])
  }
}
