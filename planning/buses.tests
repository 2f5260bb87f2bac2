import ./samples { names }

const yellow = Bus { id: "yellow", seats: 20, adults: 2 }
const van = Bus { id: "van", seats: 8, adults: 1 }

fn chosen(children: Size, adults: Size, missing_for_groups: Int) -> (Int, Int, Int) {
  fleet = choose([yellow, van], children, adults, missing_for_groups)
  (fleet.buses.size, fleet.adults_missing, fleet.seats_missing)
}

// The result is the buses used, the adults missing and the seats missing.
test chosen {
  0, 0, 0  => (0, 0, 0)
  17, 3, 0 => (1, 0, 0)
  18, 3, 0 => (2, 0, 0)
  17, 3, 1 => (2, 1, 0)
  18, 0, 0 => (1, 2, 0)
  19, 0, 1 => (2, 3, 0)
  25, 3, 0 => (2, 0, 0)
  25, 3, 2 => (2, 2, 2)
}

fn loads(seating: Seating) -> List<(Int, Int)> {
  seating.buses.map(list => (list.children.size, list.adults.size))
}

test "riders are spread over the buses" {
  expect loads(seat([yellow, yellow], names("c", 16), names("a", 6))) == [(8, 3), (8, 3)]
  expect loads(seat([yellow, van], names("c", 25), names("a", 3))) == [(18, 2), (7, 1)]
}

test "a bus that's short of adults isn't ready, and keeps seats for them" {
  seating = seat([van, yellow], names("c", 26), names("a", 2))
  expect loads(seating) == [(7, 1), (18, 1)]
  expect seating.buses.map(list => (list.is_ready, list.adults_missing)) == [(true, 0), (false, 1)]
  expect seating.children_without_seats == ["c25"]
}

test "with no buses, nobody has a seat" {
  seating = seat([], ["ann"], ["uma"])
  expect seating.children_without_seats == ["ann"] and seating.adults_without_seats == ["uma"]
}

type Few = Int where 0 <= it <= 12

test "everyone is seated unless seats are reported missing" (
  sizes: List<(Few, Few)>,
  children: u8,
  adults: Few,
) {
  buses = sizes.map(((a, b)) => Bus { id: "bus", seats: a + b + 2, adults: a + 1 })
  fleet = choose(buses, children, adults, 0)
  seating = seat(fleet.buses, names("c", children), names("a", adults))
  expect seating.children_without_seats.size + seating.adults_without_seats.size
    == fleet.seats_missing
  expect seating.buses.sum(list => list.adults_missing) == fleet.adults_missing
}
