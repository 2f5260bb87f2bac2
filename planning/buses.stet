// Seats everyone on as few of the buses as it takes. They keep their bus for the whole trip.

import ./trip { Bus }

pub data BusList {
  bus: Text,
  children: List<Text>,
  adults: List<Text>,
  // Seats are kept for these adults.
  adults_missing: Int,
  // True if the bus has all of its adults.
  is_ready: Bool,
}

pub data Seating {
  // The buses that are needed, which are the first few of the trip's.
  buses: List<BusList>,
  children_without_seats: List<Text>,
  adults_without_seats: List<Text>,
}

pub fn Seating.is_ready(self) -> Bool {
  @buses.all(list => list.is_ready)
    and @children_without_seats.is_empty()
    and @adults_without_seats.is_empty()
}

// The buses to use, and how far short they and their adults fall.
pub data Fleet { buses: List<Bus>, adults_missing: Int, seats_missing: Int }

// Takes buses in order until there's room for everyone. That includes the adults who have yet to be
// found, whether for groups or for the buses themselves, so that finding them can't cause a new
// shortage.
pub fn choose(buses: [Bus], children: Size, adults: Size, missing_for_groups: Int) -> Fleet {
  claim result.buses.is_prefix_of(buses)
  claim result.adults_missing == max(missing_for_groups, total_adults(result.buses) - adults)
  claim result.seats_missing
    == max(children + adults + result.adults_missing - total_seats(result.buses), 0)
  claim result.seats_missing
    == max(children + adults + result.adults_missing - total_seats(buses), 0)

  // Fewer buses wouldn't do.
  claim every count in 0..result.buses.size {
    total_seats(buses[..count])
      < children + max(adults + missing_for_groups, total_adults(buses[..count]))
  }

  var count = 0, seats = 0, bus_adults = 0
  loop {
    decreases buses.size - count

    needed = max(adults + missing_for_groups, bus_adults)
    seats_missing = max(children + needed - seats, 0)
    if seats_missing == 0 or count == buses.size {
      return Fleet { buses: buses[..count], adults_missing: needed - adults, seats_missing }
    }

    seats += buses[count].seats
    bus_adults += buses[count].adults
    count += 1
  }
}

// Each bus first gets the adults that it needs. The other adults, and then the children, are spread
// over the seats that are left. So if seats are short, the last children on the roster go without.
pub fn seat(buses: [Bus], children: [Text], adults: [Text]) -> Seating {
  claim result.buses.size == buses.size
  claim every at, list in result.buses { fits(list, buses[at]) }
  claim all_children(result) == children and all_adults(result) == adults
  claim adults_short(result) == max(total_adults(buses) - adults.size, 0)
  claim unseated(result)
    == max(children.size + max(adults.size, total_adults(buses)) - total_seats(buses), 0)

  other_adults = max(adults.size - buses.sum(bus => bus.adults), 0)
  extra_adults = spread(other_adults, buses.map(bus => bus.seats - bus.adults))
  child_seats: List<Size> =
    List.filled_by(buses.size, at => buses[at].seats - buses[at].adults - extra_adults[at])
  child_counts = spread(children.size, child_seats)

  prove extra_adults.sum() == min(other_adults, total_seats(buses) - total_adults(buses))
  prove child_seats.sum() == total_seats(buses) - total_adults(buses) - extra_adults.sum()

  var lists = List<BusList>(), child_at = 0, adult_at = 0
  for at, bus in buses {
    invariant lists.size == at and 0 <= adult_at <= adults.size
    invariant lists.flat_map(list => list.children) == children[..child_at]
    invariant lists.flat_map(list => list.adults) == adults[..adult_at]
    invariant child_at == child_counts[..at].sum()
    invariant adult_at == min(total_adults(buses[..at]) + extra_adults[..at].sum(), adults.size)
    invariant lists.sum(list => list.adults_missing)
      == max(total_adults(buses[..at]) - adults.size, 0)

    prove total_adults(buses[..at + 1]) <= total_adults(buses)
    prove 0 <= extra_adults[..at].sum() and extra_adults[..at + 1].sum() <= extra_adults.sum()

    staff = min(bus.adults + extra_adults[at], adults.size - adult_at)
    lists.push(BusList {
      bus: bus.id,
      children: children[child_at..child_at + child_counts[at]],
      adults: adults[adult_at..adult_at + staff],
      adults_missing: max(bus.adults - staff, 0),
      is_ready: staff >= bus.adults,
    })

    child_at += child_counts[at]
    adult_at += staff
  }

  Seating {
    buses: lists,
    children_without_seats: children[child_at..],
    adults_without_seats: adults[adult_at..],
  }
}

// Shares out as many people as fit, in proportion to each bus's free seats.
fn spread(people: Size, free: [Size]) -> List<Size> {
  claim result.size == free.size and every at, share in result { share <= free[at] }
  claim result.sum() == min(people, free.sum())

  var shares = List<Size>(), seats_left = free.sum(), people_left = people
  for at, seats in free {
    invariant shares.size == at and every done, share in shares { share <= free[done] }
    invariant shares.sum() + people_left == people
    invariant seats_left == free[at..].sum() and people_left >= 0
    invariant max(people_left - seats_left, 0) == max(people - free.sum(), 0)

    share = if people_left >= seats_left {
      seats
    } else {
      (people_left * seats).ceil_div(seats_left)
    }

    shares.push(share)
    people_left -= share
    seats_left -= seats
  }

  shares
}

// The bus has a seat for each rider and each missing adult, and says truly whether it has its
// adults.
pub spec fn fits(list: BusList, bus: Bus) -> Bool {
  list.bus == bus.id
    and list.children.size + list.adults.size + list.adults_missing <= bus.seats
    and list.is_ready == (list.adults.size >= bus.adults)
    and list.adults_missing == max(bus.adults - list.adults.size, 0)
}

pub spec fn all_children(seating: Seating) -> [Text] {
  seating.buses.flat_map(list => list.children) + seating.children_without_seats
}

pub spec fn all_adults(seating: Seating) -> [Text] {
  seating.buses.flat_map(list => list.adults) + seating.adults_without_seats
}

pub spec fn total_seats(buses: [Bus]) -> Int { buses.sum(bus => bus.seats) }

pub spec fn total_adults(buses: [Bus]) -> Int { buses.sum(bus => bus.adults) }

pub spec fn adults_short(seating: Seating) -> Int { seating.buses.sum(list => list.adults_missing) }

pub spec fn unseated(seating: Seating) -> Int {
  seating.children_without_seats.size + seating.adults_without_seats.size
}
