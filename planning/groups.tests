import ./samples { names }

const boat_rule = Supervision { max_children: 4, adults: 2 }

test "groups are even, and keep the roster's order" {
  groups = split("boat", boat_rule, names("c", 9), names("a", 6))
  expect groups.map(group => group.children.join(" ")) == ["c0 c1 c2", "c3 c4 c5", "c6 c7 c8"]
  expect groups.map(group => group.adults.join(" ")) == ["a0 a1", "a2 a3", "a4 a5"]
  expect groups.all(group => group.is_ready)
}

test "too few adults fill the first groups, and the others aren't ready" {
  groups = split("boat", boat_rule, names("c", 9), names("a", 3))
  expect groups.map(group => (group.is_ready, group.adults_missing))
    == [(true, 0), (false, 1), (false, 2)]
}

test "no children make no groups" {
  expect split(none, boat_rule, [], []) == []
  expect adults_needed(0, boat_rule) == 0
}

test "there are as few groups as possible, and their sizes differ by at most one" {
  for max_children in 1..=9 {
    supervision = Supervision { max_children, adults: 2 }
    for count in 1..=40 {
      groups = split(none, supervision, names("c", count), [])
      expect (groups.size - 1) * max_children < count
      expect groups.all(one => groups.all(other => one.children.size - other.children.size <= 1))
      expect groups.sum(group => group.adults_missing) == adults_needed(count, supervision)
    }
  }
}
