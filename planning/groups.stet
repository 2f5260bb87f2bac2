// Splits the children who are doing the same thing into groups, and deals out their adults.

import ./dealing { Deal }
import ./teams { Member }
import ./trip { Supervision }

pub data Group {
  // None if these children are sitting the stop out.
  activity: Text?,
  children: List<Text>,
  adults: List<Text>,
  adults_missing: Int,
  // True if the group has all of its adults.
  is_ready: Bool,
}

// How many adults it takes to supervise this many children.
pub fn adults_needed(children: Size, supervision: Supervision) -> Int {
  claim result == full_staff(children, supervision)

  children.ceil_div(supervision.max_children) * supervision.adults
}

// Makes as few groups as the rule allows, as even as possible. If adults are short, the earlier
// groups get theirs in full, so that as many groups as possible are ready.
pub fn split(
  activity: Text?,
  supervision: Supervision,
  children: [Text],
  adults: [Text],
) -> List<Group> {
  claim every group in result { group.activity == activity and follows(group, supervision) }
  claim every group in result {
    every child in group.children { children.has(child) }
  }

  claim every child in children {
    any group in result { group.children.has(child) }
  }

  claim every group in result {
    every adult in group.adults { adults.has(adult) }
  }

  claim every id: Text { times_as_child(result, id) == children.count_of(id) }
  claim every id: Text { times_as_adult(result, id) <= adults.count_of(id) }
  claim if adults.size <= full_staff(children.size, supervision) {
    every id: Text { times_as_adult(result, id) == adults.count_of(id) }
  }

  claim if adults.size >= full_staff(children.size, supervision) {
    every group in result { group.is_ready }
  }

  claim every id: Text {
    headcount(result, id) == if activity == id { children.size } else { 0 }
  }

  claim adults_short(result) == max(full_staff(children.size, supervision) - adults.size, 0)

  var groups = List<Group>(), child_at = 0, adult_at = 0
  spec var wanted = 0
  while child_at < children.size {
    decreases children.size - child_at

    // The groups so far hold just the children and adults who have been dealt, each of them once.
    invariant every id: Text {
      times_as_child(groups, id) == children[..child_at].count_of(id)
    }

    invariant every id: Text {
      times_as_adult(groups, id) == adults[..adult_at].count_of(id)
    }

    // `wanted` is how many adults those groups call for.
    invariant wanted + full_staff(children.size - child_at, supervision)
      == full_staff(children.size, supervision)
    invariant adult_at == min(wanted, adults.size) and adults_short(groups) == wanted - adult_at

    size = next_size(children.size - child_at, supervision)
    staff = min(supervision.adults, adults.size - adult_at)
    groups.push(Group {
      activity,
      children: children[child_at..child_at + size],
      adults: adults[adult_at..adult_at + staff],
      adults_missing: supervision.adults - staff,
      is_ready: staff == supervision.adults,
    })

    child_at += size
    adult_at += staff
    spec wanted += supervision.adults
  }

  groups
}

fn next_size(children_left: Size, supervision: Supervision) -> Size {
  require children_left > 0
  claim 1 <= result <= min(children_left, supervision.max_children)
  claim full_staff(children_left - result, supervision) + supervision.adults
    == full_staff(children_left, supervision)

  groups_left = children_left.ceil_div(supervision.max_children)
  children_left.ceil_div(groups_left)
}

// Makes as many groups as the adults can staff, and no fewer than `split` would. Children are with
// their chaperone if there's room. There may be more adults than the children need only if each has
// a child of their own here, or a group could be empty.
pub fn split_by_team(
  activity: Text?,
  supervision: Supervision,
  children: [Text],
  adults: [Text],
  members: Map<Text, Member>,
) -> List<Group> {
  claim every group in result { group.activity == activity and follows(group, supervision) }
  claim every group in result {
    every child in group.children { children.has(child) }
  }

  claim every child in children {
    any group in result { group.children.has(child) }
  }

  claim every group in result {
    every adult in group.adults { adults.has(adult) }
  }

  claim every id: Text { times_as_child(result, id) == children.count_of(id) }
  claim every id: Text { times_as_adult(result, id) == adults.count_of(id) }
  claim every id: Text {
    headcount(result, id) == if activity == id { children.size } else { 0 }
  }

  claim adults_short(result) == max(full_staff(children.size, supervision) - adults.size, 0)
  claim if adults.size >= full_staff(children.size, supervision) {
    every group in result { group.is_ready }
  }

  count = max(children.size.ceil_div(supervision.max_children), adults.size / supervision.adults)
  staffs = fill_in_order(adults, count, supervision.adults)
  lists = join_chaperones(children, staffs, supervision.max_children, members)
  if lists.any(list => list.is_empty()) { panic("a group has no children") }

  List.filled_by(count, at => {
    Group {
      activity,
      children: lists[at],
      adults: staffs[at],
      adults_missing: max(supervision.adults - staffs[at].size, 0),
      is_ready: staffs[at].size >= supervision.adults,
    }
  })
}

// Returns the adults of each of `count` groups. Any who are left over join the last.
fn fill_in_order(adults: [Text], count: Size, per_group: Size) -> List<List<Text>> {
  require count > 0 or adults.is_empty()
  claim result.size == count
  claim every id: Text {
    result.sum(staff => staff.count_of(id)) == adults.count_of(id)
  }

  claim every staff in result {
    every adult in staff { adults.has(adult) }
  }

  claim result.sum(staff => max(per_group - staff.size, 0))
    == max(count * per_group - adults.size, 0)

  var staffs = List<List<Text>>(), start = 0
  for group in 0..count {
    invariant start
      == if group == count { adults.size } else { min(group * per_group, adults.size) }
    invariant every id: Text {
      staffs.sum(staff => staff.count_of(id)) == adults[..start].count_of(id)
    }

    end = if group == count - 1 { adults.size } else { min(start + per_group, adults.size) }
    staffs.push(adults[start..end])
    start = end
  }

  staffs
}

// Returns each group's children, given each group's adults.
fn join_chaperones(
  children: [Text],
  staffs: [List<Text>],
  max_children: Size,
  members: Map<Text, Member>,
) -> List<List<Text>> {
  claim result.size == staffs.size and every list in result { list.size <= max_children }
  claim result.sum(list => list.size) == children.size
  claim every id: Text {
    result.sum(list => list.count_of(id)) == children.count_of(id)
  }

  claim every id: Text {
    children.has(id) == any list in result { list.has(id) }
  }

  var group_of = Map<Text, Size>()
  for group, staff in staffs {
    for adult in staff { group_of[adult] = group }
  }

  own_pools = List<Size>.filled_by(staffs.size, group => group)
  var deal = Deal(children.size, own_pools, List.filled(staffs.size, max_children))
  for is_wish in [true, false] {
    for at, child in children {
      member = members.get(child) else continue
      if member.is_wish == is_wish and group_of.get(member.chaperone) is some(group) {
        deal.offer(at, group)
      }
    }
  }

  deal.fill(deal.places_in_smallest(staffs.size))
  dealing.lists_of(children, deal.finish(), staffs.size)
}

// The group isn't empty or too large, and it says truly whether it has enough adults.
pub spec fn follows(group: Group, supervision: Supervision) -> Bool {
  1 <= group.children.size <= supervision.max_children
    and group.is_ready == (group.adults.size >= supervision.adults)
    and group.adults_missing == max(supervision.adults - group.adults.size, 0)
}

// The adults for as few groups as the rule allows.
pub spec fn full_staff(children: Int, supervision: Supervision) -> Int {
  claim if children >= 0 { result >= 0 }
  claim if children == 0 { result == 0 }

  children.ceil_div(supervision.max_children) * supervision.adults
}

// How many children are in this activity, in all of its groups.
pub spec fn headcount(groups: [Group], activity: Text) -> Int {
  groups.sum(group => if group.activity == activity { group.children.size } else { 0 })
}

pub spec fn adults_short(groups: [Group]) -> Int { groups.sum(group => group.adults_missing) }

pub spec fn times_as_child(groups: [Group], id: Text) -> Int {
  groups.sum(group => group.children.count_of(id))
}

pub spec fn times_as_adult(groups: [Group], id: Text) -> Int {
  groups.sum(group => group.adults.count_of(id))
}
