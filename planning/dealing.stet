// Deals people into lists one at a time, while there's room. Each list draws its room from a pool,
// which it may share with others, as the teams on one bus share its seats.

pub type Deal {
  // Each list's pool.
  pub readonly pool_of: List<Size>,
  // How many people each pool takes in all.
  pub readonly room: List<Size>,
  // Each person's list, once they have one.
  pub readonly picks: List<Size?>,
  // How many more each pool takes.
  free: List<Size>,
}
  claim every pick in @picks {
    if pick is some(list) { list < @pool_of.size }
  }

  claim @free.size == @room.size and every pool, size in @room {
    @picks.count(pick => pick is some(list) and @pool_of.get(list) == pool) + @free[pool] == size
  }

pub fn Deal.new(people: Size, take pool_of: List<Size>, take room: List<Size>) -> Deal {
  Deal { pool_of, room, picks: List<Size?>.filled(people, none), free: room }
}

pub fn Deal.has_room(self, list: Size) -> Bool { @free[@pool_of[list]] > 0 }

// Puts a person in this list, unless they have one already or it has no room.
pub fn Deal.offer(edit self, person: Size, list: Size) {
  if @picks[person] is none and @has_room(list) {
    @picks[person] = list
    @free[@pool_of[list]] -= 1
  }
}

// The people who have no list yet, in order.
pub fn Deal.waiting(self) -> List<Size> {
  List<Size>.filled_by(@picks.size, person => person).filter(person => @picks[person] is none)
}

// Finds a place for each person who's waiting, for as long as the first `list_count` lists have
// room. Each is in the smallest of them that has, counting the places so far, and the earliest wins
// a tie. Nobody gets a place until it's passed to `fill`.
pub fn Deal.places_in_smallest(self, list_count: Size) -> List<Size> {
  var sizes = List.filled(@pool_of.size, 0)
  for pick in @picks {
    if pick is some(list) { sizes[list] += 1 }
  }

  wanted = @picks.count(pick => pick is none)
  var smallest = Heap.of(List.filled_by(list_count, list => (sizes[list], list)), (a, b) => a < b)
  var places = List<Size>(), free = copy @free
  while places.size < wanted {
    (size, list) = smallest.pop((a, b) => a < b) else break
    if free[@pool_of[list]] == 0 { continue }
    free[@pool_of[list]] -= 1
    places.push(list)
    smallest.push((size + 1, list), (a, b) => a < b)
  }

  places
}

// Gives these places to the people who are waiting, in order.
pub fn Deal.fill(edit self, places: [Size]) {
  claim @pool_of == old @pool_of and @room == old @room and @picks.size == old @picks.size

  waiting = @waiting()
  for at, list in places { @offer(waiting[at], list) }
}

// Returns each person's list. Everyone has to have one by now.
pub fn Deal.finish(self) -> List<Size> {
  claim result.size == @picks.size and every list in result { list < @pool_of.size }
  claim every pool, size in @room { result.count(list => @pool_of.get(list) == pool) <= size }

  @picks.map(pick => pick else panic("there's room for everyone"))
}

// Writes out `count` lists, with each ID in the one that's picked for it. They keep their order.
pub fn lists_of(ids: [Text], picks: [Size], count: Size) -> List<List<Text>> {
  require picks.size == ids.size, every pick in picks { pick < count }
  claim result.size == count and result.sum(list => list.size) == ids.size
  claim every id: Text { result.sum(list => list.count_of(id)) == ids.count_of(id) }
  claim every at, list in result { list.size == picks.count(pick => pick == at) }
  claim every person, id in ids { result[picks[person]].has(id) }
  claim every at, list in result {
    every id in list {
      any person, pick in picks { pick == at and ids[person] == id }
    }
  }

  var lists = List.filled(count, List<Text>())
  for at, id in ids { lists[picks[at]].push(id) }
  lists
}
