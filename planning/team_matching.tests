import random

fn to(place: Size, children: Size = 0, wishes: Size = 0) -> Choice {
  Choice { place, children, wishes }
}

test "an adult follows their children, and is spare if they have none and aren't needed" {
  expect assign([[to(0), to(1)], [to(0, 1), to(1, 2)]], [0, 0]) == [none, 1]
  expect assign([], [0]) == []
}

test "a place gets the adults that it needs, even if that parts one from a wish" {
  expect assign([[to(0), to(1, 1, 1)], [to(1)]], [1, 1]) == [0, 1]
}

test "one more wish outweighs any number of other children" {
  many = each(2, 1_000_000)
  expect assign([[to(0, 3 * many, many), to(1, many + 1, many + 1)]], [0, 0]) == [1]
}

// The wishes, the children and the spare adults. More is better, from the left.
fn score(choices: [List<Choice>], places: [Size?]) -> (Int, Int, Int) {
  var taken = List<Choice>()
  for adult, own in choices { taken += own.filter(choice => places[adult] == choice.place) }
  (taken.sum(each => each.wishes), taken.sum(each => each.children), places.size - taken.size)
}

fn staff_by_place(places: [Size?]) -> List<Size> {
  List.filled_by(3, place => places.count(each => each == place))
}

test "no other way to post the adults is better" (seed: u64) {
  var rng = random.new(seed), choices = List<List<Choice>>(), ways: List<List<Size?>> = [[]]
  for _ in 0..rng.below(7) {
    var own = List<Choice>(), longer = ways.map(way => way + [none])
    for place in 0..3 {
      if rng.below(4) == 0 { continue }
      children = rng.below(3) * rng.below(3)
      own.push(to(place, children, rng.below(children + 1) * rng.below(2)))
      longer += ways.map(way => way + [place])
    }

    choices.push(own)
    ways = longer
  }

  least = staff_by_place(ways[rng.below(ways.size)])
  ways.retain(way => every place, count in staff_by_place(way) { count >= least[place] })
  places = assign(choices, least)
  expect ways.has(places)
  expect ways.all(way => score(choices, way) <= score(choices, places))
}
