// Decides where each adult is at one stop, once the children are placed.

import ./groups
import ./matching
import ./places { Place }
import ./placing { Placement }
import ./team_matching { Choice }
import ./teams { Member }
import ./trip { Stop, Trip, Volunteer }

// `place` is none for an adult who's spare.
pub data Post { adult: Text, place: Place? }

// Returns a post for each volunteer, in their order. It ignores teams.
pub fn post_adults(trip: Trip, stop: Stop, placements: [Placement]) -> List<Post> {
  claim are_willing(result, trip, stop)
  claim is_staffed_well(result, trip, stop, placements)

  all_places = places.all(stop)
  choices = trip.volunteers.map(volunteer => {
    all_places.filter(place => is_willing(volunteer, stop, place))
  })

  room: List<Size> = List.filled_by(places.count(stop), place => {
    min(adults_needed(trip, stop, placements, place), trip.volunteers.size)
  })

  assigned = matching.assign(choices, room)
  posts = List.filled_by(trip.volunteers.size, at => {
    Post { adult: trip.volunteers[at].id, place: assigned[at] }
  })

  prove every place in 0..places.count(stop) {
    adult_count(posts, place) == matching.headcount(assigned, place)
  }

  // A place that needs more than all the volunteers isn't full while one of them is spare.
  prove every at, each in posts {
    every place in 0..places.count(stop) {
      if each.place is none and is_willing(trip.volunteers[at], stop, place) {
        choices[at].has(place) and adult_count(posts, place) < posts.size
      }
    }
  }

  posts
}

// Posts the adults again, to be with their teams. `usual` is where `post_adults` put them, and
// `lacking` is the shortages that it left. Each place keeps at least as many adults as it had.
pub fn follow_teams(
  trip: Trip,
  stop: Stop,
  placements: [Placement],
  usual: [Post],
  lacking: [Size],
  members: Map<Text, Member>,
) -> List<Post> {
  claim are_willing(result, trip, stop)
  claim are_shortages(lacking, trip, stop, placements, result)
  claim spares_avoid(lacking, trip, stop, result)

  all_places = places.all(stop)
  least: List<Size> = all_places.map(place => usual.count(each => each.place == place))
  assigned = team_matching.assign(team_choices(trip, stop, placements, members), least)
  posts = List.filled_by(trip.volunteers.size, at => {
    Post { adult: trip.volunteers[at].id, place: assigned[at] }
  })

  // `usual` has as many adults at work as can be, so a place that's short can't have gained one,
  // and no spare adult can be willing to go there. Nothing is proved of either flow, so that's
  // checked.
  short_places = all_places.filter(place => lacking[place] > 0)
  is_anyone_wasted = any at, volunteer in trip.volunteers {
    assigned[at] is none and short_places.any(place => is_willing(volunteer, stop, place))
  }

  if is_anyone_wasted or shortages(trip, stop, placements, posts) != lacking {
    panic("the teams changed a shortage, or wasted an adult")
  }

  posts
}

// Returns the places that each volunteer would go to, and who from their team is at each.
fn team_choices(
  trip: Trip,
  stop: Stop,
  placements: [Placement],
  members: Map<Text, Member>,
) -> List<List<Choice>> {
  claim result.size == trip.volunteers.size and every at, own in result {
    every choice in own {
      choice.place < places.count(stop) and is_willing(trip.volunteers[at], stop, choice.place)
    }
  }

  var children = Map<(Text, Place), Int>(), wishes = Map<(Text, Place), Int>()
  for each in placements {
    member = members.get(each.child) else continue
    children.increment((member.chaperone, each.place))
    if member.is_wish { wishes.increment((member.chaperone, each.place)) }
  }

  all_places = places.all(stop)
  trip.volunteers.map(volunteer => {
    willing = all_places.filter(place => is_willing(volunteer, stop, place))
    willing.map(place => {
      key: (Text, Place) = (volunteer.id, place)
      Choice { place, children: children.get(key) else 0, wishes: wishes.get(key) else 0 }
    })
  })
}

// Returns how many adults each place lacks.
pub fn shortages(trip: Trip, stop: Stop, placements: [Placement], posts: [Post]) -> List<Size> {
  claim are_shortages(result, trip, stop, placements, posts)

  List.filled_by(places.count(stop), place => {
    needed = adults_needed(trip, stop, placements, place)
    max(needed - posts.count(each => each.place == place), 0)
  })
}

// Given none, it returns the spare adults.
pub fn adults_at(posts: [Post], place: Place?) -> List<Text> {
  claim every id: Text {
    result.count_of(id) == posts.count(each => each.adult == id and each.place == place)
  }

  claim if place is some(given) { result.size == adult_count(posts, given) }
  claim every id in result {
    any each in posts { each.adult == id and each.place == place }
  }

  posts.filter(each => each.place == place).map(each => each.adult)
}

fn adults_needed(trip: Trip, stop: Stop, placements: [Placement], place: Place) -> Int {
  headcount = placements.count(each => each.place == place)
  groups.adults_needed(headcount, places.supervision_at(trip, stop, place))
}

fn is_willing(volunteer: Volunteer, stop: Stop, place: Place) -> Bool {
  activity = stop.activities.get(place) else return true
  not volunteer.declines.has(activity.id)
}

// The rest states the rules for the claims.

pub spec fn adult_count(posts: [Post], place: Int) -> Int {
  posts.count(each => each.place is some(own) and own == place)
}

pub spec fn staff_at(trip: Trip, stop: Stop, placements: [Placement], place: Place) -> Int {
  groups.full_staff(
    placing.child_count(placements, place),
    places.supervision_at(trip, stop, place),
  )
}

pub spec fn are_willing(posts: [Post], trip: Trip, stop: Stop) -> Bool {
  posts.size == trip.volunteers.size and every at, each in posts {
    each.adult == trip.volunteers[at].id
      and if each.place is some(place) {
        place == places.sitting_out(stop)
          or (place < stop.activities.size
            and not trip.volunteers[at].declines.has(stop.activities[place].id))
      }
  }
}

pub spec fn are_shortages(
  lacking: [Size],
  trip: Trip,
  stop: Stop,
  placements: [Placement],
  posts: [Post],
) -> Bool {
  lacking.size == places.count(stop) and every place, count in lacking {
    count == max(staff_at(trip, stop, placements, place) - adult_count(posts, place), 0)
  }
}

// No spare adult would go to a place that lacks one.
pub spec fn spares_avoid(lacking: [Size], trip: Trip, stop: Stop, posts: [Post]) -> Bool {
  posts.size == trip.volunteers.size
    and lacking.size == places.count(stop)
    and every place, count in lacking {
      every at, each in posts {
        if each.place is none and count > 0 { not is_willing(trip.volunteers[at], stop, place) }
      }
    }
}

// No place has too many adults, and one that a spare adult would take has all that it needs.
pub spec fn is_staffed_well(
  posts: [Post],
  trip: Trip,
  stop: Stop,
  placements: [Placement],
) -> Bool {
  posts.size == trip.volunteers.size and every place in 0..places.count(stop) {
    adult_count(posts, place) <= staff_at(trip, stop, placements, place)
      and every at, each in posts {
        if each.place is none and is_willing(trip.volunteers[at], stop, place) {
          adult_count(posts, place) == staff_at(trip, stop, placements, place)
        }
      }
  }
}
