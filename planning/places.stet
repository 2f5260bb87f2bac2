// Names the places where children can be at a stop: each of its activities, and then sitting out.

import ./trip { Stop, Supervision, Trip }

// A position in that order, so a lower place is a preferred one.
pub type Place = Size

// The main activity, at a stop that has any.
pub const main: Place = 0

pub fn sitting_out(stop: Stop) -> Place { stop.activities.size }

pub fn count(stop: Stop) -> Size { stop.activities.size + 1 }

pub fn all(stop: Stop) -> List<Place> { List.filled_by(count(stop), place => place) }

// All but sitting out.
pub fn activities(stop: Stop) -> List<Place> {
  List.filled_by(stop.activities.size, place => place)
}

// Returns none for sitting out.
pub fn activity_at(stop: Stop, place: Place) -> Text? { stop.activities.get(place)?.id }

pub fn supervision_at(trip: Trip, stop: Stop, place: Place) -> Supervision {
  stop.activities.get(place)?.supervision else trip.sitting_out
}
