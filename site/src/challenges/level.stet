// A plaza to play in, and what's asked of the player there.
import ../acoustics/beam { Clap }
import ../acoustics/plaza { Plaza, height, width }
import ../acoustics/vector { Vector }
import ./effect { Effect }
import ./goal { Goal }

// Two people keep this many meters apart.
pub const personal_space = 2.0

// The part of the map in which the player may stand.
pub data Zone {
  west: F64 = 1.5,
  north: F64 = 1.5,
  east: F64 = width - 1.5,
  south: F64 = height - 1.5,
}

pub data Level {
  title: Text,
  task: Text,
  hint: Text,
  // This explains the echo, once it has been made.
  lesson: Text = "",
  plaza: Plaza,
  zone: Zone = Zone {},
  start: Clap,
  // Where there's no friend, the player listens.
  friend: Vector? = none,
  goal: Goal? = none,
  // Where there's no goal, an echo is named by the first of these that it is.
  effects: List<Effect> = [],
}

pub fn Zone.nearest(self, point: Vector) -> Vector {
  Vector(point.x.clamp(@west, @east), point.y.clamp(@north, @south))
}

// Where someone ends up if they make for `target`, or none if there's no room for them there.
pub fn Level.footing(self, target: Vector, other_person: Vector?) -> Vector? {
  place = @zone.nearest(target)
  if other_person is some(other) and other.distance_to(place) < personal_space { return none }
  if @plaza.has_room_at(place) { place } else { none }
}
