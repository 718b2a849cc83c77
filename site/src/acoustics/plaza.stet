// What stands in a plaza. Its edges are open, so sound that reaches one is gone.
import ./shape { Arc, Line, Ray, Shape, hairline }
import ./stairway { Stairway }
import ./vector { Vector }

pub const width = 64.0
pub const height = 40.0

// Nobody can stand closer than this to a wall, in meters.
pub const elbow_room = 0.9

pub const column_radius = 0.4

// `returns` is the share of a sound's energy that comes back off it.
pub table Kind | label: Str | returns: F64 {
  flat         | "wall"     | 0.9
  curved       | "curve"    | 0.9
  column       | "column"   | 0.9
  hedge        | "hedge"    | 0.0
  bank         | "bank"     | 0.0
}

pub data Wall { kind: Kind, shape: Shape }

// `Plaza(…)` makes one, and adds the stairway's banks to its walls. One that the player has built
// may have walls that cross, and is searched more closely than a fixed one.
pub data Plaza { walls: List<Wall>, stairway: Stairway?, is_player_built: Bool = false }

// Where a ray stops: at the wall with this index, or else at the plaza's edge.
pub data Stop { distance: F64, wall: Int? }

pub fn Plaza.new(take walls: List<Wall>, stairway: Stairway? = none) -> Plaza {
  if stairway is some(stairs) {
    for line in stairs.border() { walls.push(Wall { kind: :bank, shape: :line(line) }) }
  }

  Plaza { walls, stairway }
}

// Its round walls are made a little smaller, so that a straight one which touches them lies
// outside.
pub fn player_built_plaza(walls: [Wall], stairway: Stairway? = none) -> Plaza {
  apart = walls.map(wall => {
    :arc(arc) = wall.shape else return wall
    Wall { ..wall, shape: :arc(Arc(arc.center, arc.radius - hairline, arc.start, arc.sweep)) }
  })

  Plaza { ..Plaza(apart, stairway: stairway), is_player_built: true }
}

// Steps don't stop a ray, since each catches only the slice of the sound that's at its own height.
pub fn Plaza.stop(self, ray: Ray) -> Stop {
  edge = distance_to_edge(ray)
  var nearest = Stop { distance: edge + hairline, wall: none }
  for index, wall in @walls {
    distance = wall.shape.hit_by(ray) else continue
    if distance < nearest.distance { nearest = Stop { distance, wall: index } }
  }

  if nearest.wall is none { Stop { distance: edge, wall: none } } else { nearest }
}

pub fn Plaza.has_columns(self) -> Bool { @walls.any(wall => wall.kind == :column) }

pub fn Plaza.has_room_at(self, point: Vector) -> Bool {
  if @stairway is some(stairs) and stairs.covers(point, elbow_room) { return false }
  @walls.all(wall => wall.shape.distance_to(point) >= elbow_room)
}

// Every place on the map that's a whole number of meters east and south.
pub fn whole_meters() -> List<Vector> {
  var places = List<Vector>()
  for x in 0..=width.to_int_clamped() {
    for y in 0..=height.to_int_clamped() { places.push(Vector(F64(x), F64(y))) }
  }

  places
}

fn distance_to_edge(ray: Ray) -> F64 {
  min(
    distance_to_leave(ray.from.x, ray.direction.x, width),
    distance_to_leave(ray.from.y, ray.direction.y, height),
  )
}

fn distance_to_leave(position: F64, pace: F64, size: F64) -> F64 {
  if pace == 0.0 { return F64.infinity() }
  (if pace > 0.0 { size - position } else { -position }) / pace
}

pub fn flat_wall(x1: F64, y1: F64, x2: F64, y2: F64) -> Wall {
  Wall { kind: :flat, shape: :line(Line { from: Vector(x1, y1), to: Vector(x2, y2) }) }
}

pub fn hedge(x1: F64, y1: F64, x2: F64, y2: F64) -> Wall {
  Wall { ..flat_wall(x1, y1, x2, y2), kind: :hedge }
}

pub fn curved_wall(arc: Arc) -> Wall { Wall { kind: :curved, shape: :arc(arc) } }

pub fn column(center: Vector) -> Wall {
  Wall { kind: :column, shape: :arc(Arc(center, column_radius)) }
}

pub fn tree(x: F64, y: F64, radius: F64) -> Wall {
  Wall { kind: :hedge, shape: :arc(Arc(Vector(x, y), radius)) }
}
