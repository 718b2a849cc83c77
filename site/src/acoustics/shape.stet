// The outlines that sound can meet, and how a ray bounces off them.
import json { Json }
import ./vector { Vector }

// A ray that has just bounced starts on a surface, and mustn't meet it again at the same spot.
const least_flight = 1e-6

// Lines are longer by this fraction at each end, so that no ray slips through a corner.
const overlap = 1e-9

// Things that touch are taken to be this many meters apart, so that rounding doesn't decide which
// of them a ray meets.
pub const hairline = 1e-10

// `direction` is one meter long.
pub data Ray { from: Vector, direction: Vector }

pub data Line { from: Vector, to: Vector }
pub Line is Json

// The part of a circle that runs clockwise for `sweep` degrees from the bearing `start`.
pub data Arc {
  center: Vector,
  radius: F64,
  start: F64,
  sweep: F64,
  // `Arc(…)` works these out, to save an arctangent for each ray. The arc is all of its circle
  // that's at least `chord` meters from the center in the direction `middle`.
  middle: Vector,
  chord: F64,
}

pub type Shape = line(Line) | arc(Arc)

// A ray just grazes a shape when `point` is ahead of it, and `aside` meters to its right.
pub data Brink { point: Vector, aside: F64 = 0.0 }

pub fn Ray.at(self, distance: F64) -> Vector { @from + @direction * distance }

// How far a point is ahead of the ray's start, and how far to the ray's right.
pub fn Ray.ahead(self, point: Vector) -> F64 { @direction.dot(point - @from) }
pub fn Ray.aside(self, point: Vector) -> F64 { @direction.cross(point - @from) }

// This changes its sign as a ray sweeps over the brink.
pub fn Brink.miss(self, ray: Ray) -> F64 { ray.aside(@point) - @aside }

pub fn Arc.new(center: Vector, radius: F64, start: F64 = 0.0, sweep: F64 = 360.0) -> Arc {
  middle = Vector.toward(start + sweep / 2.0)
  Arc { center, radius, start, sweep, middle, chord: radius * (sweep / 2.0).to_radians().cos() }
}

pub fn Arc.at(self, bearing: F64) -> Vector { @center + Vector.toward(bearing) * @radius }
pub fn Arc.is_closed(self) -> Bool { @sweep >= 360.0 }

// How far the ray goes before it meets this shape, if it ever does.
pub fn Shape.hit_by(self, ray: Ray) -> F64? {
  match self {
    :line(line) => line.hit_by(ray)
    :arc(arc) => arc.hit_by(ray)
  }
}

// The ray that leaves this shape, as from a mirror, once `ray` has gone `distance` to meet it.
pub fn Shape.reflect(self, ray: Ray, distance: F64) -> Ray {
  from = ray.at(distance)
  normal = match self {
    :line(line) => (line.to - line.from).turned_right().unit()
    :arc(arc) => (from - arc.center).unit()
  }

  Ray { from, direction: ray.direction - normal * (2.0 * ray.direction.dot(normal)) }
}

// As a ray sweeps past, it's only at these that it can start or stop meeting the shape.
pub fn Shape.brinks(self) -> List<Brink> {
  match self {
    :line(line) => [Brink { point: line.from }, Brink { point: line.to }]
    :arc(arc) => arc.brinks()
  }
}

// A closed circle is solid, so a point inside it is no distance away.
pub fn Shape.distance_to(self, point: Vector) -> F64 {
  match self {
    :line(line) => line.distance_to(point)
    :arc(arc) => arc.distance_to(point)
  }
}

// The points at which two shapes cross, unless both are arcs.
pub fn Shape.junctions(self, other: Shape) -> List<Vector> {
  match (self, other) {
    (:line(line), shape) | (shape, :line(line)) => line.junctions(shape)
    else => []
  }
}

fn Line.junctions(self, shape: Shape) -> List<Vector> {
  var points = List<Vector>(), ray = Ray { from: @from, direction: (@to - @from).unit() }
  while points.size < 2 and shape.hit_by(ray) is some(distance) and distance <= ray.ahead(@to) {
    ray.from = ray.at(distance)
    points.push(ray.from)
  }

  points
}

fn Line.hit_by(self, ray: Ray) -> F64? {
  span = @to - @from
  slant = ray.direction.cross(span)
  if slant == 0.0 { return none }

  offset = @from - ray.from
  distance = offset.cross(span) / slant
  fraction = offset.cross(ray.direction) / slant
  if distance > least_flight and -overlap <= fraction <= 1.0 + overlap { distance } else { none }
}

fn Arc.hit_by(self, ray: Ray) -> F64? {
  offset = @center - ray.from
  miss = ray.direction.cross(offset)
  if miss.abs() >= @radius { return none }

  middle = ray.direction.dot(offset)
  half_chord = (@radius * @radius - miss * miss).sqrt()
  for distance in [middle - half_chord, middle + half_chord] {
    if distance > least_flight and @spans(ray.at(distance)) { return distance }
  }

  none
}

fn Arc.brinks(self) -> List<Brink> {
  sides = [-@radius, @radius].map(aside => Brink { point: @center, aside })
  if @is_closed() { return sides }
  sides + [@start, @start + @sweep].map(bearing => Brink { point: @at(bearing) })
}

// Whether a point of the circle is on the arc.
fn Arc.spans(self, point: Vector) -> Bool {
  @is_closed() or (point - @center).dot(@middle) >= @chord
}

fn Line.distance_to(self, point: Vector) -> F64 {
  span = @to - @from
  fraction = ((point - @from).dot(span) / span.dot(span)).clamp(0.0, 1.0)
  point.distance_to(@from + span * fraction)
}

fn Arc.distance_to(self, point: Vector) -> F64 {
  outside = point.distance_to(@center) - @radius
  if @is_closed() { return max(outside, 0.0) }
  if @spans(@center + (point - @center).unit() * @radius) { return outside.abs() }
  min(point.distance_to(@at(@start)), point.distance_to(@at(@start + @sweep)))
}
