// Where a clap's sound has got to.
import ./beam { Beam, degrees_per_ray, ray_energy }
import ./flight { Flight, ear_height }
import ./hearing { clap_decibels, faintest_decibels }
import ./plaza { Plaza }
import ./vector { Vector }

// A front is smooth, so a few of its rays are enough to paint it.
const segments_per_beam = 20

// Rays that are farther apart than this, in meters, no longer show the shape of their front.
const longest_segment = 9.0

// A flight is looked at only to this many meters short of its end, since at the top of the stairs
// the ground drops away.
const end_margin = 0.001

const halvings = 12

// A short, straight part of the front.
pub data Segment { from: Vector, to: Vector, decibels: F64, is_from_step: Bool }

// The front, once sound has gone `meters` from the clap.
pub fn wavefront(plaza: Plaza, beams: [Beam], meters: F64) -> List<Segment> {
  beams.flat_map(beam => segments_of(plaza, beam, meters))
}

// How far sound has gone, by the time that the last of it has left or been soaked up.
pub fn lifetime(plaza: Plaza, beams: [Beam]) -> F64 {
  var meters = 0.0
  for beam in beams {
    for flight in beam.flights { meters = max(meters, ending(plaza, flight)) }
  }

  meters
}

// How far sound has gone when the last segment of its front is painted, or `least` if that's
// farther. That can be long before its lifetime is over, since faint segments and stray rays aren't
// painted.
pub fn last_painted(plaza: Plaza, beams: [Beam], least: F64) -> F64 {
  var meters = least
  for beam in reverse beams {
    for first in 0..beam.flights.size - 1 by stride(beam) {
      meters = last_segment(plaza, beam, first, meters) else meters
    }
  }

  meters
}

// When the segment that starts at this ray is last painted, if that's after sound has gone `least`.
fn last_segment(plaza: Plaza, beam: Beam, first: Int, least: F64) -> F64? {
  (left, right) = (beam.flights[first], beam.flights[next_ray(beam, first)])
  end = min(ending(plaza, left), ending(plaza, right)) - end_margin
  if end <= least { return none }
  start = max(least, max(traveled(plaza, left, 0.0), traveled(plaza, right, 0.0)) + end_margin)

  // A segment is loudest at its start, or where a curved wall brings its two rays closest.
  closest = last_while(start, end, meters => are_closing(plaza, left, right, meters)) else start
  last_while(closest, end, meters => is_painted(plaza, beam, first, meters))
    else last_while(start, closest, meters => is_painted(plaza, beam, first, meters))
}

// The last distance at which something holds, if it does at the start and stops at most once.
fn last_while(start: F64, end: F64, holds: fn(F64) -> Bool) -> F64? {
  if not holds(start) { return none }
  if holds(end) { return end }
  var near = start, far = end
  for _ in 0..halvings {
    middle = (near + far) / 2.0
    if holds(middle) { near = middle } else { far = middle }
  }

  near
}

fn are_closing(plaza: Plaza, left: Flight, right: Flight, meters: F64) -> Bool {
  (position(plaza, left, meters), position(plaza, right, meters)) is (some(from), some(to))
    and (to - from).dot(right.ray.direction - left.ray.direction) < 0.0
}

fn is_painted(plaza: Plaza, beam: Beam, first: Int, meters: F64) -> Bool {
  from = position(plaza, beam.flights[first], meters)
  to = position(plaza, beam.flights[next_ray(beam, first)], meters)
  segment(beam, first, from, to, meters) is not none
}

fn segments_of(plaza: Plaza, beam: Beam, meters: F64) -> List<Segment> {
  var segments = List<Segment>()
  var previous = position(plaza, beam.flights[0], meters)
  for first in 0..beam.flights.size - 1 by stride(beam) {
    place = position(plaza, beam.flights[next_ray(beam, first)], meters)
    if segment(beam, first, previous, place, meters) is some(painted) { segments.push(painted) }
    previous = place
  }

  segments
}

// Each segment spans this many of its beam's rays, except that the last may be cut short.
fn stride(beam: Beam) -> Int { (beam.flights.size - 1) / segments_per_beam + 1 }

fn next_ray(beam: Beam, first: Int) -> Int { min(first + stride(beam), beam.flights.size - 1) }

// The segment that starts at this ray and has these ends, unless it's too long or too faint to
// paint.
fn segment(beam: Beam, first: Int, start: Vector?, end: Vector?, meters: F64) -> Segment? {
  (from, to) = (try start, try end)
  if from.distance_to(to) >= longest_segment { return none }
  rays = F64(next_ray(beam, first) - first)
  ray = F64(beam.first_ray + first) + rays / 2.0
  energy = beam.route.strength() * ray_energy(ray) * rays * degrees_per_ray.to_radians()
  decibels = clap_decibels + 10.0 * (energy / from.distance_to(to) / meters).log10()
  if decibels < faintest_decibels { return none }
  Segment { from, to, decibels, is_from_step: beam.route.has_step() }
}

fn ending(plaza: Plaza, flight: Flight) -> F64 {
  traveled(plaza, flight, flight.stop.distance - end_margin)
}

// Where the front crosses a flight, or none if it hasn't got there or has gone by.
fn position(plaza: Plaza, flight: Flight, meters: F64) -> Vector? {
  var near = 0.0, far = flight.stop.distance - end_margin
  if not (traveled(plaza, flight, near) < meters < traveled(plaza, flight, far)) { return none }
  for _ in 0..halvings {
    middle = (near + far) / 2.0
    if traveled(plaza, flight, middle) < meters { near = middle } else { far = middle }
  }

  flight.ray.at(near)
}

// The map shows the front at ear height, or where the steps are higher than that, on the steps.
fn traveled(plaza: Plaza, flight: Flight, along: F64) -> F64 {
  ground = if plaza.stairway is some(stairs) { stairs.height_at(flight.ray.at(along)) } else { 0.0 }
  flight.traveled(along, max(ground, ear_height))
}
