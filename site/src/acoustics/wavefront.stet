// Where a clap's sound has got to.
import ./beam { Beam, degrees_per_ray, ray_energy }
import ./flight { Flight, ear_height }
import ./listen { clap_decibels, faintest_decibels }
import ./plaza { Plaza }
import ./vector { Vector }

// A front is smooth, so a few of its rays are enough to draw it.
const pieces_per_beam = 20

// Rays that are farther apart than this, in meters, no longer show the shape of their front.
const longest_piece = 9.0

// A flight is looked at only to this far short of its end, which may be the brink of the stairs.
const brink = 0.001

const halvings = 12

// A short, straight part of the front.
pub data Piece { from: Vector, to: Vector, decibels: F64, is_from_step: Bool }

// The front, once sound has gone `meters` from the clap.
pub fn wavefront(plaza: Plaza, beams: [Beam], meters: F64) -> List<Piece> {
  beams.flat_map(beam => pieces_of(plaza, beam, meters))
}

// How far sound has gone, by the time that the last of it has left or been soaked up.
pub fn lifetime(plaza: Plaza, beams: [Beam]) -> F64 {
  var meters = 0.0
  for beam in beams {
    for flight in beam.flights {
      meters = max(meters, traveled(plaza, flight, flight.stop.distance - brink))
    }
  }

  meters
}

fn pieces_of(plaza: Plaza, beam: Beam, meters: F64) -> List<Piece> {
  var pieces = List<Piece>()
  last = beam.flights.size - 1
  stride = last / pieces_per_beam + 1
  var previous = position(plaza, beam.flights[0], meters)
  for start in 0..last by stride {
    rays = min(stride, last - start)
    place = position(plaza, beam.flights[start + rays], meters)
    if (previous, place) is (some(from), some(to)) and from.distance_to(to) < longest_piece {
      ray = F64(beam.first_ray + start) + F64(rays) / 2.0
      energy = beam.route.strength() * ray_energy(ray) * F64(rays) * degrees_per_ray.to_radians()
      decibels = clap_decibels + 10.0 * (energy / from.distance_to(to) / meters).log10()
      if decibels >= faintest_decibels {
        pieces.push(Piece { from, to, decibels, is_from_step: beam.route.has_step() })
      }
    }

    previous = place
  }

  pieces
}

// Where the front crosses a flight, or none if it hasn't got there or has gone by.
fn position(plaza: Plaza, flight: Flight, meters: F64) -> Vector? {
  var near = 0.0, far = flight.stop.distance - brink
  if not (traveled(plaza, flight, near) < meters < traveled(plaza, flight, far)) { return none }
  for _ in 0..halvings {
    middle = (near + far) / 2.0
    if traveled(plaza, flight, middle) < meters { near = middle } else { far = middle }
  }

  flight.ray.at(near)
}

// The map shows the front at ear height, or where the steps are higher than that, on the steps.
fn traveled(plaza: Plaza, flight: Flight, along: F64) -> F64 {
  ground = if plaza.stairway is some(stairs) { stairs.height_at(flight.ray.at(along)) } else { 0.0 }
  flight.traveled(along, max(ground, ear_height))
}
