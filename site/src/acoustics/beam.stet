// Spreads a clap through a plaza, for its wavefront to be drawn. It starts as one fan of rays,
// which splits at each reflection.
import json { Json }
import math { pi }
import ./flight { Flight }
import ./path { Reflector, Route }
import ./plaza { Plaza }
import ./vector { Vector }

// How wide a clap is, in degrees.
pub const clap_width = 30.0
pub const ray_count = 361
pub const degrees_per_ray: F64 = clap_width / F64(ray_count - 1)

pub data Clap { from: Vector, bearing: F64 }
pub Clap is Json

// Rays that lie side by side, and have all come by one route. `first_ray` numbers the first of them
// within the clap.
pub data Beam { route: Route, first_ray: Int, flights: List<Flight> }

// A number that isn't whole names a ray between two of the clap's own.
pub fn Clap.bearing_of(self, ray: F64) -> F64 {
  @bearing - clap_width / 2.0 + ray * degrees_per_ray
}

// A clap has its full energy in the middle, and fades to nothing at its edges.
pub fn ray_energy(ray: F64) -> F64 { (pi * ray / F64(ray_count - 1)).sin().powi(2) }

// The energy between two rays that are close together.
pub fn strip_energy(first: F64, last: F64) -> F64 {
  ray_energy((first + last) / 2.0) * (last - first) * degrees_per_ray.to_radians()
}

pub fn spread(plaza: Plaza, clap: Clap) -> List<Beam> {
  flights = List.filled_by(ray_count, ray => Flight(plaza, clap.from, clap.bearing_of(F64(ray))))
  var beams: List<Beam> = [Beam { route: Route(), first_ray: 0, flights }]
  var next = 0
  while next < beams.size {
    for reflector in beams[next].reflectors_ahead(plaza) {
      beams.append(beams[next].off(plaza, reflector))
    }

    next += 1
  }

  beams
}

// What comes off a step is faint, so it isn't followed to a second one.
fn Beam.reflectors_ahead(self, plaza: Plaza) -> List<Reflector> {
  var reflectors = List<Reflector>()
  for flight in @flights {
    wall = flight.wall_ahead(plaza) else continue
    if not reflectors.has(wall) { reflectors.push(wall) }
  }

  if plaza.stairway is some(stairs) and not @route.has_step() {
    for number in 1..=stairs.steps { reflectors.push(:step(number)) }
  }

  reflectors
}

// There's one new beam for each unbroken row of rays that reach the reflector.
fn Beam.off(self, plaza: Plaza, reflector: Reflector) -> List<Beam> {
  route = @route.then(reflector) else return []
  var beams = List<Beam>(), is_in_row = false
  for i, flight in @flights {
    bounced = flight.off(plaza, reflector) else {
      is_in_row = false
      continue
    }

    if not is_in_row {
      beams.push(Beam { route, first_ray: @first_ray + i, flights: [] })
    }

    is_in_row = true
    beams[beams.size - 1].flights.push(bounced)
  }

  beams
}
