// Finds the paths by which a clap's beams reach a listener.
//
// Many neighboring rays can pass one listener, and they aren't many echoes. So each unbroken row of
// them becomes one path, which has all their energy and follows the ray that passes closest.
import ./beam { Beam, Clap, degrees_per_ray, ray_energy }
import ./echo { Echo }
import ./flight { Flight, corners, ear_height }
import ./path { Path, Route }
import ./plaza { Plaza }
import ./vector { Vector }

// A listener hears what passes within this many meters.
pub const reach = 0.5

// How loud a clap is, one meter in front of the hands.
pub const clap_decibels = 100.0

// Anything fainter is lost in the hush of the plaza.
pub const faintest_decibels = 25.0

const halvings = 20

data Scene { plaza: Plaza, clap: Clap, ear: Vector }

// A ray that has been traced all the way from the clap, and passes `miss` meters from the ear.
data Pass { flights: List<Flight>, along: F64, miss: F64 }

fn Pass.last_flight(self) -> Flight { @flights[@flights.size - 1] }

// What the ear catches of the strip of sound between two rays.
data Catch { closest: Pass, energy: F64 }

// `beams` are what `spread` made of this clap.
pub fn listen(plaza: Plaza, clap: Clap, beams: [Beam], ear: Vector) -> Echo {
  scene = Scene { plaza, clap, ear }
  found = beams.flat_map(beam => scene.paths(beam))
  Echo(found.filter(path => path.arrival.decibels >= faintest_decibels))
}

fn Scene.paths(self, beam: Beam) -> List<Path> {
  var rows = List<List<Catch>>(), is_in_row = false
  for strip in 1..beam.flights.size {
    caught = @catch_strip(beam, strip - 1) else {
      is_in_row = false
      continue
    }

    if not is_in_row { rows.push([]) }
    is_in_row = true
    rows[rows.size - 1].push(caught)
  }

  rows.map(row => join(beam, row))
}

// A strip's energy is spread evenly across it, so the ear gets the share that it covers.
fn Scene.catch_strip(self, beam: Beam, strip: Int) -> Catch? {
  left = try @miss(beam.flights[strip])
  right = try @miss(beam.flights[strip + 1])
  (low, high) = (min(left, right), max(left, right))
  if low >= reach or high <= -reach { return none }

  share = if low == high { 1.0 } else { (min(high, reach) - max(low, -reach)) / (high - low) }
  ray = F64(beam.first_ray + strip)
  closest = if low < 0.0 < high {
    try @home_in(beam.route, ray, left < 0.0)
  } else {
    try @follow(beam.route, if left.abs() <= right.abs() { ray } else { ray + 1.0 })
  }

  is_blocked = closest.along > closest.last_flight().stop.distance
  if is_blocked or closest.miss.abs() > reach { return none }
  Catch { closest, energy: share * ray_energy(ray + 0.5) * degrees_per_ray.to_radians() }
}

// How far the ear is to the right of a flight, or none if it's behind the flight's start.
fn Scene.miss(self, flight: Flight) -> F64? {
  offset = @ear - flight.ray.from
  if flight.ray.direction.dot(offset) > 0.0 { flight.ray.direction.cross(offset) } else { none }
}

// The ear is between this ray and the next, so halving the gap finds the ray that goes through it.
fn Scene.home_in(self, route: Route, ray: F64, starts_negative: Bool) -> Pass? {
  var first = ray, last = ray + 1.0
  for _ in 0..halvings {
    middle = (first + last) / 2.0
    is_negative = (try @follow(route, middle)).miss < 0.0
    if is_negative == starts_negative { first = middle } else { last = middle }
  }

  @follow(route, first)
}

// Traces one ray from the clap, and gives none if it strays from the route.
fn Scene.follow(self, route: Route, ray: F64) -> Pass? {
  var flight = Flight(@plaza, @clap.from, @clap.bearing_of(ray))
  var flights: List<Flight> = [flight]
  for reflector in route.reflectors {
    flight = try flight.off(@plaza, reflector)
    flights.push(flight)
  }

  Pass { flights, along: flight.ray.direction.dot(@ear - flight.ray.from), miss: try @miss(flight) }
}

fn join(beam: Beam, row: [Catch]) -> Path {
  pass = (row.min_by(caught => caught.closest.miss.abs()) else panic("a row is empty")).closest
  course = corners(pass.flights, pass.along)
  meters = pass.last_flight().traveled(pass.along, ear_height)
  var on_map = 0.0
  for i in 1..course.size { on_map += course[i - 1].place.distance_to(course[i].place) }

  // The rays show how the sound thins out sideways, over its distance on the map. A path that
  // climbs is longer than that, and every path thins out upward too.
  sideways = row.sum(caught => caught.energy) / (2.0 * reach) * (on_map / meters)
  Path(beam.route, course, clap_decibels + 10.0 * (beam.strength() * sideways / meters).log10())
}
