// A slow model of listening. It traces a great many evenly spaced rays, one at a time, and adds up
// those that pass the ear. Its figures are README.md's, and all that it shares with the real
// listener is how a ray meets a shape.
import math { pi }
import ./beam { Clap }
import ./path { Path, Reflector }
import ./plaza { Plaza }
import ./shape { Line, Ray, Shape }
import ./vector { Vector }

// The listener only estimates what comes by a curved wall and columns. All that one clap loses, by
// every route together, may come to this many decibels.
const most_missed = 37.0

// `climb` is how far the ray had gone on the map when it met a step, and the step's height over the
// ear.
data Trip {
  ray: Ray,
  energy: F64,
  route: List<Reflector> = [],
  gone: F64 = 0.0,
  climb: (F64, F64)? = none,
}

// Neighboring rays that passed the ear by one route. `grain` is the most energy that one of them
// brought.
data Run { last_ray: Int, energy: F64 = 0.0, grain: F64 = 0.0, shortest: F64, longest: F64 }

// A run's true energy is within one ray's of its count. Its path thins out over one length, which
// could be any of its rays'.
fn Run.least(self) -> F64 { (@energy - @grain) * @shortest / @longest }
fn Run.most(self) -> F64 { (@energy + @grain) * @longest / @shortest }

fn Run.is_as_long_as(self, path: Path) -> Bool {
  @shortest - 0.15 < F64(path.millimeters) / 1000.0 < @longest + 0.15
}

type Fan {
  plaza: Plaza,
  ear: Vector,
  radians_per_ray: F64,
  runs: Map<List<Reflector>, List<Run>> = Map(),
  // The route that stands in for each other, and the first that was met with each unfolding.
  stand_ins: Map<List<Reflector>, List<Reflector>> = Map(),
  unfoldings: Map<List<Int>, List<Reflector>> = Map(),
}

// It has an entry for the route of each of these paths, even if none of its own rays goes that way.
fn Fan.new(plaza: Plaza, clap: Clap, ear: Vector, rays: Int, paths: [Path]) -> Fan {
  var fan = Fan { plaza, ear, radians_per_ray: pi / 6.0 / F64(rays) }
  for number in 0..rays {
    share = (F64(number) + 0.5) / F64(rays)
    ray = Ray { from: clap.from, direction: Vector.toward(clap.bearing - 15.0 + 30.0 * share) }
    fan.trace(number, Trip { ray, energy: (pi * share).sin().powi(2) * fan.radians_per_ray })
  }

  for path in paths {
    route = fan.stand_in(path.route.reflectors)
    _ = fan.runs.get_or_insert(route, [])
  }

  fan
}

fn Fan.trace(edit self, number: Int, trip: Trip) {
  stop = @plaza.stop(trip.ray)
  offset = @ear - trip.ray.from
  along = trip.ray.direction.dot(offset)
  if 0.0 < along <= stop.distance and trip.ray.direction.cross(offset).abs() <= 0.5 {
    @hear(number, trip, trip.gone + along)
  }

  if trip.route.size == 6 { return }

  if stop.wall is some(index) and @plaza.walls[index].kind is :flat | :curved | :column {
    wall = @plaza.walls[index]
    @trace(number, trip.bounced(:wall(index, wall.kind), wall.shape, stop.distance, 0.9))
  }

  if trip.climb is none and @plaza.stairway is some(stairs) {
    for step in 1..=stairs.steps {
      edge = Shape.line(stairs.edge(step))
      if edge.hit_by(trip.ray) is some(distance) and distance < stop.distance - 1e-10 {
        down = trip.bounced(:step(step), edge, distance, 0.06)
        @trace(number, Trip { ..down, climb: (down.gone, stairs.rise * F64(step) - 1.5) })
      }
    }
  }
}

fn Trip.bounced(self, reflector: Reflector, shape: Shape, distance: F64, share: F64) -> Trip {
  Trip {
    ..self,
    ray: shape.reflect(@ray, distance),
    energy: @energy * share,
    route: @route + [reflector],
    gone: @gone + distance,
  }
}

fn Fan.hear(edit self, number: Int, trip: Trip, on_map: F64) {
  (to_step, height) = trip.climb else (0.0, 0.0)
  meters = to_step.hypot(height) + (on_map - to_step).hypot(height)
  energy = trip.energy * on_map / (meters * meters)

  route = @stand_in(trip.route)
  edit runs = @runs.get_or_insert(route, [])
  if runs.last()?.last_ray != number - 1 {
    runs.push(Run { last_ray: number, shortest: meters, longest: meters })
  }

  edit run = runs[runs.size - 1]
  run = Run {
    last_ray: number,
    energy: run.energy + energy,
    grain: max(run.grain, energy),
    shortest: min(run.shortest, meters),
    longest: max(run.longest, meters),
  }
}

// In a player's plaza, routes that unfold alike are taken together, under the first that was met.
fn Fan.stand_in(edit self, route: [Reflector]) -> List<Reflector> {
  if @stand_ins.get(route) is some(known) { return known }
  var first: List<Reflector> = route
  if @plaza.is_player_built {
    first = @unfoldings.get_or_insert(unfolding(@plaza, route), route)
  }

  @stand_ins[route] = first
  first
}

// What the clap sees in the straight mirrors of a route: where each round wall and step seems to
// be, and then the map itself. Walls in line, and both ways into a square corner, show the same.
fn unfolding(plaza: Plaza, route: [Reflector]) -> List<Int> {
  var mirrors = List<Line>(), names: List<Int> = [route.size], places = List<Vector>()
  var step_number = 0, step_image = Vector(0.0, 0.0)
  for reflector in route {
    match reflector {
      :wall(index, _) => match plaza.walls[index].shape {
        :line(line) => mirrors.push(line)
        :arc(arc) => {
          names.push(index)
          places.push(seen_in(mirrors, arc.center))
        }
      }
      :step(number) => {
        edge = (plaza.stairway else panic("a step has its stairway")).edge(number)
        seen = Line { from: seen_in(mirrors, edge.from), to: seen_in(mirrors, edge.to) }
        (step_number, step_image) = (number, seen_in([seen], Vector(-1.1, -2.3)))
        mirrors.push(edge)
      }
    }
  }

  places.append([
    step_image,
    seen_in(mirrors, Vector(0.0, 0.0)),
    seen_in(mirrors, Vector(7.0, 3.0)),
  ])
  coordinates = places.flat_map(place => [place.x, place.y])
  names + [step_number] + coordinates.map(meters => (meters * 1e4 + 0.37).floor().to_int_clamped())
}

fn seen_in(mirrors: [Line], point: Vector) -> Vector {
  var image = point
  for mirror in reverse mirrors {
    normal = (mirror.to - mirror.from).turned_right().unit()
    image = image - normal * (2.0 * normal.dot(image - mirror.from))
  }

  image
}

// The paths that go by this route, or by one that it stands in for.
fn Fan.paths_by(self, route: [Reflector], paths: [Path]) -> List<Path> {
  paths.filter(path => @stand_ins.get(path.route.reflectors) == route)
}

fn decibels(energy: F64) -> F64 { 100.0 + 10.0 * energy.log10() }
fn energy_of(path: Path) -> F64 { 10.0.pow(path.arrival.decibels / 10.0 - 10.0) }

// Says where these paths differ from the model's, by more than its rays are too few to tell.
pub fn differences(paths: [Path], plaza: Plaza, clap: Clap, ear: Vector, rays: Int) -> List<Text> {
  fan = Fan(plaza, clap, ear, rays, paths)
  var found = List<Text>(), finer: Fan? = none
  for route, _ in fan.runs {
    same_way = fan.paths_by(route, paths)
    var complaint = fan.strength_difference(route, same_way)
    if complaint is none and fan.length_difference(route, same_way) is not none {
      // A run of a ray or two doesn't show how far the rays beside it go, so look with more.
      if finer is none { finer = Fan(plaza, clap, ear, 200_000, paths) }
      if edit finer is some(closer) {
        stand_in = closer.stand_in(route)
        complaint = closer.length_difference(stand_in, same_way)
      }
    }

    if complaint is some(why) { found.push("{route.map(name).join(", ")}: {why}") }
  }

  // Two neighboring rays can pass the ear by different parts of a curve, and seem to be a loud run.
  var missed = fan.missed_in_all(paths)
  if missed > most_missed {
    missed = Fan(plaza, clap, ear, 200_000, paths).missed_in_all(paths)
  }

  if missed > most_missed { found.push("{missed} dB are missing in all") }
  found
}

// Faint paths can fall between the model's rays, and bring this much energy that it doesn't see.
fn Fan.unseen(self, paths: [Path]) -> F64 {
  paths.sum(path => @radians_per_ray / (F64(path.millimeters) / 1000.0))
}

// The curve gathers up a column's sound, or folds its own onto one column on the way to another.
// That second kind of route has to be exact too, where the stairway is cut to two steps.
fn Fan.is_estimated(self, route: [Reflector]) -> Bool {
  last_curve = route.find_last_where(it => it is :wall(_, :curved)) else return false
  is_cut = @plaza.stairway?.steps == 2
  route[..last_curve].any(it => it is :wall(_, :column))
    or (not is_cut and route[last_curve..].count(it => it is :wall(_, :column)) >= 2)
}

// In decibels.
fn Fan.missed_in_all(self, paths: [Path]) -> F64 {
  decibels(@runs.keys().sum(route => @missed(route, @paths_by(route, paths))))
}

// The energy by which a route's paths surely fall short, if that's by over 0.1 dB.
fn Fan.missed(self, route: [Reflector], paths: [Path]) -> F64 {
  runs = @runs.get(route) else []

  // A curved wall's runs can be separate paths, so there each has to be loud enough by itself.
  is_curved = route.any(it => it is :wall(_, :curved))
  sure = runs.map(run => run.least()).filter(energy => not is_curved or decibels(energy) >= 25.1)
  (least, heard) = (decibels(sure.sum()), decibels(paths.sum(energy_of)))
  if least >= 25.1 and heard < least - 0.1 { sure.sum() - paths.sum(energy_of) } else { 0.0 }
}

fn Fan.strength_difference(self, route: [Reflector], paths: [Path]) -> Text? {
  runs = @runs.get(route) else []
  heard = decibels(paths.sum(energy_of))
  most = decibels(runs.sum(run => run.most()) + @unseen(paths))
  if heard > most + 0.1 { return "{heard} dB, and should be at most {most}" }

  missed = @missed(route, paths)
  if missed > 0.0 and not @is_estimated(route) { return "{heard} dB, and lacks {decibels(missed)}" }

  if paths.size > 1 and not route.any(it => it is :wall(_, :curved)) {
    return "it's counted {paths.size} times"
  }

  seen = paths.count(path => energy_of(path) > @unseen(paths))
  if seen > runs.size { "{seen} paths, of only {runs.size} runs" } else { none }
}

fn Fan.length_difference(self, route: [Reflector], paths: [Path]) -> Text? {
  runs = @runs.get(route) else []
  for path in paths {
    if energy_of(path) > @unseen(paths) and not runs.any(run => run.is_as_long_as(path)) {
      return "no ray went {path.millimeters} mm"
    }
  }

  for run in runs {
    is_sure = decibels(run.least()) >= (if @is_estimated(route) { most_missed } else { 25.1 })
    if is_sure and not paths.any(path => run.is_as_long_as(path)) {
      return "no path went {run.shortest} m"
    }
  }

  none
}

fn name(reflector: Reflector) -> Text {
  match reflector {
    :wall(index, kind) => "{kind.label} {index}"
    :step(number) => "step {number}"
  }
}
