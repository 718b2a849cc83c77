// Finds the paths by which a clap reaches a listener.
//
// It tries each route that could be loud enough, finds the rays that would pass the ear by that
// route, and traces those from the clap to see which get through. They aren't many echoes, so each
// unbroken row of them becomes one path, which has all their energy and follows the closest.
import ./beam { Clap, strip_energy }
import ./echo { Echo }
import ./flight { Flight, corners, ear_height }
import ./glare { Glare }
import ./path { Corner, Path, Reflector, Route, most_reflections }
import ./plaza { Plaza }
import ./shape { Arc, Brink, Shape }
import ./sheaf { Sheaf, Span, hair }
import ./vector { Vector }

// A listener hears what passes within this many meters.
pub const reach = 0.5

// How loud a clap is, one meter in front of the hands.
pub const clap_decibels = 100.0

// Anything fainter is lost in the hush of the plaza.
pub const faintest_decibels = 25.0

// A route is tried unless it looks too faint by this many decibels.
const allowance = 1.0

// The rays that pass the ear are traced in at least this many strips, and none wider than the
// fan's.
const least_strips = 4

data Scene { plaza: Plaza, clap: Clap, ear: Vector }

// Something that returns sound, and the least distance from there to the ear.
data Target { reflector: Reflector, shape: Shape, onward: F64 }

// A ray that has been traced all the way from the clap, and passes `miss` meters from the ear.
data Pass { flights: List<Flight>, along: F64, miss: F64 }

fn Pass.last_flight(self) -> Flight { @flights[@flights.size - 1] }

// A ray is lost if a wall, or else the plaza's edge, stops one of its flights short.
type Fate = heard(Pass) | lost(flight: Int, wall: Int?)

data Trace { number: F64, fate: Fate }

fn Trace.ends_like(self, other: Trace) -> Bool {
  if @fate is :heard(_) { other.fate is :heard(_) } else { @fate == other.fate }
}

// An unbroken row of rays that the ear catches.
data Row { closest: Pass, energy: F64 = 0.0 }

// A path or a piece of one, as the plain data that can come out of Wasm.
pub data Find { reflectors: List<Reflector>, corners: List<Corner>, decibels: F64 }

fn Find.path(self) -> Path {
  var route = Route()
  for reflector in @reflectors {
    route = route.then(reflector) else panic("it was a route before")
  }

  Path(route, @corners, @decibels)
}

pub fn listen(plaza: Plaza, clap: Clap, ear: Vector) -> Echo {
  claim every path in result.paths { path.arrival.decibels >= 25.0 }

  // A path's pieces are joined first, since it can be loud enough when none of them is.
  var echo = Echo(search(plaza, clap, ear).map(find => find.path()))
  echo.drop_fainter_than(faintest_decibels)
  echo
}

// The page runs this as Wasm.
export fn search(plaza: Plaza, clap: Clap, ear: Vector) -> List<Find> {
  scene = Scene { plaza, clap, ear }
  targets = scene.targets()
  least_energy = 10.0.pow((faintest_decibels - allowance - clap_decibels) / 10.0)

  var found = List<Find>(), waiting: List<Glare> = [Glare(Sheaf(clap))]
  while waiting.pop() is some(glare) {
    found.append(scene.finds(glare.sheaf))
    if glare.sheaf.route.reflectors.size == most_reflections { continue }
    for target in targets {
      if not can_follow(glare.sheaf.route, target.reflector) { continue }
      if glare.most_by(target.reflector, target.shape, target.onward) < least_energy { continue }
      waiting.append(glare.off(plaza, target.reflector, target.shape))
    }
  }

  found
}

// A path meets only one step, and only a curved wall can send sound back to itself.
fn can_follow(route: Route, reflector: Reflector) -> Bool {
  match reflector {
    :step(_) => not route.has_step()
    :wall(_, kind) => kind == :curved or route.reflectors.last() != reflector
  }
}

fn Scene.targets(self) -> List<Target> {
  var targets = List<Target>()
  for index, wall in @plaza.walls {
    if wall.kind.returns > 0.0 { targets.push(@target(:wall(index, wall.kind), wall.shape)) }
  }

  if @plaza.stairway is some(stairs) {
    for number in 1..=stairs.steps {
      targets.push(@target(:step(number), :line(stairs.edge(number))))
    }
  }

  targets
}

fn Scene.target(self, reflector: Reflector, shape: Shape) -> Target {
  Target { reflector, shape, onward: max(shape.distance_to(@ear) - reach, 0.0) }
}

fn Scene.finds(self, sheaf: Sheaf) -> List<Find> {
  spans = sheaf.spans_meeting(:arc(Arc(@ear, reach)))
  spans.flat_map(span => rows(@survey(sheaf, span))).map(row => join(sheaf.route, row))
}

// Traces a few of a span's rays, and any that goes through the middle of the ear. Between two that
// end differently, it goes on halving until it has found the edge of each shadow.
fn Scene.survey(self, sheaf: Sheaf, span: Span) -> List<Trace> {
  (first, last) = (span.first + hair, span.last - hair)
  strips = (last - first).ceil().to_int_clamped(least_strips)
  var numbers = List.filled_by(strips + 1, i => first + (last - first) * F64(i) / F64(strips))
  numbers.append(sheaf.crossings(Brink { point: @ear }).filter(number => first < number < last))

  var traces = List<Trace>()
  var waiting = numbers.sorted().reversed().map(number => @trace(sheaf.route, number))
  while waiting.pop() is some(right) {
    if traces.last() is some(left)
        and not left.ends_like(right)
        and right.number - left.number > hair {
      between = @trace(sheaf.route, (left.number + right.number) / 2.0)
      waiting.append([right, between])
    } else {
      traces.push(right)
    }
  }

  traces
}

fn Scene.trace(self, route: Route, number: F64) -> Trace {
  Trace { number, fate: @follow(route, @clap.bearing_of(number)) }
}

fn Scene.follow(self, route: Route, bearing: F64) -> Fate {
  var flight = Flight(@plaza, @clap.from, bearing)
  var flights: List<Flight> = [flight]
  for reflector in route.reflectors {
    flight = flight.off(@plaza, reflector) else return :lost(flights.size, flight.stop.wall)
    flights.push(flight)
  }

  along = flight.ray.ahead(@ear)
  if not (0.0 < along <= flight.stop.distance) { return :lost(flights.size, flight.stop.wall) }
  :heard(Pass { flights, along, miss: flight.ray.aside(@ear).abs() })
}

fn rows(traces: [Trace]) -> List<Row> {
  var found = List<Row>(), is_in_row = false
  for i in 1..traces.size {
    (:heard(left), :heard(right)) = (traces[i - 1].fate, traces[i].fate) else {
      is_in_row = false
      continue
    }

    if not is_in_row { found.push(Row { closest: left }) }
    is_in_row = true
    edit row = found[found.size - 1]
    row.energy += strip_energy(traces[i - 1].number, traces[i].number)
    if right.miss < row.closest.miss { row.closest = right }
  }

  found
}

fn join(route: Route, row: Row) -> Find {
  pass = row.closest
  course = corners(pass.flights, pass.along)
  meters = pass.last_flight().traveled(pass.along, ear_height)
  var on_map = 0.0
  for i in 1..course.size { on_map += course[i - 1].place.distance_to(course[i].place) }

  // The rays show how the sound thins out sideways, over its distance on the map. A path that
  // climbs is longer than that, and every path thins out upward too.
  sideways = row.energy / (2.0 * reach) * (on_map / meters)
  decibels = clap_decibels + 10.0 * (route.strength() * sideways / meters).log10()
  Find { reflectors: route.reflectors, corners: course, decibels }
}
