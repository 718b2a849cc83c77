// Finds the paths by which a clap reaches a listener.
//
// It tries each route that could be loud enough, finds the rays that would pass the ear by that
// route, and traces those from the clap to see which get through. They aren't many echoes, so each
// unbroken row of them becomes one path, which has all their energy and follows the closest.
import ./beam { Clap, strip_energy }
import ./echo { Echo }
import ./find { Find, worth_joining }
import ./flight { Flight }
import ./glare { Glare }
import ./hearing { energy_at, faintest_decibels, reach }
import ./outlook { Landmark, Outlook, landmarks }
import ./path { Reflector, Route, most_reflections }
import ./plaza { Plaza }
import ./row { Coverage, Pass, Row, spliced }
import ./scout { leads, stand_in }
import ./shape { Arc, Brink, Shape }
import ./sheaf { Sheaf, Span, hair }
import ./target { Target, targets_in }
import ./vector { Vector }

// A route is tried unless it looks too faint by this many decibels.
const least_energy: F64 = energy_at(faintest_decibels - 1.0)

// A player's plaza's seams and shadows cut paths into fragments, so there fainter ones are
// followed. By columns there are too many to go far.
const least_fragment: F64 = energy_at(faintest_decibels - 21.0)
const least_scattered_fragment: F64 = energy_at(faintest_decibels - 4.0)

// The rays that pass the ear are traced in at least this many strips, and none wider than the
// fan's.
const least_strips = 4

// Among a player's plaza's columns, the search gives up after comparing a probe with a landmark
// this many times. It counts work and not time, so that a clap is treated alike on every machine.
const most_effort = 8_000_000

// The scouts' leads are followed for this much more. That's counted apart, so it gets no clap
// refused, and the leads that are left are those with the fewest scouts.
const most_effort_on_leads = 2_000_000
const most_guides = 8

pub data TooIntricate {}

// Only a player's plaza needs its landmarks.
data Scene { plaza: Plaza, clap: Clap, ear: Vector, landmarks: List<Landmark> }

// A ray is lost if a wall, or else the plaza's edge, stops one of its flights short.
type Fate = heard(Pass) | lost(flight: Int, wall: Int?)

data Trace { number: F64, fate: Fate }

fn Trace.ends_like(self, other: Trace) -> Bool {
  if @fate is :heard(_) { other.fate is :heard(_) } else { @fate == other.fate }
}

pub fn listen(plaza: Plaza, clap: Clap, ear: Vector) -> Echo {
  claim if succeeds {
    every path in result.paths { path.arrival.decibels >= 25.0 }
  }

  // A plaza without columns is never refused, and nor is one that the player hasn't built.
  claim if fails {
    plaza.is_player_built and plaza.walls.any(wall => wall.kind == :column)
  }

  finds = search(plaza, clap, ear) else fail TooIntricate {}

  // A path's fragments are joined first, since it can be loud enough when none of them is.
  var echo = Echo(finds.map(find => find.path()))
  echo.drop_fainter_than(faintest_decibels)
  echo
}

// The page runs this as Wasm. It gives none if it gave up, and never just some of the paths.
export fn search(plaza: Plaza, clap: Clap, ear: Vector) -> List<Find>? {
  claim if result is none {
    plaza.is_player_built and plaza.walls.any(wall => wall.kind == :column)
  }

  may_give_up = plaza.is_player_built and plaza.has_columns()
  scene = Scene {
    plaza,
    clap,
    ear,
    landmarks: if plaza.is_player_built { landmarks(plaza) } else { [] },
  }

  targets = targets_in(plaza, ear)
  curves = targets.filter(target => target.reflector is :wall(_, :curved))

  var found = List<Row>(), waiting: List<Glare> = [Glare(Sheaf(clap))], effort = 0
  while waiting.pop() is some(glare) {
    if may_give_up and effort > most_effort { return none }
    var outlook = scene.outlook(glare.sheaf, edit effort)
    found.append(scene.rows(edit outlook))
    if glare.sheaf.route.reflectors.size == most_reflections { continue }
    for target in targets {
      if not can_follow(glare.sheaf.route, target.reflector) { continue }
      most = glare.most_by(target.reflector, target.shape, target.onward)
      is_scattered = target.reflector is :wall(_, :column) or glare.sheaf.route.has_column()
      least = scene.least_to_try(is_scattered)
      if most < least {
        // A column's sound that's too faint to go straight to the ear may be heard by way of a
        // curve.
        if not is_scattered { continue }
        bounces = target.bounces_to_gather(most, least) else continue
        found.append(scene.gathered(edit outlook, target, curves, bounces, edit effort))
      } else {
        for next in take outlook.off(target.reflector, target.shape) {
          waiting.push(glare.then(next))
        }
      }
    }
  }

  if not plaza.is_player_built { return found.map(row => Find(plaza, row)) }
  if plaza.has_columns() and not curves.is_empty() {
    found.append(scene.overlooked(found, targets))
  }

  worth_joining(spliced(found).map(row => Find(plaza, row)), least_energy)
}

fn Scene.outlook(self, sheaf: Sheaf, edit effort: Int) -> Outlook {
  effort += sheaf.probes.size * @landmarks.size
  Outlook(sheaf, @plaza, @landmarks)
}

// A path meets only one step, and only a curved wall can send sound back to itself.
fn can_follow(route: Route, reflector: Reflector) -> Bool {
  match reflector {
    :step(_) => not route.has_step()
    :wall(_, kind) => kind == :curved or route.reflectors.last() != reflector
  }
}

fn Scene.least_to_try(self, is_scattered: Bool) -> F64 {
  if not @plaza.is_player_built { return least_energy }
  if is_scattered { least_scattered_fragment } else { least_fragment }
}

// The paths that go to the target, and then only to curved walls, up to `bounces` more times. Few
// of these sheaves are heard, so their rays are traced only if enough of them pass the ear.
fn Scene.gathered(
  self,
  edit outlook: Outlook,
  target: Target,
  curves: [Target],
  bounces: Int,
  edit effort: Int,
) -> List<Row> {
  var found = List<Row>()
  for next in outlook.off(target.reflector, target.shape) {
    if @is_faint(next, [next.span()]) { continue }
    var onward = @outlook(next, edit effort)
    if target.reflector is :wall(_, :curved)
        and not @is_faint(next, next.spans_meeting(@earshot())) {
      found.append(@rows(edit onward))
    }

    if bounces == 0 { continue }
    for curve in curves {
      found.append(@gathered(edit onward, curve, curves, bounces - 1, edit effort))
    }
  }

  found
}

// The rows that scouts lead to, and that haven't been found already.
fn Scene.overlooked(self, found: [Row], targets: [Target]) -> List<Row> {
  known = Coverage(found)
  var rows = List<Row>(), effort = 0
  for lead in leads(@plaza, @clap, @ear, reach, known) {
    if effort > most_effort_on_leads { break }

    // A few of the scouts go along as probes, in case they got through by a fold.
    guides = lead.numbers.chunks(lead.numbers.size.ceil_div(most_guides)).map(group => group[0])
    rows.append(@rows_by(Sheaf(@clap, through: guides), lead.reflectors, targets, edit effort))
  }

  rows.filter(row => not known.overlaps(row.route.reflectors, row.span()))
}

// The rows of a sheaf's rays that go on by the rest of a lead's reflectors.
fn Scene.rows_by(
  self,
  sheaf: Sheaf,
  rest: [Reflector],
  targets: [Target],
  edit effort: Int,
) -> List<Row> {
  if @is_faint(sheaf, [sheaf.span()]) { return [] }
  var outlook = @outlook(sheaf, edit effort)
  if rest.is_empty() { return @rows(edit outlook) }

  var rows = List<Row>()
  for target in targets {
    if stand_in(target.reflector) != rest[0] { continue }
    for next in outlook.off(target.reflector, target.shape) {
      rows.append(@rows_by(next, rest[1..], targets, edit effort))
    }
  }

  rows
}

// Whether these rays of a sheaf would be too faint, even if they all got to the ear.
fn Scene.is_faint(self, sheaf: Sheaf, spans: [Span]) -> Bool {
  meters = sheaf.probes.map(probe => probe.meters + probe.ray.from.distance_to(@ear)).min() else 0.0
  energy = spans.sum(span => strip_energy(span.first, span.last)) * sheaf.route.strength()
  energy / meters < @least_to_try(is_scattered: true)
}

fn Scene.earshot(self) -> Shape { :arc(Arc(@ear, reach)) }

fn Scene.rows(self, edit outlook: Outlook) -> List<Row> {
  spans = outlook.spans_reaching(@earshot())
  sheaf = outlook.sheaf
  spans.flat_map(span => rows_of(sheaf.route, @survey(sheaf, span)))
}

// Traces a few of a span's rays, and any that goes through the middle of the ear. Between two that
// end differently, it goes on halving until it has found the edge of each shadow.
fn Scene.survey(self, sheaf: Sheaf, span: Span) -> List<Trace> {
  (first, last) = (span.first + hair, span.last - hair)
  strips = (last - first).ceil().to_int_clamped(least_strips)
  var numbers = List.filled_by(strips + 1, i => first + (last - first) * F64(i) / F64(strips))
  numbers.append(sheaf.crossings(Brink { point: @ear }).filter(number => first < number < last))

  var traces = List<Trace>()
  var waiting = numbers.sorted().reversed().map(number => @trace(sheaf.route, number))
  while waiting.pop() is some(right) {
    if traces.last() is some(left)
        and not left.ends_like(right)
        and right.number - left.number > hair {
      between = @trace(sheaf.route, (left.number + right.number) / 2.0)
      waiting.append([right, between])
    } else {
      traces.push(right)
    }
  }

  traces
}

fn Scene.trace(self, route: Route, number: F64) -> Trace {
  Trace { number, fate: @follow(route, number) }
}

fn Scene.follow(self, route: Route, number: F64) -> Fate {
  var flight = Flight(@plaza, @clap.from, @clap.bearing_of(number))
  var flights: List<Flight> = [flight]
  for reflector in route.reflectors {
    flight = flight.off(@plaza, reflector) else return :lost(flights.size, flight.stop.wall)
    flights.push(flight)
  }

  along = flight.ray.ahead(@ear)
  if not (0.0 < along <= flight.stop.distance) { return :lost(flights.size, flight.stop.wall) }
  :heard(Pass { number, flights, along, miss: flight.ray.aside(@ear).abs() })
}

fn rows_of(route: Route, take traces: List<Trace>) -> List<Row> {
  var rows = List<Row>(), passes = List<Pass>()
  for trace in take traces {
    if trace.fate is :heard(pass) {
      passes.push(pass)
      continue
    }

    if passes.size >= 2 { rows.push(Row(route, passes)) }
    passes.clear()
  }

  if passes.size >= 2 { rows.push(Row(route, passes)) }
  rows
}
