// Traces the rays that would pass the ear by one route, all the way from the clap, to see which of
// them get through. They aren't many echoes, so each unbroken row of them is taken together.
import ./flight { Flight }
import ./outlook { Outlook }
import ./path { Route }
import ./row { Pass, Row }
import ./scene { Scene }
import ./shape { Brink }
import ./sheaf { Sheaf, Span, hair }

// The rays that pass the ear are traced in at least this many strips, and none wider than the
// fan's.
const least_strips = 4

// A ray is lost if a wall, or else the plaza's edge, stops one of its flights short.
type Fate = heard(Pass) | lost(flight: Int, wall: Int?)

data Trace { number: F64, fate: Fate }

fn Trace.ends_like(self, other: Trace) -> Bool {
  if @fate is :heard(_) { other.fate is :heard(_) } else { @fate == other.fate }
}

pub fn rows_at_ear(scene: Scene, edit outlook: Outlook) -> List<Row> {
  spans = outlook.spans_reaching(scene.earshot())
  sheaf = outlook.sheaf
  spans.flat_map(span => rows_of(sheaf.route, survey(scene, sheaf, span)))
}

// Traces a few of a span's rays, and any that goes through the middle of the ear. Between two that
// end differently, it goes on halving until it has found the edge of each shadow.
fn survey(scene: Scene, sheaf: Sheaf, span: Span) -> List<Trace> {
  (first, last) = (span.first + hair, span.last - hair)
  strips = (last - first).ceil().to_int_clamped(least_strips)
  var numbers = List.filled_by(strips + 1, i => first + (last - first) * F64(i) / F64(strips))
  numbers.append(
    sheaf.crossings(Brink { point: scene.ear }).filter(number => first < number < last)
  )

  var traces = List<Trace>()
  var waiting = numbers.sorted().reversed().map(number => trace(scene, sheaf.route, number))
  while waiting.pop() is some(right) {
    if traces.last() is some(left)
        and not left.ends_like(right)
        and right.number - left.number > hair {
      between = trace(scene, sheaf.route, (left.number + right.number) / 2.0)
      waiting.append([right, between])
    } else {
      traces.push(right)
    }
  }

  traces
}

fn trace(scene: Scene, route: Route, number: F64) -> Trace {
  Trace { number, fate: follow(scene, route, number) }
}

fn follow(scene: Scene, route: Route, number: F64) -> Fate {
  var flight = Flight(scene.plaza, scene.clap.from, scene.clap.bearing_of(number))
  var flights: List<Flight> = [flight]
  for reflector in route.reflectors {
    flight = flight.off(scene.plaza, reflector) else return :lost(flights.size, flight.stop.wall)
    flights.push(flight)
  }

  along = flight.ray.ahead(scene.ear)
  if not (0.0 < along <= flight.stop.distance) { return :lost(flights.size, flight.stop.wall) }
  :heard(Pass { number, flights, along, miss: flight.ray.aside(scene.ear).abs() })
}

fn rows_of(route: Route, take traces: List<Trace>) -> List<Row> {
  var rows = List<Row>(), passes = List<Pass>()
  for trace in take traces {
    if trace.fate is :heard(pass) {
      passes.push(pass)
      continue
    }

    if passes.size >= 2 { rows.push(Row(route, passes)) }
    passes.clear()
  }

  if passes.size >= 2 { rows.push(Row(route, passes)) }
  rows
}
