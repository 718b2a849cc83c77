// Gathers the rays that an ear catches into rows, each of which is a path or a fragment of one.
import ./beam { strip_energy }
import ./flight { Flight, ear_height }
import ./path { Reflector, Route }
import ./sheaf { Span }

// A ray that has been traced all the way from the clap, and passes `miss` meters from the ear.
// `number` is its place in the clap's fan.
pub data Pass { number: F64, flights: List<Flight>, along: F64, miss: F64 }

pub fn Pass.last_flight(self) -> Flight { @flights[@flights.size - 1] }
pub fn Pass.meters(self) -> F64 { @last_flight().traveled(@along, ear_height) }

// Whether two rays left the clap together, and come to the ear together. The few that are between
// them may have been lost in a corner.
fn Pass.is_beside(self, other: Pass) -> Bool {
  (ours, theirs) = (@last_flight().ray, other.last_flight().ray)
  (@number - other.number).abs() < 0.01
    and ours.direction.distance_to(theirs.direction) < 0.001
    and ours.at(@along).distance_to(theirs.at(other.along)) < 0.01
    and (@meters() - other.meters()).abs() < 0.01
}

// An unbroken row of rays. `route` is that of the one which comes closest.
pub data Row { route: Route, first: Pass, last: Pass, closest: Pass, energy: F64 }

// `passes` are neighbors, and there are at least two.
pub fn Row.new(route: Route, passes: [Pass]) -> Row {
  var energy = 0.0
  for i in 1..passes.size {
    energy += strip_energy(passes[i - 1].number, passes[i].number)
  }

  closest = passes.min_by(pass => pass.miss) else panic("a row has rays")
  Row { route, first: passes[0], last: passes[passes.size - 1], closest, energy }
}

fn Row.extend(edit self, next: Row) {
  if next.closest.miss < @closest.miss { (@route, @closest) = (next.route, next.closest) }
  @last = next.last
  @energy += next.energy
}

// Joins each row to one that carries straight on from it. That happens across a seam, through a
// square corner, and where a flat wall runs smoothly into a curved one.
pub fn spliced(take rows: List<Row>) -> List<Row> {
  rows.sort_by(row => row.first.number)
  var kinds = Map<(Int, List<Reflector>), List<Row>>()
  for row in take rows {
    reflectors = row.route.reflectors
    kind = (Int(reflectors.size), reflectors.filter(it => it is :step(_) | :wall(_, :column)))
    edit alike = kinds.get_or_insert(kind, [])
    match alike.find_last_where(earlier => earlier.last.is_beside(row.first)) {
      some(index) => alike[index].extend(row)
      none => alike.push(row)
    }
  }

  kinds.values().flat_map(alike => alike)
}

pub fn Row.span(self) -> Span { Span { first: @first.number, last: @last.number } }

// Which of a clap's rays are already in a row, for each route.
pub type Coverage { spans: Map<List<Reflector>, List<Span>> }

pub fn Coverage.new(rows: [Row]) -> Coverage {
  var spans = Map<List<Reflector>, List<Span>>()
  for row in rows {
    spans.get_or_insert(row.route.reflectors, []).push(row.span())
  }

  Coverage { spans }
}

pub fn Coverage.overlaps(self, route: [Reflector], span: Span) -> Bool {
  @spans.get(route) is some(spans)
    and spans.any(known => known.first <= span.last and span.first <= known.last)
}
