// Looks for paths that the search has overlooked.
//
// A curved wall can gather up what a column has scattered, and hand it on to anything else, even
// back to a column. No estimate foresees all of that. So this sends out an even fan of single rays,
// which estimate nothing, and notes those that pass the ear where no path has been found. The
// routes that they took are its leads, and it then follows those with whole sheaves.
import ./beam { Clap, ray_count }
import ./flight { Flight }
import ./hearing { reach }
import ./path { Reflector, most_reflections }
import ./plaza { Plaza }
import ./row { Coverage, Row }
import ./scene { Scene }
import ./sheaf { Sheaf, Span }
import ./vector { Vector }
import ./walk { Walk }

const scout_count = 60_000

// A step returns only about a sixteenth of the sound, so each is tried by one scout in this many.
const scouts_per_step = 16

// The leads are followed for this much effort. That's counted apart from the search's, so it gets
// no clap refused, and the leads that are left are those with the fewest scouts.
const most_effort = 2_000_000

// Up to this many of a lead's scouts go along as probes, in case they got through by a fold.
const most_guides = 8

// A route by which scouts got to the ear, and their places in the clap's fan, in order. If one step
// is heard that way the others may be, so the first stands in for them all.
data Lead { reflectors: List<Reflector>, numbers: List<F64> = [] }

fn stand_in(reflector: Reflector) -> Reflector {
  if reflector is :step(_) { :step(1) } else { reflector }
}

// `route` is what the scout that's being followed has bounced off so far.
type Party {
  plaza: read Plaza,
  ear: Vector,
  known: read Coverage,
  route: List<Reflector> = [],
  leads: Map<List<Reflector>, Lead> = Map(),
}

// The rows that the scouts lead to, and that aren't among those that have been found.
pub fn overlooked_rows(scene: Scene, found: [Row]) -> List<Row> {
  known = Coverage(found)
  var walk = Walk(scene)
  for lead in leads(scene.plaza, scene.clap, scene.ear, known) {
    if walk.effort > most_effort { break }
    guides = lead.numbers.chunks(lead.numbers.size.ceil_div(most_guides)).map(group => group[0])
    walk.follow(:led(Sheaf(scene.clap, through: guides), lead.reflectors))
  }

  walk.rows.filter(row => not known.overlaps(row.route.reflectors, row.span()))
}

// Those with the most scouts come first. A lone scout is left out, since it's usually on one of
// countless routes that are far too faint.
fn leads(plaza: Plaza, clap: Clap, ear: Vector, known: Coverage) -> List<Lead> {
  var party = Party { plaza, ear, known }
  for scout in 0..scout_count {
    party.follow(scout, Flight(plaza, clap.from, clap.bearing_of(number_of(scout))))
  }

  party.leads.values().filter(lead => lead.numbers.size >= 2).sorted_by(lead => -lead.numbers.size)
}

fn number_of(scout: Int) -> F64 { (F64(scout) + 0.5) * F64(ray_count - 1) / F64(scout_count) }

fn Party.follow(edit self, scout: Int, flight: Flight) {
  if 0.0 < flight.ray.ahead(@ear) <= flight.stop.distance and flight.ray.aside(@ear).abs() < reach {
    @note(number_of(scout))
  }

  if @route.size == most_reflections { return }
  if flight.wall_ahead(@plaza) is some(wall) { @bounce(scout, flight, wall) }
  if @route.any(it => it is :step(_)) { return }
  steps = @plaza.stairway?.steps else 0
  for step in (1 + scout % scouts_per_step)..=steps by scouts_per_step {
    @bounce(scout, flight, :step(step))
  }
}

fn Party.bounce(edit self, scout: Int, flight: Flight, reflector: Reflector) {
  next = flight.off(@plaza, reflector) else return
  @route.push(reflector)
  @follow(scout, next)
  _ = @route.pop()
}

// Only a route by both a column and the curve is ever ruled out by an estimate.
fn Party.note(edit self, number: F64) {
  if not @route.any(it => it is :wall(_, :column)) { return }
  if not @route.any(it => it is :wall(_, :curved)) { return }
  if @known.overlaps(@route, Span { first: number, last: number }) { return }
  reflectors = @route.map(stand_in)
  @leads.get_or_insert(reflectors, Lead { reflectors }).numbers.push(number)
}
