// All the rays of a clap that could go by one route, if nothing else were in their way.
//
// No fixed fan can find every path. A column spreads a few rays all round it, and the next column
// falls between two of them. So a sheaf finds its own edges, and picks its own rays between them.
import ./beam { Clap, ray_count }
import ./path { Reflector, Route }
import ./shape { Brink, Ray, Shape }
import ./vector { Vector }

// Rays are told apart down to this much of the gap between two of the fan's.
pub const hair = 1e-6

// A sheaf's neighboring probes have to be close enough that the rays between them cross a brink
// only once. They point less than 45° apart, and since a curved wall can fold rays back over each
// other, after one of those they're also no more than a few of the fan's rays apart.
const least_strips = 4.0
const least_agreement = 0.71
const widest_curved_strip = 4.0

// One ray, as it leaves the last reflector. `number` is its place in the clap's fan, and `meters`
// is how far it has come on the map.
pub data Probe { number: F64, ray: Ray, meters: F64 }

// The rays whose numbers are from `first` to `last`.
pub data Span { first: F64, last: F64 }

// `mirrors` are the shapes of the route's reflectors.
pub type Sheaf {
  clap: Clap,
  pub readonly route: Route,
  mirrors: List<Shape>,
  pub readonly probes: List<Probe> = [],
}

pub fn Sheaf.new(clap: Clap) -> Sheaf {
  whole = Span { first: 0.0, last: F64(ray_count - 1) }
  Sheaf { clap, route: Route(), mirrors: [] }.across(whole) else panic("there's nothing to miss")
}

// There's one new sheaf for each unbroken span of rays that meet the reflector.
pub fn Sheaf.off(self, reflector: Reflector, shape: Shape) -> List<Sheaf> {
  route = @route.then(reflector) else return []
  @spans_meeting(shape).filter_map(span => {
    Sheaf { clap: @clap, route, mirrors: @mirrors + [shape] }.across(span)
  })
}

pub fn Sheaf.spans_meeting(self, shape: Shape) -> List<Span> {
  var cuts: List<F64> = [@probes[0].number, @probes[@probes.size - 1].number]
  for brink in shape.brinks() { cuts.append(@crossings(brink)) }
  cuts.sort()

  var spans = List<Span>()
  for i in 1..cuts.size {
    middle = @probe((cuts[i - 1] + cuts[i]) / 2.0) else continue
    if shape.hit_by(middle.ray) is not none {
      spans.push(Span { first: cuts[i - 1], last: cuts[i] })
    }
  }

  spans
}

// The numbers of the rays that are on this brink.
pub fn Sheaf.crossings(self, brink: Brink) -> List<F64> {
  var numbers = List<F64>()
  for i in 1..@probes.size {
    (left, right) = (@probes[i - 1], @probes[i])
    if is_past(left.ray, brink) == is_past(right.ray, brink) { continue }
    if left.ray.ahead(brink.point) < 0.0 and right.ray.ahead(brink.point) < 0.0 { continue }
    numbers.push(@home_in(brink, left, right))
  }

  numbers
}

fn is_past(ray: Ray, brink: Brink) -> Bool { ray.aside(brink.point) < brink.aside }

// The brink is between these two probes, so halving the gap finds the ray that's on it.
fn Sheaf.home_in(self, brink: Brink, left: Probe, right: Probe) -> F64 {
  starts_past = is_past(left.ray, brink)
  var first = left.number, last = right.number
  while last - first > hair {
    middle = @probe((first + last) / 2.0) else break
    if is_past(middle.ray, brink) == starts_past {
      first = middle.number
    } else {
      last = middle.number
    }
  }

  (first + last) / 2.0
}

// Fills in the probes, unless the span is too thin to have two.
fn Sheaf.across(take self, span: Span) -> Sheaf? {
  middle = (span.first + span.last) / 2.0
  first = try @probe_inside(span.first, middle)
  last = try @probe_inside(span.last, middle)
  even = (span.last - span.first) / least_strips
  widest = if @route.has_curved_wall() { min(even, widest_curved_strip) } else { even }

  var probes: List<Probe> = [first], waiting: List<Probe> = [last]
  while waiting.pop() is some(right) {
    left = probes[probes.size - 1]
    gap = right.number - left.number
    is_wide = gap > widest or left.ray.direction.dot(right.ray.direction) < least_agreement
    if is_wide and gap > hair and @probe(left.number + gap / 2.0) is some(between) {
      waiting.append([right, between])
    } else {
      probes.push(right)
    }
  }

  Sheaf { ..self, probes }
}

// A ray that's on the very brink may miss, so this takes the nearest that doesn't.
fn Sheaf.probe_inside(self, edge: F64, middle: F64) -> Probe? {
  var inset = if edge < middle { hair } else { -hair }
  while inset.abs() < (middle - edge).abs() {
    if @probe(edge + inset) is some(probe) { return probe }
    inset *= 4.0
  }

  none
}

// This is none if the ray misses one of the mirrors.
fn Sheaf.probe(self, number: F64) -> Probe? {
  var ray = Ray { from: @clap.from, direction: Vector.toward(@clap.bearing_of(number)) }
  var meters = 0.0
  for mirror in @mirrors {
    distance = try mirror.hit_by(ray)
    ray = mirror.reflect(ray, distance)
    meters += distance
  }

  Probe { number, ray, meters }
}
