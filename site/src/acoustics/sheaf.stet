// All the rays of a clap that could go by one route, if nothing else were in their way.
//
// No fixed fan can find every path. A column spreads a few rays all round it, and the next column
// falls between two of them. So a sheaf finds its own edges, and picks its own rays between them.
import ./beam { Clap, ray_count }
import ./path { Reflector, Route }
import ./plaza { Plaza }
import ./shape { Brink, Ray, Shape }
import ./vector { Vector }

// Rays are told apart down to this much of the gap between two of the fan's.
pub const hair = 1e-6

// No two neighboring probes have more than this share of their sheaf between them.
const widest_strip = 0.15

// Homing in on a brink usually takes fewer than ten rounds.
const most_rounds = 60

// One ray, as it leaves the last reflector. `number` is its place in the clap's fan, and `meters`
// is how far it has come on the map.
pub data Probe { number: F64, ray: Ray, meters: F64 }

// The rays whose numbers are from `first` to `last`.
pub data Span { first: F64, last: F64 }

// `mirrors` are the shapes of the route's reflectors.
pub type Sheaf {
  clap: Clap,
  pub readonly route: Route,
  mirrors: List<Shape>,
  pub readonly probes: List<Probe> = [],
}

// It has a probe at each of the numbers in `through`, which are in order, and so will every sheaf
// that those rays go on to.
pub fn Sheaf.new(clap: Clap, through: [F64] = []) -> Sheaf {
  sheaf = Sheaf { clap, route: Route(), mirrors: [] }
  sheaf.filled_in(
    ([0.0] + through + [F64(ray_count - 1)]).filter_map(number => sheaf.probe(number))
  )
}

pub fn Sheaf.span(self) -> Span {
  Span { first: @probes[0].number, last: @probes[@probes.size - 1].number }
}

// There's one new sheaf for each unbroken span of rays that meet the reflector.
pub fn Sheaf.off(self, plaza: Plaza, reflector: Reflector, shape: Shape) -> List<Sheaf> {
  spans = @spans_meeting(shape).filter(span => not @is_hidden(plaza, shape, span))
  @spans_off(spans, reflector, shape)
}

// Every ray of these spans has to meet the shape.
pub fn Sheaf.spans_off(self, spans: [Span], reflector: Reflector, shape: Shape) -> List<Sheaf> {
  spans.filter_map(span => {
    next = Sheaf { clap: @clap, route: try @route.then(reflector), mirrors: @mirrors + [shape] }
    middle = (span.first + span.last) / 2.0
    first = try next.probe_inside(span.first, middle)
    last = try next.probe_inside(span.last, middle)
    var known: List<Probe> = [first]
    for probe in @probes {
      if first.number < probe.number < last.number and probe.off(shape) is some(bounced) {
        known.push(bounced)
      }
    }

    known.push(last)
    next.filled_in(known)
  })
}

// Whether one wall keeps the whole span from the shape. Part of a shadow is left for the listener
// to find, since few sheaves get that far.
fn Sheaf.is_hidden(self, plaza: Plaza, shape: Shape, span: Span) -> Bool {
  first = @probe(span.first + hair) else return false
  screen = plaza.walls[plaza.stop(first.ray).wall else return false].shape
  if not comes_first(screen, shape, first.ray) { return false }
  last = @probe(span.last - hair) else return false
  inner = @probes.filter(probe => first.number < probe.number < last.number)
  if not comes_first(screen, shape, last.ray) { return false }
  if not inner.all(probe => comes_first(screen, shape, probe.ray)) { return false }

  // A curved wall can fold the rays between two probes out past the screen's end.
  not @route.has_curved_wall() or screen.brinks().all(brink => {
    not @crossings(brink).any(number => first.number < number < last.number)
  })
}

fn comes_first(screen: Shape, shape: Shape, ray: Ray) -> Bool {
  (screen.hit_by(ray), shape.hit_by(ray)) is (some(near), some(far)) and near < far
}

pub fn Sheaf.spans_meeting(self, shape: Shape) -> List<Span> {
  var cuts: List<F64> = [@probes[0].number, @probes[@probes.size - 1].number]
  for brink in shape.brinks() { cuts.append(@crossings(brink)) }

  // Most shapes are missed altogether, which any probe can tell.
  if cuts.size == 2 and shape.hit_by(@probes[@probes.size / 2].ray) is none { return [] }

  cuts.sort()
  var spans = List<Span>()
  for i in 1..cuts.size {
    middle = @probe((cuts[i - 1] + cuts[i]) / 2.0) else continue
    if shape.hit_by(middle.ray) is not none {
      spans.push(Span { first: cuts[i - 1], last: cuts[i] })
    }
  }

  spans
}

// Whether a point is on the last reflector, where the rays start.
pub fn Sheaf.starts_at(self, point: Vector) -> Bool {
  @mirrors.last() is some(mirror) and mirror.distance_to(point) < 1e-6
}

// The numbers of the rays that are on this brink. One that they start at can be behind the probes
// on both sides of it.
pub fn Sheaf.crossings(self, brink: Brink, even_behind: Bool = false) -> List<F64> {
  (is_curved, is_scattered) = (@route.has_curved_wall(), @route.has_column())
  var numbers = List<F64>()

  // Flat reflectors keep the clap a fan, whose two edges show whether it sweeps over a brink.
  (first, last) = (@probes[0], @probes[@probes.size - 1])
  is_fan = not is_curved and not is_scattered
  if is_fan and not straddle(first, last, brink) and not skim(first, last, brink) { return numbers }

  for i in 1..@probes.size {
    (left, right) = (@probes[i - 1], @probes[i])
    is_behind = left.ray.ahead(brink.point) < 0.0 and right.ray.ahead(brink.point) < 0.0
    if is_behind and not even_behind { continue }
    if straddle(left, right, brink) {
      numbers.push(@home_in(brink, left, right))
    } else if is_curved
        and @fold_before(i, brink, is_scattered) is some(fold)
        and straddle(left, fold, brink) {
      numbers.append([@home_in(brink, left, fold), @home_in(brink, right, fold)])
    } else if skim(left, right, brink)
        and not @starts_round(brink.point)
        and @clear_between(left, right, brink) is some(clear) {
      numbers.append([@home_in(brink, left, clear), @home_in(brink, right, clear)])
    }
  }

  numbers
}

fn straddle(left: Probe, right: Probe, brink: Brink) -> Bool {
  (brink.miss(left.ray) < 0.0) != (brink.miss(right.ray) < 0.0)
}

// Rays that come from near a circle can sweep off it, and then cut it again behind them. This says
// whether these two both cut it so thinly, on the brink's side, that one between them might not.
fn skim(left: Probe, right: Probe, brink: Brink) -> Bool {
  if brink.aside == 0.0 { return false }
  agreement = left.ray.direction.dot(right.ray.direction)
  [left.ray, right.ray].all(ray => agreement < ray.aside(brink.point) / brink.aside < 1.0)
}

// A ray between these two that passes clear of the brink's circle.
fn Sheaf.clear_between(self, left: Probe, right: Probe, brink: Brink) -> Probe? {
  if not skim(left, right, brink) or right.number - left.number < hair { return none }
  middle = try @probe((left.number + right.number) / 2.0)
  if straddle(left, middle, brink) { return middle }
  if @clear_between(left, middle, brink) is some(clear) { return clear }
  @clear_between(middle, right, brink)
}

// Whether the rays start on a circle about this point, so that they all cut it.
fn Sheaf.starts_round(self, center: Vector) -> Bool {
  @mirrors.last() is some(:arc(arc)) and arc.center == center
}

// After a curved wall, rays can sweep over a brink and back between one probe and the next. This is
// the ray at which they turn, going by a parabola through those two and a third.
fn Sheaf.fold_before(self, index: Int, brink: Brink, is_scattered: Bool) -> Probe? {
  (left, right) = (@probes[index - 1], @probes[index])
  third = try @probes.get(if index > 1 { index - 2 } else { 2 })
  if turn_between(left, right, third, brink) is some(number) { return @probe(number) }

  // A column bends the sweep so far from a parabola that each side's can put the turn in the other.
  if not is_scattered { return none }
  @probe(try turn_between(left, right, try @probes.get(index + 1), brink))
}

fn turn_between(left: Probe, right: Probe, third: Probe, brink: Brink) -> F64? {
  slope = sweep(left, right, brink)
  bend = (sweep(right, third, brink) - slope) / (third.number - left.number)
  number = (left.number + right.number - slope / bend) / 2.0
  if left.number < number < right.number { number } else { none }
}

// In meters for each ray of the fan.
fn sweep(from: Probe, to: Probe, brink: Brink) -> F64 {
  (brink.miss(to.ray) - brink.miss(from.ray)) / (to.number - from.number)
}

// The brink is between these two probes. Each round tries the ray where it would be if they swept
// evenly, and gives less weight to an end that has stayed put, so that both ends close in.
fn Sheaf.home_in(self, brink: Brink, left: Probe, right: Probe) -> F64 {
  var far = left.number, far_miss = brink.miss(left.ray)
  var near = right.number, near_miss = brink.miss(right.ray)
  for _ in 0..most_rounds {
    if near_miss == 0.0 or (far - near).abs() < hair { break }
    next = @probe(near + (far - near) * near_miss / (near_miss - far_miss)) else break
    miss = brink.miss(next.ray)
    if miss * near_miss < 0.0 { (far, far_miss) = (near, near_miss) } else { far_miss /= 2.0 }
    (near, near_miss) = (next.number, miss)
  }

  near
}

// Adds probes between the known ones, wherever those are too far apart.
fn Sheaf.filled_in(take self, known: [Probe]) -> Sheaf {
  is_curved = @route.has_curved_wall()
  widest = (known[known.size - 1].number - known[0].number) * widest_strip

  var probes: List<Probe> = [known[0]], waiting = known[1..].reversed()
  while waiting.pop() is some(right) {
    left = probes[probes.size - 1]
    gap = right.number - left.number
    is_wide = gap > widest or not are_close(left.ray, right.ray, is_curved)
    if is_wide and gap > hair and @probe(left.number + gap / 2.0) is some(between) {
      waiting.append([right, between])
    } else {
      probes.push(right)
    }
  }

  Sheaf { ..self, probes }
}

// Neighboring probes have to be close enough to tell what the rays between them do. So they point
// within 45° of each other, or after a curved wall, within 14° and from under two meters apart.
fn are_close(left: Ray, right: Ray, is_curved: Bool) -> Bool {
  agreement = left.direction.dot(right.direction)
  if is_curved {
    agreement > 0.97 and left.from.distance_to(right.from) < 2.0
  } else {
    agreement > 0.71
  }
}

// A ray that's on the very brink may miss, so this takes the nearest that doesn't.
fn Sheaf.probe_inside(self, edge: F64, middle: F64) -> Probe? {
  var inset = if edge < middle { hair } else { -hair }
  while inset.abs() < (middle - edge).abs() {
    if @probe(edge + inset) is some(probe) { return probe }
    inset *= 4.0
  }

  none
}

// This is none if the ray misses one of the mirrors.
pub fn Sheaf.probe(self, number: F64) -> Probe? {
  ray = Ray { from: @clap.from, direction: Vector.toward(@clap.bearing_of(number)) }
  var probe = Probe { number, ray, meters: 0.0 }
  for mirror in @mirrors { probe = try probe.off(mirror) }
  probe
}

fn Probe.off(self, mirror: Shape) -> Probe? {
  distance = try mirror.hit_by(@ray)
  Probe { number: @number, ray: mirror.reflect(@ray, distance), meters: @meters + distance }
}
