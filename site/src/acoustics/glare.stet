// How much of a sheaf's sound could still reach an ear. There are far too many routes among columns
// to try them all, and this rules out those that would be too faint.
//
// Flat walls, steps and columns only thin sound out, so among those it's a ceiling. A curved wall
// can gather up what a column has scattered, and for that it's an estimate, which `focus` widens.
import ./beam { degrees_per_ray, ray_count, ray_energy }
import ./path { Reflector }
import ./shape { Arc, Shape }
import ./sheaf { Probe, Sheaf }
import ./vector { Vector }

// A curved wall is taken to bring an ear up to this many times what a flat one would.
const gathering = 10.0

// Rays that fold back between two probes are taken to go up to this many meters past them.
const deepest_fold = 0.5

// Once sound has come `meters`, a radian of the clap is at least `width` meters wide, and it gains
// `widening` with each meter after that.
data Spread { meters: F64, width: F64, widening: F64 }

fn Spread.after(self, distance: F64) -> Spread {
  Spread { ..self, meters: @meters + distance, width: @width + @widening * distance }
}

// Every ray starts within `radius` of `center`. The sheaf is `radians` of the clap, and each of
// those has at most `energy`.
pub type Glare {
  pub readonly sheaf: Sheaf,
  spread: Spread,
  center: Vector,
  radius: F64,
  radians: F64,
  energy: F64,
}

pub fn Glare.new(take sheaf: Sheaf) -> Glare {
  (first, last) = (sheaf.probes[0], sheaf.probes[sheaf.probes.size - 1])
  center = (first.ray.from + last.ray.from) / 2.0
  Glare {
    spread: least_spread(sheaf.probes),
    center,
    radius: sheaf.probes.map(probe => probe.ray.from.distance_to(center)).max() else 0.0,
    radians: radians_between(first, last),
    energy: sheaf.route.strength() * most_energy(first, last),
    sheaf,
  }
}

// The glare of a sheaf that comes off the next reflector. If a curved wall closes up a column's
// rays, they're still taken to spread as they did before.
pub fn Glare.then(self, take next: Sheaf) -> Glare {
  var glare = Glare(next)
  if glare.is_closing() and @sheaf.route.has_column() {
    glare.spread = @spread.after(glare.spread.meters - @spread.meters)
  }

  glare
}

// The most energy that a path could bring to an ear that's a meter wide, if it goes to this
// reflector next and then has `onward` meters left to go.
pub fn Glare.most_by(self, reflector: Reflector, shape: Shape, onward: F64) -> F64 {
  there = @spread.after(max(shape.distance_to(@center) - @radius, 0.0))
  at_ear = there.after(onward)
  caught = match (reflector, shape) {
    (:wall(_, :column), :arc(column)) if @is_closing() =>
      @densest_on(column) / (1.0 + 2.0 * onward / column.radius)
    (:wall(_, :column), :arc(column)) =>
      @energy / (at_ear.width + there.width * 2.0 * onward / column.radius)
    (:wall(_, :curved), _) if @sheaf.route.reflectors.last() != reflector =>
      gathering * @energy / at_ear.width
    else => @energy / at_ear.width
  }

  reflector.returns() * min(caught, @energy * @radians) / at_ear.meters
}

fn Glare.is_closing(self) -> Bool { @spread.widening == 0.0 }

// The most energy to a meter, in any of the strips that may meet the column.
fn Glare.densest_on(self, column: Arc) -> F64 {
  var densest = 0.0
  for i in 1..@sheaf.probes.size {
    (left, right) = (@sheaf.probes[i - 1], @sheaf.probes[i])
    (from, to) = (left.ray.aside(column.center), right.ray.aside(column.center))
    if max(min(from, to), -max(from, to)) > column.radius + deepest_fold { continue }
    densest =
      max(densest, most_energy(left, right) * radians_between(left, right) / (to - from).abs())
  }

  densest * @sheaf.route.strength()
}

// Rays that are closing in may come to a point, so they have no width to count on.
fn least_spread(probes: [Probe]) -> Spread {
  meters = probes.map(probe => probe.meters).min() else 0.0
  var width = F64.infinity(), widening = F64.infinity()
  for i in 1..probes.size {
    (left, right) = (probes[i - 1].ray, probes[i].ray)
    radians = radians_between(probes[i - 1], probes[i])
    across = (left.direction + right.direction).unit().cross(right.from - left.from) / radians
    turn = left.direction.cross(right.direction) / radians
    if across * turn < 0.0 { return Spread { meters, width: 0.0, widening: 0.0 } }
    width = min(width, across.abs())
    widening = min(widening, turn.abs())
  }

  Spread { meters, width, widening }
}

fn radians_between(first: Probe, last: Probe) -> F64 {
  (last.number - first.number) * degrees_per_ray.to_radians()
}

fn most_energy(first: Probe, last: Probe) -> F64 {
  ray_energy((F64(ray_count - 1) / 2.0).clamp(first.number, last.number))
}
