// What a route can go to next, and how much of a column's sound a curved wall may gather from
// there.
import ./focus { Focus }
import ./hearing { reach }
import ./path { Reflector }
import ./plaza { Plaza }
import ./shape { Shape }
import ./vector { Vector }

// A curved wall may bring an ear this many times as much of a column's sound as its glare says,
// since it can gather again what it has gathered once.
const regathering = 3.0

// Something that returns sound, and the least distance from there to the ear. `gains` says how many
// times as much the ear may get, once a column's sound has gone on to a curved wall 0, 1, 2… times.
pub data Target { reflector: Reflector, shape: Shape, onward: F64, gains: List<F64> }

pub fn targets_in(plaza: Plaza, ear: Vector) -> List<Target> {
  // Only a column's sound needs a focus, so a plaza that has none is spared the work.
  has_columns = plaza.has_columns()
  focus = Focus(plaza.walls.filter(wall => has_columns and wall.kind == :curved), ear)

  var targets = List<Target>()
  for index, wall in plaza.walls {
    if wall.kind.returns > 0.0 {
      targets.push(Target(:wall(index, wall.kind), wall.shape, ear, focus))
    }
  }

  if plaza.stairway is some(stairs) {
    for number in 1..=stairs.steps {
      targets.push(Target(:step(number), :line(stairs.edge(number)), ear, focus))
    }
  }

  targets
}

fn Target.new(reflector: Reflector, shape: Shape, ear: Vector, focus: Focus) -> Target {
  onward = max(shape.distance_to(ear) - reach, 0.0)
  gains: List<F64> = if reflector is :wall(_, :curved) {
    [regathering]
  } else {
    focus.gains(shape, onward)
  }

  Target { reflector, shape, onward, gains }
}

// A column's sound would bring the ear `energy` straight from here. This is the most bounces off a
// curved wall by which it could be gathered up to `least`, or none if it never could.
pub fn Target.bounces_to_gather(self, energy: F64, least: F64) -> Int? {
  @gains.find_last_where(gain => gain * energy >= least)
}
