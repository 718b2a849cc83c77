// What one search is given, and how closely it's to look.
import ./beam { Clap }
import ./hearing { reach }
import ./outlook { Shadows }
import ./plaza { Plaza }
import ./shape { Arc, Shape }
import ./target { Target, targets_in }
import ./vector { Vector }

// A route is followed only if it could bring the ear `least` energy, or `least_scattered` once it
// has met a column.
pub data Care { shadows: Shadows, least: F64, least_scattered: F64 }

// `curves` are those of the targets that are curved walls.
pub data Scene {
  plaza: Plaza,
  clap: Clap,
  ear: Vector,
  care: Care,
  targets: List<Target>,
  curves: List<Target>,
}

pub fn Scene.new(plaza: Plaza, clap: Clap, ear: Vector, take care: Care) -> Scene {
  targets = targets_in(plaza, ear)
  curves = targets.filter(target => target.reflector is :wall(_, :curved))
  Scene { plaza, clap, ear, care, targets, curves }
}

pub fn Scene.earshot(self) -> Shape { :arc(Arc(@ear, reach)) }
