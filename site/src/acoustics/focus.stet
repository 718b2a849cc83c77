// How strongly a curved wall brings an ear the sound from each of a plaza's reflectors.
//
// An ear inside the curve can get twenty times as much of a column's sound that way as it does
// straight, but only from a few of the columns. Sound goes the same way in both directions, so this
// looks out from the ear to see which.
import math { tau }
import ./path { most_reflections }
import ./plaza { Wall }
import ./shape { Ray, Shape }
import ./vector { Vector }

const sightline_count = 1800

// Sightlines start from each of these in turn, in meters across the ear.
const offsets = [-0.4, -0.2, 0.0, 0.2, 0.4]

// A ray from the ear that has bounced off a curved wall this many times. It stands for `radians` of
// all that the ear looks out on, less what the wall has taken.
data Sightline { ray: Ray, bounces: Int, radians: F64 }

pub type Focus { sightlines: List<Sightline> }

// Whatever is in a sightline's way is ignored, which can only make the focus seem stronger.
pub fn Focus.new(curves: [Wall], ear: Vector) -> Focus {
  var sightlines = List<Sightline>()
  for curve in curves {
    for i in 0..sightline_count {
      direction = Vector.toward(360.0 * F64(i) / F64(sightline_count))
      var ray = Ray { from: ear + direction.turned_right() * offsets[i % offsets.size], direction }
      var radians = tau / F64(sightline_count)
      for bounces in 1..most_reflections {
        ray = curve.shape.reflect(ray, curve.shape.hit_by(ray) else break)
        radians *= curve.kind.returns
        sightlines.push(Sightline { ray, bounces, radians })
      }
    }
  }

  Focus { sightlines }
}

// For each number of bounces off the curve, how many times as much of a shape's sound the ear gets
// that way as it would from `meters` off, in a straight line.
pub fn Focus.gains(self, shape: Shape, meters: F64) -> List<F64> {
  width = match shape {
    :line(line) => line.from.distance_to(line.to)
    :arc(arc) => 2.0 * arc.radius
  }

  var gains = List<F64>()
  for sightline in @sightlines {
    if shape.hit_by(sightline.ray) is none { continue }
    while gains.size <= sightline.bounces { gains.push(0.0) }
    gains[sightline.bounces] += sightline.radians * meters / width
  }

  gains
}
