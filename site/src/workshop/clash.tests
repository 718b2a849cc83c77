// Compares the stairway's overlaps with a plain model. It's at a corner that one is easiest to
// miss, so every piece here goes through one, or close by.
import ./piece { Curve, Heading, on_grid }

type Centimeters = Int where 20 <= it <= 60
type Steps = Int where 8 <= it <= 30
type HalfMeters = Int where 8 <= it <= 40

fn stairway_of(heading: Heading, width: Int, steps: Int, tread: Int) -> Stairway {
  Stairway {
    foot: Vector(32.0, 20.0),
    uphill: heading.uphill,
    width: F64(width) / 2.0,
    steps,
    tread: F64(tread) / 100.0,
  }
}

// Whether any of these points is over a millimeter inside the stairway or its banks.
fn is_any_inside(stairs: Stairway, points: [Vector]) -> Bool {
  points.any(point => {
    (inward, across) =
      (stairs.uphill.dot(point - stairs.foot), stairs.uphill.cross(point - stairs.foot))
    0.001 < inward < F64(stairs.steps) * stairs.tread - 0.001
      and across.abs() < stairs.width / 2.0 + 3.999
  })
}

test "a straight piece is refused just when it enters the stairway, whichever end comes first" (
  heading: Heading,
  width: HalfMeters,
  steps: Steps,
  tread: Centimeters,
) {
  set_time_limit(120s)
  stairs = stairway_of(heading, width, steps, tread)
  for corner in stairs.corners().map(on_grid) {
    for bearing in 0..360 by 45 {
      pace = Vector.toward(F64(bearing))
      direction = Vector(pace.x.round(), pace.y.round())
      for (before, after) in [(0.0, 1.0), (0.0, 10.5), (4.0, 0.0), (4.0, 1.0), (4.0, 8.0)] {
        (from, to) = (corner - direction * before, corner + direction * after)
        points = List.filled_by(2401, i => from + (to - from) * (F64(i) / 2400.0))
        is_inside = is_any_inside(stairs, points)
        expect (clash(:stairway(stairs), :wall(Line { from, to })) is not none) == is_inside
        expect (clash(:hedge(Line { from: to, to: from }), :stairway(stairs)) is not none)
          == is_inside
      }
    }
  }
}

// Each of these centers is a whole number of half meters from a corner that's on the grid.
test "a curved wall that goes in by a corner is refused" {
  stairs = stairway_of(each(Heading.all), 26, 20, 50)
  for (near, far, radius) in [(3.0, 4.0, 5.0), (10.0, 10.5, 14.5), (20.0, 21.0, 29.0)] {
    for corner in stairs.corners() {
      for (x, y) in [(near, far), (far, near), (near, -far), (far, -near)] {
        for center in [corner + Vector(x, y), corner - Vector(x, y)] {
          bearing = (corner - center).bearing().round()
          curve = Curve { center, radius, from: bearing - 5.0, to: bearing + 5.0 }
          points = List.filled_by(101, i => curve.arc().at(curve.from + F64(i) / 10.0))
          expect (clash(:stairway(stairs), :curve(curve)) is not none)
            == is_any_inside(stairs, points)
        }
      }
    }
  }
}
