import ./beam { Clap, spread }
import ./listen { listen }
import ./plaza { flat_wall }
import ./stairway { Stairway }

const clap = Clap { from: Vector(20.0, 20.0), bearing: 90.0 }

test "the front is a circle round the clap, and after a wall, round its mirror image" {
  plaza = Plaza([flat_wall(30.0, 0.0, 30.0, 40.0)])
  (meters, center) = each((6.0, clap.from), (16.0, Vector(40.0, 20.0)))
  segments = wavefront(plaza, spread(plaza, clap), meters)
  expect segments.size > 10
  expect segments.all(segment => segment.to.distance_to(center).is_near(meters, 0.02))
}

test "the front is gone once its last ray has left the plaza" {
  plaza = Plaza([])
  beams = spread(plaza, clap)
  expect lifetime(plaza, beams).is_near(44.0 / 15.0.to_radians().cos(), 0.01)
  expect wavefront(plaza, beams, lifetime(plaza, beams)).is_empty()
}

test "a front crosses the listener just as each step's echo arrives" {
  stairway = Stairway { foot: Vector(26.0, 20.0), uphill: Vector(1.0, 0.0), width: 8.0, steps: 40 }
  plaza = Plaza([], stairway: stairway)
  beams = spread(plaza, clap)
  paths = listen(plaza, clap, clap.from).paths
  expect paths.size == 40
  for path in paths {
    own_beams = beams.filter(beam => beam.route == path.route)
    segments = wavefront(plaza, own_beams, F64(path.millimeters) / 1000.0)
    expect segments.any(
      segment => (segment.to.x - 20.0).abs() < 0.03 and (segment.to.y - 20.0).abs() < 0.6
    )
  }
}
