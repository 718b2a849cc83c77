import ./plaza { flat_wall, hedge }
import ./stairway { Stairway }

const eastward = Clap { from: Vector(10.0, 20.0), bearing: 90.0 }

test "a clap between two walls is followed for six reflections" {
  plaza = Plaza([flat_wall(8.0, 0.0, 8.0, 40.0), flat_wall(12.0, 0.0, 12.0, 40.0)])
  beams = spread(plaza, eastward)
  expect beams.map(beam => beam.route.reflectors.size) == [0, 1, 2, 3, 4, 5, 6]
  expect beams.all(beam => beam.flights.size == ray_count)
  expect beams[2].route.strength().is_near(0.81, 1e-9)
}

test "a hedge returns nothing, and its shadow splits the beam behind it" {
  plaza = Plaza([hedge(20.0, 19.0, 20.0, 21.0), flat_wall(30.0, 0.0, 30.0, 40.0)])

  // The hedge hides 5.71 degrees on each side of ray 180, and there are 12 rays to a degree.
  rows = spread(plaza, eastward).map(beam => (beam.first_ray, Int(beam.flights.size)))
  expect rows == [(0, 361), (0, 112), (249, 112)]
}

test "every step returns one beam" {
  stairway = Stairway { foot: Vector(20.0, 20.0), uphill: Vector(1.0, 0.0), width: 8.0, steps: 3 }
  routes = spread(Plaza([], stairway: stairway), eastward).map(beam => beam.route.reflectors)
  expect routes == [[], [:step(1)], [:step(2)], [:step(3)]]
}
