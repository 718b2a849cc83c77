const stairs = Stairway {
  foot: Vector(40.0, 20.0),
  uphill: Vector(1.0, 0.0),
  width: 10.0,
  steps: 20,
}

fn eastward(y: F64) -> Ray { Ray { from: Vector(4.0, y), direction: Vector(1.0, 0.0) } }

test "a ray stops at the nearest wall, or else at the edge" {
  plaza = Plaza([flat_wall(30.0, 0.0, 30.0, 20.0), hedge(10.0, 0.0, 10.0, 10.0)])
  expect plaza.stop(eastward(5.0)) == Stop { distance: 6.0, wall: 1 }
  expect plaza.stop(eastward(15.0)) == Stop { distance: 26.0, wall: 0 }
  expect plaza.stop(eastward(25.0)) == Stop { distance: 60.0, wall: none }
}

test "a ray runs to the top of the steps, but stops at the front of a bank" {
  plaza = Plaza([], stairway: stairs)
  expect plaza.stop(eastward(20.0)).distance.is_near(42.0, 1e-9)
  expect plaza.stop(eastward(27.0)).distance.is_near(36.0, 1e-9)
}

test "each step is one tread beyond the last" {
  expect stairs.edge(1) == Line { from: Vector(40.0, 15.0), to: Vector(40.0, 25.0) }
  expect stairs.edge(11).from.x.is_near(43.0, 1e-9)
}

test "there's no room to stand in a wall, in a tree or on the stairway" {
  plaza = Plaza([flat_wall(10.0, 0.0, 10.0, 10.0), tree(20.0, 20.0, 3.0)], stairway: stairs)
  expect plaza.has_room_at(each(Vector(11.0, 5.0), Vector(24.0, 20.0), Vector(39.0, 20.0)))
  for point in [Vector(10.5, 5.0), Vector(20.0, 20.0), Vector(43.0, 20.0), Vector(43.0, 27.0)] {
    expect not plaza.has_room_at(point)
  }
}

fn walls_met(plaza: Plaza, from: Vector, bearing: Int) -> List<Kind?> {
  List.filled_by(100, i => {
    stop = plaza.stop(Ray { from, direction: Vector.toward(F64(bearing) + 0.1 * F64(i - 50)) })
    stop.wall.map(index => plaza.walls[index].kind)
  })
}

test "a wall along the plaza's edge, or along a bank, is met before them" {
  (wall, from, bearing) = each(
    (flat_wall(0.0, 0.0, 0.0, 40.0), Vector(7.3, 20.0), 270),
    (flat_wall(40.0, 25.0, 40.0, 29.0), Vector(33.1, 27.0), 90),
    (flat_wall(40.0, 29.0, 46.0, 29.0), Vector(43.0, 36.7), 0),
    (flat_wall(46.0, 11.0, 46.0, 29.0), Vector(55.9, 20.0), 270),
  )
  expect walls_met(Plaza([wall], stairway: stairs), from, bearing).all(kind => kind == :flat)
}

test "a wall behind the stairway can't be reached through the steps" {
  plaza = Plaza([flat_wall(46.0, 11.0, 46.0, 29.0)], stairway: stairs)
  expect walls_met(plaza, Vector(33.1, 20.0), 90).all(kind => kind == :bank)
}
