import ./beam { Clap }
import ./listen { listen }
import ./plaza { Plaza, Wall, column, curved_wall, flat_wall }

// By how many decibels the path that goes by each wall in turn is under its lowest ceiling.
fn headroom(walls: [Wall], clap: Clap, ear: Vector) -> F64 {
  plaza = Plaza(walls)
  var glare = Glare(Sheaf(clap)), ceiling = F64.infinity()
  for index, wall in walls {
    reflector = Reflector.wall(index, wall.kind)
    ceiling = min(ceiling, glare.most_by(reflector, wall.shape, wall.shape.distance_to(ear) - 0.5))
    glare = glare.then(glare.sheaf.off(plaza, reflector, wall.shape)[0])
  }

  path = listen(plaza, clap, ear).paths.first_where(it => it.route == glare.sheaf.route)
    else panic("it wasn't heard")
  100.0 + 10.0 * ceiling.log10() - path.arrival.decibels
}

const eastward = Clap { from: Vector(10.0, 20.0), bearing: 90.0 }
const bowl: Wall = curved_wall(Arc(Vector(30.0, 20.0), 15.0, start: 30.0, sweep: 120.0))

test "a wall's or a column's echo, straight back, comes just under its ceiling" {
  wall = each(flat_wall(30.0, 0.0, 30.0, 40.0), column(Vector(30.0, 20.0)))
  expect 0.0 < headroom([wall], eastward, eastward.from) < 0.3
}

test "the ceiling allows for a bowl that brings the clap to a point on a column" {
  expect headroom([bowl, column(Vector(35.2, 20.0))], eastward, Vector(40.0, 25.0)) > 0.0
}

test "the ceiling allows for a bowl that gathers some of a column's sound up again" {
  westward = Clap { from: Vector(40.0, 18.0), bearing: 270.0 }
  expect headroom([column(Vector(30.0, 18.0)), bowl], westward, Vector(28.0, 22.2)) > 0.0
}
