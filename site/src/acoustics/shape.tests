const eastward = Ray { from: Vector(0.0, 0.0), direction: Vector(1.0, 0.0) }

fn line(x1: F64, y1: F64, x2: F64, y2: F64) -> Shape {
  :line(Line { from: Vector(x1, y1), to: Vector(x2, y2) })
}

test "bearings run clockwise from north" {
  expect Vector.toward(0.0).distance_to(Vector(0.0, -1.0)) < 1e-9
  expect Vector.toward(90.0).distance_to(Vector(1.0, 0.0)) < 1e-9
  expect Vector(-2.0, 0.0).bearing().is_near(270.0, 1e-9)
}

test "a ray meets a line only if it's ahead and in the way" {
  expect line(5.0, -1.0, 5.0, 1.0).hit_by(eastward) == 5.0
  expect line(-5.0, -1.0, -5.0, 1.0).hit_by(eastward) is none
  expect line(5.0, 1.0, 5.0, 2.0).hit_by(eastward) is none
  expect line(1.0, 0.0, 5.0, 0.0).hit_by(eastward) is none
}

test "a slanted wall turns a ray through a right angle, and isn't met again" {
  wall = line(4.0, -1.0, 6.0, 1.0)
  bounced = wall.reflect(eastward, 5.0)
  expect bounced.direction.distance_to(Vector(0.0, 1.0)) < 1e-9
  expect wall.hit_by(bounced) is none
}

test "a ray meets the near side of a column, and the far side of a bowl that's open to it" {
  circle = Arc(Vector(10.0, 0.0), 2.0)
  expect Shape.arc(circle).hit_by(eastward) == 8.0
  expect Shape.arc(Arc(circle.center, circle.radius, sweep: 180.0)).hit_by(eastward) == 12.0
  expect Shape.arc(Arc(circle.center, circle.radius, start: 330.0, sweep: 60.0)).hit_by(eastward)
    is none
}

test "a round wall sends a ray from its center straight back" (bearing: u8) {
  ray = Ray { from: Vector(3.0, 4.0), direction: Vector.toward(F64(bearing)) }
  bounced = Shape.arc(Arc(ray.from, 7.0)).reflect(ray, 7.0)
  expect bounced.at(7.0).distance_to(ray.from) < 1e-9
}

test "a distance is to the nearest part of a shape" {
  expect line(3.0, 4.0, 3.0, 9.0).distance_to(Vector(0.0, 0.0)) == 5.0
  circle = Arc(Vector(0.0, 0.0), 4.0)
  expect Shape.arc(circle).distance_to(Vector(1.0, 0.0)) == 0.0

  bowl = Shape.arc(Arc(circle.center, circle.radius, sweep: 180.0))
  expect bowl.distance_to(Vector(1.0, 0.0)) == 3.0
  expect bowl.distance_to(Vector(-3.0, 0.0)).is_near(5.0, 1e-9)
}
