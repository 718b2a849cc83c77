test "a path's length counts its climb, and sets its delay" {
  ground = Corner { place: Vector(0.0, 0.0), height: 1.0 }
  top = Corner { place: Vector(3.0, 4.0), height: 13.0 }
  path = Path(Route { reflectors: [:step(9)] }, [], [ground, top, ground], 60.0)
  expect path.millimeters == 26_000
  expect path.arrival == Arrival { micros: 75_801, decibels: 60.0 }
}

test "a route takes six reflections, and no seventh" {
  var route = Route()
  for index in 0..6 {
    route = route.then(:wall(index, :flat)) else panic("it stopped early")
  }

  expect route.then(:step(1)) is none
}
