import ./stage { Stage }

test "someone who makes for a place outside the zone stops at its edge" {
  expect Stage.corner.level().footing(Vector(50.0, -9.0), none) == Vector(28.0, 1.5)
}

test "nobody stands on the steps, or on somebody else" {
  level = Stage.chirp.level()
  expect level.footing(Vector(50.0, 20.0), none) is none
  expect level.footing(Vector(20.0, 20.0), Vector(21.9, 20.0)) is none
  expect level.footing(Vector(20.0, 20.0), Vector(22.0, 20.0)) == Vector(20.0, 20.0)
}
