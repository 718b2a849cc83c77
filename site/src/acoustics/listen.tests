import math { pi }
import ./fine_fan { differences }
import ./generated { Degrees }
import ./hearing { reach }
import ./path { Path, Reflector }
import ./plaza { column, curved_wall, flat_wall, hedge, tree }
import ./shape { Arc }
import ./stairway { Stairway }

const here = Vector(20.0, 20.0)

fn paths(plaza: Plaza, from: Vector, bearing: F64, ear: Vector) -> List<Path> {
  listen(plaza, Clap { from, bearing }, ear).paths
}

test "an empty plaza returns nothing" { expect paths(Plaza([]), here, 90.0, here).is_empty() }

test "a friend ten meters off hears the clap once, 20 dB down, and only if it's aimed their way" {
  friend = Vector(30.0, 20.0)
  [path] = paths(Plaza([]), here, 90.0, friend) else panic("expected one path")
  expect path.arrival.micros == 29_154
  expect path.arrival.decibels.is_near(80.0, 0.2)
  expect paths(Plaza([]), here, each(110.0, 270.0), friend).is_empty()
}

test "a wall 17.15 m away answers once, after a tenth of a second" {
  plaza = Plaza([flat_wall(37.15, 0.0, 37.15, 40.0)])
  [path] = paths(plaza, here, 90.0, here) else panic("expected one path")
  expect path.arrival.micros == 100_000

  // It loses 30.7 dB over 34.3 m, and 0.5 dB at the wall.
  expect path.arrival.decibels.is_near(68.8, 0.1)
}

test "a hedge in the way silences it" {
  plaza = Plaza([flat_wall(40.0, 0.0, 40.0, 40.0), hedge(30.0, 18.0, 30.0, 22.0)])
  expect paths(plaza, here, 90.0, each(here, Vector(35.0, 20.0))).is_empty()
}

test "a sliver of hedge that cuts a path's rays in two doesn't make two echoes of it" {
  plaza = Plaza([flat_wall(40.0, 0.0, 40.0, 40.0), hedge(30.0, 19.97, 30.0, 20.03)])
  expect paths(plaza, here, 90.0, here).size == 1
}

test "a slit that's narrower than the gap between two rays still lets a path through" {
  plaza = Plaza([hedge(25.0, 10.0, 25.0, 20.0555), hedge(26.0, 20.0726, 26.0, 30.0)])
  [path] = paths(plaza, here, 90.0, Vector(30.0, 20.0)) else panic("expected one path")

  // It's a thousandth of a radian, and the whole ear would get 80 dB from a tenth.
  expect path.arrival.decibels.is_near(60.0, 0.1)
}

test "a hedge that hides three tenths of the ear takes that much of a column's echo" {
  plaza = Plaza([column(Vector(60.4, 20.0)), hedge(10.6, 20.1, 10.6, 20.4)])
  west = Vector(10.0, 20.0)
  [path] = paths(plaza, west, 90.0, west) else panic("expected one path")
  expect path.arrival.decibels.is_near(38.54 - 1.55, 0.1)
}

test "a square corner returns one echo at full strength, whichever of its walls a ray meets first" {
  plaza = Plaza([flat_wall(28.0, 0.0, 28.0, 26.0), flat_wall(28.0, 26.0, 0.0, 26.0)])
  [path] = paths(plaza, here, 126.9, here) else panic("expected one path")
  expect path.millimeters == 20_000
  expect path.arrival.decibels.is_near(73.1, 0.3)
}

test "a column's echo is weaker than a wall's by its curvature" {
  [path] = paths(Plaza([column(Vector(30.4, 20.0))]), here, 90.0, here) else panic("expected one")
  expect path.millimeters == 20_000

  // A wall would give 73.5 dB, and the column spreads that 1 + 10 / 0.4 times as wide.
  expect path.arrival.decibels.is_near(59.4, 0.1)
}

test "a path by two columns and its reverse both count, however close they run" {
  plaza = Plaza([column(Vector(23.0, 20.0)), column(Vector(25.0, 20.9))])
  routes = paths(plaza, here, 96.0, here).map(path => path.route.reflectors)
  (near, far) = (Reflector.wall(0, :column), Reflector.wall(1, :column))
  expect routes.has([near, far]) and routes.has([far, near])
}

test "at the center of a round wall every ray comes back at once, as one echo for each reflection" {
  plaza = Plaza([curved_wall(Arc(here, 10.0))])
  found = paths(plaza, here, each(0.0, 37.0), here)
  expect found.map(path => path.millimeters) == [20_000, 40_000, 60_000, 80_000, 100_000, 120_000]
}

test "a curved wall returns 90% at each reflection" {
  found = paths(Plaza([curved_wall(Arc(here, 10.0))]), here, 0.0, here)

  // The whole fan comes back. It has half of full energy over 30°, which is 94.18 dB, and thins
  // out only upward.
  levels = found.map(path => path.arrival.decibels.round_to(1))
  expect levels == [80.7, 77.2, 75.0, 73.3, 71.9, 70.6]
}

test "a path is heard at 25 dB, and no fainter" {
  (plaza, west) = (Plaza([column(Vector(60.4, 20.0))]), Vector(10.0, 20.0))

  // Head on, the column gives 38.5 dB. Turning away takes off 13.2 dB, and then 13.9.
  [path] = paths(plaza, west, 102.9, west) else panic("expected one path")
  expect path.arrival.decibels.is_near(25.3, 0.2)
  expect paths(plaza, west, 103.05, west).is_empty()
}

test "a path that's cut in two is heard if its halves come to 25 dB together" {
  plaza = Plaza([column(Vector(60.4, 20.0)), hedge(11.0, 20.955, 11.0, 21.005)])

  // It would be 26.3 dB, and the hedge takes a twentieth of that on the way back.
  [path] =
    paths(plaza, Vector(10.0, 20.0), 102.63, Vector(10.0, 21.0)) else panic("expected one path")
  expect path.arrival.decibels.is_near(26.1, 0.1)
}

test "a listener hears what passes within half a meter, and no farther" {
  // The hedge's shadow is all that's south of the clap's middle.
  plaza = Plaza([hedge(25.0, 20.0, 25.0, 30.0)])
  expect paths(plaza, here, 90.0, Vector(30.0, 20.47)).size == 1
  expect paths(plaza, here, 90.0, Vector(30.0, 20.51)).is_empty()
}

test "nothing green returns any sound" {
  stairway = Stairway { foot: Vector(30.0, 20.0), uphill: Vector(-1.0, 0.0), width: 8.0, steps: 3 }
  plaza = each(
    Plaza([hedge(30.0, 0.0, 30.0, 40.0)]),
    Plaza([tree(30.0, 20.0, 3.0)]),
    Plaza([], stairway: stairway),
  )
  expect paths(plaza, here, 90.0, here).is_empty()
}

test "a wall hands a step's echo back, but it isn't followed to a second step" {
  stairway = Stairway { foot: Vector(22.0, 20.0), uphill: Vector(1.0, 0.0), width: 8.0, steps: 1 }
  found = paths(Plaza([flat_wall(18.0, 0.0, 18.0, 40.0)], stairway: stairway), here, 90.0, here)
  expect found.map(path => path.route.reflectors) == [[:step(1)], [:step(1), :wall(0, :flat)]]
}

test "a wall along the first step hides the stairway" {
  stairway = Stairway { foot: Vector(32.0, 20.0), uphill: Vector(1.0, 0.0), width: 8.0, steps: 8 }
  plaza = Plaza([flat_wall(32.0, 13.5, 32.0, 27.0)], stairway: stairway)
  found = paths(plaza, here, each(83.0, 90.0, 94.0), here)
  expect found.map(path => path.route.reflectors) == [[:wall(0, :flat)]]
}

test "each step answers once, after the time that it takes to climb there and back" {
  stairway = Stairway { foot: Vector(32.0, 20.0), uphill: Vector(1.0, 0.0), width: 8.0, steps: 30 }
  found = paths(Plaza([], stairway: stairway), here, 93.0, here)
  expect found.size == 30
  for i, path in found {
    meters = 2.0 * (12.0 + 0.3 * F64(i)).hypot(0.3 * F64(i + 1) - 1.5)
    expect path.route.reflectors == [:step(i + 1)]
    expect F64(path.arrival.micros).is_near(meters / 343.0 * 1e6, 3.0)

    // A step returns 6%, and 3° from its middle the clap has 90% of its energy.
    expect path.arrival.decibels.is_near(87.3 - 20.0 * meters.log10(), 0.1)
  }
}

test "a step's echo follows its own depth and height" {
  (tread, rise) = each((0.2, 0.4), (0.6, 0.1))
  (foot, uphill) = (Vector(32.0, 20.0), Vector(1.0, 0.0))
  stairway = Stairway { foot, uphill, width: 8.0, steps: 30, tread, rise }
  found = paths(Plaza([], stairway: stairway), here, 90.0, here)
  expect found.size == 30
  for i, path in found {
    meters = 2.0 * (12.0 + tread * F64(i)).hypot(rise * F64(i + 1) - 1.5)
    expect F64(path.millimeters).is_near(meters * 1000.0, 1.0)
    expect path.arrival.decibels.is_near(87.8 - 20.0 * meters.log10(), 0.1)
  }
}

test "a path by a wall and a step is as long as the straight one that it unfolds to" {
  stairway = Stairway { foot: Vector(32.0, 20.0), uphill: Vector(1.0, 0.0), width: 8.0, steps: 30 }
  found = paths(Plaza([flat_wall(15.0, 0.0, 15.0, 40.0)], stairway: stairway), here, 270.0, here)
  path = found.first_where(it => it.route.reflectors == [:wall(0, :flat), :step(30)])
    else panic("the top step is missing")
  expect F64(path.millimeters).is_near(1000.0 * (30.7.hypot(7.5) + 20.7.hypot(7.5)), 1.0)
}

type Decimeters = Int where 10 <= it <= 110

// Where a point seems to be, in the mirror image of a room that's this many rooms along.
fn mirrored(position: F64, size: F64, rooms: Int) -> F64 {
  F64(rooms) * size + (if rooms % 2 == 0 { position } else { size - position })
}

// In a rectangular room, each path is a straight line to a mirror image of the listener. That gives
// the answer with no rays at all.
test "a room's echoes are those of its mirror images" (
  x1: Decimeters,
  y1: Decimeters,
  x2: Decimeters,
  y2: Decimeters,
  degrees: Degrees,
) {
  corner = Vector(5.0, 5.0)
  room = Plaza([
    flat_wall(5.0, 5.0, 22.0, 5.0),
    flat_wall(22.0, 5.0, 22.0, 17.0),
    flat_wall(22.0, 17.0, 5.0, 17.0),
    flat_wall(5.0, 17.0, 5.0, 5.0),
  ])
  (from, ear) = (Vector(F64(x1), F64(y1)) / 10.0, Vector(F64(x2), F64(y2)) / 10.0)
  found = paths(room, corner + from, F64(degrees), corner + ear)

  var explained = 0
  for across in -6..=6 {
    for down in (across.abs() - 6)..=(6 - across.abs()) {
      image = Vector(mirrored(ear.x, 17.0, across), mirrored(ear.y, 12.0, down)) - from
      matches = found.filter(path => path.unfolded().distance_to(image) <= reach + 0.01)
      explained += matches.size
      expect matches.size <= 1

      // Close up, or at the clap's edge, the listener's width blurs the answer.
      off_aim = image.unit().dot(Vector.toward(F64(degrees))).clamp(-1.0, 1.0).acos().to_degrees()
      if off_aim > 10.0 or image.length() < 10.0 { continue }
      energy = (pi * off_aim / 30.0).cos().powi(2) * 0.9.powi(across.abs() + down.abs())
      expect matches.size == 1
      expect F64(matches[0].millimeters).is_near(image.length() * 1000.0, 2.0)
      decibels = 100.0 + 10.0 * (energy / image.dot(image)).log10()
      expect matches[0].arrival.decibels.is_near(decibels, 0.3)
    }
  }

  expect explained == found.size
}

// An ear inside the bowl often gets the column's sound from two or three parts of it.
fn differences_in_bowl(bearing: F64, ear: Vector) -> List<Text> {
  post = Vector(30.0, 12.0)
  plaza = Plaza([column(post), curved_wall(Arc(here, 15.0, start: 190.0, sweep: 160.0))])
  clap = Clap { from: post - Vector.toward(bearing) * 6.0, bearing }
  differences(listen(plaza, clap, ear).paths, plaza, clap, ear, 10_000)
}

test "each echo by a column and a bowl comes at its own time" (
  x: Decimeters,
  y: Decimeters,
  degrees: Degrees,
) {
  set_time_limit(120s)
  expect differences_in_bowl(F64(degrees), Vector(7.0, 14.0) + Vector(F64(x), F64(y)) / 10.0) == []
}

test "a path may be longer than the only two of the fan's rays that go its way" {
  expect differences_in_bowl(54.0, Vector(15.7, 23.0)) == []
}
