import ./beam { Clap }
import ./generated { Degrees }
import ./listen { listen }
import ./path { Path, Reflector }
import ./plaza { Wall, column, curved_wall, flat_wall, hedge, player_built_plaza }
import ./shape { Arc }
import ./stairway { Stairway }

const here = Vector(32.0, 20.0)

fn paths(
  walls: [Wall],
  bearing: F64,
  ear: Vector = here,
  stairway: Stairway? = none,
) -> List<Path> {
  listen(player_built_plaza(walls, stairway: stairway), Clap { from: here, bearing }, ear).paths
}

fn lengths(found: [Path]) -> List<F64> {
  found.map(path => (F64(path.millimeters) / 1000.0).round_to(1))
}

test "two walls in line return one path, even with a gap or a hedge between them" {
  (south, decibels) = each((20.0, 75.4), (20.5, 72.4))
  walls = [flat_wall(40.0, 10.0, 40.0, 20.0), flat_wall(40.0, 30.0, 40.0, south)]
  [path] = paths(walls, 90.0) else panic("expected one path")
  expect path.millimeters == 16_000 and path.arrival.decibels.is_near(decibels, 0.1)
  expect paths(walls + [hedge(38.0, 20.0, 42.0, 20.0)], 90.0).size == 1

  // From here the ear takes in more of the wall than the gap does.
  expect paths(walls, 90.0, ear: Vector(39.0, 20.3)).count(it => it.route.reflectors.size == 1) == 1
}

test "walls that are side by side, or nearly in line, each have a path of their own" {
  north = flat_wall(40.0, 10.0, 40.0, 20.0)
  expect lengths(paths([north, flat_wall(40.5, 20.0, 40.5, 30.0)], 90.0)) == [16.0, 17.0]
  expect paths([north, flat_wall(40.0, 20.0, 39.5, 39.5)], 90.0).size == 2
}

test "a square corner returns one path, whether its walls meet or cross, or a hedge parts its rays" {
  beyond = each(0.0, 3.0)
  walls = [flat_wall(40.0, 5.0, 40.0, 26.0 + beyond), flat_wall(20.0, 26.0, 40.0, 26.0)]
  expect lengths(paths(walls, 127.0)) == [20.0]
  expect lengths(paths(walls + [hedge(36.0, 23.0, 37.0, 23.7)], 127.0)) == [20.0]
}

test "a corner of 45° returns one path, in four bounces" {
  walls = [flat_wall(44.0, 25.0, 20.0, 25.0), flat_wall(44.0, 25.0, 24.0, 5.0)]
  found = paths(walls, 113.0).filter(path => path.route.reflectors.size == 4)
  expect lengths(found) == [26.0] and found[0].arrival.decibels.is_near(69.9, 0.1)
}

test "a wall that's square to the curved one returns one path from their corner" {
  bowl = curved_wall(Arc(Vector(30.0, 24.0), 10.0, start: 45.0, sweep: 45.0))
  found = paths([bowl, flat_wall(25.0, 24.0, 40.0, 24.0)], 117.0)
  expect lengths(found.filter(path => path.route.reflectors.size == 2)) == [17.9]
}

test "a wall that runs smoothly into the curved one returns one path from the join" {
  bowl = curved_wall(Arc(Vector(20.0, 20.0), 20.0, start: 90.0, sweep: 20.0))
  expect lengths(paths([bowl, flat_wall(40.0, 10.0, 40.0, 20.0)], 90.0)) == [16.0]
}

test "a square corner with a step returns one path for each step that it reaches" {
  stairway = Stairway { foot: Vector(40.0, 20.0), uphill: Vector(1.0, 0.0), width: 10.0, steps: 8 }
  found = paths([flat_wall(30.0, 15.5, 40.0, 15.5)], 61.0, stairway: stairway)
  expect found.count(path => path.route.reflectors.has(:step(1))) == 1
}

test "a path and its mirror image both count, though they meet the same things" {
  walls = [
    column(Vector(34.0, 20.0)), flat_wall(20.0, 18.5, 45.0, 18.5),
    flat_wall(20.0, 21.5, 45.0, 21.5),
  ]
  routes = paths(walls, 90.0).map(path => path.route.reflectors)
  (post, north, south) =
    (Reflector.wall(0, :column), Reflector.wall(1, :flat), Reflector.wall(2, :flat))
  expect routes.has([post, north, south]) and routes.has([post, south, north])
}

type HalfMeters = Int where -16 <= it <= 16

// A room with a bowl and a column in it, whose east wall is in one piece or is parted here.
fn room(seam: F64?) -> List<Wall> {
  var walls: List<Wall> = [
    curved_wall(Arc(Vector(33.0, 21.0), 7.0, start: 200.0, sweep: 100.0)),
    column(Vector(37.0, 15.5)),
    flat_wall(22.0, 11.0, 41.0, 11.0),
    flat_wall(22.0, 29.0, 41.0, 29.0),
    flat_wall(41.0, 11.0, 41.0, seam else 29.0),
  ]
  if seam is some(south) { walls.push(flat_wall(41.0, 29.0, 41.0, south)) }
  walls
}

test "a wall sounds the same, wherever it's parted in two" (seam: HalfMeters, degrees: Degrees) {
  set_time_limit(120s)
  (whole, parted) =
    (paths(room(none), F64(degrees)), paths(room(20.0 + F64(seam) / 2.0), F64(degrees)))
  expect whole.size == parted.size
  for path in whole {
    expect parted.any(other => {
      F64(other.millimeters).is_near(F64(path.millimeters), 10.0)
        and other.arrival.decibels.is_near(path.arrival.decibels, 0.05)
    })
  }
}
