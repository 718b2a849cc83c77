import ../acoustics/echo { Echo }
import ../acoustics/generated { Across, Degrees, Down, place_at }
import ../acoustics/listen { listen }
import ../acoustics/path { Path, Reflector, combined_decibels }
import ../acoustics/plaza { Plaza }
import ../acoustics/shape { Ray, Shape }
import ./effect { Effect, recognize }
import ./samples { winning_stances }

fn echo_of(level: Level, clap: Clap) -> Echo {
  listen(level.plaza, clap, level.friend else clap.from)
}

fn wins(stage: Stage, x: F64, y: F64, bearing: F64) -> Bool {
  level = stage.level()
  clap = Clap { from: Vector(x, y), bearing }
  if level.footing(clap.from, level.friend) != clap.from { panic("nobody can stand there") }
  (level.goal else panic("it has no goal")).judge(echo_of(level, clap).arrivals()).is_won()
}

test "a goal asks for the figure that its task names" {
  expect Stage.chirp.level().goal is some(:chirp(:falling, _, 700, _))
  expect Stage.flutter.level().goal is some(:flutter(5, _))

  // Its lesson says that the clap went over 150 m, which takes 437.3 ms.
  expect Stage.long_way.level().goal is some(:from_afar(438..=499, _))
}

test "no challenge is won without moving" {
  for stage in Stage.all.filter(it => it.level().goal is not none) {
    start = stage.level().start
    expect not wins(stage, start.from.x, start.from.y, start.bearing)
  }
}

test "each challenge is won by following its hint, even a little carelessly" {
  (stage, x, y, bearing) = each(winning_stances)
  for (east, south) in [(0.0, 0.0), (-0.3, 0.0), (0.3, 0.0), (0.0, -0.3), (0.0, 0.3)] {
    for turn in [-2, 0, 2] { expect wins(stage, x + east, y + south, F64(bearing + turn)) }
  }
}

test "the arcade is won all along its hint, and not by luck" {
  expect wins(:arcade, each(17.0, 19.0, 20.5, 21.0, 21.5, 22.5), 20.0, each(109.0, 114.0, 118.0))
}

test "the arcade is won with an aim that's nearer to its center too" {
  expect wins(:arcade, each(18.7, 19.0, 19.3), 20.0, each(105.0, 107.0, 109.0))
}

test "the arcade's faint paths by two columns are all heard" {
  paths = echo_of(Stage.arcade.level(), Clap { from: Vector(19.0, 20.0), bearing: 114.0 }).paths

  // A fan of 20 million rays finds as many.
  expect paths.size == 138
  expect paths.count(path => path.route.reflectors.size == 1) == 9
}

test "a clap that follows only half of a hint loses" {
  expect not wins(:flutter, 47.0, 22.7, 120.0)
  expect not wins(:flutter, 16.0, 20.0, 98.0)
  expect not wins(:whisper, 16.0, 28.0, 0.0)
  expect not wins(:arcade, 19.0, 20.0, 90.0)
  expect not wins(:mirrors, 11.0, 20.0, 270.0)
  expect not wins(:long_way, 32.0, 15.4, 90.0)
}

test "the hedge keeps a clap that's aimed straight at the steps from winning the corner" {
  expect not wins(:corner, 3.5, 12.0, 110.0)
}

// Whether a path goes the way that a challenge's task and lesson say.
fn is_as_told(stage: Stage, path: Path) -> Bool {
  route = path.route.reflectors
  match stage {
    :chirp => route is [:step(_)]
    :flutter => route.all(it => it is :wall(2 | 3, :flat))
    :whisper => path.route.has_curved_wall()
    :arcade => path.route.has_column()
    :corner => route is [:wall(_, :flat), ..] and path.route.has_step()
    :mirrors => route.has(:wall(0, :curved)) and route.has(:wall(1, :curved))
    :long_way => path.millimeters > 150_000
    :free_play | :workshop => false
  }
}

fn claps_all_over(level: Level, parts: Int) -> List<Clap> {
  zone = level.zone
  var claps = List<Clap>()
  for across in 0..=parts {
    for down in 0..=parts {
      x = zone.west + (zone.east - zone.west) * F64(across) / F64(parts)
      y = zone.north + (zone.south - zone.north) * F64(down) / F64(parts)
      from = level.footing(Vector(x, y), level.friend) else continue
      for degrees in 0..360 by 10 { claps.push(Clap { from, bearing: F64(degrees) }) }
    }
  }

  claps
}

// The judge can't see where a sound has been, so it's the plaza that has to leave no shortcut.
test "wherever a challenge is won, it's in the way that the player is told" {
  set_time_limit(180s)

  // The zone is cut into this many parts each way, and into fewer where a clap is more work.
  (stage, parts) = each(
    (Stage.chirp, 4),
    (Stage.flutter, 26),
    (Stage.whisper, 10),
    (Stage.arcade, 3),
    (Stage.corner, 10),
    (Stage.mirrors, 20),
    (Stage.long_way, 10),
  )
  level = stage.level()
  goal = level.goal else panic("it has no goal")
  var win_count = 0, shortcuts = List<Clap>()
  for clap in claps_all_over(level, parts) {
    echo = echo_of(level, clap)
    verdict = goal.judge(echo.arrivals())
    if not verdict.is_won() { continue }
    win_count += 1

    // A stray echo may happen to fall on a beat, so it's enough that most of them are as told.
    judged = echo.paths.filter(path => verdict.echoes.has(path.arrival))
    if 2 * judged.count(path => is_as_told(stage, path)) <= judged.size { shortcuts.push(clap) }
  }

  expect shortcuts == []
  expect win_count > 0
}

fn effect_at(x: F64, y: F64, bearing: F64) -> Effect? {
  recognize(echo_of(Stage.free_play.level(), Clap { from: Vector(x, y), bearing }).arrivals())
}

test "the grand plaza has all that its hint promises" {
  expect effect_at(34.0, 15.0, 90.0) == :falling_chirp
  expect effect_at(36.0, 16.0, 190.0) == :rising_chirp
  expect effect_at(53.0, 32.0, 90.0) == :flutter
  expect effect_at(49.0, 32.0, 90.0) is none

  level = Stage.free_play.level()
  paths = echo_of(level, level.start).paths
  expect paths.count(path => path.route.reflectors is [:step(_), :wall(_, :curved)]) >= 55
}

test "a column's echoes by two parts of the curved wall are both heard" {
  clap = Clap { from: Vector(35.0, 29.0), bearing: 260.0 }
  paths = listen(Stage.free_play.level().plaza, clap, Vector(15.0, 11.5)).paths
    .filter(path => path.route.reflectors == [:wall(31, :column), :wall(0, :curved)])

  // They leave the clap side by side, but meet the wall 11 m apart and come 1.4 ms apart.
  expect paths.map(path => path.corners[2].place.x.round()) == [11.0, 3.0]
  expect paths.map(path => path.arrival.micros / 1000) == [153, 155]
}

fn free_play_paths(x: F64, y: F64, bearing: F64, ear: Vector) -> List<Path> {
  listen(Stage.free_play.level().plaza, Clap { from: Vector(x, y), bearing }, ear).paths
}

test "a friend hears the clap graze the outside of free play's curved wall" {
  friend = Vector(8.5, 31.5)
  paths = free_play_paths(14.5, 33.0, 284.0, friend)
  expect paths.map(path => path.route.reflectors) == [[], [:wall(0, :curved)]]
  expect paths.map(path => path.arrival.micros / 10) == [1803, 1806]
  expect paths.map(path => path.arrival.decibels.round_to(1)) == [83.8, 73.8]
  expect free_play_paths(14.5, 33.0, 286.0, friend).size == 2
}

test "a step is heard by rays that the curved wall folds just past the end of a bank" {
  (curve, step) = (Reflector.wall(0, :curved), Reflector.step(37))
  paths = free_play_paths(8.1, 9.7, 20.0, Vector(33.9, 27.5))
    .filter(path => path.route.reflectors == [curve, step, curve, curve])

  // This is what a fan of a million rays finds.
  expect paths.map(path => path.arrival.decibels.round()) == [50.0]
}

// When the first and the last of them arrive, in milliseconds.
fn duration(paths: [Path]) -> (Int, Int) {
  times = paths.map(path => (Int(path.arrival.micros) + 500) / 1000)
  (times[0], times[times.size - 1])
}

test "a faint chirp that the curved wall gathers from a column is heard, from every step" {
  paths = free_play_paths(15.0, 10.0, 92.0, Vector(13.0, 11.0))
  expect paths.count(path => path.arrival.micros < 296_000) == 72

  // This is the column at (20.2, 32.5).
  (curve, column) = (Reflector.wall(0, :curved), Reflector.wall(31, :column))
  chirp = paths.filter(path => path.route.reflectors[1..] == [curve, column, curve])
  expect chirp.map(path => path.route.reflectors[0])
    == List.filled_by(55, i => Reflector.step(i + 1))
  expect duration(chirp) == (396, 500) and chirp.all(path => 28.0 < path.arrival.decibels < 31.5)

  fainter = paths.filter(
    path => path.route.reflectors
      is [:step(_), :wall(_, :curved), :wall(_, :curved), :wall(_, :column), :wall(_, :curved)]
  )
  expect fainter.size == 49 and duration(fainter) == (414, 506)
  expect fainter.all(path => path.arrival.decibels < 27.2)
}

test "a faint chirp that goes by a column, the steps and then the curved wall is heard" {
  paths = free_play_paths(19.0, 11.0, 194.0, Vector(9.0, 20.0))
  expect paths.size == 209 and duration(paths).1 == 478
  expect combined_decibels(paths.map(path => path.arrival.decibels)).is_near(53.0, 0.1)

  // This is the column at (25.1, 3).
  expect paths.count(
    path => path.route.reflectors
      is [:wall(_, :curved), :wall(6, :column), :step(_), :wall(_, :curved)]
  ) == 54
}

test "every path runs from the clap to the ear, by true reflections and through nothing" (
  stage: Stage,
  x: Across,
  y: Down,
  degrees: Degrees,
) {
  set_time_limit(120s)
  level = stage.level()
  from = level.footing(place_at(x, y), level.friend) else level.start.from
  for path in echo_of(level, Clap { from, bearing: F64(degrees) }).paths {
    expect path.corners[0].place == from
    expect leg(path, 0).direction.dot(Vector.toward(F64(degrees))) >= 15.01.to_radians().cos()
    expect path.corners[path.corners.size - 1].place.distance_to(level.friend else from) < 0.501
    for i in 1..path.corners.size {
      length = path.corners[i].place.distance_to(path.corners[i - 1].place)
      expect level.plaza.stop(leg(path, i - 1)).distance > length - 1e-4
    }

    for i, reflector in path.route.reflectors {
      (before, after) = (leg(path, i), leg(path, i + 1))
      mirror = outline(level.plaza, reflector)
      expect mirror.distance_to(after.from) < 1e-6
      bounced = mirror.reflect(before, before.from.distance_to(after.from))
      expect bounced.direction.distance_to(after.direction) < 1e-6
    }
  }
}

fn leg(path: Path, index: Int) -> Ray {
  from = path.corners[index].place
  Ray { from, direction: (path.corners[index + 1].place - from).unit() }
}

fn outline(plaza: Plaza, reflector: Reflector) -> Shape {
  match reflector {
    :wall(index, _) => plaza.walls[index].shape
    :step(number) => :line((plaza.stairway else panic("there's no stairway")).edge(number))
  }
}
