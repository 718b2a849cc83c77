// The paths by a curved wall that are easiest to lose: those that it grazes, folds or gathers.
import ../challenges/stage { Stage }
import ../workshop/layout { Plan }
import ../workshop/samples { curve, figures, paths_in }
import ./beam { Clap }
import ./listen { listen }
import ./path { Path, Reflector, combined_decibels }
import ./vector { Vector }

fn free_play_paths(x: F64, y: F64, bearing: F64, ear: Vector) -> List<Path> {
  listen(Stage.free_play.level().plaza, Clap { from: Vector(x, y), bearing }, ear).paths
}

test "a friend hears the clap graze the outside of free play's curved wall" {
  friend = Vector(8.5, 31.5)
  paths = free_play_paths(14.5, 33.0, 284.0, friend)
  expect paths.map(path => path.route.reflectors) == [[], [:wall(0, :curved)]]
  expect paths.map(path => path.arrival.micros / 10) == [1803, 1806]
  expect paths.map(path => path.arrival.decibels.round_to(1)) == [83.8, 73.8]
  expect free_play_paths(14.5, 33.0, 286.0, friend).size == 2
}

test "a friend hears the clap graze the outside of a curved wall" {
  (bearing, decibels) = each((92.0, 73.9), (93.0, 75.5))
  (stance, friend) = (Clap { from: Vector(19.0, 9.5), bearing }, Vector(25.5, 9.5))
  found = paths_in(Plan { pieces: [curve(20.0, 40.0, 30.0, 0.0, 45.0)], stance, friend })
  expect found.map(path => (F64(path.millimeters) / 1000.0).round_to(1)) == [6.5, 6.6]
  expect found[1].route.reflectors == [:wall(0, :curved)] and figures(found)[1].1 == decibels
}

test "a step is heard by rays that the curved wall folds just past the end of a bank" {
  (curve, step) = (Reflector.wall(0, :curved), Reflector.step(37))
  paths = free_play_paths(8.1, 9.7, 20.0, Vector(33.9, 27.5))
    .filter(path => path.route.reflectors == [curve, step, curve, curve])

  // This is what a fan of a million rays finds.
  expect paths.map(path => path.arrival.decibels.round()) == [50.0]
}

test "a column's echoes by two parts of the curved wall are both heard" {
  paths = free_play_paths(35.0, 29.0, 260.0, Vector(15.0, 11.5))
    .filter(path => path.route.reflectors == [:wall(31, :column), :wall(0, :curved)])

  // They leave the clap side by side, but meet the wall 11 m apart and come 1.4 ms apart.
  expect paths.map(path => path.corners[2].place.x.round()) == [11.0, 3.0]
  expect paths.map(path => path.arrival.micros / 1000) == [153, 155]
}

// When the first and the last of them arrive, in milliseconds.
fn duration(paths: [Path]) -> (Int, Int) {
  times = paths.map(path => (Int(path.arrival.micros) + 500) / 1000)
  (times[0], times[times.size - 1])
}

test "a faint chirp that the curved wall gathers from a column is heard, from every step" {
  paths = free_play_paths(15.0, 10.0, 92.0, Vector(13.0, 11.0))
  expect paths.count(path => path.arrival.micros < 296_000) == 72

  // This is the column at (20.2, 32.5).
  (curve, column) = (Reflector.wall(0, :curved), Reflector.wall(31, :column))
  chirp = paths.filter(path => path.route.reflectors[1..] == [curve, column, curve])
  expect chirp.map(path => path.route.reflectors[0])
    == List.filled_by(55, i => Reflector.step(i + 1))
  expect duration(chirp) == (396, 500) and chirp.all(path => 28.0 < path.arrival.decibels < 31.5)

  fainter = paths.filter(
    path => path.route.reflectors
      is [:step(_), :wall(_, :curved), :wall(_, :curved), :wall(_, :column), :wall(_, :curved)]
  )
  expect fainter.size == 49 and duration(fainter) == (414, 506)
  expect fainter.all(path => path.arrival.decibels < 27.2)
}

test "a faint chirp that goes by a column, the steps and then the curved wall is heard" {
  paths = free_play_paths(19.0, 11.0, 194.0, Vector(9.0, 20.0))
  expect paths.size == 209 and duration(paths).1 == 478
  expect combined_decibels(paths.map(path => path.arrival.decibels)).is_near(53.0, 0.1)

  // This is the column at (25.1, 3).
  expect paths.count(
    path => path.route.reflectors
      is [:wall(_, :curved), :wall(6, :column), :step(_), :wall(_, :curved)]
  ) == 54
}
