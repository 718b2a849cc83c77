// How each challenge is won, and what free play promises.
import ../acoustics/echo { Echo }
import ../acoustics/listen { listen }
import ../acoustics/path { Path }
import ./effect { Effect, recognize }
import ./samples { winning_stances }

fn echo_of(level: Level, clap: Clap) -> Echo {
  listen(level.plaza, clap, level.friend else clap.from)
}

fn wins(stage: Stage, x: F64, y: F64, bearing: F64) -> Bool {
  level = stage.level()
  clap = Clap { from: Vector(x, y), bearing }
  if level.footing(clap.from, level.friend) != clap.from { panic("nobody can stand there") }
  (level.goal else panic("it has no goal")).judge(echo_of(level, clap).arrivals()).is_won()
}

test "a goal asks for the figure that its task names" {
  expect Stage.chirp.level().goal is some(:chirp(:falling, _, 700, _))
  expect Stage.flutter.level().goal is some(:flutter(5, _))

  // Its lesson says that the clap went over 150 m, which takes 437.3 ms.
  expect Stage.long_way.level().goal is some(:from_afar(438..=499, _))
}

test "no challenge is won without moving" {
  for stage in Stage.all.filter(it => it.level().goal is not none) {
    start = stage.level().start
    expect not wins(stage, start.from.x, start.from.y, start.bearing)
  }
}

test "each challenge is won by following its hint, even a little carelessly" {
  (stage, x, y, bearing) = each(winning_stances)
  for (east, south) in [(0.0, 0.0), (-0.3, 0.0), (0.3, 0.0), (0.0, -0.3), (0.0, 0.3)] {
    for turn in [-2, 0, 2] { expect wins(stage, x + east, y + south, F64(bearing + turn)) }
  }
}

test "the arcade is won all along its hint, and not by luck" {
  expect wins(:arcade, each(17.0, 19.0, 20.5, 21.0, 21.5, 22.5), 20.0, each(109.0, 114.0, 118.0))
}

test "the arcade is won with an aim that's nearer to its center too" {
  expect wins(:arcade, each(18.7, 19.0, 19.3), 20.0, each(105.0, 107.0, 109.0))
}

test "a clap that follows only half of a hint loses" {
  expect not wins(:flutter, 47.0, 22.7, 120.0)
  expect not wins(:flutter, 16.0, 20.0, 98.0)
  expect not wins(:whisper, 16.0, 28.0, 0.0)
  expect not wins(:arcade, 19.0, 20.0, 90.0)
  expect not wins(:mirrors, 11.0, 20.0, 270.0)
  expect not wins(:long_way, 32.0, 15.4, 90.0)
}

test "the hedge keeps a clap that's aimed straight at the steps from winning the corner" {
  expect not wins(:corner, 3.5, 12.0, 110.0)
}

// Whether a path goes the way that a challenge's task and lesson say.
fn is_as_told(stage: Stage, path: Path) -> Bool {
  route = path.route.reflectors
  match stage {
    :chirp => route is [:step(_)]
    :flutter => route.all(it => it is :wall(2 | 3, :flat))
    :whisper => path.route.has_curved_wall()
    :arcade => path.route.has_column()
    :corner => route is [:wall(_, :flat), ..] and path.route.has_step()
    :mirrors => route.has(:wall(0, :curved)) and route.has(:wall(1, :curved))
    :long_way => path.millimeters > 150_000
    :free_play | :workshop => false
  }
}

fn claps_all_over(level: Level, parts: Int) -> List<Clap> {
  zone = level.zone
  var claps = List<Clap>()
  for across in 0..=parts {
    for down in 0..=parts {
      x = zone.west + (zone.east - zone.west) * F64(across) / F64(parts)
      y = zone.north + (zone.south - zone.north) * F64(down) / F64(parts)
      from = level.footing(Vector(x, y), level.friend) else continue
      for degrees in 0..360 by 10 { claps.push(Clap { from, bearing: F64(degrees) }) }
    }
  }

  claps
}

// The judge can't see where a sound has been, so it's the plaza that has to leave no shortcut.
test "wherever a challenge is won, it's in the way that the player is told" {
  set_time_limit(180s)

  // The zone is cut into this many parts each way, and into fewer where a clap is more work.
  (stage, parts) = each(
    (Stage.chirp, 4),
    (Stage.flutter, 26),
    (Stage.whisper, 10),
    (Stage.arcade, 3),
    (Stage.corner, 10),
    (Stage.mirrors, 20),
    (Stage.long_way, 10),
  )
  level = stage.level()
  goal = level.goal else panic("it has no goal")
  var win_count = 0, shortcuts = List<Clap>()
  for clap in claps_all_over(level, parts) {
    echo = echo_of(level, clap)
    verdict = goal.judge(echo.arrivals())
    if not verdict.is_won() { continue }
    win_count += 1

    // A stray echo may happen to fall on a beat, so it's enough that most of them are as told.
    judged = echo.paths.filter(path => verdict.echoes.has(path.arrival))
    if 2 * judged.count(path => is_as_told(stage, path)) <= judged.size { shortcuts.push(clap) }
  }

  expect shortcuts == []
  expect win_count > 0
}

fn effect_at(x: F64, y: F64, bearing: F64) -> Effect? {
  level = Stage.free_play.level()
  recognize(echo_of(level, Clap { from: Vector(x, y), bearing }).arrivals(), level.effects)
}

test "the grand plaza has all that its hint promises" {
  expect effect_at(34.0, 15.0, 90.0) == :falling_chirp
  expect effect_at(36.0, 16.0, 190.0) == :rising_chirp
  expect effect_at(53.0, 32.0, 90.0) == :flutter
  expect effect_at(49.0, 32.0, 90.0) is none

  level = Stage.free_play.level()
  paths = echo_of(level, level.start).paths
  expect paths.count(path => path.route.reflectors is [:step(_), :wall(_, :curved)]) >= 55
}
