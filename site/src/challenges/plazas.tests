// The paths that the search finds in the fixed plazas.
import ../acoustics/beam { Clap }
import ../acoustics/fine_fan { differences }
import ../acoustics/generated { Across, Degrees, Down, place_at }
import ../acoustics/listen { listen }
import ../acoustics/path { Path, Reflector }
import ../acoustics/shape { Ray, Shape }
import ./stage { Stage }

// Each step adds as much work for the model as all the walls do, so this keeps only the lowest few.
fn with_few_steps(plaza: Plaza) -> Plaza {
  stairway = plaza.stairway.map(stairs => Stairway { ..stairs, steps: 2 })
  Plaza(plaza.walls.filter(wall => wall.kind != :bank), stairway: stairway)
}

test "in each plaza, the listener hears what a fan of 200,000 rays does" {
  set_time_limit(180s)
  (stage, x, y, bearing, ear) = each(
    (Stage.chirp, 15.0, 9.0, 301.0, Vector(15.0, 9.0)),
    (Stage.chirp, 25.0, 9.0, 75.0, Vector(36.0, 12.0)),
    (Stage.flutter, 52.0, 11.0, 353.0, Vector(52.0, 11.0)),
    (Stage.whisper, 7.0, 28.0, 355.0, Vector(57.0, 29.0)),
    (Stage.arcade, 19.0, 20.0, 114.0, Vector(19.0, 20.0)),
    (Stage.arcade, 21.0, 20.0, 114.0, Vector(21.0, 20.0)),
    (Stage.corner, 25.0, 7.0, 192.0, Vector(39.0, 29.0)),
    (Stage.mirrors, 11.0, 20.0, 295.0, Vector(53.3, 20.0)),
    (Stage.long_way, 18.0, 15.4, 90.0, Vector(18.0, 15.4)),
    (Stage.free_play, 34.0, 15.0, 90.0, Vector(34.0, 15.0)),
    (Stage.free_play, 28.0, 35.0, 282.0, Vector(28.0, 35.0)),
    // In these, a curved wall's rays just reach the ear or a column, and then turn back.
    (Stage.mirrors, 17.1, 12.7, 99.0, Vector(53.3, 20.0)),
    (Stage.free_play, 6.4, 10.3, 218.0, Vector(27.6, 24.3)),
    (Stage.free_play, 5.5, 16.9, 189.0, Vector(25.1, 33.3)),
    // Here they turn just past the ear, after a column.
    (Stage.free_play, 9.8, 12.0, 357.0, Vector(9.8, 12.0)),
    // The clap's middle ray exactly grazes the ear.
    (Stage.mirrors, 5.2, 23.3, 0.0, Vector(5.7, 15.4)),
  )
  (plaza, clap) = (with_few_steps(stage.level().plaza), Clap { from: Vector(x, y), bearing })
  paths = listen(plaza, clap, ear).paths
  expect not paths.is_empty()
  expect differences(paths, plaza, clap, ear, 200_000) == []
}

test "wherever two people stand, the listener hears what a finer fan does" (
  stage: Stage,
  player: (Across, Down),
  friend: (Across, Down),
  degrees: Degrees,
) {
  set_time_limit(180s)
  level = stage.level()
  from = level.footing(place_at(player.0, player.1), none) else level.start.from
  ear = level.friend else level.footing(place_at(friend.0, friend.1), from) else from
  (plaza, clap) = (with_few_steps(level.plaza), Clap { from, bearing: F64(degrees) })
  expect differences(listen(plaza, clap, ear).paths, plaza, clap, ear, 10_000) == []
}

fn differences_in_free_play(clap: Clap, ear: Vector) -> List<Text> {
  plaza = Stage.free_play.level().plaza
  differences(listen(plaza, clap, ear).paths, plaza, clap, ear, 10_000)
}

// Each of these has its own kind of route, by which every step sends a path that's barely heard.
test "with the whole stairway, a listener inside the curve misses little in all" {
  set_time_limit(180s)
  (x, y, bearing, ear) = each(
    (15.0, 10.0, 92.0, Vector(13.0, 11.0)),
    (11.2, 21.6, 333.0, Vector(11.2, 21.6)),
    (19.0, 11.0, 194.0, Vector(9.0, 20.0)),
    (41.2, 25.9, 310.0, Vector(11.1, 19.4)),
    (21.0, 27.8, 249.0, Vector(8.9, 22.3)),
    (18.9, 10.0, 54.0, Vector(18.9, 10.0)),
    (20.5, 12.9, 1.0, Vector(15.1, 28.2)),
    // Here the curve folds some rays just past a bank.
    (20.1, 10.7, 318.0, Vector(18.4, 21.2)),
  )
  expect differences_in_free_play(Clap { from: Vector(x, y), bearing }, ear) == []
}

type Decimeters = Int where 10 <= it <= 140

test "wherever a listener is inside the curve, they miss little of the whole stairway" (
  player: (Across, Down),
  degrees: Degrees,
  from_center: (Degrees, Decimeters),
) {
  set_time_limit(180s)
  level = Stage.free_play.level()
  place = Vector(17.0, 18.0) + Vector.toward(F64(from_center.0)) * (F64(from_center.1) / 10.0)
  ear = level.footing(place, none) else Vector(10.0, 18.0)
  from = level.footing(place_at(player.0, player.1), ear) else ear
  expect differences_in_free_play(Clap { from, bearing: F64(degrees) }, ear) == []
}

test "the arcade's faint paths by two columns are all heard" {
  clap = Clap { from: Vector(19.0, 20.0), bearing: 114.0 }
  paths = listen(cloister(), clap, clap.from).paths

  // A fan of 20 million rays finds as many.
  expect paths.size == 138
  expect paths.count(path => path.route.reflectors.size == 1) == 9
}

test "every path runs from the clap to the ear, by true reflections and through nothing" (
  stage: Stage,
  x: Across,
  y: Down,
  degrees: Degrees,
) {
  set_time_limit(120s)
  level = stage.level()
  from = level.footing(place_at(x, y), level.friend) else level.start.from
  for path in listen(
    level.plaza,
    Clap { from, bearing: F64(degrees) },
    level.friend else from,
  ).paths {
    expect path.corners[0].place == from
    expect leg(path, 0).direction.dot(Vector.toward(F64(degrees))) >= 15.01.to_radians().cos()
    expect path.corners[path.corners.size - 1].place.distance_to(level.friend else from) < 0.501
    for i in 1..path.corners.size {
      length = path.corners[i].place.distance_to(path.corners[i - 1].place)
      expect level.plaza.stop(leg(path, i - 1)).distance > length - 1e-4
    }

    for i, reflector in path.route.reflectors {
      (before, after) = (leg(path, i), leg(path, i + 1))
      mirror = outline(level.plaza, reflector)
      expect mirror.distance_to(after.from) < 1e-6
      bounced = mirror.reflect(before, before.from.distance_to(after.from))
      expect bounced.direction.distance_to(after.direction) < 1e-6
    }
  }
}

fn leg(path: Path, index: Int) -> Ray {
  from = path.corners[index].place
  Ray { from, direction: (path.corners[index + 1].place - from).unit() }
}

fn outline(plaza: Plaza, reflector: Reflector) -> Shape {
  match reflector {
    :wall(index, _) => plaza.walls[index].shape
    :step(number) => :line((plaza.stairway else panic("there's no stairway")).edge(number))
  }
}
