import ./path { Corner, Reflector, Route }
import ./plaza { Kind }
import ./vector { Vector }

// A path out to a point and back.
fn by(reflector: Reflector, x: F64, y: F64) -> Path {
  home = Corner { place: Vector(0.0, 0.0), height: 0.0 }
  route = Route().then(reflector) else panic("an empty route has room")
  (:wall(number, _) | :step(number)) = reflector
  Path(route, [number], [home, Corner { place: Vector(x, y), height: 0.0 }, home], 60.0)
}

fn lengths(found: [Path]) -> List<u32> { Echo(found).paths.map(path => path.millimeters) }

test "a path that's found twice is counted once" {
  kind = each<Kind>(:flat, :column, :curved)
  expect lengths([by(:wall(0, kind), 10.0, 0.0), by(:wall(0, kind), 10.0, 0.2)]) == [20_000]
}

test "paths of one length by different walls both count" {
  found = [by(:wall(0, :flat), 10.0, 0.0), by(:wall(1, :flat), 10.0, 0.0)]
  expect lengths(found) == [20_000, 20_000]
}

test "paths by different parts of a curved wall both count" {
  found = [by(:wall(0, :curved), 4.0, 3.0), by(:wall(0, :curved), 4.0, -3.0)]
  expect lengths(found) == [10_000, 10_000]
}

test "paths are put in order of arrival" {
  expect lengths([by(:step(2), 9.0, 0.0), by(:step(1), 8.0, 0.0)]) == [16_000, 18_000]
  expect lengths([]) == []
}

test "two equal fragments of one path are 3 dB louder together" {
  [arrival] =
    Echo([by(:step(1), 8.0, 0.0), by(:step(1), 8.0, 0.1)]).arrivals() else panic("not one")
  expect arrival.decibels.is_near(63.01, 0.01)
}

test "paths that graze a curved wall once and twice both count, however close they run" {
  once = by(:wall(0, :curved), 10.0, 0.0)
  route = once.route.then(:wall(0, :curved)) else panic("the route has room")
  [home, first, _] = once.corners else panic("it has three corners")
  twice =
    Path(route, once.way, [home, first, Corner { ..first, place: Vector(10.0, 0.2) }, home], 60.0)
  expect lengths([once, twice]) == [20_000, 20_202]
}
