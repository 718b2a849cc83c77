// The paths in the workshop's plazas: a few that are worked out by hand, and then many that are
// compared with models.
import ../acoustics/beam { Clap }
import ../acoustics/fine_fan { differences }
import ../acoustics/listen { TooIntricate, listen }
import ../acoustics/path { Path, Reflector }
import ../acoustics/shape { Line }
import ../acoustics/stairway { Stairway }
import ../acoustics/vector { Vector }
import ../challenges/plazas { temple, temple_stairs }
import ./clash { distance_from }
import ./layout { Layout, Refusal, starting_plan }
import ./piece { Heading, Piece }
import ./samples { crowded_room, curve, figures, hedge, paths_among, paths_in, post, wall }
import ./sketch { sketch, sketch_bowl }

fn sound_alike(ours: [Path], theirs: [Path]) -> Bool {
  ours.size == theirs.size and List.filled_by(ours.size, i => i).all(i => {
    (a, b) = (ours[i].arrival, theirs[i].arrival)
    a.micros == b.micros and a.decibels.is_near(b.decibels, 0.001)
  })
}

const deep_steps = Stairway { ..temple_stairs, steps: 40, tread: 0.5 }

test "the start has the same 72 paths as Chirp does from there" {
  (found, stance) = (paths_among(starting_plan.pieces), starting_plan.stance)
  expect found.size == 72 and sound_alike(found, listen(temple(), stance, stance.from).paths)
}

test "a stairway sounds the same whichever way it climbs" {
  (heading, foot) = each(
    (Heading.north, Vector(32.0, 21.0)),
    (Heading.south, Vector(32.0, 19.0)),
    (Heading.west, Vector(21.0, 20.0)),
  )
  turned = Stairway { ..deep_steps, foot, uphill: heading.uphill }
  stance = Clap { from: foot - heading.uphill * 9.0, bearing: heading.uphill.bearing() }
  expect sound_alike(
    paths_among([:stairway(turned)], stance: stance),
    paths_among([:stairway(deep_steps)]),
  )
}

test "a seam returns one path, and with a wall opposite, six" {
  seam = [wall(40.0, 10.0, 40.0, 20.0), wall(40.0, 20.0, 40.0, 30.0)]
  expect figures(paths_among(seam)) == [(46.6, 75.4)]
  found = paths_among(seam + [wall(24.0, 10.0, 24.0, 30.0)])
  expect found.map(path => path.millimeters) == [16_000, 32_000, 48_000, 64_000, 80_000, 96_000]
  expect figures(found)[5] == (279.9, 57.6)
}

test "a corner with the steps returns one path for each of two steps" {
  stance = Clap { from: Vector(36.0, 20.0), bearing: 45.0 }
  found = paths_among(starting_plan.pieces + [wall(33.0, 15.0, 41.0, 15.0)], stance: stance)
  expect figures(found) == [(41.8, 64.1), (42.8, 56.1)]
  for i, path in found {
    route = path.route.reflectors
    expect route.size == 2 and route.has(:wall(0, :flat)) and route.has(:step(i + 1))
  }

  expect paths_among(starting_plan.pieces + [wall(33.0, 15.0, 42.0, 15.0)]) fails Refusal { .. }
}

test "a column, a curve and a hedge" {
  bowl = curve(32.0, 20.0, 10.0, 45.0, 135.0)
  expect figures(paths_among([post(40.0, 20.0)])) == [(44.3, 62.9)]
  expect figures(paths_among([bowl])) == [(58.3, 80.7)]
  expect figures(paths_among([bowl, hedge(37.0, 10.0, 37.0, 20.0)])) == [(58.3, 77.7)]
}

fn differences_in(seed: Int, most_columns: Int) -> List<Text> {
  differences_from_fan(sketch(seed, most_columns, most_steps: 8))
}

fn differences_from_fan(layout: Layout) -> List<Text> {
  (plaza, clap) = (layout.plaza(), layout.plan.stance)
  ear = layout.plan.friend else clap.from
  differences(listen(plaza, clap, ear).paths, plaza, clap, ear, 20_000)
}

test "in random plazas, the listener hears what a fine fan does" {
  set_time_limit(180s)
  expect differences_in(each(0..100), most_columns: each(0, 4)) == []
}

test "wherever a bowl takes a column's sound, the listener hears what a fine fan does" {
  set_time_limit(180s)
  expect differences_from_fan(sketch_bowl(each(0..40))) == []
}

test "a path at the clap's edge keeps the faint piece that goes the other way round a corner" {
  expect differences_in(each(2419, 2659, 2842), most_columns: 0) == []
}

// Here a wall at 45° shows the steps square to another wall, though they're really parallel.
test "a square corner that's only seen in a mirror returns one path" {
  expect differences_in(5005, most_columns: 0) == []
}

test "a room with a few columns is heard, and one that's crowded with them is too intricate" {
  set_time_limit(120s)
  expect paths_in(crowded_room(columns: 6)).size > 500
  expect paths_in(crowded_room(columns: 16)) fails TooIntricate {}
}

// These go by the pieces as they're built, and not by the plaza that's searched.
test "every echo is a path through the plaza that's on the map, delayed by its length" (seed: u32) {
  set_time_limit(180s)
  layout = sketch(seed, most_columns: 2, most_steps: 20)
  (pieces, clap) = (layout.plan.pieces, layout.plan.stance)
  ear = layout.plan.friend else clap.from
  for path in listen(layout.plaza(), clap, ear).paths {
    places = path.corners.map(corner => corner.place)
    expect places[0] == clap.from and places[places.size - 1].distance_to(ear) < 0.501
    expect path.route.reflectors.size <= 6
    for i in 1..places.size {
      leg = Line { from: places[i - 1], to: places[i] }
      expect not pieces.any(piece => blocks(piece, leg, path.route.has_step()))
    }

    for i, reflector in path.route.reflectors {
      expect pieces.any(piece => stands_for(piece, reflector, places[i + 1]))
    }

    expect F64(path.arrival.micros).is_near(meters_of(path, pieces) / 343.0 * 1e6, 3.0)
  }
}

// A path may touch a piece, and may go over the steps if it's bound for one.
fn blocks(piece: Piece, leg: Line, is_climbing: Bool) -> Bool {
  points = List.filled_by(201, i => leg.from + (leg.to - leg.from) * (F64(i) / 200.0))
  match piece {
    :wall(line) | :hedge(line) => parts(line, leg) and parts(leg, line)
    :column(center) => points.any(point => point.distance_to(center) < 0.399)
    :curve(curve) => List.filled_by(200, i => (points[i], points[i + 1])).any(((a, b)) => {
      (near, far) =
        (a.distance_to(curve.center) - curve.radius, b.distance_to(curve.center) - curve.radius)
      min(near, far) < -1e-5 and max(near, far) > 1e-5 and [a, b].all(point => {
        ((point - curve.center).bearing() - curve.from).floor_mod(360.0) < curve.sweep()
      })
    })
    :stairway(stairs) => points.any(point => {
      is_on_bank = stairs.uphill.cross(point - stairs.foot).abs() > stairs.width / 2.0 + 1e-5
      stairs.covers(point, -1e-5) and (is_on_bank or not is_climbing)
    })
  }
}

// Whether the other line's ends are on opposite sides of this one.
fn parts(line: Line, other: Line) -> Bool {
  sides = [other.from, other.to].map(end => (line.to - line.from).unit().cross(end - line.from))
  min(sides[0], sides[1]) < -1e-5 and max(sides[0], sides[1]) > 1e-5
}

fn stands_for(piece: Piece, reflector: Reflector, bounce: Vector) -> Bool {
  match (piece, reflector) {
    (:wall(_), :wall(_, :flat)) | (:curve(_), :wall(_, :curved)) =>
      distance_from(piece, bounce) < 1e-6
    (:column(center), :wall(_, :column)) => center.distance_to(bounce).is_near(0.4, 1e-6)
    (:stairway(stairs), :step(number)) => number <= stairs.steps
      and stairs.uphill.dot(bounce - stairs.foot).is_near(F64(number - 1) * stairs.tread, 1e-6)
    else => false
  }
}

// It climbs from 1.5 m to its step, if it has one, and comes down again.
fn meters_of(path: Path, pieces: [Piece]) -> F64 {
  var whole = 0.0, to_step = 0.0, climb = 0.0
  for i in 1..path.corners.size {
    whole += path.corners[i - 1].place.distance_to(path.corners[i].place)
    for piece in pieces {
      if (piece, path.route.reflectors.get(i - 1)) is (:stairway(stairs), some(:step(number))) {
        (to_step, climb) = (whole, F64(number) * stairs.rise - 1.5)
      }
    }
  }

  to_step.hypot(climb) + (whole - to_step).hypot(climb)
}
