// The echoes that the workshop's tickets ask for.
import ../acoustics/beam { Clap }
import ../acoustics/listen { listen }
import ../acoustics/path { Arrival, Path, combined_decibels }
import ../acoustics/stairway { Stairway }
import ../acoustics/vector { Vector }
import ../challenges/effect { recognize, recognize_with_tone }
import ../challenges/plazas { temple, temple_stairs }
import ./layout { Plan, Refusal, starting_plan }
import ./piece { Heading, Piece }
import ./samples { crowded_room, curve, hedge, paths_in, post, wall }

fn paths(pieces: [Piece], stance: Clap = starting_plan.stance, off: [Int] = []) -> List<Path> {
  paths_in(Plan { pieces, stance, off: Set.of(off) })
}

// Each path's milliseconds and decibels, to a tenth.
fn figures(found: [Path]) -> List<(F64, F64)> {
  found.map(it => ((F64(it.arrival.micros) / 1000.0).round_to(1), it.arrival.decibels.round_to(1)))
}

fn sound_alike(ours: [Path], theirs: [Path]) -> Bool {
  ours.size == theirs.size and List.filled_by(ours.size, i => i).all(i => {
    (a, b) = (ours[i].arrival, theirs[i].arrival)
    a.micros == b.micros and a.decibels.is_near(b.decibels, 0.001)
  })
}

const deep_steps = Stairway { ..temple_stairs, steps: 40, tread: 0.5 }

test "the start has the same 72 paths as Chirp does from there" {
  (found, stance) = (paths(starting_plan.pieces), starting_plan.stance)
  expect found.size == 72 and sound_alike(found, listen(temple(), stance, stance.from).paths)
}

test "forty deep steps make a chirp, and low ones a tone that free play wouldn't name" {
  (rise, first, last) = each((0.3, 52.9, 177.1), (0.1, 53.1, 166.8))
  found = paths([:stairway(Stairway { ..deep_steps, rise })])
  expect found.size == 40 and (figures(found)[0].0, figures(found)[39].0) == (first, last)

  arrivals = found.map(path => path.arrival)
  effects = (recognize(arrivals)?.name, recognize_with_tone(arrivals)?.name)
  expect effects
    == (if rise == 0.3 { ("falling_chirp", "falling_chirp") } else { (none, "steady_tone") })
}

test "a stairway sounds the same whichever way it climbs" {
  (heading, foot) = each(
    (Heading.north, Vector(32.0, 21.0)),
    (Heading.south, Vector(32.0, 19.0)),
    (Heading.west, Vector(21.0, 20.0)),
  )
  turned = Stairway { ..deep_steps, foot, uphill: heading.uphill }
  stance = Clap { from: foot - heading.uphill * 9.0, bearing: heading.uphill.bearing() }
  expect sound_alike(paths([:stairway(turned)], stance: stance), paths([:stairway(deep_steps)]))
}

test "a seam returns one path, and with a wall opposite, six" {
  seam = [wall(40.0, 10.0, 40.0, 20.0), wall(40.0, 20.0, 40.0, 30.0)]
  expect figures(paths(seam)) == [(46.6, 75.4)]
  found = paths(seam + [wall(24.0, 10.0, 24.0, 30.0)])
  expect found.map(path => path.millimeters) == [16_000, 32_000, 48_000, 64_000, 80_000, 96_000]
  expect figures(found)[5] == (279.9, 57.6)
}

test "a corner with the steps returns one path for each of two steps" {
  stance = Clap { from: Vector(36.0, 20.0), bearing: 45.0 }
  found = paths(starting_plan.pieces + [wall(33.0, 15.0, 41.0, 15.0)], stance: stance)
  expect figures(found) == [(41.8, 64.1), (42.8, 56.1)]
  for i, path in found {
    route = path.route.reflectors
    expect route.size == 2 and route.has(:wall(0, :flat)) and route.has(:step(i + 1))
  }

  expect paths(starting_plan.pieces + [wall(33.0, 15.0, 42.0, 15.0)]) fails Refusal { .. }
}

test "a column, a curve and a hedge" {
  bowl = curve(32.0, 20.0, 10.0, 45.0, 135.0)
  expect figures(paths([post(40.0, 20.0)])) == [(44.3, 62.9)]
  expect figures(paths([bowl])) == [(58.3, 80.7)]
  expect figures(paths([bowl, hedge(37.0, 10.0, 37.0, 20.0)])) == [(58.3, 77.7)]
}

test "a friend hears the clap graze the outside of a curved wall" {
  (bearing, decibels) = each((92.0, 73.9), (93.0, 75.5))
  (stance, friend) = (Clap { from: Vector(19.0, 9.5), bearing }, Vector(25.5, 9.5))
  found = paths_in(Plan { pieces: [curve(20.0, 40.0, 30.0, 0.0, 45.0)], stance, friend })
  expect found.map(path => (F64(path.millimeters) / 1000.0).round_to(1)) == [6.5, 6.6]
  expect found[1].route.reflectors == [:wall(0, :curved)] and figures(found)[1].1 == decibels
}

// How many there are, the milliseconds of the first and the last, and their decibels together.
fn summary(found: [Path]) -> (Int, F64, F64, F64) {
  times = figures(found).map(figure => figure.0.round())
  decibels = combined_decibels(found.map(path => path.arrival.decibels))
  (found.size, times.first() else 0.0, times.last() else 0.0, decibels.round_to(1))
}

test "the steps are heard by way of a column and a curve, and back by the same two" {
  stairs = Stairway { ..temple_stairs, foot: Vector(51.0, 16.0), steps: 40 }
  pieces = [Piece.stairway(stairs), curve(35.0, 24.0, 15.5, 207.0, 25.0), post(25.5, 23.5)]
  found = paths(pieces, stance: Clap { from: Vector(25.5, 18.0), bearing: 180.0 })
  back = found.filter(
    path => path.route.reflectors
      is [:wall(_, :column), :wall(_, :curved), :step(_), :wall(_, :curved), :wall(_, :column), ..]
  )
  expect found.size - back.size == 152
  expect summary(back.filter(path => path.route.reflectors.size == 5)) == (130, 247.0, 321.0, 59.2)
  expect summary(back.filter(path => path.route.reflectors.size == 6)) == (86, 265.0, 340.0, 50.1)
}

test "a column's sound is heard where the curve folds it" {
  stairs = Stairway { ..temple_stairs, foot: Vector(26.0, 16.0), width: 20.0, steps: 18, rise: 0.1 }
  pieces = [Piece.stairway(stairs), curve(16.5, 17.0, 10.5, 161.0, 358.0), post(11.5, 14.5)]
  found = paths(pieces, stance: Clap { from: Vector(9.0, 14.0), bearing: 96.0 }).filter(
    path => path.route.reflectors
      is [:wall(_, :column), :wall(_, :curved), :step(18), :wall(_, :curved), :wall(_, :curved)]
  )

  // A fan of two million rays finds the same two.
  expect figures(found) == [(196.4, 46.8), (196.4, 42.9)]
}

test "a wall before the steps hides them only while it's on" {
  (east, heard) = each((37.0, (29.2, 79.4)), (36.0, (23.3, 81.3)))
  pieces = starting_plan.pieces + [wall(east, 10.0, east, 30.0)]
  expect figures(paths(pieces)) == [heard]
  expect paths(pieces, off: [1]) == paths(starting_plan.pieces)
  expect paths(pieces, off: [0, 1]) == []
}

test "past a wall that's off, the steps are heard from close by" {
  stance = Clap { from: Vector(39.0, 20.0), bearing: 90.0 }
  found = paths(starting_plan.pieces + [wall(37.0, 10.0, 37.0, 30.0)], stance: stance, off: [1])
  expect found.size == 72 and (figures(found)[0].0, figures(found)[71].0) == (13.6, 179.4)
}

test "half of a seam returns half of the sound, and a hedge that's off soaks up none" {
  walls = [wall(40.0, 10.0, 40.0, 20.0), wall(40.0, 20.0, 40.0, 30.0), wall(24.0, 10.0, 24.0, 30.0)]
  expect figures(paths(walls, off: [2])) == [(46.6, 75.4)]
  expect figures(paths(walls, off: [1, 2])) == [(46.6, 72.4)]
  hedged = [curve(32.0, 20.0, 10.0, 45.0, 135.0), hedge(37.0, 10.0, 37.0, 20.0)]
  expect figures(paths(hedged, off: [1])) == [(58.3, 80.7)]
}

test "a crowded room with its columns off has six paths" {
  off = Set.of(List.filled_by(16, i => 4 + i))
  found = figures(paths_in(Plan { ..crowded_room(columns: 16), off }))
  expect found.size == 6 and (found[0], found[5]) == ((63.4, 71.4), (119.2, 61.5))
}

test "a few echoes, or faint ones, aren't a steady tone" {
  (count, decibels, is_tone) = each((8, 40.0, true), (7, 60.0, false), (8, 35.0, false))
  arrivals = List.filled_by(count, i => Arrival { micros: 50_000 + 3000 * i, decibels })
  expect (recognize_with_tone(arrivals) == :steady_tone) == is_tone
}
