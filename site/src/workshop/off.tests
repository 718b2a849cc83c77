// How a plaza sounds with some of its pieces switched off.
import ../acoustics/beam { Clap }
import ../acoustics/vector { Vector }
import ./layout { Plan, starting_plan }
import ./samples { crowded_room, curve, figures, hedge, paths_among, paths_in, wall }

test "a wall before the steps hides them only while it's on" {
  (east, heard) = each((37.0, (29.2, 79.4)), (36.0, (23.3, 81.3)))
  pieces = starting_plan.pieces + [wall(east, 10.0, east, 30.0)]
  expect figures(paths_among(pieces)) == [heard]
  expect paths_among(pieces, off: [1]) == paths_among(starting_plan.pieces)
  expect paths_among(pieces, off: [0, 1]) == []
}

test "past a wall that's off, the steps are heard from close by" {
  stance = Clap { from: Vector(39.0, 20.0), bearing: 90.0 }
  found =
    paths_among(starting_plan.pieces + [wall(37.0, 10.0, 37.0, 30.0)], stance: stance, off: [1])
  expect found.size == 72 and (figures(found)[0].0, figures(found)[71].0) == (13.6, 179.4)
}

test "half of a seam returns half of the sound, and a hedge that's off soaks up none" {
  walls = [wall(40.0, 10.0, 40.0, 20.0), wall(40.0, 20.0, 40.0, 30.0), wall(24.0, 10.0, 24.0, 30.0)]
  expect figures(paths_among(walls, off: [2])) == [(46.6, 75.4)]
  expect figures(paths_among(walls, off: [1, 2])) == [(46.6, 72.4)]
  hedged = [curve(32.0, 20.0, 10.0, 45.0, 135.0), hedge(37.0, 10.0, 37.0, 20.0)]
  expect figures(paths_among(hedged, off: [1])) == [(58.3, 80.7)]
}

test "a crowded room with its columns off has six paths" {
  off = Set.of(List.filled_by(16, i => 4 + i))
  found = figures(paths_in(Plan { ..crowded_room(columns: 16), off }))
  expect found.size == 6 and (found[0], found[5]) == ((63.4, 71.4), (119.2, 61.5))
}
