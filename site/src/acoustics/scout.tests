import ../challenges/plazas { temple_stairs }
import ../workshop/piece { Piece }
import ../workshop/samples { curve, figures, paths_among, post }
import ./path { Path, combined_decibels }
import ./stairway { Stairway }

// How many there are, the milliseconds of the first and the last, and their decibels together.
fn summary(found: [Path]) -> (Int, F64, F64, F64) {
  times = figures(found).map(figure => figure.0.round())
  decibels = combined_decibels(found.map(path => path.arrival.decibels))
  (found.size, times.first() else 0.0, times.last() else 0.0, decibels.round_to(1))
}

test "the steps are heard by way of a column and a curve, and back by the same two" {
  stairs = Stairway { ..temple_stairs, foot: Vector(51.0, 16.0), steps: 40 }
  pieces = [Piece.stairway(stairs), curve(35.0, 24.0, 15.5, 207.0, 25.0), post(25.5, 23.5)]
  found = paths_among(pieces, stance: Clap { from: Vector(25.5, 18.0), bearing: 180.0 })
  back = found.filter(
    path => path.route.reflectors
      is [:wall(_, :column), :wall(_, :curved), :step(_), :wall(_, :curved), :wall(_, :column), ..]
  )
  expect found.size - back.size == 152
  expect summary(back.filter(path => path.route.reflectors.size == 5)) == (130, 247.0, 321.0, 59.2)
  expect summary(back.filter(path => path.route.reflectors.size == 6)) == (86, 265.0, 340.0, 50.1)
}

test "a column's sound is heard where the curve folds it" {
  stairs = Stairway { ..temple_stairs, foot: Vector(26.0, 16.0), width: 20.0, steps: 18, rise: 0.1 }
  pieces = [Piece.stairway(stairs), curve(16.5, 17.0, 10.5, 161.0, 358.0), post(11.5, 14.5)]
  found = paths_among(pieces, stance: Clap { from: Vector(9.0, 14.0), bearing: 96.0 }).filter(
    path => path.route.reflectors
      is [:wall(_, :column), :wall(_, :curved), :step(18), :wall(_, :curved), :wall(_, :curved)]
  )

  // A fan of two million rays finds the same two.
  expect figures(found) == [(196.4, 46.8), (196.4, 42.9)]
}
