import ../acoustics/beam { Clap }
import ../acoustics/vector { Vector }
import ../challenges/plazas { temple_stairs }
import ./samples { curve, hedge, post, wall }

const stairs = Piece.stairway(temple_stairs)

test "a plan with people where nobody could stand gives way to the start" {
  (from, bearing, friend) = each<(Vector, F64, Vector?)>(
    (Vector(1.0, 20.0), 90.0, none),
    (Vector(F64.nan(), 20.0), 90.0, none),
    (Vector(20.0, 20.0), 400.0, none),
    (Vector(20.0, 20.0), 90.0, Vector(21.0, 20.0)),
    (Vector(20.0, 20.0), 90.0, Vector(21.0, 70.0)),
  )
  plan = Plan { pieces: [], stance: Clap { from, bearing }, friend }
  expect layout_or_start(plan).plan == starting_plan
}

// A radius of 14.5 m takes this through the bank's corner at (41, 9.5), and on to the steps.
const curve_by_corner: Piece = curve(51.5, -0.5, 14.5, 205.0, 235.0)

test "a save opens with just those pieces switched off that have slipped into the stairway" {
  pieces = [
    wall(41.0, 9.5, 51.5, 20.0),
    hedge(10.0, 10.0, 10.0, 20.0),
    stairs,
    hedge(49.0, 22.5, 37.0, 34.5),
    wall(37.0, 5.5, 41.0, 9.5),
    curve_by_corner,
    post(50.0, 20.0),
  ]
  plan = Plan { ..starting_plan, pieces, friend: Vector(20.0, 20.0), off: Set.of([6]) }
  expect layout_or_start(plan).plan == Plan { ..plan, off: Set.of([0, 3, 5, 6]) }

  without_stairs = plan.switched(2)
  expect layout_or_start(without_stairs).plan == without_stairs
}

test "a save that's wrong in another way too gives way to the start" {
  wrong = each(
    post(50.0, 20.0),
    curve(50.0, 20.0, 3.0, 0.0, 180.0),
    wall(32.5, 10.0, 32.5, 30.0),
    wall(50.0, 20.0, 70.0, 20.0),
  )
  plan = Plan { ..starting_plan, pieces: [stairs, wall(41.0, 9.5, 51.5, 20.0), wrong] }
  expect layout_or_start(plan).plan == starting_plan
}
