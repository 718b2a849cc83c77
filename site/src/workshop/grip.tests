import random
import ../challenges/plazas { temple_stairs }
import ./layout { starting_plan }
import ./samples { curve, post, wall }
import ./sketch { sketch }

// What the first piece becomes, if it's chosen and there's a drag from one place to another.
fn dragged(pieces: [Piece], from: (F64, F64), to: (F64, F64)) -> Piece? {
  press = Vector(from.0, from.1)
  (index, handle) = try grip_at(Plan { ..starting_plan, pieces }, 0, press, 1.0)
  pulled(pieces[index], handle, Vector(to.0, to.1) - press)
}

test "a wall moves by its body, and is reshaped by its ends" {
  pieces = [wall(10.0, 10.0, 10.0, 20.0)]
  expect dragged(pieces, (10.3, 13.0), (12.4, 12.0)) == wall(12.0, 9.0, 12.0, 19.0)
  expect dragged(pieces, (10.3, 20.2), (15.4, 22.1)) == wall(10.0, 10.0, 15.0, 22.0)
  expect dragged(pieces, (11.5, 13.0), (20.0, 20.0)) is none
}

test "a curved wall has a handle for its radius, and one for each bearing" {
  pieces = [curve(20.0, 20.0, 10.0, 0.0, 180.0)]
  expect dragged(pieces, (30.0, 20.0), (26.4, 20.0)) == curve(20.0, 20.0, 6.5, 0.0, 180.0)
  expect dragged(pieces, (20.0, 10.0), (15.0, 15.0)) == curve(20.0, 20.0, 10.0, 315.0, 180.0)
  expect dragged(pieces, (20.0, 30.0), (25.0, 25.0)) == curve(20.0, 20.0, 10.0, 0.0, 135.0)
  expect dragged(pieces, (27.0, 27.0), (28.0, 27.0)) == curve(21.0, 20.0, 10.0, 0.0, 180.0)
}

test "the stairway's top lengthens and turns it, and its side widens it" {
  pieces = [Piece.stairway(temple_stairs)]
  expect dragged(pieces, (62.6, 20.0), (42.0, 8.0))
    == :stairway(Stairway { ..temple_stairs, uphill: Vector(0.0, -1.0), steps: 40 })
  expect dragged(pieces, (41.0, 26.5), (41.0, 24.0))
    == :stairway(Stairway { ..temple_stairs, width: 8.0 })
}

test "a column that's beside the stairway can be picked up" {
  pieces = [Piece.stairway(temple_stairs), post(40.5, 12.0)]
  expect dragged(pieces, (41.2, 12.0), (31.2, 12.0)) == post(30.5, 12.0)
}

test "where an outline lies along a piece, it's picked up only if it's chosen" {
  pieces = [wall(10.0, 10.0, 19.0, 16.0), wall(7.0, 8.0, 28.0, 22.0), post(40.0, 20.0)]
  (off, on) = each((0, 1), (1, 0))
  plan = Plan { ..starting_plan, pieces, off: Set.of([off]) }
  for (chosen, taken) in [(off, off), (on, on), (2, on)] {
    expect grip_at(plan, chosen, Vector(12.1, 11.7), 1.0) is some((index, _)) and index == taken
  }
}

test "a handle that isn't moved changes nothing" (seed: u16) {
  for piece in sketch(seed, most_columns: 2, most_steps: 72).plan.pieces {
    held = handles(piece) + [Handle { grip: :body, place: Vector(1.2, 3.4) }]
    expect held.all(handle => pulled(piece, handle, Vector(0.0, 0.0)) == piece)
  }
}

// A press reaches 0.9 m on a wide map, and 2.7 m on a small phone's.
test "a press takes the nearest piece, unless it's on a ring of the chosen one" (seed: u16) {
  plan = sketch(seed, most_columns: 16, most_steps: 72).plan
  var dice = random.new(seed)
  for chosen, piece in plan.pieces {
    reach = 0.9 + 1.8 * dice.float()
    marks: List<Vector> = if piece is :column(center) {
      [center]
    } else {
      handles(piece).map(it => it.place)
    }

    for mark in marks {
      press = mark + Vector.toward(360.0 * dice.float()) * (reach * dice.float())
      (taken, _) = grip_at(plan, chosen, press, reach) else panic("it's within reach")
      distance = distance_from(plan.pieces[taken], press)
      if piece is :column(_) {
        expect plan.pieces.all(it => it is :stairway(_) or distance_from(it, press) >= distance)
      } else {
        expect taken == chosen
      }
    }
  }
}
