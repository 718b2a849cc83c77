import ../acoustics/stairway { Stairway }
import ./samples { curve, hedge, post, wall }
import ./sketch { sketch }

// With its banks, it covers 41 to 62.6 m east, and 9.5 to 30.5 m south.
const stairs = Piece.stairway(temple_stairs)

fn refusal(plan: Plan) -> Text {
  _ = Layout(plan) catch e { return e.reason }
  ""
}

fn refusal_of(pieces: [Piece], off: [Int] = []) -> Text {
  refusal(Plan { ..starting_plan, pieces, off: Set.of(off) })
}

test "pieces may meet, cross and touch" {
  (one, other) = each(
    (wall(40.0, 10.0, 40.0, 20.0), wall(40.0, 20.0, 40.0, 30.0)),
    (wall(10.0, 10.0, 20.0, 20.0), hedge(10.0, 20.0, 20.0, 10.0)),
    (wall(10.0, 10.0, 20.0, 10.0), wall(10.0, 10.5, 20.0, 10.5)),
    (wall(10.0, 10.0, 20.0, 10.0), curve(15.0, 12.0, 4.0, 270.0, 90.0)),
    // This wall passes exactly 0.4 m from the column's center.
    (wall(10.0, 10.0, 14.0, 13.0), post(12.0, 12.0)),
    (post(10.0, 10.0), post(11.0, 10.0)),
    (stairs, wall(33.0, 15.0, 41.0, 15.0)),
    (stairs, wall(41.0, 5.0, 41.0, 35.0)),
    (stairs, wall(39.0, 11.5, 43.0, 7.5)),
    (stairs, curve(37.0, 12.0, 4.0, 0.0, 180.0)),
    (Piece.stairway(Stairway { ..temple_stairs, steps: 12 }), post(45.0, 20.0)),
  )
  expect refusal_of([one, other]) == "" and refusal_of([other, one]) == ""
}

test "pieces may not overlap, or run along the same stretch" {
  (one, other, words) = each(
    (wall(40.0, 10.0, 40.0, 20.0), wall(40.0, 15.0, 40.0, 25.0), "same stretch"),
    (wall(10.0, 10.0, 19.0, 16.0), hedge(16.0, 14.0, 13.0, 12.0), "same stretch"),
    (wall(10.0, 10.0, 20.0, 10.0), wall(20.0, 10.0, 10.0, 10.0), "same stretch"),
    (post(10.0, 10.0), post(10.5, 10.5), "Two columns"),
    (post(10.0, 10.5), hedge(5.0, 5.0, 15.0, 15.0), "overlap"),
    (post(13.0, 11.0), curve(10.0, 10.0, 3.0, 0.0, 180.0), "overlap"),
    (stairs, wall(33.0, 15.0, 42.0, 15.0), "overlap"),
    (stairs, wall(45.0, 20.0, 46.0, 20.0), "overlap"),
    (stairs, wall(50.0, 9.5, 50.0, 30.5), "overlap"),
    (stairs, wall(39.0, 12.0, 43.0, 8.0), "overlap"),
    (stairs, curve(37.5, 12.0, 4.0, 0.0, 180.0), "overlap"),
    (stairs, curve(50.0, 20.0, 3.0, 0.0, 180.0), "overlap"),
    (stairs, post(50.0, 20.0), "overlap"),
    (stairs, post(41.0, 20.0), "overlap"),
    // It runs from one corner of a square stairway to the other.
    (
      Piece.stairway(Stairway { ..temple_stairs, steps: 70 }),
      wall(40.0, 8.5, 63.0, 31.5),
      "overlap",
    ),
  )
  expect refusal_of([one, other]).contains(words) and refusal_of([other, one]).contains(words)
  expect refusal_of([one, other], off: [0]) == "" and refusal_of([one, other], off: [1]) == ""
}

test "a wall or a hedge can't get in by the bank's corner, though it may touch it" {
  (piece, reason) = each(
    (wall(41.0, 9.5, 51.5, 20.0), "The wall would overlap the stairway."),
    (wall(51.5, 20.0, 41.0, 9.5), "The wall would overlap the stairway."),
    (hedge(37.0, 5.5, 49.0, 17.5), "The hedge would overlap the stairway."),
    (wall(37.0, 5.5, 41.0, 9.5), ""),
    (wall(37.0, 13.5, 45.0, 5.5), ""),
  )
  expect refusal_of([stairs, piece]) == reason
}

test "nobody is on the stairway, or within 0.9 m of a piece" {
  (piece, near, far) = each(
    (wall(10.0, 10.0, 10.0, 20.0), Vector(10.89, 15.0), Vector(10.9, 15.0)),
    (hedge(10.0, 10.0, 10.0, 20.0), Vector(10.6, 20.6), Vector(10.7, 20.7)),
    (post(10.0, 10.0), Vector(10.0, 11.29), Vector(10.0, 11.3)),
    (curve(10.0, 10.0, 3.0, 0.0, 180.0), Vector(12.2, 10.0), Vector(7.0, 10.0)),
    (stairs, Vector(50.0, 20.0), Vector(40.1, 20.0)),
    (stairs, Vector(40.4, 8.9), Vector(40.3, 8.8)),
  )
  plan = Plan { ..starting_plan, pieces: [piece] }
  expect refusal(Plan { ..plan, stance: Clap { from: near, bearing: 0.0 } })
    .starts_with("You're in")
  expect refusal(Plan { ..plan, friend: near }).starts_with("Your friend is in")
  expect refusal(Plan { ..plan, stance: Clap { from: far, bearing: 0.0 } }) == ""
  expect refusal(Plan { ..plan, friend: far }) == ""

  off = plan.switched(0)
  expect refusal(Plan { ..off, stance: Clap { from: near, bearing: 0.0 } }) == ""
  expect refusal(Plan { ..off, friend: near }) == ""
}

test "a piece that's off still has to be on the map, and within its limits" {
  expect refusal_of([wall(60.0, 10.0, 65.0, 10.0)], off: [0]) == "The wall would leave the map."
  expect refusal_of([curve(20.0, 20.0, 2.5, 0.0, 90.0)], off: [0]).starts_with("The radius has")
}

test "there's room for 12 walls and hedges, 16 columns, a curved wall and a stairway" {
  var pieces: List<Piece> = [stairs, curve(20.0, 30.0, 5.0, 0.0, 180.0)]
  for i in 1..=6 {
    pieces.append([wall(F64(i), 1.0, F64(i), 3.0), hedge(F64(i), 4.0, F64(i), 6.0)])
  }

  for i in 1..=16 { pieces.push(post(F64(i), 10.0)) }
  expect refusal_of(pieces) == ""

  (extra, words) = each(
    (wall(30.0, 1.0, 30.0, 3.0), "only 12"),
    (hedge(30.0, 1.0, 30.0, 3.0), "only 12"),
    (post(30.0, 1.0), "only 16"),
    (curve(30.0, 5.0, 3.0, 0.0, 90.0), "only one curved wall"),
    (
      Piece.stairway(Stairway { ..temple_stairs, foot: Vector(1.0, 25.0), steps: 8 }),
      "only one stair",
    ),
  )
  expect refusal_of(pieces + [extra]).contains(words)
  expect refusal_of(pieces + [extra], off: List.filled_by(30, i => i)).contains(words)
}

// The model is a list from which the pieces that are off have been left out.
test "with pieces off, a plaza is the one that never had them" (
  seed: u16,
  edits: List<(u8, Bool)>,
) {
  var plan = sketch(seed, most_columns: 4, most_steps: 72).plan
  var model = plan.pieces.map(piece => (piece, true))
  for (number, is_removal) in edits {
    if model.is_empty() { break }
    index = Int(number) % model.size
    if is_removal {
      plan = plan.without(index)
      _ = model.remove(index)
    } else {
      plan = plan.switched(index)
      model[index].1 = not model[index].1
    }
  }

  expect plan.pieces == model.map(it => it.0)
  left = model.filter(it => it.1).map(it => it.0)
  expect Layout(plan).plaza() == Layout(Plan { pieces: left, stance: plan.stance }).plaza()
}
