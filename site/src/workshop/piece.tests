import ./samples { curve, wall }

const temple = Stairway {
  foot: Vector(41.0, 20.0),
  uphill: Vector(1.0, 0.0),
  width: 13.0,
  steps: 72,
}

test "a piece may be at any of its limits, and touch the map's edge" {
  piece = each(
    wall(0.0, 0.0, 64.0, 40.0),
    wall(5.0, 5.0, 5.0, 6.0),
    Piece.column(Vector(0.5, 39.5)),
    curve(32.0, 20.0, 20.0, 300.0, 210.0),
    curve(3.0, 3.0, 3.0, 355.0, 5.0),
    // Only the wall has to be on the map, and not its center.
    curve(32.0, -15.0, 30.0, 120.0, 240.0),
    Piece.stairway(Stairway { ..temple, steps: 46, tread: 0.5, rise: 0.4 }),
    Piece.stairway(Stairway { ..temple, foot: Vector(0.0, 14.0), width: 20.0, tread: 0.6 }),
    Piece.stairway(Stairway { ..temple, width: 4.0, steps: 8, tread: 0.2, rise: 0.1 }),
  )
  expect piece.flaw() is none
}

test "a piece that's past a limit says which" {
  (piece, words) = each(
    (wall(5.0, 5.0, 5.5, 5.5), "a meter long"),
    (wall(5.0, 5.0, 64.5, 5.0), "wall would leave the map"),
    (wall(5.0, 5.0, 7.2, 5.0), "off the grid"),
    (Piece.column(Vector(0.0, 20.0)), "column would leave the map"),
    (curve(32.0, 20.0, 2.5, 0.0, 90.0), "3 to 30 m"),
    (curve(32.0, 35.0, 30.5, 350.0, 10.0), "3 to 30 m"),
    (curve(32.0, 20.0, 10.0, 0.0, 9.0), "10° to 270°"),
    (curve(32.0, 20.0, 10.0, 90.0, 1.0), "10° to 270°"),
    (curve(32.0, 20.0, 10.0, 90.0, 90.0), "10° to 270°"),
    // Both of its ends are on the map, and its middle isn't.
    (curve(32.0, 20.0, 20.5, 300.0, 60.0), "curved wall would leave the map"),
    (Piece.stairway(Stairway { ..temple, tread: 0.5 }), "stairway would leave the map"),
    (Piece.stairway(Stairway { ..temple, foot: Vector(41.0, 10.0) }), "would leave the map"),
    (Piece.stairway(Stairway { ..temple, width: 3.5 }), "4 to 20 m"),
    (Piece.stairway(Stairway { ..temple, width: 20.5 }), "4 to 20 m"),
    (Piece.stairway(Stairway { ..temple, steps: 7 }), "8 to 72"),
    (Piece.stairway(Stairway { ..temple, steps: 73 }), "8 to 72"),
    (Piece.stairway(Stairway { ..temple, tread: 0.19 }), "0.2 to 0.6"),
    (Piece.stairway(Stairway { ..temple, steps: 8, tread: 0.61 }), "0.2 to 0.6"),
    (Piece.stairway(Stairway { ..temple, rise: 0.09 }), "0.1 to 0.4"),
    (Piece.stairway(Stairway { ..temple, rise: 0.41 }), "0.1 to 0.4"),
    (Piece.stairway(Stairway { ..temple, steps: 8, uphill: Vector(0.6, 0.8) }), "off the grid"),
  )
  expect piece.flaw() is some(flaw) and flaw.contains(words)
}

test "places snap to half a meter, bearings to a degree, and steps to a centimeter" {
  expect wall(1.24, 1.26, 7.8, -0.2).snapped() == wall(1.0, 1.5, 8.0, 0.0)
  expect curve(9.1, 9.4, 3.3, -45.4, 359.6).snapped() == curve(9.0, 9.5, 3.5, 315.0, 0.0)
  expect Piece.stairway(Stairway { ..temple, width: 12.8, tread: 0.284, rise: 0.146 }).snapped()
    == :stairway(Stairway { ..temple, tread: 0.28, rise: 0.15 })
}

test "any numbers at all are either refused or on the map" (piece: Piece) {
  if piece.snapped().flaw() is none and piece.snapped().as_wall() is some(built) {
    expect built.shape.distance_to(Vector(32.0, 20.0)) <= 38.0
  }
}
