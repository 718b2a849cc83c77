// Short ways to write pieces in a test.
import ../acoustics/shape { Line }
import ../acoustics/vector { Vector }
import ./piece { Curve, Piece }

pub fn wall(x1: F64, y1: F64, x2: F64, y2: F64) -> Piece {
  :wall(Line { from: Vector(x1, y1), to: Vector(x2, y2) })
}

pub fn hedge(x1: F64, y1: F64, x2: F64, y2: F64) -> Piece {
  :hedge(Line { from: Vector(x1, y1), to: Vector(x2, y2) })
}

pub fn post(x: F64, y: F64) -> Piece { :column(Vector(x, y)) }

pub fn curve(x: F64, y: F64, radius: F64, from: F64, to: F64) -> Piece {
  :curve(Curve { center: Vector(x, y), radius, from, to })
}
