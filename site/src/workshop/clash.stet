// How near two pieces, or a piece and a person, may come.
import ../acoustics/plaza { column_radius, elbow_room }
import ../acoustics/shape { Line, Shape }
import ../acoustics/stairway { Stairway }
import ../acoustics/vector { Vector }
import ./piece { Piece, leeway }

// A piece overlaps the stairway if it reaches this many meters inside.
const least_overlap = 1e-5

// A point on the stairway, or inside a column, is no distance away.
pub fn distance_from(piece: Piece, point: Vector) -> F64 {
  if piece is :stairway(stairs) and stairs.covers(point, 0.0) { return 0.0 }
  outline(piece).map(shape => shape.distance_to(point)).min() else panic("a piece has a shape")
}

pub fn crowds(piece: Piece, person: Vector) -> Bool {
  not (distance_from(piece, person) >= elbow_room - leeway)
}

// Why these two can't both stand where they are.
pub fn clash(one: Piece, other: Piece) -> Text? {
  match (one, other) {
    (:column(_), :column(_)) if overlaps(one, other) => "Two columns would overlap."
    _ if overlaps(one, other) or overlaps(other, one) =>
      "The {other.sort().noun} would overlap the {one.sort().noun}."
    (:wall(a) | :hedge(a), :wall(b) | :hedge(b)) if share_a_stretch(a, b) =>
      "Two straight pieces would run along the same stretch."
    else => none
  }
}

// Only a column and the stairway have an inside for another piece to be in.
fn overlaps(solid: Piece, other: Piece) -> Bool {
  match solid {
    :column(center) => distance_from(other, center) < column_radius - leeway
    :stairway(stairs) => other is not :column(_) and outline(other).any(it => enters(it, stairs))
    else => false
  }
}

// The sides run on past each corner, so that no shape can slip in between two of them.
fn enters(shape: Shape, stairs: Stairway) -> Bool {
  end = match shape {
    :line(line) => line.from
    :arc(arc) => arc.at(arc.start)
  }

  fence = sides(stairs.corners(inset: least_overlap), overrun: least_overlap / 2.0)
  stairs.covers(end, -least_overlap) or fence.any(side => not side.junctions(shape).is_empty())
}

// The ends are on the grid, so these sums are exact.
fn share_a_stretch(a: Line, b: Line) -> Bool {
  span = a.to - a.from
  if span.cross(b.from - a.from) != 0.0 or span.cross(b.to - a.from) != 0.0 { return false }
  (start, end) = (span.dot(b.from - a.from), span.dot(b.to - a.from))
  max(start, end) > 0.0 and min(start, end) < span.dot(span)
}

pub fn outline(piece: Piece) -> List<Shape> {
  if piece is :stairway(stairs) { return sides(stairs.corners()) }
  [(piece.as_wall() else panic("only the stairway is no wall")).shape]
}

// From each corner to the next, and `overrun` meters past both.
fn sides(corners: [Vector], overrun: F64 = 0.0) -> List<Shape> {
  List.filled_by(corners.size, i => {
    (from, to) = (corners[i], corners[(i + 1) % corners.size])
    past = (to - from).unit() * overrun
    :line(Line { from: from - past, to: to + past })
  })
}
