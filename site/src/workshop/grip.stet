// The places where a piece can be taken hold of, and what dragging each does to it.
import ../acoustics/shape { Line }
import ../acoustics/stairway { Stairway }
import ../acoustics/vector { Vector }
import ./clash { distance_from }
import ./layout { Plan }
import ./piece { Curve, Piece, heading_toward, leeway, on_grid }

// A straight or curved piece has a start and an end. The stairway's top both lengthens and turns
// it.
pub type Grip = body | start | end | radius | top | side

pub data Handle { key grip: Grip, place: Vector }

// These are the rings that show on a chosen piece. A column is too small to need one.
pub fn handles(piece: Piece) -> List<Handle> {
  places: List<(Grip, Vector)> = match piece {
    :wall(line) | :hedge(line) => [
      (:body, (line.from + line.to) / 2.0),
      (:start, line.from),
      (:end, line.to),
    ]
    :column(_) => []
    :curve(curve) => [
      (:body, curve.center),
      (:start, curve.arc().at(curve.from)),
      (:end, curve.arc().at(curve.to)),
      (:radius, curve.arc().at(curve.from + curve.sweep() / 2.0)),
    ]
    :stairway(stairs) => [
      (:body, stairs.foot),
      (:top, stairs.place(stairs.depth(), 0.0)),
      (:side, stairs.place(0.0, stairs.width / 2.0)),
    ]
  }

  places.map(((grip, place)) => Handle { grip, place })
}

// The piece that a press takes hold of, and where. The chosen piece's handles are drawn over
// everything else, so they come first.
pub fn grip_at(plan: Plan, chosen: Int, press: Vector, reach: F64) -> (Int, Handle)? {
  pieces = plan.pieces
  if pieces.get(chosen) is some(piece) and handle_at(piece, press, reach) is some(handle) {
    return (chosen, handle)
  }

  // The stairway is easy to press somewhere else, so it gives way to whatever is beside it.
  near = List.filled_by(pieces.size, i => i).filter(i => distance_from(pieces[i], press) <= reach)
  index = try near.min_by(i => {
    // An outline may lie right along another piece. It's drawn under that, unless it's chosen.
    depth = if plan.is_on(i) { 0.0 } else if i == chosen { -leeway } else { leeway }
    (pieces[i] is :stairway(_), distance_from(pieces[i], press) + depth)
  })

  (index, handle_at(pieces[index], press, reach) else Handle { grip: :body, place: press })
}

fn handle_at(piece: Piece, press: Vector, reach: F64) -> Handle? {
  nearest = try handles(piece).min_by(handle => handle.place.distance_to(press))
  if nearest.place.distance_to(press) <= reach { nearest } else { none }
}

// What the piece becomes if a handle is dragged this far. It may not be one that can be built.
pub fn pulled(piece: Piece, handle: Handle, offset: Vector) -> Piece {
  place = handle.place + offset
  loose: Piece = match (piece, handle.grip) {
    (:wall(line) | :hedge(line), :start) => piece.along(Line { ..line, from: place })
    (:wall(line) | :hedge(line), :end) => piece.along(Line { ..line, to: place })
    (:curve(curve), :start) => :curve(Curve { ..curve, from: (place - curve.center).bearing() })
    (:curve(curve), :end) => :curve(Curve { ..curve, to: (place - curve.center).bearing() })
    (:curve(curve), :radius) => :curve(Curve { ..curve, radius: place.distance_to(curve.center) })
    (:stairway(stairs), :top) => {
      uphill = heading_toward(place - stairs.foot).uphill
      steps = (uphill.dot(place - stairs.foot) / stairs.tread).round().to_int_clamped()
      :stairway(Stairway { ..stairs, uphill, steps })
    }
    (:stairway(stairs), :side) =>
      :stairway(Stairway { ..stairs, width: 2.0 * stairs.uphill.cross(place - stairs.foot).abs() })
    else => piece.moved(on_grid(offset))
  }

  loose.snapped()
}
