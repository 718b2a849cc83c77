// The things that a player can build with, and what each has to keep to by itself.
import json { Json }
import ../acoustics/plaza { Wall, column, column_radius, curved_wall, height, width }
import ../acoustics/shape { Arc, Line }
import ../acoustics/stairway { Stairway }
import ../acoustics/vector { Vector }

// Rounding mustn't refuse a piece that just touches a limit. This is in meters.
pub const leeway = 1e-9

// It runs clockwise between the bearings `from` and `to`.
pub data Curve { center: Vector, radius: F64, from: F64, to: F64 }
pub Curve is Json

pub type Piece = wall(Line) | hedge(Line) | column(Vector) | curve(Curve) | stairway(Stairway)
pub Piece is Json

pub table Sort | label: Str    | noun: Str {
  wall         | "Wall"        | "wall"
  hedge        | "Hedge"       | "hedge"
  column       | "Column"      | "column"
  curve        | "Curved wall" | "curved wall"
  stairway     | "Stairway"    | "stairway"
}

pub table Heading | uphill: Vector {
  north           | Vector(0.0, -1.0)
  east            | Vector(1.0, 0.0)
  south           | Vector(0.0, 1.0)
  west            | Vector(-1.0, 0.0)
}

pub fn heading_toward(direction: Vector) -> Heading {
  Heading.all.max_by(heading => heading.uphill.dot(direction)) else panic("there are four")
}

pub fn Curve.sweep(self) -> F64 { (@to - @from).floor_mod(360.0) }
pub fn Curve.arc(self) -> Arc { Arc(@center, @radius, start: @from, sweep: @sweep()) }

pub fn Piece.sort(self) -> Sort {
  match self {
    :wall(_) => :wall
    :hedge(_) => :hedge
    :column(_) => :column
    :curve(_) => :curve
    :stairway(_) => :stairway
  }
}

// Every piece but the stairway is one of its plaza's walls.
pub fn Piece.as_wall(self) -> Wall? {
  match self {
    :wall(line) => Wall { kind: :flat, shape: :line(line) }
    :hedge(line) => Wall { kind: :hedge, shape: :line(line) }
    :column(center) => column(center)
    :curve(curve) => curved_wall(curve.arc())
    :stairway(_) => none
  }
}

// The same wall or hedge, with other ends.
pub fn Piece.along(self, line: Line) -> Piece {
  require self is :wall(_) | :hedge(_)

  if self is :wall(_) { :wall(line) } else { :hedge(line) }
}

pub fn Piece.moved(self, offset: Vector) -> Piece {
  match self {
    :wall(line) | :hedge(line) => @along(Line { from: line.from + offset, to: line.to + offset })
    :column(center) => :column(center + offset)
    :curve(curve) => :curve(Curve { ..curve, center: curve.center + offset })
    :stairway(stairs) => :stairway(Stairway { ..stairs, foot: stairs.foot + offset })
  }
}

// The nearest piece whose numbers are all on the grid.
pub fn Piece.snapped(self) -> Piece {
  match self {
    :wall(line) | :hedge(line) => @along(Line { from: on_grid(line.from), to: on_grid(line.to) })
    :column(center) => :column(on_grid(center))
    :curve(curve) => :curve(Curve {
      center: on_grid(curve.center),
      radius: to_half_meter(curve.radius),
      from: to_degree(curve.from),
      to: to_degree(curve.to),
    })
    :stairway(stairs) => :stairway(Stairway {
      foot: on_grid(stairs.foot),
      uphill: heading_toward(stairs.uphill).uphill,
      width: to_half_meter(stairs.width),
      steps: stairs.steps,
      tread: to_centimeter(stairs.tread),
      rise: to_centimeter(stairs.rise),
    })
  }
}

pub fn on_grid(place: Vector) -> Vector { Vector(to_half_meter(place.x), to_half_meter(place.y)) }
pub fn to_degree(bearing: F64) -> F64 { bearing.round().floor_mod(360.0) }

// Adding zero turns -0 into 0.
fn to_half_meter(meters: F64) -> F64 { (meters * 2.0).round() / 2.0 + 0.0 }
fn to_centimeter(meters: F64) -> F64 { (meters * 100.0).round() / 100.0 }

// Why this piece couldn't be built, even in an empty plaza.
pub fn Piece.flaw(self) -> Text? {
  claim if result is none and self is :wall(line) | :hedge(line) {
    line.from.distance_to(line.to) >= 1.0
  }

  claim if result is none and self is :curve(curve) {
    3.0 <= curve.radius <= 30.0 and 10.0 <= curve.sweep() <= 270.0
  }

  claim if result is none and self is :stairway(stairs) {
    4.0 <= stairs.width <= 20.0
      and 8 <= stairs.steps <= 72
      and 0.2 <= stairs.tread <= 0.6
      and 0.1 <= stairs.rise <= 0.4
  }

  noun = @sort().noun
  match self {
    :wall(line) | :hedge(line) if not (line.from.distance_to(line.to) >= 1.0) =>
      "A {noun} has to be at least a meter long."
    :curve(curve) if not (3.0 <= curve.radius <= 30.0) => "The radius has to be from 3 to 30 m."
    :curve(curve) if not (10.0 <= curve.sweep() <= 270.0) =>
      "The curved wall has to run clockwise for 10° to 270°."
    :stairway(stairs) if not (4.0 <= stairs.width <= 20.0) =>
      "The stairway has to be from 4 to 20 m wide."
    :stairway(stairs) if not (8 <= stairs.steps <= 72) =>
      "The stairway has to have from 8 to 72 steps."
    :stairway(stairs) if not (0.2 <= stairs.tread <= 0.6) =>
      "A step has to be from 0.2 to 0.6 m deep."
    :stairway(stairs) if not (0.1 <= stairs.rise <= 0.4) =>
      "A step has to be from 0.1 to 0.4 m high."
    _ if not @extremes().all(is_on_map) => "The {noun} would leave the map."
    _ if self != @snapped() => "The {noun} is off the grid."
    else => none
  }
}

// Points of the piece, among which are its farthest to the north, east, south and west.
fn Piece.extremes(self) -> List<Vector> {
  match self {
    :wall(line) | :hedge(line) => [line.from, line.to]
    :column(center) => Heading.all.map(heading => center + heading.uphill * column_radius)
    :curve(curve) => [curve.from, curve.to, 0.0, 90.0, 180.0, 270.0]
      .filter(bearing => (bearing - curve.from).floor_mod(360.0) <= curve.sweep())
      .map(bearing => curve.arc().at(bearing))
    :stairway(stairs) => stairs.corners()
  }
}

fn is_on_map(point: Vector) -> Bool {
  -leeway <= point.x <= width + leeway and -leeway <= point.y <= height + leeway
}
