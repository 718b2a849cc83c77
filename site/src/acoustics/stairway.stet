// A flight of even steps between two planted banks. It's the only thing here that has a height.
import json { Json }
import ./shape { Line, hairline }
import ./vector { Vector }

pub const bank_width = 4.0

// `foot` is the middle of the lowest step's edge, and `uphill` is one meter long. Each step is
// `tread` meters deep and `rise` meters high.
pub data Stairway {
  foot: Vector,
  uphill: Vector,
  width: F64,
  steps: Int,
  tread: F64 = 0.3,
  rise: F64 = 0.3,
}

pub Stairway is Json

// Steps are numbered from 1, at the bottom.
pub fn Stairway.step_height(self, number: Int) -> F64 { F64(number) * @rise }

pub fn Stairway.depth(self) -> F64 { F64(@steps) * @tread }

pub fn Stairway.edge(self, number: Int) -> Line {
  inward = F64(number - 1) * @tread
  Line { from: @place(inward, -@width / 2.0), to: @place(inward, @width / 2.0) }
}

// The outline of the banks and the top, which leaves the foot as the only way in. It runs just
// inside them, so a wall that runs along it is met from the plaza, and never from the steps.
pub fn Stairway.border(self) -> List<Line> {
  (inner, outer) = (@width / 2.0, @width / 2.0 + bank_width - hairline)
  (front, back) = (hairline, @depth() - hairline)
  var lines: List<Line> = [Line { from: @place(back, -outer), to: @place(back, outer) }]
  for side in [-1.0, 1.0] {
    lines.push(Line { from: @place(front, side * inner), to: @place(front, side * outer) })
    for across in [side * inner, side * outer] {
      lines.push(Line { from: @place(front, across), to: @place(back, across) })
    }
  }

  lines
}

// Whether a point is on the steps or their banks, or within `margin` of them.
pub fn Stairway.covers(self, point: Vector, margin: F64) -> Bool {
  offset = point - @foot
  -margin <= @uphill.dot(offset) <= @depth() + margin
    and @uphill.cross(offset).abs() <= @width / 2.0 + bank_width + margin
}

// The corners of the steps and their banks together, in order, each moved in by `inset`.
pub fn Stairway.corners(self, inset: F64 = 0.0) -> List<Vector> {
  (side, back) = (@width / 2.0 + bank_width - inset, @depth() - inset)
  [@place(inset, -side), @place(inset, side), @place(back, side), @place(back, -side)]
}

// The height of a smooth ramp that touches every step's edge.
pub fn Stairway.height_at(self, point: Vector) -> F64 {
  offset = point - @foot
  inward = @uphill.dot(offset)
  is_on_steps = 0.0 <= inward <= @depth() and @uphill.cross(offset).abs() <= @width / 2.0
  if is_on_steps { @rise + inward * @rise / @tread } else { 0.0 }
}

pub fn Stairway.place(self, inward: F64, across: F64) -> Vector {
  @foot + @uphill * inward + @uphill.turned_right() * across
}
