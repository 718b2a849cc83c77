// A piece as a row of numbers to type.
import ../acoustics/shape { Line }
import ../acoustics/stairway { Stairway }
import ../acoustics/vector { Vector }
import ./piece { Curve, Piece }

// `step` is the grid that the number snaps to.
pub data Number { label: Text, value: F64, step: F64 = 0.5 }

pub fn numbers_of(piece: Piece) -> List<Number> {
  match piece {
    :wall(line) | :hedge(line) => place("From", line.from) + place("To", line.to)
    :column(center) => place("Center", center)
    :curve(curve) => place("Center", curve.center) + [
      Number { label: "Radius", value: curve.radius },
      Number { label: "From bearing", value: curve.from, step: 1.0 },
      Number { label: "To bearing", value: curve.to, step: 1.0 },
    ]
    :stairway(stairs) => place("Foot", stairs.foot) + [
      Number { label: "Width", value: stairs.width },
      Number { label: "Steps", value: F64(stairs.steps), step: 1.0 },
      Number { label: "Step depth", value: stairs.tread, step: 0.01 },
      Number { label: "Step height", value: stairs.rise, step: 0.01 },
    ]
  }
}

fn place(name: Str, point: Vector) -> List<Number> {
  [
    Number { label: "{name} east", value: point.x },
    Number { label: "{name} south", value: point.y },
  ]
}

// There has to be one value for each of the piece's numbers. They aren't snapped or checked here.
pub fn with_values(piece: Piece, values: [F64]) -> Piece {
  first = Vector(values[0], values[1])
  match piece {
    :wall(_) | :hedge(_) => piece.along(Line { from: first, to: Vector(values[2], values[3]) })
    :column(_) => :column(first)
    :curve(_) => :curve(Curve { center: first, radius: values[2], from: values[3], to: values[4] })
    :stairway(stairs) => :stairway(Stairway {
      ..stairs,
      foot: first,
      width: values[2],
      steps: values[3].round().to_int_clamped(),
      tread: values[4],
      rise: values[5],
    })
  }
}
