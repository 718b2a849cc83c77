// A piece as a form to fill in.
import ../acoustics/shape { Line }
import ../acoustics/stairway { Stairway }
import ../acoustics/vector { Vector }
import ./piece { Curve, Heading, Piece, heading_toward }

// `value` is none while its field is blank, and `step` is the grid that it snaps to.
pub data Number { label: Text, value: F64?, step: F64 = 0.5 }

// Only the stairway's has a heading.
pub data Form { numbers: List<Number>, heading: Heading? = none }

pub fn form_of(piece: Piece) -> Form {
  match piece {
    :wall(line) | :hedge(line) => Form { numbers: place("From", line.from) + place("To", line.to) }
    :column(center) => Form { numbers: place("Center", center) }
    :curve(curve) => Form {
      numbers: place("Center", curve.center) + [
        Number { label: "Radius", value: curve.radius },
        Number { label: "From bearing", value: curve.from, step: 1.0 },
        Number { label: "To bearing", value: curve.to, step: 1.0 },
      ],
    }
    :stairway(stairs) => Form {
      numbers: place("Foot", stairs.foot) + [
        Number { label: "Width", value: stairs.width },
        Number { label: "Steps", value: F64(stairs.steps), step: 1.0 },
        Number { label: "Step depth", value: stairs.tread, step: 0.01 },
        Number { label: "Step height", value: stairs.rise, step: 0.01 },
      ],
      heading: heading_toward(stairs.uphill),
    }
  }
}

fn place(name: Str, point: Vector) -> List<Number> {
  [
    Number { label: "{name} east", value: point.x },
    Number { label: "{name} south", value: point.y },
  ]
}

// What a piece's own form makes of it, or none if a field is blank. It isn't snapped or checked
// here.
pub fn Form.applied_to(self, piece: Piece) -> Piece? {
  var values = List<F64>()
  for number in @numbers { values.push(try number.value) }

  first = Vector(values[0], values[1])
  match piece {
    :wall(_) | :hedge(_) => piece.along(Line { from: first, to: Vector(values[2], values[3]) })
    :column(_) => :column(first)
    :curve(_) => :curve(Curve { center: first, radius: values[2], from: values[3], to: values[4] })
    :stairway(_) => :stairway(Stairway {
      foot: first,
      uphill: (try @heading).uphill,
      width: values[2],
      steps: values[3].round().to_int_clamped(),
      tread: values[4],
      rise: values[5],
    })
  }
}
