// Short ways to write pieces and plans in a test, and to listen to them.
import ../acoustics/beam { Clap }
import ../acoustics/listen { listen }
import ../acoustics/path { Path }
import ../acoustics/shape { Line }
import ../acoustics/vector { Vector }
import ./layout { Layout, Plan, starting_plan }
import ./piece { Curve, Piece }

pub fn wall(x1: F64, y1: F64, x2: F64, y2: F64) -> Piece {
  :wall(Line { from: Vector(x1, y1), to: Vector(x2, y2) })
}

pub fn hedge(x1: F64, y1: F64, x2: F64, y2: F64) -> Piece {
  :hedge(Line { from: Vector(x1, y1), to: Vector(x2, y2) })
}

pub fn post(x: F64, y: F64) -> Piece { :column(Vector(x, y)) }

pub fn curve(x: F64, y: F64, radius: F64, from: F64, to: F64) -> Piece {
  :curve(Curve { center: Vector(x, y), radius, from, to })
}

// Four walls round a square, with the player, a friend and the first few of sixteen columns inside.
pub fn crowded_room(columns: Int) -> Plan {
  var pieces: List<Piece> = [
    wall(30.0, 16.0, 38.0, 16.0),
    wall(38.0, 16.0, 38.0, 24.0),
    wall(38.0, 24.0, 30.0, 24.0),
    wall(30.0, 24.0, 30.0, 16.0),
  ]
  for i in 0..columns {
    pieces.push(post(31.0 + 2.0 * F64(i % 4), [17.0, 18.5, 22.0, 23.0][i / 4]))
  }

  stance = Clap { from: Vector(32.0, 20.0), bearing: 70.0 }
  Plan { pieces, stance, friend: Vector(36.0, 20.5) }
}

// What the friend hears, or else the player. The plan has to be valid.
pub fn paths_in(plan: Plan) -> List<Path> {
  listen(Layout(plan).plaza(), plan.stance, plan.friend else plan.stance.from).paths
}

// What the player hears among these pieces.
pub fn paths_among(
  pieces: [Piece],
  stance: Clap = starting_plan.stance,
  off: [Int] = [],
) -> List<Path> {
  paths_in(Plan { pieces, stance, off: Set.of(off) })
}

// Each path's milliseconds and decibels, to a tenth.
pub fn figures(found: [Path]) -> List<(F64, F64)> {
  found.map(it => ((F64(it.arrival.micros) / 1000.0).round_to(1), it.arrival.decibels.round_to(1)))
}
