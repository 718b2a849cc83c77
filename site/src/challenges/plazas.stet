// The map of each level.
import ../acoustics/plaza { Plaza, Wall, column, curved_wall, flat_wall, hedge, tree }
import ../acoustics/shape { Arc }
import ../acoustics/stairway { Stairway }
import ../acoustics/vector { Vector }

const middle = Vector(32.0, 20.0)
const east = Vector(1.0, 0.0)

pub const temple_stairs = Stairway {
  foot: Vector(41.0, 20.0),
  uphill: east,
  width: 13.0,
  steps: 72,
}

pub fn temple() -> Plaza {
  var walls: List<Wall> = [tree(46.0, 4.5, 2.6), tree(53.0, 5.0, 2.0), tree(56.0, 35.5, 2.6)]
  for y in [7.0, 33.0] { walls.append(arcade(Vector(6.0, y), Vector(34.0, y), 15)) }
  Plaza(walls, stairway: temple_stairs)
}

pub fn ruined_court() -> Plaza {
  (left, right) = (Vector(16.0, 20.0), Vector(44.0, 21.0))
  Plaza([
    facing(left, 258.0, 8.0, 15.0),
    facing(left, 98.0, 8.0, 15.0),
    facing(right, 120.0, 9.0, 14.0),
    facing(right, 300.0, 9.0, 14.0),
    facing(right, 35.0, 15.0, 10.0),
    facing(right, 232.0, 16.0, 9.0),
    tree(5.0, 5.0, 2.6),
    tree(59.0, 35.0, 2.6),
    tree(15.0, 35.0, 2.0),
  ])
}

pub fn gallery() -> Plaza {
  Plaza([
    curved_wall(Arc(Vector(32.0, 30.0), 27.0, start: 258.0, sweep: 204.0)),
    hedge(32.0, 6.5, 32.0, 40.0),
    tree(37.0, 17.0, 3.0),
    tree(40.0, 25.0, 3.6),
    tree(37.0, 34.0, 2.6),
  ])
}

pub fn cloister() -> Plaza {
  var walls = List.filled_by(72, i => column(middle + Vector.toward(5.0 * F64(i)) * 18.0))
  for x in [7.0, 57.0] { walls.append([tree(x, 9.0, 3.0), tree(x, 31.0, 3.0)]) }
  Plaza(walls)
}

pub fn garden() -> Plaza {
  Plaza(
    [
      hedge(31.0, 13.0, 64.0, 13.0),
      // It's just so long that the friend hears no step, unless a wall has turned the clap.
      hedge(31.0, 0.0, 31.0, 22.5),
      flat_wall(19.0, 21.0, 28.0, 33.0),
      flat_wall(4.0, 31.0, 13.0, 34.0),
      tree(40.0, 6.0, 3.0),
      tree(55.0, 6.5, 3.6),
    ],
    stairway: Stairway { foot: Vector(45.0, 27.0), uphill: east, width: 13.0, steps: 60 },
  )
}

pub fn mirrors() -> Plaza {
  Plaza([
    curved_wall(Arc(Vector(19.0, 20.0), 16.0, start: 235.0, sweep: 70.0)),
    curved_wall(Arc(Vector(45.0, 20.0), 16.0, start: 55.0, sweep: 70.0)),
    tree(32.0, 20.0, 1.7),
    tree(30.0, 4.5, 2.8),
    tree(35.0, 35.5, 2.8),
  ])
}

pub fn five_stones() -> Plaza {
  var walls = List.filled_by(5, i => facing(Vector(32.0, 21.0), 72.0 * F64(i), 18.0, 9.0))
  walls.append([tree(6.0, 31.0, 3.4), tree(58.0, 31.0, 3.0), tree(57.0, 6.0, 2.4)])
  Plaza(walls)
}

pub fn grand_plaza() -> Plaza {
  var walls: List<Wall> = [
    curved_wall(Arc(Vector(17.0, 18.0), 15.0, start: 195.0, sweep: 160.0)),
    flat_wall(46.0, 27.0, 46.0, 37.0),
    flat_wall(60.0, 27.0, 60.0, 37.0),
  ]
  walls.append(arcade(Vector(20.0, 3.0), Vector(42.0, 3.0), 14))
  for i in 0..15 {
    walls.push(column(Vector(30.0, 24.0) + Vector.toward(131.0 + 7.0 * F64(i)) * 13.0))
  }

  Plaza(walls, stairway: Stairway {
    foot: Vector(46.0, 13.0),
    uphill: east,
    width: 11.0,
    steps: 55,
  })
}

fn arcade(from: Vector, to: Vector, columns: Int) -> List<Wall> {
  List.filled_by(columns, i => column(from + (to - from) * (F64(i) / F64(columns - 1))))
}

// A wall that squarely faces a spot, from this bearing and distance.
fn facing(spot: Vector, bearing: F64, distance: F64, length: F64) -> Wall {
  center = spot + Vector.toward(bearing) * distance
  half = Vector.toward(bearing).turned_right() * (length / 2.0)
  flat_wall(center.x - half.x, center.y - half.y, center.x + half.x, center.y + half.y)
}
