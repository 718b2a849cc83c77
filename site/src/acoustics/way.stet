// Says which routes are one path, though they name other walls, or the same ones in another order.
//
// A seam or a corner can part the rays of a path. Those on either side come from the same mirror
// image of the clap, so they have to be counted together.
import ./path { Reflector, Route }
import ./plaza { Plaza }
import ./shape { Line, Shape }
import ./vector { Vector }

// The walls that a player can draw are either truly in line or square, or off by far more.
const rounding = 1e-9

// All the routes of one path give the same answer. It's the least of them, once each flat wall has
// been replaced by the first that's in line with it.
pub fn way_of(plaza: Plaza, route: Route) -> List<Reflector> {
  var ways: List<List<Reflector>> = [route.reflectors.map(it => first_in_line(plaza, it))]
  var next = 0
  while next < ways.size {
    for start in 0..ways[next].size {
      if turned_round(plaza, ways[next], start) is some(way) and not ways.has(way) {
        ways.push(way)
      }
    }

    next += 1
  }

  ways.min_by(way => way.map(rank)) else panic("the route itself is one of them")
}

fn rank(reflector: Reflector) -> Int {
  match reflector {
    :wall(index, _) => index
    :step(number) => -number
  }
}

fn first_in_line(plaza: Plaza, reflector: Reflector) -> Reflector {
  (:wall(_, :flat), :line(line)) = (reflector, shape_of(plaza, reflector)) else return reflector
  first = plaza.walls.find_where(wall => {
    wall.kind == :flat
      and wall.shape is :line(other)
      and is_on(line, other.from)
      and is_on(line, other.to)
  })

  :wall(first else panic("a wall is in line with itself"), :flat)
}

// The other way through a corner that this one enters at `start`. A square corner sends sound back
// in two bounces, and one of 45° in four. No other corner on the player's grid does so in six.
fn turned_round(plaza: Plaza, way: [Reflector], start: Int) -> List<Reflector>? {
  (first, second) = (way[start], try way.get(start + 1))
  (one, other) = (shape_of(plaza, first), shape_of(plaza, second))
  bounces = if are_square(one, other) {
    2
  } else if way.get(start + 2) == first
      and way.get(start + 3) == second
      and are_half_square(one, other) {
    4
  } else {
    return none
  }

  way[..start] + way[start..start + bounces].reversed() + way[start + bounces..]
}

// A line is square to a round wall if it points at the center.
fn are_square(one: Shape, other: Shape) -> Bool {
  match (one, other) {
    (:line(a), :line(b)) => heading(a).dot(heading(b)).abs() < rounding
    (:line(line), :arc(arc)) | (:arc(arc), :line(line)) => is_on(line, arc.center)
    else => false
  }
}

fn are_half_square(one: Shape, other: Shape) -> Bool {
  (one, other) is (:line(a), :line(b)) and heading(a).dot(heading(b)).powi(2).is_near(0.5, rounding)
}

fn heading(line: Line) -> Vector { (line.to - line.from).unit() }

// The line is taken to go on past its ends.
fn is_on(line: Line, point: Vector) -> Bool {
  heading(line).cross(point - line.from).abs() < rounding
}

fn shape_of(plaza: Plaza, reflector: Reflector) -> Shape {
  match reflector {
    :wall(index, _) => plaza.walls[index].shape
    :step(number) => :line((plaza.stairway else panic("a step has its stairway")).edge(number))
  }
}
