// Says which routes are one path, though they name other walls, or the same ones in another order.
//
// A seam or a corner can part the rays of a path. Those on either side still come from the same
// mirror image of the clap, so a route is known by its images, and not by its walls.
import ./path { Route }
import ./plaza { Plaza, height, width }
import ./shape { Line, Shape }
import ./vector { Vector }

// The map, as it's seen in a row of mirrors.
data Image { origin: Vector, east: Vector, south: Vector }

// The origin is off the player's grid, so that no step's line runs through it.
const unmirrored = Image {
  origin: Vector(0.12345, 0.67891),
  east: Vector(1.0, 0.0),
  south: Vector(0.0, 1.0),
}

fn Image.mirrored(self, mirror: Line) -> Image {
  normal = (mirror.to - mirror.from).turned_right().unit()
  Image {
    origin: mirror.from + flipped(@origin - mirror.from, normal),
    east: flipped(@east, normal),
    south: flipped(@south, normal),
  }
}

fn flipped(vector: Vector, normal: Vector) -> Vector {
  vector - normal * (2.0 * vector.dot(normal))
}

// Two routes of one path work out a place with different rounding errors, so it mustn't be just
// where the rounding down jumps. Places tend to be round numbers, so they're first shifted by this
// much of a tenth of a millimeter. Any fraction that isn't round would do.
const odd_shift = 0.271

// Where a point is in this image, in tenths of a millimeter.
fn Image.locate(self, point: Vector) -> List<Int> {
  [@east, @south].map(
    axis => (axis.dot(point - @origin) * 1e4 + odd_shift).floor().to_int_clamped()
  )
}

// All the routes of one path give the same numbers. They say where its round walls, its step and
// the map itself lie, once the path has been laid out straight through its flat reflectors.
pub fn way_of(plaza: Plaza, route: Route) -> List<Int> {
  var image = unmirrored, centers = List<Int>(), step = List<Int>()
  for reflector in route.reflectors {
    shape: Shape = match reflector {
      :wall(index, _) => plaza.walls[index].shape
      :step(number) => :line((plaza.stairway else panic("a step has its stairway")).edge(number))
    }

    match shape {
      :arc(arc) => centers.append(image.locate(arc.center))
      :line(line) => {
        next = image.mirrored(line)
        if reflector is :step(_) { step = image.locate(next.origin) }
        image = next
      }
    }
  }

  centers + step + image.locate(Vector(0.0, 0.0)) + image.locate(Vector(width, height))
}
