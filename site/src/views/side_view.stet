// The stairway from the side, which shows what the map can't: why its chirp falls.
import ../acoustics/flight { ear_height }
import ../acoustics/path { Corner, Path }
import ../acoustics/stairway { Stairway }
import ../acoustics/vector { Vector }
import ../game
import ./scenery { spot }

// The lines to every step would run together.
const steps_per_line = 5

// Beside a low stairway, this many meters leave room for the people and the caption.
const least_height = 10.0

// The drawing's origin is the foot of the stairs, and one unit is one meter.
fn project(stairs: Stairway, place: Vector, height: F64) -> Vector {
  Vector(stairs.uphill.dot(place - stairs.foot), -height)
}

fn course(stairs: Stairway, path: Path) -> Text {
  "M " + path.corners.map(corner => spot(project(stairs, corner.place, corner.height))).join(" L ")
}

fn has_own_line(path: Path) -> Bool {
  path.route.reflectors.last() is some(:step(number)) and number % steps_per_line == 0
}

// The corners of every path that can be drawn, so that picking another doesn't move the drawing.
fn climbing_corners() -> List<Corner> {
  attempt = game.attempt else return []
  attempt.echo.paths.filter(path => path.route.has_step()).flat_map(path => path.corners)
}

pub view SideView(stairs: Stairway, ...figure) {
  live player = project(stairs, game.stance.from, ear_height)
  live listener = project(stairs, game.friend else game.stance.from, ear_height)
  live corners = climbing_corners().map(corner => project(stairs, corner.place, corner.height))
  live across = (@corners + [@player, @listener]).map(point => point.x)
  live left = min((@across.min() else 0.0) - 2.0, -34.0)
  live right = max((@across.max() else 0.0) + stairs.tread, stairs.depth())
  live height = stairs.step_height(stairs.steps)
  live top = max(@height, least_height) + 0.5
  live steps = "v -{stairs.rise} h {stairs.tread} ".repeat(stairs.steps)

  <figure class="panel" ...>
    <figcaption>
      "From the side"
      if game.is_workshop { ", {@height.round_to(2)} m high" }
    </figcaption>
    <svg
      viewBox="{@left} {-@top} {@right - @left} {@top + 0.3}"
      role="img"
      aria-label="The paths to the steps"
    >
      <path class="stairs" d="M {@left} 0 H 0 {@steps} V 0.3 H {@left} Z"/>
      if game.attempt is some(attempt) {
        for i, path in attempt.echo.paths key i {
          if i < game.arrived and has_own_line(path) {
            <path class="climb" d={course(stairs, path)}/>
          }
        }
      }
      if game.shown_path is some(path) and path.route.has_step() {
        <path class="shown-climb" d={course(stairs, path)}/>
      }
      if game.friend is not none { <Figure class="friend" head={@listener}/> }
      <Figure class="player" head={@player}/>
    </svg>
  </figure>
}

view Figure(head: Vector, ...g) {
  <g ...>
    <circle cx={head.x} cy={head.y} r="0.45"/>
    <path d="M {spot(head)} L {head.x + 0.5} 0 h -1 Z"/>
  </g>
}
