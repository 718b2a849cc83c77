// The paths that have reached the listener, on the map and in words.
import ../acoustics/path { Path, Reflector }
import ../game
import ./scenery { spot }

fn course(path: Path) -> Text {
  "M " + path.corners.map(corner => spot(corner.place)).join(" L ")
}

// Hundreds of faint paths would bury the few that matter, so those are drawn only when picked.
fn main_courses(paths: [Path]) -> Text {
  loudest = paths.map(path => path.arrival.decibels).max() else 0.0
  paths.filter(path => path.arrival.decibels > loudest - 20.0).map(course).join(" ")
}

pub view Routes() {
  if game.phase != :spreading and game.attempt is some(attempt) {
    <path class="routes" d={main_courses(attempt.echo.paths)}/>
  }
  if game.shown_path is some(path) {
    ear = path.corners[path.corners.size - 1].place
    <path class="route" d={course(path)}/>
    for i in 1..path.corners.size - 1 {
      <circle class="bounce" cx={path.corners[i].place.x} cy={path.corners[i].place.y} r="0.35"/>
    }
    // The key starts the ripple again for each arrival.
    <circle class="ripple" key={game.arrived} cx={ear.x} cy={ear.y} r="1.5"/>
  }
}

pub fn describe(path: Path) -> Text {
  names = path.route.reflectors.map(name)
  route = if names.is_empty() { "direct" } else { names.join(" → ") }
  meters = (F64(path.millimeters) / 1000.0).to_fixed(1)
  milliseconds = (F64(path.arrival.micros) / 1000.0).to_fixed(1)
  "{meters} m · {milliseconds} ms · {path.arrival.decibels.floor().to_fixed(0)} dB · {route}"
}

fn name(reflector: Reflector) -> Text {
  match reflector {
    :wall(_, kind) => kind.label
    :step(number) => "step {number}"
  }
}
