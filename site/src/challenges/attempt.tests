import ../acoustics/wavefront { wavefront }
import ./stage { Stage }

type Across = Int where 0 <= it <= 640
type Down = Int where 0 <= it <= 400
type Degrees = Int where 0 <= it < 360

test "every clap is shown for as long as it has a front to draw" (
  stage: Stage,
  x: Across,
  y: Down,
  degrees: Degrees,
) {
  set_time_limit(180s)
  level = stage.level()
  from = level.footing(Vector(F64(x), F64(y)) / 10.0, level.friend) else level.start.from
  attempt = Attempt(level, Clap { from, bearing: F64(degrees) }, level.friend)
  end = attempt.milliseconds * 0.343

  // This looks every 1.3 m, until even the rays that aren't drawn are gone.
  var meters = end + 0.05
  while meters < lifetime(level.plaza, attempt.beams) {
    expect wavefront(level.plaza, attempt.beams, meters).is_empty()
    meters += 1.3
  }
}
