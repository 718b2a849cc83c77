import ../acoustics/generated { Across, Degrees, Down, place_at }
import ../acoustics/wavefront { wavefront }
import ./stage { Stage }

test "a miss in Long way is drawn for about 735 ms, and charted for 235" {
  level = Stage.long_way.level()
  attempt = Attempt(level, Clap { from: Vector(39.0, 7.0), bearing: 170.0 }, none)
  expect attempt.echo.paths.is_empty()

  // Its last ray leaves at 736 ms, and a segment of front needs the one beside it too.
  expect (lifetime(level.plaza, attempt.beams) / 0.343).is_near(736.0, 0.5)
  expect attempt.milliseconds == 235.0 and attempt.last_shown.is_near(735.0, 1.0)
  segments = wavefront(level.plaza, attempt.beams, 700.0 * 0.343)
  expect (segments.map(segment => segment.decibels).max() else 0.0).is_near(48.0, 0.5)
}

test "every clap is shown for as long as it has a front to draw, and no longer" (
  stage: Stage,
  x: Across,
  y: Down,
  degrees: Degrees,
) {
  set_time_limit(180s)
  level = stage.level()
  from = level.footing(place_at(x, y), level.friend) else level.start.from
  attempt = Attempt(level, Clap { from, bearing: F64(degrees) }, level.friend)
  end = attempt.last_shown * 0.343
  rest = attempt.last_shown - attempt.milliseconds
  expect 0.0 <= rest * attempt.slowdown_at(attempt.last_shown) < 2000.0
  expect rest < 0.001 or not wavefront(level.plaza, attempt.beams, end - 1e-9).is_empty()

  // This looks every 1.3 m, until even the rays that aren't drawn are gone. A segment that has
  // faded can glint just over 25 dB for an instant, where a curved wall brings it to a point.
  var meters = end + 0.05
  while meters < lifetime(level.plaza, attempt.beams) {
    expect wavefront(level.plaza, attempt.beams, meters).all(segment => segment.decibels < 25.5)
    meters += 1.3
  }
}
