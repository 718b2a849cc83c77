// Everything that comes of one clap. It's worked out once, so what's seen and heard can't disagree.
import ../acoustics/beam { Beam, Clap, spread }
import ../acoustics/echo { Echo }
import ../acoustics/listen { listen }
import ../acoustics/path { meters_per_millisecond }
import ../acoustics/sound { Sound, render }
import ../acoustics/vector { Vector }
import ../acoustics/wavefront { last_painted, lifetime }
import ./level { Level }

// A clap's chart goes on for this many milliseconds after its last echo.
const afterglow = 15.0

// With no more echoes to come, it still follows the front until this many after the clap.
const patience = 220.0

// The wavefront is shown this many times slower than life, for as long as the chart goes on.
const slowdown = 15.0

// The rest is shown in at most this many milliseconds, which with a late frame is under two
// seconds.
const longest_rest = 1800.0

// `milliseconds` is how long it lasts at full speed, and on the chart. Its front may go on after
// that, and is shown until `last_shown` milliseconds after the clap.
pub type Attempt {
  pub readonly clap: Clap,
  pub readonly friend: Vector?,
  pub readonly beams: List<Beam>,
  pub readonly echo: Echo,
  pub readonly sound: Sound,
  pub readonly milliseconds: F64,
  pub readonly last_shown: F64,
}
  // The sound is that of the echo which is shown and judged.
  claim identical(@sound, render(@echo.arrivals(), @friend is none))

// The friend listens if there is one, and otherwise the player does. It fails if the plaza is too
// intricate to listen to.
pub fn Attempt.new(level: Level, clap: Clap, friend: Vector?) -> Attempt {
  echo = listen(level.plaza, clap, friend else clap.from)
  beams = spread(level.plaza, clap)
  arrivals = echo.arrivals()
  last_echo = F64(arrivals.last()?.micros else 0) / 1000.0
  last_front = lifetime(level.plaza, beams) / meters_per_millisecond
  milliseconds = max(last_echo, min(last_front, patience)) + afterglow
  last_meters = last_painted(level.plaza, beams, milliseconds * meters_per_millisecond)
  Attempt {
    clap,
    friend,
    beams,
    echo,
    sound: render(arrivals, friend is none),
    milliseconds,
    last_shown: max(last_meters / meters_per_millisecond, milliseconds),
  }
}

// How many times slower than life the slow motion is, this many milliseconds after the clap.
pub fn Attempt.slowdown_at(self, elapsed: F64) -> F64 {
  if elapsed < @milliseconds { return slowdown }
  min(longest_rest / (@last_shown - @milliseconds), slowdown)
}
