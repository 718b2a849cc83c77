// Everything that comes of one clap. It's worked out once, so what's seen and heard can't disagree.
import ../acoustics/beam { Beam, Clap, spread }
import ../acoustics/echo { Echo }
import ../acoustics/listen { listen }
import ../acoustics/path { meters_per_millisecond }
import ../acoustics/sound { Sound, render }
import ../acoustics/vector { Vector }
import ../acoustics/wavefront { lifetime }
import ./level { Level }

// A clap is shown for this many milliseconds after its last echo.
const afterglow = 15.0

// A front that brings no more echoes is still shown until this many milliseconds after the clap.
const patience = 220.0

// `milliseconds` is how long it lasts at full speed.
pub type Attempt {
  pub readonly clap: Clap,
  pub readonly friend: Vector?,
  pub readonly beams: List<Beam>,
  pub readonly echo: Echo,
  pub readonly sound: Sound,
  pub readonly milliseconds: F64,
}
  // The sound is that of the echo which is shown and judged.
  claim identical(@sound, render(@echo.arrivals(), @friend is none))

// The friend listens if there is one, and otherwise the player does.
pub fn Attempt.new(level: Level, clap: Clap, friend: Vector?) -> Attempt {
  beams = spread(level.plaza, clap)
  echo = listen(level.plaza, clap, friend else clap.from)
  arrivals = echo.arrivals()
  last_echo = F64(arrivals.last()?.micros else 0) / 1000.0
  last_front = lifetime(level.plaza, beams) / meters_per_millisecond
  Attempt {
    clap,
    friend,
    beams,
    echo,
    sound: render(arrivals, friend is none),
    milliseconds: max(last_echo, min(last_front, patience)) + afterglow,
  }
}
