// A chart of the echo. Each arrival is a stem, at its time and as tall as it's loud.
import ../acoustics/hearing { faintest_decibels }
import ../acoustics/path { Arrival, Path }
import ../challenges/rhythm { gap_before }
import ../game
import ./routes { describe }

// Heights are in pixels from the top, and widths are percentages, so that text is never stretched.
const baseline = 108.0
const pixels_per_decibel = 1.2
const highest_pitch = 19.0
const lowest_pitch = 39.0

// A label that's within this many percent of the chart's edge would stick out if it were centered.
const label_margin = 15.0

live span = game.attempt?.milliseconds else 330.0

fn percent_at(micros: Int) -> F64 { (F64(micros) / 10.0 / @span).round_to(2) }

fn top_of(decibels: F64) -> F64 {
  (baseline - (decibels - faintest_decibels) * pixels_per_decibel).round_to(1)
}

fn pick_under(event: PointerEvent) {
  if game.attempt?.echo.nearest(@span * event.x / event.width) is some(index) { game.pick(index) }
}

pub view Timeline(...section) {
  <section class="panel" aria-label="Echoes" ...>
    <header>
      <h3>
        if game.friend is none { "What you hear" } else { "What your friend hears" }
      </h3>
      if game.phase != :aiming {
        <span id="tally">{game.arrived.with_noun("path", "paths")}</span>
      }
    </header>
    <div class="plot">
      <svg
        id="timeline"
        role="img"
        aria-label="Each arrival's loudness, by its time"
        on.pointerdown={pick_under(event)}
        on.pointermove={pick_under(event)}
      >
        <Axes/>
        if game.attempt is some(attempt) {
          for i, path in attempt.echo.paths key i {
            if i < game.arrived { <Stem path={path} is_shown={i == game.shown}/> }
          }
          if game.pitched_echoes.size >= 3 { <Pitch echoes={game.pitched_echoes}/> }
          if game.phase != :heard {
            // It waits at the end of the chart while the rest of the front is shown.
            x = 100.0 * min(game.elapsed / @span, 1.0)
            <line class="playhead" x1="{x}%" x2="{x}%" y1="0" y2={baseline}/>
          }
        } else {
          <text class="prompt" x="50%" y="26">"Turn your sound on, and clap."</text>
        }
      </svg>
    </div>
    <footer><PathPicker/></footer>
  </section>
}

view PathPicker() {
  path = game.shown_path else return

  <span id="path">"Path {game.shown + 1}: {describe(path)}"</span>
  if game.phase != :spreading and game.arrived > 1 {
    <input
      type="range"
      aria-label="Path"
      aria-valuetext={describe(path)}
      min="1"
      max={game.arrived}
      value={game.shown + 1}
      on.input={game.pick(value - 1)}
    />
  }
}

view Axes() {
  live tick = if @span < 250.0 { 50 } else if @span < 600.0 { 100 } else { 200 }

  for decibels in [40, 60, 80] {
    y = top_of(F64(decibels))
    <line class="grid" x1="0" x2="100%" y1={y} y2={y}/>
    <text class="level" x="-6" y={y + 4.0}>"{decibels} dB"</text>
  }
  <line class="axis" x1="0" x2="100%" y1={baseline} y2={baseline}/>
  for milliseconds in 0..=@span.to_int_clamped(0, 5000) by @tick {
    x = percent_at(milliseconds * 1000)
    <line class="axis" x1="{x}%" x2="{x}%" y1={baseline} y2={baseline + 4.0}/>
    <text class="time" x="{x}%" y={baseline + 16.0}>"{milliseconds} ms"</text>
  }
}

view Stem(path: Path, is_shown: Bool) {
  live x = percent_at(path.arrival.micros)

  <line
    class="stem"
    class.shown={is_shown}
    class.from-step={path.route.has_step()}
    x1="{@x}%"
    x2="{@x}%"
    y1={baseline}
    y2={top_of(path.arrival.decibels)}
  />
}

data Dot { x: F64, y: F64, hertz: F64 }

// There's a dot for each gap between two echoes, as high as the pitch that it makes.
view Pitch(echoes: [Arrival]) {
  live pitches = List.filled_by(echoes.size - 1, i => 1e6 / F64(gap_before(echoes, i + 1)))
  live highest = @pitches.max() else 1.0

  // The scale covers half an octave at least, so that a steady beat looks steady.
  live octaves = max((@highest / (@pitches.min() else 1.0)).log2(), 0.5)
  live dots = List.filled_by(@pitches.size, i => Dot {
    x: percent_at((echoes[i].micros + echoes[i + 1].micros) / 2),
    y: highest_pitch + (lowest_pitch - highest_pitch) * (@highest / @pitches[i]).log2() / @octaves,
    hertz: @pitches[i],
  })

  // The higher end's label goes above all the dots, and the other's below them all. So they're
  // clear of the dots and of each other, however narrow the chart is.
  (first, last) = (@dots[0], @dots[@dots.size - 1])
  (above, below) = (highest_pitch - 6.0, (@dots.map(dot => dot.y).max() else lowest_pitch) + 15.0)
  is_rising = first.hertz < last.hertz

  <text class="level" x="-6" y={highest_pitch + 8.0}>"pitch"</text>
  for i, dot in @dots key i {
    <circle class="pitch" cx="{dot.x}%" cy={dot.y.round_to(1)} r="2"/>
  }
  <Hertz dot={first} y={if is_rising { below } else { above }}/>
  <Hertz dot={last} y={if is_rising { above } else { below }}/>
}

view Hertz(dot: Dot, y: F64) {
  <text
    class="hertz"
    class.at-left={dot.x < label_margin}
    class.at-right={dot.x > 100.0 - label_margin}
    x="{dot.x}%"
    y={y.round_to(1)}
  >
    "{dot.hertz.to_fixed(0)} Hz"
  </text>
}
