// Paints the wavefront. It can have thousands of segments, which is too many for SVG.
import browser
import ../acoustics/hearing { faintest_decibels }
import ../acoustics/path { meters_per_millisecond }
import ../acoustics/plaza { height, width }
import ../acoustics/wavefront { Segment, wavefront }
import ../game

const pixels_per_meter = 25.0

// Segments are sorted into this many shades by their loudness, and each shade is one stroke.
const shades = 16
const decibels_per_shade = 3.5

// The front leaves a faint print of itself each time that it has gone this many meters.
const print_spacing = 1.0

pub view Wave() {
  <canvas
    id="wake"
    width="1600"
    height="1000"
    aria-hidden="true"
    on.mount={await paint_wake(element)}
  ></canvas>
  if game.phase == :spreading {
    <canvas
      id="front"
      width="1600"
      height="1000"
      aria-hidden="true"
      on.mount={await paint_front(element)}
    ></canvas>
  }
}

fn paint_front(canvas: HTMLCanvasElement) {
  pen = pen_for(canvas) else return
  loop {
    _ = await Window.next_frame()
    attempt = game.attempt else return
    segments = wavefront(game.level.plaza, attempt.beams, game.elapsed * meters_per_millisecond)
    pen.clear_rect(0, 0, width, height)
    off_walls = segments.filter(segment => not segment.is_from_step)
    stroke(pen, segments.filter(segment => segment.is_from_step), "#5fe0c4", 0.17)
    stroke(pen, off_walls, "#ff8a2a30", 1.3)
    stroke(pen, off_walls, "#ffa03c70", 0.6)
    stroke(pen, off_walls, "#ffe6bd", 0.22)
  }
}

// The steps' many fronts would cover the map, so they leave no prints.
fn paint_wake(canvas: HTMLCanvasElement) {
  pen = pen_for(canvas) else return
  attempt = game.attempt else return
  beams = attempt.beams.filter(beam => not beam.route.has_step())
  var meters = print_spacing
  while meters < attempt.last_shown * meters_per_millisecond {
    while meters > game.revealed * meters_per_millisecond { _ = await Window.next_frame() }
    stroke(pen, wavefront(game.level.plaza, beams, meters), "#ffa03c58", 0.1)
    meters += print_spacing
  }
}

fn pen_for(canvas: HTMLCanvasElement) -> CanvasRenderingContext2D? {
  pen = try canvas.get_context("2d")
  pen.scale(pixels_per_meter, pixels_per_meter)
  pen.global_composite_operation = :lighter
  pen
}

fn stroke(pen: CanvasRenderingContext2D, segments: [Segment], color: Str, thickness: F64) {
  outlines = List.filled_by(shades, _ => Path2D())
  for segment in segments {
    shade =
      ((segment.decibels - faintest_decibels) / decibels_per_shade).to_int_clamped(0, shades - 1)
    outlines[shade].move_to(segment.from.x, segment.from.y)
    outlines[shade].line_to(segment.to.x, segment.to.y)
  }

  pen.stroke_style = color
  pen.line_width = thickness
  for shade, outline in outlines {
    pen.global_alpha = (F64(shade + 1) / F64(shades)).pow(1.2)
    pen.stroke(outline)
  }
}
