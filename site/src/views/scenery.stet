// The parts of the map that never move. One unit of the drawing is one meter.
import ../acoustics/plaza { Plaza, height, width }
import ../acoustics/shape { Arc, Shape }
import ../acoustics/stairway { Stairway, bank_width }
import ../acoustics/vector { Vector }
import ../challenges/level { Level, Zone }

const steps_per_terrace = 12

// A point, as an SVG path writes it.
pub fn spot(point: Vector) -> Text { "{point.x.to_fixed(2)} {point.y.to_fixed(2)}" }

// What sound passes over.
pub view Ground(level: Level) {
  <defs>
    <radialGradient id="moonlight" r="0.75">
      <stop offset="0" stop-color="#252f4b"/>
      <stop offset="1" stop-color="#141a2c"/>
    </radialGradient>
    <pattern id="paving" width="4" height="4" patternUnits="userSpaceOnUse">
      <path class="joints" d="M 0 1 H 4 M 0 3 H 4 M 1 1 V 3 M 3 0 V 1 M 3 3 V 4"/>
    </pattern>
  </defs>
  <rect width={width} height={height} fill="url(#moonlight)"/>
  <rect width={width} height={height} fill="url(#paving)"/>
  if level.zone != (Zone {}) { <StandingRoom zone={level.zone}/> }
  if level.plaza.stairway is some(stairs) { <Stairs stairs={stairs}/> }
  <path class="scale" d="M 2.5 37.2 v 0.5 h 10 v -0.5"/>
  <text x="7.5" y="37.1" text-anchor="middle">"10 m"</text>
}

view StandingRoom(zone: Zone) {
  <rect
    class="zone"
    x={zone.west}
    y={zone.north}
    width={zone.east - zone.west}
    height={zone.south - zone.north}
    rx="0.6"
  />
  <text x={zone.west + 0.8} y={zone.north + 0.5} dy="1em">"Stay in here"</text>
}

// It's drawn climbing to the east, and then turned. Each step is lighter than the one below.
view Stairs(stairs: Stairway) {
  <g transform="translate({spot(stairs.foot)}) rotate({stairs.uphill.bearing() - 90.0})">
    for step in 0..stairs.steps {
      (x, share) = (F64(step) * stairs.tread, F64(step) / F64(stairs.steps))
      if step % steps_per_terrace == 0 {
        <rect
          class="terrace"
          x={x}
          y={-stairs.width / 2.0 - bank_width}
          width={stairs.depth() - x}
          height={stairs.width + 2.0 * bank_width}
          fill="hsl(160 30% {16.0 + 13.0 * share}%)"
        />
      }
      <rect
        class="tread"
        x={x}
        y={-stairs.width / 2.0}
        width={stairs.tread}
        height={stairs.width}
        fill="hsl(32 16% {22.0 + 22.0 * share}%)"
      />
    }
  </g>
}

// What sound stops at. The banks are left out, since they're drawn with their stairs.
pub view Walls(plaza: Plaza) {
  <g class="shadows" transform="translate(0.35 0.45)">
    for i, wall in plaza.walls key i {
      if wall.kind != :bank { <Outline shape={wall.shape}/> }
    }
  </g>
  for i, wall in plaza.walls key i {
    match (wall.kind, wall.shape) {
      (:bank, _) => {}
      (:hedge, :arc(crown)) => <Tree crown={crown}/>
      (:hedge, _) => <g class="hedge"><Outline shape={wall.shape}/><Outline shape={wall.shape}/></g>
      else => <g class="stone"><Outline shape={wall.shape}/></g>
    }
  }
}

pub view Outline(shape: Shape) {
  match shape {
    :line(line) => <path d="M {spot(line.from)} L {spot(line.to)}"/>
    :arc(arc) if arc.is_closed() => <circle cx={arc.center.x} cy={arc.center.y} r={arc.radius}/>
    :arc(arc) => <path d={arc_path(arc)}/>
  }
}

fn arc_path(arc: Arc) -> Text {
  large = if arc.sweep > 180.0 { 1 } else { 0 }
  (from, to) = (arc.at(arc.start), arc.at(arc.start + arc.sweep))
  "M {spot(from)} A {arc.radius} {arc.radius} 0 {large} 1 {spot(to)}"
}

view Tree(crown: Arc) {
  <g class="tree" transform="translate({spot(crown.center)}) scale({crown.radius})">
    for bough in 0..9 { <circle cx="0.66" r="0.4" transform="rotate({bough * 40})"/> }
    <circle class="middle" cx="-0.08" cy="-0.1" r="0.72"/>
    <circle class="top" cx="-0.28" cy="-0.2" r="0.32"/>
    <circle class="top" cx="0.08" cy="-0.38" r="0.24"/>
  </g>
}
