// The player, their aim and their friend, as they're drawn on the map.
import ../acoustics/beam { Clap, ray_count }
import ../acoustics/flight { Flight }
import ../acoustics/plaza { Plaza, height }
import ../acoustics/vector { Vector }
import ./scenery { spot }

pub view Person(name: Str, place: Vector, bearing: F64, ...g) {
  <g transform="translate({spot(place)})" ...>
    <circle class="halo" r="1.5"/>
    <g transform="rotate({bearing})">
      <path class="arms" d="M -0.65 0 L -0.5 -0.6 L 0 -1 L 0.5 -0.6 L 0.65 0"/>
      <ellipse rx="0.85" ry="0.42"/>
      <circle class="head" r="0.42"/>
    </g>
    if place.y < height - 5.0 {
      <text y="1.7" dy="0.9em">{name}</text>
    } else {
      <text y="-2">{name}</text>
    }
  </g>
}

// The ground that the clap will cross before it meets anything.
pub view Aim(plaza: Plaza, clap: Clap) {
  live rim =
    List.filled_by(ray_count / 3 + 1, i => end_of(plaza, clap, clap.bearing_of(F64(3 * i))))

  <radialGradient id="glow" gradientUnits="userSpaceOnUse" cx={clap.from.x} cy={clap.from.y} r="42">
    <stop offset="0" stop-color="#ffb454" stop-opacity="0.4"/>
    <stop offset="1" stop-color="#ffb454" stop-opacity="0.03"/>
  </radialGradient>
  <path d="M {spot(clap.from)} L {@rim.join(" ")} Z" fill="url(#glow)"/>
  <path class="sight" d="M {spot(clap.from)} L {end_of(plaza, clap, clap.bearing)}"/>
}

fn end_of(plaza: Plaza, clap: Clap, bearing: F64) -> Text {
  flight = Flight(plaza, clap.from, bearing)
  spot(flight.ray.at(flight.stop.distance))
}
