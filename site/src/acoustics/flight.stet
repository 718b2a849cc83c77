// One ray of a clap, between two of its reflections.
import ./path { Corner, Reflector }
import ./plaza { Plaza, Stop }
import ./shape { Ray, Shape, hairline }
import ./vector { Vector }

// Hands and ears are both taken to be this many meters above the ground.
pub const ear_height = 1.5

// Sound travels level unless it's bound for a step, or is on its way down from one. Walls only turn
// it, so its distance is always the hypotenuse from the clap or from its step.
pub data Flight {
  ray: Ray,
  stop: Stop,
  // How far it has come on the map since the clap or the step.
  covered: F64 = 0.0,
  // The true distance from the clap to the step, if there has been one.
  to_step: F64 = 0.0,
  // The height of the clap or the step.
  start_height: F64 = ear_height,
}

pub fn Flight.new(plaza: Plaza, from: Vector, bearing: F64) -> Flight {
  ray = Ray { from, direction: Vector.toward(bearing) }
  Flight { ray, stop: plaza.stop(ray) }
}

// How far sound has come from the clap, when it's `along` this ray and at this height.
pub fn Flight.traveled(self, along: F64, height: F64) -> F64 {
  (level, upright) = (@covered + along, height - @start_height)
  @to_step + (level * level + upright * upright).sqrt()
}

// The wall that this flight ends at, unless it's one that soaks sound up.
pub fn Flight.wall_ahead(self, plaza: Plaza) -> Reflector? {
  index = try @stop.wall
  kind = plaza.walls[index].kind
  if kind.returns > 0.0 { :wall(index, kind) } else { none }
}

// The flight that comes off a reflector, or none if this one doesn't reach it.
pub fn Flight.off(self, plaza: Plaza, reflector: Reflector) -> Flight? {
  match reflector {
    :wall(index, _) => @off_wall(plaza, index)
    :step(number) => @off_step(plaza, number)
  }
}

fn Flight.off_wall(self, plaza: Plaza, index: Int) -> Flight? {
  if @stop.wall != index { return none }
  ray = plaza.walls[index].shape.reflect(@ray, @stop.distance)
  Flight { ..self, ray, stop: plaza.stop(ray), covered: @covered + @stop.distance }
}

fn Flight.off_step(self, plaza: Plaza, number: Int) -> Flight? {
  stairs = try plaza.stairway
  edge = Shape.line(stairs.edge(number))
  distance = try edge.hit_by(@ray)
  if distance >= @stop.distance - hairline { return none }

  ray = edge.reflect(@ray, distance)
  height = stairs.step_height(number)
  Flight { ray, stop: plaza.stop(ray), to_step: @traveled(distance, height), start_height: height }
}

// The corners of a path that takes these flights in turn, and ends `along` the last of them.
pub fn corners(flights: [Flight], along: F64) -> List<Corner> {
  last = flights.last() else panic("a path has at least one flight")
  places = flights.map(flight => flight.ray.from) + [last.ray.at(along)]
  var distances: List<F64> = [0.0]
  for i in 1..places.size {
    distances.push(distances[i - 1] + places[i - 1].distance_to(places[i]))
  }

  // The path climbs evenly to its step, and comes evenly down. One with no step stays level.
  whole = distances[places.size - 1]
  descent = last.covered + along
  ascent = whole - descent
  List.filled_by(places.size, i => {
    gone = distances[i]
    share = if gone < ascent { gone / ascent } else { (whole - gone) / descent }
    Corner { place: places[i], height: ear_height + (last.start_height - ear_height) * share }
  })
}
