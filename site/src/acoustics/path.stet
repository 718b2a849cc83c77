// One way for a clap to reach a listener. Its delay is worked out from its corners, and can't be
// set.
import ./plaza { Kind }
import ./vector { Vector }

pub const most_reflections = 6

// In meters a second, which is also millimeters a millisecond.
const speed_of_sound = 343
pub const meters_per_millisecond: F64 = F64(speed_of_sound) / 1000.0

// `index` is the wall's place in its plaza's list.
pub type Reflector = wall(index: Int, kind: Kind) | step(number: Int)

// The share of a sound's energy that comes back off it.
pub fn Reflector.returns(self) -> F64 {
  match self {
    :wall(_, kind) => kind.returns
    :step(_) => 0.06
  }
}

// What a sound has bounced off, in order.
pub type Route { pub readonly reflectors: List<Reflector> }
  claim @reflectors.size <= 6

pub fn Route.new() -> Route { Route { reflectors: [] } }

// The route with one more reflection, or none if it has had all that are followed.
pub fn Route.then(self, reflector: Reflector) -> Route? {
  claim (result is none) == (@reflectors.size == 6)
  claim if result is some(longer) { longer.reflectors == @reflectors + [reflector] }

  if @reflectors.size >= most_reflections { return none }
  Route { reflectors: (copy @reflectors) + [reflector] }
}

// The share of the energy that's left after all of the reflections.
pub fn Route.strength(self) -> F64 {
  var share = 1.0
  for reflector in @reflectors { share *= reflector.returns() }
  share
}

pub fn Route.has_step(self) -> Bool { @reflectors.any(reflector => reflector is :step(_)) }

pub fn Route.has_column(self) -> Bool {
  @reflectors.any(reflector => reflector is :wall(_, :column))
}

pub fn Route.has_curved_wall(self) -> Bool {
  @reflectors.any(reflector => reflector is :wall(_, :curved))
}

// Whether two routes bounce equally often, off the same steps, and off the same columns and curved
// walls in the same order.
pub fn are_alike(a: [Reflector], b: [Reflector]) -> Bool {
  a.size == b.size
    and a.filter(it => it is :step(_)) == b.filter(it => it is :step(_))
    and a.filter(it => it is :wall(_, :column | :curved))
      == b.filter(it => it is :wall(_, :column | :curved))
}

// Routes that are alike have the same mark, and most others don't. It's quick to compare.
pub fn mark_of(reflectors: [Reflector]) -> u32 {
  steps = reflectors.filter(it => it is :step(_))
  round = reflectors.filter(it => it is :wall(_, :column | :curved))
  folded(folded(u32.wrap(reflectors.size), steps), round)
}

fn folded(start: u32, reflectors: [Reflector]) -> u32 {
  var mark = start
  for reflector in reflectors {
    mark = mark *% 101 +% u32.wrap(match reflector {
      :wall(number, _) | :step(number) => number
    })
  }

  mark
}

// A point of a path. `height` is in meters above the ground.
pub data Corner { place: Vector, height: F64 }

// When a sound reaches the listener, in microseconds after the clap, and how loud it is there.
pub data Arrival { micros: Size, decibels: F64 }

// The corners are the clap, then each reflection, and then the listener. `way` is the same for all
// the routes that a seam or a corner can part the path's rays into.
pub type Path {
  pub readonly route: Route,
  pub readonly way: List<Int>,
  pub readonly mark: u32,
  pub readonly corners: List<Corner>,
  pub readonly millimeters: u32,
  pub readonly arrival: Arrival,
}
  claim @mark == mark_of(@route.reflectors)
  claim @corners.size == @route.reflectors.size + 2
  claim @millimeters == measure(@corners)
  // It arrives when sound at 343 m/s has gone that far, rounded down to a microsecond.
  claim @arrival.micros * 343 <= @millimeters * 1000 < (@arrival.micros + 1) * 343

pub fn Path.new(
  take route: Route,
  take way: List<Int>,
  take corners: List<Corner>,
  decibels: F64,
) -> Path {
  require corners.size == route.reflectors.size + 2

  millimeters = measure(corners)
  arrival = Arrival { micros: Int(millimeters) * 1000 / speed_of_sound, decibels }
  Path { mark: mark_of(route.reflectors), route, way, corners, millimeters, arrival }
}

pub fn Path.add_energy(edit self, decibels: F64) {
  @arrival.decibels = combined_decibels([@arrival.decibels, decibels])
}

// Where the path would end, from its start, if it went straight on through every reflector.
pub fn Path.unfolded(self) -> Vector {
  (@corners[1].place - @corners[0].place).unit() * (F64(@millimeters) / 1000.0)
}

// Where it meets a curved wall, in order.
pub fn Path.places_on_curves(self) -> List<Vector> {
  var places = List<Vector>()
  for i, reflector in @route.reflectors {
    if reflector is :wall(_, :curved) { places.push(@corners[i + 1].place) }
  }

  places
}

// How loud several sounds are together. It's their energies that add up.
pub fn combined_decibels(levels: [F64]) -> F64 {
  10.0 * levels.sum(level => 10.0.pow(level / 10.0)).log10()
}

// The length of the straight lines from corner to corner, in millimeters.
fn measure(corners: [Corner]) -> u32 {
  var meters = 0.0
  for i in 1..corners.size {
    (from, to) = (corners[i - 1], corners[i])
    meters += from.place.distance_to(to.place).hypot(to.height - from.height)
  }

  u32((meters * 1000.0).round().to_int_clamped(0, u32.max_value()))
}
