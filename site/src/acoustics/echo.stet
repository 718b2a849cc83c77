// All that a listener hears of one clap.
import ./path { Arrival, Path, are_alike }

// Two paths by the same reflectors differ if they're a listener's width apart on a curved wall, or
// at their ends once they're laid out straight.
const least_separation = 1.0

pub type Echo { pub readonly paths: List<Path> }
  // Each path is counted once.
  claim every later in 0..@paths.size {
    every earlier in 0..later { not are_same(@paths[earlier], @paths[later]) }
  }
  // They're in order of arrival.
  claim every i in 1..@paths.size { @paths[i - 1].arrival.micros <= @paths[i].arrival.micros }

// One path can be found in several fragments, if a corner or an obstacle has cut its rays apart.
// The loudest fragment stands for it, and gets the energy of the others.
pub fn Echo.new(found: [Path]) -> Echo {
  // No path is made up, and none is left out unless it's already there.
  claim every kept in result.paths {
    any path in found { has_course_of(kept, path) }
  }

  claim every path in found { is_counted(path, result.paths) }

  var paths = List<Path>()
  fragments = found.sorted_by(fragment => -fragment.arrival.decibels)
  for done, path in fragments {
    invariant every fragment in fragments[..done] { is_counted(fragment, paths) }

    match paths.find_where(kept => are_same(kept, path)) {
      some(index) => paths[index].add_energy(path.arrival.decibels)
      none => paths.push(path)
    }
  }

  paths.sort_by(path => path.arrival.micros)
  Echo { paths }
}

pub fn Echo.drop_fainter_than(edit self, decibels: F64) {
  claim identical(@paths, (old @paths).filter(path => path.arrival.decibels >= decibels))

  @paths.retain(path => path.arrival.decibels >= decibels)
}

spec fn is_counted(path: Path, paths: [Path]) -> Bool {
  any kept in paths { has_course_of(kept, path) or are_same(kept, path) }
}

spec fn has_course_of(a: Path, b: Path) -> Bool {
  identical(a.route, b.route) and identical(a.corners, b.corners)
}

// This is all that the sound is made from, and all that a challenge is judged by.
pub fn Echo.arrivals(self) -> List<Arrival> {
  claim result.size == @paths.size
  claim every i in 0..result.size { identical(result[i], @paths[i].arrival) }

  @paths.map(path => path.arrival)
}

pub fn Echo.arrived_by(self, milliseconds: F64) -> Int {
  @paths.count(path => F64(path.arrival.micros) <= milliseconds * 1000.0)
}

// These two give an index into `paths`.
pub fn Echo.loudest(self) -> Int? { @indexes().max_by(i => @paths[i].arrival.decibels) }

pub fn Echo.nearest(self, milliseconds: F64) -> Int? {
  @indexes().min_by(i => (F64(@paths[i].arrival.micros) - milliseconds * 1000.0).abs())
}

fn Echo.indexes(self) -> List<Int> { List.filled_by(@paths.size, i => i) }

// There's only one path by a given row of flat walls, columns and steps, but a curved wall can
// offer several. A path may also be found by either of two walls in line, or either way round a
// corner.
fn are_same(a: Path, b: Path) -> Bool {
  claim if (a.route.reflectors + b.route.reflectors).all(it => it is not :wall(_, :curved)) {
    result
      == (a.route == b.route
        or (a.way == b.way and are_alike(a.route.reflectors, b.route.reflectors)))
  }

  // A path by two columns isn't its own reverse, and each step has its own.
  claim if result { are_alike(a.route.reflectors, b.route.reflectors) }

  // Echoes from different parts of a curved wall are never taken for one.
  claim if result and a.route.has_curved_wall() {
    a.places_on_curves().size == b.places_on_curves().size
      and every i, place in a.places_on_curves() {
        place.distance_to(b.places_on_curves()[i]) <= 1.0
      }
  }

  // Sorting can put either path first, so the proof that an echo counts each once needs the same
  // answer both ways. The prover can't tell that a distance gives that, so both ways are asked.
  a.mark == b.mark
    and (a.route == b.route
      or (a.way == b.way and are_alike(a.route.reflectors, b.route.reflectors)))
    and stays_beside(a, b)
    and stays_beside(b, a)
}

// Paths that leave side by side can be scattered far apart by a curved wall. So if `a` meets one,
// `b` has to meet it close by, and end close by too.
fn stays_beside(a: Path, b: Path) -> Bool {
  if not a.route.has_curved_wall() { return true }
  (ours, theirs) = (a.places_on_curves(), b.places_on_curves())
  if ours.size != theirs.size { return false }
  for i, place in ours {
    if not (place.distance_to(theirs[i]) <= least_separation) { return false }
  }

  a.unfolded().distance_to(b.unfolded()) <= least_separation
}
