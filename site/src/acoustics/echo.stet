// All that a listener hears of one clap.
import ./path { Arrival, Path }

// Two paths by a curved wall are told apart if they're ever this many meters from each other.
const least_separation = 1.0

pub type Echo { pub readonly paths: List<Path> }
  // Each path is counted once.
  claim every later in 0..@paths.size {
    every earlier in 0..later { not are_same(@paths[earlier], @paths[later]) }
  }
  // They're in order of arrival.
  claim every i in 1..@paths.size { @paths[i - 1].arrival.micros <= @paths[i].arrival.micros }

pub fn Echo.new(found: [Path]) -> Echo {
  // No path is made up, and none is left out unless it's already there.
  claim every path in result.paths {
    any other in found { identical(path, other) }
  }

  claim every path in found {
    any kept in result.paths { identical(kept, path) or are_same(kept, path) }
  }

  var paths = List<Path>()
  for path in found.sorted_by(each => each.arrival.micros) {
    if not paths.any(kept => are_same(kept, path)) { paths.push(path) }
  }

  Echo { paths }
}

// This is all that the sound is made from, and all that a challenge is judged by.
pub fn Echo.arrivals(self) -> List<Arrival> {
  claim result.size == @paths.size
  claim every i in 0..result.size { identical(result[i], @paths[i].arrival) }

  @paths.map(path => path.arrival)
}

// There's only one way to go by a given row of flat walls, columns and steps. A curved wall can
// gather sound from several places along it, so there the corners have to agree too.
fn are_same(a: Path, b: Path) -> Bool {
  claim if a.route != b.route { not result }
  claim if a.route == b.route and not a.route.has_curved_wall() { result }

  a.route == b.route and (not a.route.has_curved_wall() or stay_together(a, b))
}

fn stay_together(a: Path, b: Path) -> Bool {
  for i in 0..min(a.corners.size, b.corners.size) {
    if a.corners[i].place.distance_to(b.corners[i].place) > least_separation { return false }
  }

  true
}
