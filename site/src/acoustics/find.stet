// What the search hands back for each row of rays, as the plain data that can come out of Wasm.
import ./flight { corners }
import ./hearing { clap_decibels, energy_at, reach }
import ./path { Corner, Path, Reflector, Route }
import ./plaza { Plaza }
import ./row { Row }
import ./way { way_of }

// A path, or a fragment of one.
pub data Find { reflectors: List<Reflector>, way: List<Int>, corners: List<Corner>, decibels: F64 }

// It has the energy of all of the row's rays, and follows the one that comes closest to the ear.
pub fn Find.new(plaza: Plaza, row: Row) -> Find {
  (route, pass) = (row.route, row.closest)
  course = corners(pass.flights, pass.along)
  meters = pass.meters()
  var on_map = 0.0
  for i in 1..course.size { on_map += course[i - 1].place.distance_to(course[i].place) }

  // The rays show how the sound thins out sideways, over its distance on the map. A path that
  // climbs is longer than that, and every path thins out upward too.
  sideways = row.energy / (2.0 * reach) * (on_map / meters)
  decibels = clap_decibels + 10.0 * (route.strength() * sideways / meters).log10()
  Find { reflectors: route.reflectors, way: way_of(plaza, route), corners: course, decibels }
}

pub fn Find.path(self) -> Path {
  var route = Route()
  for reflector in @reflectors {
    route = route.then(reflector) else panic("it was a route before")
  }

  Path(route, @way, @corners, @decibels)
}

// Joining takes longer the more fragments there are, so this leaves out those of any way that has
// less than this energy, even with all of its fragments together.
pub fn worth_joining(finds: [Find], least: F64) -> List<Find> {
  var energies = Map<List<Int>, F64>()
  for find in finds {
    energies.get_or_insert(find.way, 0.0) += energy_at(find.decibels)
  }

  finds.filter(find => energies[find.way] >= least)
}
