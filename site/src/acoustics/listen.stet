// Finds the paths by which a clap reaches a listener.
//
// The search follows the rays of each route that could be loud enough (`walk`), and traces those
// that would pass the ear (`trace`). Each unbroken row that gets through is a path, or a fragment
// of one (`find`). In a plaza that the player has built, it looks more closely, and then sends
// single rays after what it has overlooked (`scout`). The two searches below show all that differs.
import ./beam { Clap }
import ./echo { Echo }
import ./find { Find, worth_joining }
import ./hearing { energy_at, faintest_decibels }
import ./outlook { landmarks }
import ./plaza { Plaza }
import ./row { spliced }
import ./scene { Care, Scene }
import ./scout { overlooked_rows }
import ./vector { Vector }
import ./walk { loud_rows }

// A route is tried unless it looks too faint by a decibel.
const least_energy: F64 = energy_at(faintest_decibels - 1.0)

// Seams and shadows cut paths into fragments, so among those, fainter ones are followed. By columns
// there are too many to go far.
const least_fragment: F64 = energy_at(faintest_decibels - 21.0)
const least_scattered_fragment: F64 = energy_at(faintest_decibels - 4.0)

// Among the player's columns, the search gives up after this much of a walk's effort.
const most_effort = 8_000_000

pub data TooIntricate {}

pub fn listen(plaza: Plaza, clap: Clap, ear: Vector) -> Echo {
  claim if succeeds {
    every path in result.paths { path.arrival.decibels >= 25.0 }
  }

  // A plaza without columns is never refused, and nor is one that the player hasn't built.
  claim if fails {
    plaza.is_player_built and plaza.walls.any(wall => wall.kind == :column)
  }

  finds = search(plaza, clap, ear) else fail TooIntricate {}

  // A path's fragments are joined first, since it can be loud enough when none of them is.
  var echo = Echo(finds.map(find => find.path()))
  echo.drop_fainter_than(faintest_decibels)
  echo
}

// The page runs this as Wasm. It gives none if it gave up, and never just some of the paths.
export fn search(plaza: Plaza, clap: Clap, ear: Vector) -> List<Find>? {
  claim if result is none {
    plaza.is_player_built and plaza.walls.any(wall => wall.kind == :column)
  }

  if plaza.is_player_built {
    search_built(plaza, clap, ear)
  } else {
    search_fixed(plaza, clap, ear)
  }
}

// The fixed plazas are open enough for a sheaf to keep its hidden rays.
fn search_fixed(plaza: Plaza, clap: Clap, ear: Vector) -> List<Find> {
  care = Care { shadows: :kept, least: least_energy, least_scattered: least_energy }
  rows = loud_rows(Scene(plaza, clap, ear, care), most_effort: none) else panic("it has no limit")
  rows.map(row => Find(plaza, row))
}

// The player's walls can cross, run in line or close a room, and their columns can be anywhere.
fn search_built(plaza: Plaza, clap: Clap, ear: Vector) -> List<Find>? {
  scene = Scene(plaza, clap, ear, Care {
    shadows: :cut_at(landmarks(plaza)),
    least: least_fragment,
    least_scattered: least_scattered_fragment,
  })

  has_columns = plaza.has_columns()
  var rows = try loud_rows(scene, if has_columns { most_effort } else { none })
  if has_columns and not scene.curves.is_empty() { rows.append(overlooked_rows(scene, rows)) }
  worth_joining(spliced(rows).map(row => Find(plaza, row)), least_energy)
}
