import ./beam { Clap }
import ./fine_fan { differences }
import ./listen { listen }
import ./plaza { Wall, column, curved_wall, flat_wall, hedge, player_built_plaza }
import ./shape { Arc }
import ./vector { Vector }

const eastward = Clap { from: Vector(10.0, 20.0), bearing: 90.0 }

// The bearings between which the clap meets the first of these walls.
fn lit(walls: [Wall]) -> List<(F64, F64)> {
  plaza = player_built_plaza(walls)
  (sheaf, shadows) = (Sheaf(eastward), Shadows.cut_at(landmarks(plaza)))
  var outlook = Outlook(sheaf, plaza, shadows)
  outlook.spans_on(0).map(span => {
    (eastward.bearing_of(span.first).round_to(2), eastward.bearing_of(span.last).round_to(2))
  })
}

test "a wall is lit on both sides of a shadow, and what's behind it makes no difference" {
  wall = flat_wall(30.0, 0.0, 30.0, 40.0)
  expect lit([wall, hedge(20.0, 19.0, 20.0, 21.0)]) == [(75.0, 84.29), (95.71, 105.0)]
  expect lit([wall, hedge(30.0, 21.0, 40.0, 19.0), column(Vector(35.0, 22.0))]) == [(75.0, 105.0)]
}

test "where two walls cross, each hides the other's far half" {
  (first, second) = (flat_wall(20.0, 10.0, 40.0, 32.0), flat_wall(40.0, 10.0, 20.0, 32.0))
  expect lit([first, second]) == [(75.0, 92.86)] and lit([second, first]) == [(92.86, 105.0)]
}

test "a curved wall that touches a straight one is met only from its own side" {
  bowl = curved_wall(Arc(Vector(27.0, 20.0), 3.0, start: 0.0, sweep: 180.0))
  wall = flat_wall(30.0, 0.0, 30.0, 40.0)
  expect lit([wall, bowl]).size == 2
  expect lit([curved_wall(Arc(Vector(33.0, 20.0), 3.0, start: 180.0, sweep: 180.0)), wall]) == []
}

test "the back and the front of a curved wall are lit separately" {
  bowl = Arc(Vector(30.0, 21.0), 2.0, start: 90.0, sweep: 180.0)
  expect lit([curved_wall(bowl)]) == [(92.6, 93.18), (93.18, 98.59)]
}

test "no sound gets out of a closed room, even at its corners" {
  room = player_built_plaza([
    flat_wall(10.0, 10.0, 20.0, 10.0),
    flat_wall(20.0, 10.0, 20.0, 20.0),
    flat_wall(20.0, 20.0, 10.0, 20.0),
    flat_wall(10.0, 20.0, 10.0, 10.0),
  ])
  ear = each(Vector(21.0, 21.0), Vector(21.0, 19.0), Vector(19.0, 21.0))
  expect listen(room, Clap { from: Vector(19.0, 19.0), bearing: 135.0 }, ear).paths.is_empty()
}

test "among walls that cross each other and a curve, the listener hears what a fine fan does" {
  plaza = player_built_plaza([
    flat_wall(20.0, 8.0, 44.0, 30.0),
    flat_wall(45.0, 9.0, 18.0, 27.0),
    flat_wall(12.0, 5.0, 15.0, 33.0),
    curved_wall(Arc(Vector(27.0, 19.0), 9.0, start: 170.0, sweep: 200.0)),
  ])
  clap = Clap { from: Vector(23.0, 18.0), bearing: F64(each(0..8)) * 45.0 }
  paths = listen(plaza, clap, clap.from).paths
  expect not paths.is_empty() and differences(paths, plaza, clap, clap.from, 50_000) == []
}
