import ../acoustics/fine_fan { differences }
import ../acoustics/listen { TooIntricate, listen }
import ../acoustics/beam { Clap }
import ../acoustics/vector { Vector }
import ./layout { Layout, Plan }
import ./samples { crowded_room }
import ./sketch { sketch }

fn differences_in(seed: Int, most_columns: Int) -> List<Text> {
  layout = sketch(seed, most_columns, most_steps: 8)
  (plaza, clap) = (layout.plaza(), layout.plan.stance)
  ear = layout.plan.friend else clap.from
  differences(listen(plaza, clap, ear).paths, plaza, clap, ear, 20_000)
}

test "in drawn plazas, the listener hears what a fine fan does" {
  set_time_limit(180s)
  expect differences_in(each(0..100), most_columns: each(0, 4)) == []
}

test "a path at the clap's edge keeps the faint piece that goes the other way round a corner" {
  expect differences_in(each(2419, 2659, 2842), most_columns: 0) == []
}

// Here a wall at 45° shows the steps square to another wall, though they're really parallel.
test "a square corner that's only seen in a mirror returns one path" {
  expect differences_in(5005, most_columns: 0) == []
}

test "a room with a few columns is heard, and one that's crowded with them is too intricate" {
  set_time_limit(120s)
  (stance, friend) = (Clap { from: Vector(32.0, 20.0), bearing: 70.0 }, Vector(36.0, 20.5))
  few = Layout(Plan { pieces: crowded_room(columns: 6), stance, friend })
  expect listen(few.plaza(), stance, friend).paths.size > 500
  crowded = Layout(Plan { pieces: crowded_room(columns: 16), stance, friend })
  expect listen(crowded.plaza(), stance, friend) fails TooIntricate {}
}
