import ../acoustics/fine_fan { differences }
import ../acoustics/listen { listen }
import ./sketch { sketch }

fn differences_in(seed: Int, most_columns: Int) -> List<Text> {
  layout = sketch(seed, most_columns, most_steps: 8)
  (plaza, clap) = (layout.plaza(), layout.plan.stance)
  ear = layout.plan.friend else clap.from
  differences(listen(plaza, clap, ear).paths, plaza, clap, ear, 20_000)
}

test "in drawn plazas, the listener hears what a fine fan does" {
  set_time_limit(180s)
  expect differences_in(each(0..100), most_columns: each(0, 4)) == []
}

test "a path at the clap's edge keeps the faint piece that goes the other way round a corner" {
  expect differences_in(each(2419, 2659, 2842), most_columns: 0) == []
}
