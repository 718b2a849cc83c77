import ../acoustics/stairway { Stairway }
import ../workshop/samples { figures, paths_among }
import ./plazas { temple_stairs }
import ./stage { Stage }

fn name_in(stage: Stage, arrivals: [Arrival]) -> Text? {
  recognize(arrivals, stage.level().effects)?.name
}

test "forty deep steps make a chirp, and low ones a tone that free play wouldn't name" {
  (rise, first, last) = each((0.3, 52.9, 177.1), (0.1, 53.1, 166.8))
  found = paths_among([:stairway(Stairway { ..temple_stairs, steps: 40, tread: 0.5, rise })])
  expect found.size == 40 and (figures(found)[0].0, figures(found)[39].0) == (first, last)

  arrivals = found.map(path => path.arrival)
  effects = (name_in(:free_play, arrivals), name_in(:workshop, arrivals))
  expect effects
    == (if rise == 0.3 { ("falling_chirp", "falling_chirp") } else { (none, "steady_tone") })
}

test "a few echoes, or faint ones, aren't a steady tone" {
  (count, decibels, is_tone) = each((8, 40.0, true), (7, 60.0, false), (8, 35.0, false))
  arrivals = List.filled_by(count, i => Arrival { micros: 50_000 + 3000 * i, decibels })
  expect (name_in(:workshop, arrivals) == "steady_tone") == is_tone
}
