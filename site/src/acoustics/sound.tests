import ./beam { Clap }
import ./listen { listen }
import ./plaza { Plaza }
import ./stairway { Stairway }
import ./vector { Vector }

test "each arrival is a copy of the clap, at its own time and strength" {
  arrivals = [Arrival { micros: 125, decibels: 100.0 }, Arrival { micros: 146, decibels: 80.0 }]
  samples = mix(arrivals, [1.0, -0.5]).map(sample => sample.round_to(6))
  expect samples == [0.0, 0.0, 0.0, 0.0, 0.0, 0.0, 1.0, -0.4, -0.05]
}

test "with no arrivals a friend hears nothing, and the clapper hears only the clap" {
  expect render([], false).samples.is_empty()
  expect render([], true).samples.size == dry_clap.size
}

fn played_peak(decibels: F64) -> F64 {
  sound = render([Arrival { micros: 50_000, decibels }], false)
  sound.volume * (sound.samples.map(sample => sample.abs()).max() else 0.0)
}

test "a louder echo plays louder, and none clips" {
  expect 0.1 < played_peak(25.0) < played_peak(50.0) < played_peak(75.0) < played_peak(120.0) < 1.0
}

// The pitch of 15 ms of sound, by the shift from 1.4 to 2.6 ms at which it's most like itself.
fn hertz_at(samples: [F64], milliseconds: Int) -> Int {
  var best_shift = 1, best_likeness = 0.0
  for shift in 67..125 {
    var likeness = 0.0
    for i in milliseconds * 48..(milliseconds + 15) * 48 {
      likeness += samples[i] * samples[i + shift]
    }

    if likeness > best_likeness { (best_shift, best_likeness) = (shift, likeness) }
  }

  sample_rate / best_shift
}

test "the sound of a stairway really falls in pitch" {
  stairway = Stairway { foot: Vector(30.0, 20.0), uphill: Vector(1.0, 0.0), width: 8.0, steps: 60 }
  plaza = Plaza([], stairway: stairway)
  clap = Clap { from: Vector(20.0, 20.0), bearing: 90.0 }
  samples = render(listen(plaza, clap, clap.from).arrivals(), false).samples

  // At ear height, each path is 0.6 m longer than the last, which is 572 Hz. At the top it's 0.81
  // m.
  expect 550 < hertz_at(samples, 60) < 630
  expect 445 < hertz_at(samples, 100) < 480
  expect 410 < hertz_at(samples, 170) < 430
}
