// Makes the sound of an echo: one copy of a dry clap for each arrival, and nothing else.
import math { tau }
import random
import ./hearing { clap_decibels }
import ./path { Arrival }

pub const sample_rate = 48_000

const dry_clap: List<F64> = synthesize_clap()

// The samples are in proportion to the sound at the ear. They're to be multiplied by `volume`.
pub data Sound { samples: List<F64>, volume: F64 }

// Someone who listens to their own clap hears the clap itself first. It would drown its echoes at
// its true strength, so it's played only a little louder than the loudest of them.
pub fn render(arrivals: [Arrival], with_own_clap: Bool) -> Sound {
  // It's the mix of the arrivals, after at most one clap at the very start.
  claim if not with_own_clap { is_mix(result.samples, arrivals, dry_clap) }
  claim if with_own_clap {
    is_mix(result.samples, [own_clap(arrivals)] + arrivals, dry_clap)
  }

  var heard = List<Arrival>()
  if with_own_clap { heard.push(own_clap(arrivals)) }
  samples = mix(heard + arrivals, dry_clap)
  Sound { volume: volume_for(samples), samples }
}

fn own_clap(arrivals: [Arrival]) -> Arrival {
  claim result.micros == 0

  loudest = arrivals.map(arrival => arrival.decibels).max() else 70.0
  Arrival { micros: 0, decibels: loudest + 3.0 }
}

// Each arrival adds one whole copy of the clap, at its own time and strength, and that's all there
// is.
spec fn is_mix(samples: [F64], arrivals: [Arrival], clap: [F64]) -> Bool {
  every arrival in arrivals { nearest_sample(arrival) + clap.size <= samples.size }
    and every i in 0..samples.size { identical(samples[i], sum_at(i, arrivals, clap)) }
}

spec fn sum_at(sample: Int, arrivals: [Arrival], clap: [F64]) -> F64 {
  last = arrivals.last() else return 0.0
  earlier = sum_at(sample, arrivals[..arrivals.size - 1], clap)
  age = sample - nearest_sample(last)
  if 0 <= age < clap.size {
    earlier + 10.0.pow((last.decibels - 100.0) / 20.0) * clap[age]
  } else {
    earlier
  }
}

spec fn nearest_sample(arrival: Arrival) -> Int { (arrival.micros * 48 + 500) / 1000 }

fn mix(arrivals: [Arrival], clap: [F64]) -> List<F64> {
  claim is_mix(result, arrivals, clap)

  size = arrivals.map(arrival => first_sample(arrival) + clap.size).max() else 0
  var samples = List.filled(size, 0.0)
  for arrival in arrivals {
    start = first_sample(arrival)
    pressure = 10.0.pow((arrival.decibels - clap_decibels) / 20.0)
    for i, value in clap { samples[start + i] += pressure * value }
  }

  samples
}

fn first_sample(arrival: Arrival) -> Int {
  claim (result * 1_000_000 - arrival.micros * 48_000).abs() <= 500_000

  (Int(arrival.micros) * sample_rate + 500_000) / 1_000_000
}

// One volume for the whole sound keeps its echoes in proportion. A faint sound is brought up to
// where a small speaker can play it, but it's still softer than a strong one.
fn volume_for(samples: [F64]) -> F64 {
  peak = samples.map(sample => sample.abs()).max() else 0.0
  if peak == 0.0 { 0.0 } else { min(0.9, 1.5 * peak.pow(0.25)) / peak }
}

// A clap is a crack of noise, and the brief ring of the air between the palms. It's kept short, so
// that echoes two milliseconds apart are heard as a pitch and not as a hiss.
fn synthesize_clap() -> List<F64> {
  var generator = random.new(7), noise = 0.0
  List.filled_by(sample_rate * 12 / 1000, i => {
    seconds = F64(i) / F64(sample_rate)
    noise += 0.4 * (2.0 * generator.float() - 1.0 - noise)
    ring = (tau * 950.0 * seconds).sin() * (-seconds / 0.0006).exp()
    ring + 0.7 * noise * (-seconds / 0.002).exp()
  })
}
