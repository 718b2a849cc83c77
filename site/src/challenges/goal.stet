// Judges a challenge. It's given the arrivals alone, so where someone stood can't sway it.
import ../acoustics/path { Arrival }
import ./rhythm { Rhythm, best_row, gap_before, glide_cents, has_row, loudness }

// The ear adds up what comes within this many microseconds.
const moment = 50_000

pub type Least = Int where it >= 1

// A tone keeps the rhythm of a falling chirp, but needn't glide.
pub type Goal =
  | chirp(rhythm: Rhythm, echoes: Least, cents: Least, decibels: Least)
  | tone(echoes: Least, decibels: Least)
  | flutter(echoes: Least, decibels: Least)
  | from_afar(milliseconds: Least, decibels: Least)

pub type Unit = count | cents | decibels | milliseconds

pub data Check { label: Text, unit: Unit, reading: Int, least: Least }

pub fn Check.is_met(self) -> Bool { @reading >= @least }

// `echoes` are the arrivals that the readings were taken from.
pub data Verdict { echoes: List<Arrival>, checks: List<Check> }

pub fn Verdict.is_won(self) -> Bool { @checks.all(check => check.is_met()) }

pub fn Goal.judge(self, arrivals: [Arrival]) -> Verdict {
  claim if arrivals.is_empty() { not result.is_won() }
  claim every echo in result.echoes {
    any arrival in arrivals { identical(echo, arrival) }
  }

  // Nobody wins a chirp or a flutter with fewer echoes than it asks for.
  claim if result.is_won() and self is :chirp(_, least, _, _) { result.echoes.size >= least }
  claim if result.is_won() and self is :flutter(least, _) { result.echoes.size >= least }

  // A win has all that was asked for.
  claim if result.is_won() { loudness(result.echoes) >= @decibels() }
  claim if result.is_won() and self is :chirp(rhythm, _, cents, _) {
    is_chirp(result.echoes, rhythm) and glide_cents(result.echoes, rhythm) >= cents
  }

  claim if result.is_won() and self is :flutter(_, _) { is_flutter(result.echoes) }
  claim if result.is_won() and self is :from_afar(milliseconds, _) {
    every arrival in arrivals { arrival.micros >= milliseconds * 1000 }
  }

  // A clap wins just when it has all that was asked for, so a rhythm can't be picked out of a din.
  claim if self is :chirp(rhythm, least, cents, decibels) {
    result.is_won() == has_row(arrivals, rhythm, least, cents, decibels)
  }

  claim if self is :tone(least, decibels) {
    result.is_won() == has_row(arrivals, :falling, least, 0, decibels)
  }

  claim if self is :flutter(least, decibels) {
    result.is_won() == has_row(arrivals, :even, least, 0, decibels)
  }

  claim if self is :from_afar(milliseconds, decibels) {
    result.is_won() == is_whisper(arrivals, milliseconds, decibels)
  }

  match self {
    :chirp(rhythm, echoes, cents, decibels) =>
      judge_chirp(arrivals, rhythm, echoes, cents, decibels)
    :tone(echoes, decibels) => judge_steady(arrivals, :falling, echoes, decibels)
    :flutter(echoes, decibels) => judge_steady(arrivals, :even, echoes, decibels)
    :from_afar(milliseconds, decibels) => judge_from_afar(arrivals, milliseconds, decibels)
  }
}

spec fn Goal.decibels(self) -> Int {
  match self {
    :chirp(_, _, _, decibels) => decibels
    :tone(_, decibels) | :flutter(_, decibels) | :from_afar(_, decibels) => decibels
  }
}

// Its echoes are close enough to make a pitch, which ends lower or higher than it began, and on the
// way never turns back by more than rounding can explain.
spec fn is_chirp(echoes: [Arrival], rhythm: Rhythm) -> Bool {
  sign = if rhythm == :falling { 1 } else { -1 }
  echoes.size >= 3
    and sign * gap_before(echoes, echoes.size - 1) > sign * gap_before(echoes, 1)
    and every i in 1..echoes.size { 490 <= gap_before(echoes, i) <= 20_010 }
    and every i in 2..echoes.size {
      sign * (gap_before(echoes, i) - gap_before(echoes, i - 1)) >= -10
    }
}

// Its beats are from 20 to 150 ms apart, and no gap is over a fifth longer than another.
spec fn is_flutter(echoes: [Arrival]) -> Bool {
  every i in 1..echoes.size {
    20_000 < gap_before(echoes, i) <= 150_000
      and every j in 1..echoes.size { 5 * gap_before(echoes, i) <= 6 * gap_before(echoes, j) }
  }
}

// Nothing comes early, and what comes in some twentieth of a second is loud enough.
spec fn is_whisper(arrivals: [Arrival], milliseconds: Int, decibels: Int) -> Bool {
  every arrival in arrivals { arrival.micros >= milliseconds * 1000 }
    and any first in arrivals { loudness(moment_from(first, arrivals)) >= decibels }
}

fn judge_chirp(
  arrivals: [Arrival],
  rhythm: Rhythm,
  count: Least,
  cents: Least,
  decibels: Least,
) -> Verdict {
  echoes = best_row(arrivals, rhythm, count, loud_enough: decibels)
  glide = if rhythm == :rising { "Rise in pitch" } else { "Fall in pitch" }
  checks: List<Check> = [
    Check { label: "Echoes in a row", unit: :count, reading: echoes.size, least: count },
    Check { label: glide, unit: :cents, reading: glide_cents(echoes, rhythm), least: cents },
    Check { label: "Loudness", unit: :decibels, reading: loudness(echoes), least: decibels },
  ]
  Verdict { echoes, checks }
}

fn judge_steady(arrivals: [Arrival], rhythm: Rhythm, count: Least, decibels: Least) -> Verdict {
  echoes = best_row(arrivals, rhythm, count, loud_enough: decibels)
  label = if rhythm == :even { "Even beats" } else { "Echoes in a row" }
  checks: List<Check> = [
    Check { label, unit: :count, reading: echoes.size, least: count },
    Check { label: "Loudness", unit: :decibels, reading: loudness(echoes), least: decibels },
  ]
  Verdict { echoes, checks }
}

fn judge_from_afar(arrivals: [Arrival], milliseconds: Least, decibels: Least) -> Verdict {
  echoes = loudest_moment(arrivals)
  silence = (arrivals.map(arrival => arrival.micros).min() else 0) / 1000
  checks: List<Check> = [
    Check {
      label: "Wait for first sound",
      unit: :milliseconds,
      reading: silence,
      least: milliseconds,
    },
    Check { label: "Loudness", unit: :decibels, reading: loudness(echoes), least: decibels },
  ]
  Verdict { echoes, checks }
}

fn loudest_moment(arrivals: [Arrival]) -> List<Arrival> {
  claim every echo in result {
    any arrival in arrivals { identical(echo, arrival) }
  }

  claim result.is_empty()
    or any first in arrivals { identical(result, moment_from(first, arrivals)) }
  claim every first in arrivals { loudness(moment_from(first, arrivals)) <= loudness(result) }

  var best = List<Arrival>()
  for first in arrivals {
    group = moment_from(first, arrivals)
    if loudness(group) > loudness(best) { best = group }
  }

  best
}

fn moment_from(first: Arrival, arrivals: [Arrival]) -> List<Arrival> {
  claim identical(result, arrivals.filter(it => first.micros <= it.micros < first.micros + 50_000))

  arrivals.filter(arrival => first.micros <= arrival.micros < first.micros + moment)
}
